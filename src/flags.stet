// A flag for each word of the cache. Those that are set can be found without a look at all the
// others, of which a huge page has 262,144.

const block_size = 512

// Each flag is a byte that's 0 or 1, since bytes can be searched many at a time.
pub type Flags {
  pub readonly bytes: List<u8> = [],
  blocks: List<u8> = [],  // A block's is 0 only if all of its flags are.
}
  claim @blocks.size == @bytes.size.ceil_div(block_size)
  claim every at, flag in @bytes { flag == 0 or (flag == 1 and @blocks[at / block_size] == 1) }

pub fn Flags.new() -> Flags { Flags {} }

pub fn Flags.has(self, at: Size) -> Bool { @bytes.get(at) == 1 }

// The new flags aren't set.
pub fn Flags.grow_by(edit self, count: Size) {
  claim @bytes.size == old @bytes.size + count
  claim every at: Size { @has(at) == (old self).has(at) }

  @bytes.grow_by(count, 0)
  @blocks.grow_to(@bytes.size.ceil_div(block_size), 0)
}

pub inline fn Flags.set(edit self, start: Size, end: Size) {
  require start < end
  claim @bytes.size == old @bytes.size
  claim every at: Size { @has(at) == (start <= at < end or (old self).has(at)) }

  @bytes[start..end].fill(1)
  @blocks[start / block_size..end.ceil_div(block_size)].fill(1)
}

// Returns the first flag that's set in `start..end`.
pub fn Flags.first_in(self, start: Size, end: Size) -> Size? {
  claim if result is some(found) { start <= found < end and @has(found) }
  claim every at in start..(result else end) { not @has(at) }

  var at = start
  while at < end {
    invariant at >= start, every earlier in start..at { not @has(earlier) }

    next = at / block_size + 1
    if @bytes[at..min(next * block_size, end)].find(1) is some(distance) { return at + distance }
    skipped = try @blocks[next..end.ceil_div(block_size)].find(1)
    at = (next + skipped) * block_size
  }

  none
}

// Returns the last flag that's set in `start..end`.
pub fn Flags.last_in(self, start: Size, end: Size) -> Size? {
  var at = end
  while at > start {
    block = (at - 1) / block_size
    from = max(block * block_size, start)
    if @bytes[from..at].find_last(1) is some(distance) { return from + distance }
    first_block = start / block_size
    at = (first_block + (try @blocks[first_block..block].find_last(1)) + 1) * block_size
  }

  none
}

// Returns the start and the end of the first run of set flags in `start..end`.
pub fn Flags.first_run(self, start: Size, end: Size) -> (Size, Size)? {
  claim if result is some((first, after)) {
    start <= first < after <= end and every at in start..after { @has(at) == (at >= first) }
  } else {
    every at in start..end { not @has(at) }
  }

  first = try @first_in(start, end)
  (first, first + @bytes[first..end].find_or_end(0))
}

pub fn Flags.clear(edit self, start: Size, end: Size) {
  claim @bytes.size == old @bytes.size
  claim every at: Size { @has(at) == ((old self).has(at) and not start <= at < end) }

  var at = start
  while @first_in(at, end) is some(first) {
    invariant at >= start, @bytes.size == old @bytes.size
    invariant every each: Size {
      @has(each) == ((old self).has(each) and not start <= each < min(at, end))
    }

    at = min((first / block_size + 1) * block_size, end)
    @bytes[first..at].fill(0)
  }

  for block in start.ceil_div(block_size)..end / block_size { @blocks[block] = 0 }
}
