// The offsets that a machine has marked, as a bit for each.
//
// The bits are in chunks, and a chunk with no mark takes no room. With one bitmap, each pause would
// pay for all the offsets below its highest mark, which in a cache of huge pages may be gigabytes.
import bitset { BitSet }

const chunk_size = 1 << 18

pub type Marks { chunks: List<BitSet> = [] }
  claim every chunk in @chunks {
    every at: Size { at < chunk_size or not chunk.has(at) }
  }

pub fn Marks.new() -> Marks { Marks {} }

pub fn Marks.has(self, offset: Size) -> Bool {
  @chunks.get(offset / chunk_size) is some(chunk) and chunk.has(offset % chunk_size)
}

// Returns false if it was marked already.
pub inline fn Marks.add(edit self, offset: Size) -> Bool {
  claim result == not (old self).has(offset)
  claim every each: Size { @has(each) == (each == offset or (old self).has(each)) }

  while @chunks.size <= offset / chunk_size { @chunks.push(BitSet.new()) }
  @chunks[offset / chunk_size].add(offset % chunk_size)
}

// Returns the first mark that's at `start` or later.
pub fn Marks.first_from(self, start: Size) -> Size? {
  claim if result is some(found) { found >= start and @has(found) }
  claim every each: Size {
    if each >= start and @has(each) { result is some(found) and found <= each }
  }

  for at in start / chunk_size..@chunks.size {
    first = at * chunk_size
    if @chunks[at].first_from(max(start - first, 0)) is some(found) { return first + found }
  }

  none
}

// Returns them in ascending order.
pub fn Marks.list(self) -> List<Size> {
  var offsets = List<Size>()
  while @first_from(offsets.last().map(last => last + 1) else 0) is some(next) {
    offsets.push(next)
  }

  offsets
}

test "marks are found again, in any chunk and at its edges" (places: List<(u8, i8)>) {
  offsets = places.map(((chunk, distance)) => max(Int(chunk % 5) * chunk_size + distance % 3, 0))
  var marks = Marks.new(), plain = Set<Size>()
  for offset in offsets {
    expect marks.has(offset) == plain.has(offset)
    expect marks.add(offset) == plain.add(offset)
  }

  expect marks.list() == plain.keys().sorted()
}
