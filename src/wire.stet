// Compact codes for what the machines send each other: sets of numbers, and heap words.
import cursor
import cursor/low_bits { Reader, Writer, number_at }
import ./spec/codes { Number, Numbers, begins_with, source }

// An exponential Golomb code suits numbers of about `order` bits, and grows gently beyond that.
type Order = Int where 0 <= it < 32

const order_bits = 5
const length_bits = 3

fn width(number: u32) -> Int { u64(number).bit_width() }

fn code_bits(number_width: Int, order: Order) -> Int {
  if number_width <= order { 1 + order } else { 2 * number_width - order }
}

// Returns what a set pays for a member that skips this many numbers, at order 0.
pub fn gap_bits(gap: u32) -> Int { code_bits(width(gap), 0) }

// Each writer's claim says how its bits will read, in any data that the Writer could go on to be.
pub inline fn put_bits(edit out: Writer, value: Size, bits: Int) {
  spec start = (old out).position()
  claim out.position() == start + bits
  claim every data: List<u8> {
    if begins_with(data, out) {
      begins_with(data, old out) and number_at(data, start, bits) == value % (1 << bits)
    }
  }

  out.put(value, bits)
  prove every data: List<u8> {
    if begins_with(data, out) { number_at(data, start, bits) == out.number_at(start, bits) }
  } by {
    low_bits.written_number_reads_back(data, out.out, out.out.size, out.buffer, start, bits)
  }
}

// Writes, in unary, how many bits wider than `order` the number is, and then the number. If it's
// wider, its top bit has to be 1, and is left out.
fn put_number(edit out: Writer, number: u32, order: Order) {
  spec start = (old out).position()
  claim every data: List<u8> {
    if begins_with(data, out) {
      begins_with(data, old out)
        and codes.number(data, start, order) == Number { value: number, end: out.position() }
    }
  }

  excess = max(width(number) - order, 0)
  put_bits(edit out, 0, excess)
  put_bits(edit out, 1, 1)
  spec after_unary = out
  prove every data: List<u8> {
    if begins_with(data, after_unary) { codes.zeros_at(data, start) == excess }
  } by {
    codes.zero_bits_and_a_one(data, start, excess)
  }

  put_bits(edit out, number, if excess == 0 { order } else { order + excess - 1 })
}

inline fn read_unary(edit input: Reader) -> Int fails cursor.Error {
  claim source(input) == source(old input)
  claim if succeeds { result == codes.zeros_at(source(input), old input.position) }
  claim if succeeds { input.position == old input.position + result + 1 }

  spec (data, start) = (source(input), input.position)
  var zeros = 0
  while input.unsigned(1) == 0 {
    invariant codes.zeros_at(data, start) == zeros + codes.zeros_at(data, input.position)

    zeros += 1
  }

  zeros
}

fn read_number(edit input: Reader, order: Order) -> u32 fails cursor.Error {
  claim source(input) == source(old input)
  claim if succeeds {
    codes.number(source(input), old input.position, order)
      == Number { value: result, end: input.position }
  }

  excess = read_unary(edit input)
  if excess == 0 { return u32(input.unsigned(order)) }
  low_bits = order + excess - 1
  u32((1 << low_bits) + input.unsigned(low_bits))
}

// Returns how many numbers are skipped before this member.
inline fn gap_before(ascending: [u32], at: Size) -> u32 {
  if at == 0 { ascending[0] } else { ascending[at] - ascending[at - 1] - 1 }
}

fn best_order(ascending: [u32]) -> Order {
  var count_by_width = [0; 33], widest = 0
  for at in 0..ascending.size {
    gap_width = width(gap_before(ascending, at))
    count_by_width[gap_width] += 1
    widest = max(widest, gap_width)
  }

  var best: Order = 0, fewest_bits = Int.max_value()
  for order in 0..=min(widest, 31) {
    var bits = 0
    for each_width in 0..=widest {
      bits += count_by_width[each_width] * code_bits(each_width, order)
    }

    if bits < fewest_bits { (best, fewest_bits) = (order, bits) }
  }

  best
}

// Writes the set's size, the order that makes it shortest, and then the gaps between its members.
// The members have to be ascending, with no repeats.
pub fn put_set(edit out: Writer, ascending: [u32]) {
  spec start = (old out).position()
  claim every data: List<u8> {
    if begins_with(data, out) {
      begins_with(data, old out)
        and codes.set(data, start) == Numbers { values: ascending, end: out.position() }
    }
  }

  put_number(edit out, u32(ascending.size), 0)
  if ascending.is_empty() { return }
  order = best_order(ascending)
  put_bits(edit out, order, order_bits)
  put_members(edit out, ascending, order)
}

fn put_members(edit out: Writer, ascending: [u32], order: Order) {
  spec start = (old out).position()
  claim every data: List<u8> {
    if begins_with(data, out) {
      begins_with(data, old out)
        and codes.members(data, start, order, ascending.size)
          == Numbers { values: ascending, end: out.position() }
    }
  }

  for at in 0..ascending.size { put_number(edit out, gap_before(ascending, at), order) }
}

pub fn read_set(edit input: Reader) -> List<u32> fails cursor.Error {
  claim source(input) == source(old input)
  claim if succeeds {
    codes.set(source(input), old input.position) == Numbers { values: result, end: input.position }
  }

  size = read_number(edit input, 0)
  var members = List<u32>(), next = 0
  if size == 0 { return members }
  order = input.unsigned(order_bits)
  spec (data, start) = (source(input), input.position)
  for _count in 0..size {
    invariant codes.members(data, start, order, _count)
      == Numbers { values: members, end: input.position }
    invariant next == if members.last() is some(last) { last + 1 } else { 0 }

    member = u32(next + read_number(edit input, order))
    members.push(member)
    next = Int(member) + 1
  }

  members
}

fn significant_bytes(word: u64) -> Int { max(word.bit_width().ceil_div(8), 1) }

pub fn word_bits(word: u64) -> Int { length_bits + 8 * significant_bytes(word) }

// Leaves out the word's leading zero bytes, which are most of a link or a header.
fn put_word(edit out: Writer, word: u64) {
  spec start = (old out).position()
  claim every data: List<u8> {
    if begins_with(data, out) {
      begins_with(data, old out)
        and codes.word(data, start) == Number { value: word, end: out.position() }
    }
  }

  bits = 8 * significant_bytes(word)
  put_bits(edit out, bits / 8 - 1, length_bits)
  put_bits(edit out, u32.wrap(word), min(bits, 32))
  put_bits(edit out, Int(word >> 32), max(bits - 32, 0))
}

fn read_word(edit input: Reader) -> u64 fails cursor.Error {
  claim source(input) == source(old input)
  claim if succeeds {
    codes.word(source(input), old input.position) == Number { value: result, end: input.position }
  }

  bits = 8 * (input.unsigned(length_bits) + 1)
  low = input.unsigned(min(bits, 32))
  high = input.unsigned(max(bits - 32, 0))
  (u64(high) << 32) | u64(low)
}

pub fn put_words(edit out: Writer, words: [u64]) {
  spec start = (old out).position()
  claim every data: List<u8> {
    if begins_with(data, out) {
      begins_with(data, old out)
        and codes.words(data, start, words.size) == Numbers { values: words, end: out.position() }
    }
  }

  for word in words { put_word(edit out, word) }
}

pub fn read_words(edit input: Reader, count: Size) -> List<u64> fails cursor.Error {
  spec data = source(old input)
  spec start = old input.position
  claim source(input) == data
  claim if succeeds {
    codes.words(data, start, count) == Numbers { values: result, end: input.position }
  }

  var words = List<u64>()
  for _done in 0..count {
    invariant codes.words(data, start, _done) == Numbers { values: words, end: input.position }

    words.push(read_word(edit input))
  }

  words
}

pub fn finish(take out: Writer) -> List<u8> {
  claim begins_with(result, out)

  out.finish()
}
