// What the bits of a message stand for. The claims on wire.stet's writers and readers tie both of
// them to this.
import cursor/low_bits { Reader, Writer, bit_at, number_at, written_bit }

// A value, and the position of the first bit after its code.
pub spec data Number { value: Int, end: Int }
pub spec data Numbers { values: List<Int>, end: Int }

// How many 0 bits there are before the next 1.
pub spec fn zeros_at(data: [u8], at: Int) -> Int {
  decreases 8 * data.size - at
  claim result >= 0

  if at >= 8 * data.size or bit_at(data, at) == 1 { 0 } else { 1 + zeros_at(data, at + 1) }
}

pub proof fn zero_bits_and_a_one(data: [u8], at: Int, zeros: Int) {
  require zeros >= 0, number_at(data, at, zeros) == 0, number_at(data, at + zeros, 1) == 1
  decreases zeros
  claim zeros_at(data, at) == zeros

  if zeros > 0 { zero_bits_and_a_one(data, at + 1, zeros - 1) }
}

// An exponential Golomb code.
pub spec fn number(data: [u8], at: Int, order: Int) -> Number {
  opaque
  excess = zeros_at(data, at)
  bits = max(order + max(excess - 1, 0), 0)
  top_bit = if excess == 0 { 0 } else { 1 << bits }
  Number { value: top_bit + number_at(data, at + excess + 1, bits), end: at + excess + 1 + bits }
}

// The first members of a set, each given by how many numbers it skips.
pub spec fn members(data: [u8], at: Int, order: Int, count: Int) -> Numbers {
  decreases count
  claim result.values.size == max(count, 0)

  if count <= 0 { return Numbers { values: [], end: at } }
  earlier = members(data, at, order, count - 1)
  gap = number(data, earlier.end, order)
  next = if count == 1 { 0 } else { earlier.values[count - 2] + 1 }
  Numbers { values: earlier.values + [next + gap.value], end: gap.end }
}

// A size, and unless that's 0, five bits of order and the members.
pub spec fn set(data: [u8], at: Int) -> Numbers {
  opaque
  size = number(data, at, 0)
  if size.value == 0 { return Numbers { values: [], end: size.end } }
  members(data, size.end + 5, number_at(data, size.end, 5), size.value)
}

// Three bits of length, and then from one to eight bytes.
pub spec fn word(data: [u8], at: Int) -> Number {
  opaque
  bits = 8 * (number_at(data, at, 3) + 1)
  low = number_at(data, at + 3, min(bits, 32))
  high = number_at(data, at + 3 + min(bits, 32), max(bits - 32, 0))
  Number { value: (high << 32) + low, end: at + 3 + bits }
}

pub spec fn words(data: [u8], at: Int, count: Int) -> Numbers {
  decreases count
  claim result.values.size == max(count, 0)

  if count <= 0 { return Numbers { values: [], end: at } }
  earlier = words(data, at, count - 1)
  last = word(data, earlier.end)
  Numbers { values: earlier.values + [last.value], end: last.end }
}

// All the bytes that the reader was made for.
pub spec fn source(input: Reader) -> [u8] {
  var finished = input
  finished.skip(input.remaining()) catch _ { return [] }
  finished.bytes_read()
}

// Whether the data begins with the bits that have been written so far.
pub spec fn begins_with(data: [u8], out: Writer) -> Bool {
  opaque
  every i in 0..out.position() {
    bit_at(data, i) == written_bit(out.out, out.out.size, out.buffer, i)
  }
}
