// Compact codes for what the machines send each other: sets of numbers, and heap words.
import cursor
import cursor/low_bits { Reader, Writer }

// An exponential Golomb code suits numbers of about `order` bits, and grows gently beyond that.
type Order = Int where 0 <= it < 32

const order_bits = 5
const length_bits = 3

fn width(number: u32) -> Int { u64(number).bit_width() }

fn code_bits(number_width: Int, order: Order) -> Int {
  if number_width <= order { 1 + order } else { 2 * number_width - order }
}

// Returns what a set pays for a member that skips this many numbers, at order 0.
pub fn gap_bits(gap: u32) -> Int { code_bits(width(gap), 0) }

// Writes, in unary, how many bits wider than `order` the number is, and then the number. If it's
// wider, its top bit has to be 1, and is left out.
fn put_number(edit out: Writer, number: u32, order: Order) {
  excess = max(width(number) - order, 0)
  out.unary(u32(excess))
  out.put(number, if excess == 0 { order } else { order + excess - 1 })
}

fn read_number(edit input: Reader, order: Order) -> u32 fails cursor.Error {
  excess = input.unary()
  if excess == 0 { return u32(input.unsigned(order)) }
  low_bits = order + excess - 1
  u32((1 << low_bits) + input.unsigned(low_bits))
}

// Calls `visit` with how many numbers are skipped before each member.
inline fn each_gap(ascending: [u32], visit: fn(u32)) {
  var next = 0
  for member in ascending {
    visit(u32(member - next))
    next = Int(member) + 1
  }
}

fn best_order(ascending: [u32]) -> Order {
  var count_by_width = [0; 33], widest = 0
  each_gap(ascending, gap => {
    count_by_width[width(gap)] += 1
    widest = max(widest, width(gap))
  })

  var best: Order = 0, fewest_bits = Int.max_value()
  for order in 0..=min(widest, 31) {
    var bits = 0
    for each_width in 0..=widest {
      bits += count_by_width[each_width] * code_bits(each_width, order)
    }

    if bits < fewest_bits { (best, fewest_bits) = (order, bits) }
  }

  best
}

// Writes the set's size, the order that makes it shortest, and then the gaps between its members.
// The members have to be ascending, with no repeats.
pub fn put_set(edit out: Writer, ascending: [u32]) {
  put_number(edit out, u32(ascending.size), 0)
  if ascending.is_empty() { return }
  order = best_order(ascending)
  out.put(order, order_bits)
  each_gap(ascending, gap => put_number(edit out, gap, order))
}

pub fn read_set(edit input: Reader) -> List<u32> fails cursor.Error {
  size = read_number(edit input, 0)
  var members = List<u32>(), next = 0
  if size == 0 { return members }
  order = input.unsigned(order_bits)
  for _ in 0..size {
    member = u32(next + read_number(edit input, order))
    members.push(member)
    next = Int(member) + 1
  }

  members
}

fn significant_bytes(word: u64) -> Int { max(word.bit_width().ceil_div(8), 1) }

pub fn word_bits(word: u64) -> Int { length_bits + 8 * significant_bytes(word) }

// Leaves out the word's leading zero bytes, which are most of a link or a header.
pub fn put_word(edit out: Writer, word: u64) {
  bits = 8 * significant_bytes(word)
  out.put(bits / 8 - 1, length_bits)
  out.put(u32.wrap(word), min(bits, 32))
  out.put(Int(word >> 32), max(bits - 32, 0))
}

pub fn read_word(edit input: Reader) -> u64 fails cursor.Error {
  bits = 8 * (input.unsigned(length_bits) + 1)
  low = input.unsigned(min(bits, 32))
  high = input.unsigned(max(bits - 32, 0))
  (u64(high) << 32) | u64(low)
}
