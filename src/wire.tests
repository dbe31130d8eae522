fn set_bytes(ascending: [u32]) -> List<u8> {
  var out = Writer.new()
  put_set(edit out, ascending)
  out.finish()
}

fn bits_written(out: Writer) -> Int { 8 * out.out.size + out.pending }

test "a set, worked by hand" {
  // Lowest bit first: the size 2 is 001 0, the order 0 is 00000, and the gaps 0 and 1 are 1 and 01.
  expect set_bytes([0, 2]) == [0b0000_0100, 0b1010]
  expect set_bytes([]) == [1]
}

test "a number reads back, and takes the bits that were predicted" (number: u32, order: Order) {
  var out = Writer.new()
  put_number(edit out, number, order)
  expect bits_written(out) == code_bits(width(number), order)
  bytes = out.finish()
  var input = low_bits.reader(bytes)
  expect read_number(edit input, order) == number
}

test "a word reads back, and takes the bits that were predicted" (full: u64) {
  word = full >> each(0..64)
  var out = Writer.new()
  put_word(edit out, word)
  expect bits_written(out) == word_bits(word)
  bytes = out.finish()
  var input = low_bits.reader(bytes)
  expect read_word(edit input) == word
}

test "no other order makes a set shorter" (numbers: Set<u32>) {
  members = numbers.keys().sorted()
  bits_by_order = List.filled_by(32, order => {
    var out = Writer.new()
    put_members(edit out, members, order)
    bits_written(out)
  })

  expect bits_by_order[best_order(members)] == bits_by_order.min()
}

test "a run costs a bit for each member, and links 100 words apart cost a byte" {
  expect set_bytes(List.filled_by(8000, i => u32(i))).size == 1004
  expect set_bytes(List.filled_by(8000, i => u32(100 * i))).size == 8004
}
