test "a run that's too short is passed over, and kept for a smaller object" {
  var space = Space.new(BitSet.of([0, 2, 5]), 12)
  expect [2, 3, 1, 1, 3, 2, 1].map(count => space.take_run(count)) == [3, 6, 1, 9, none, 10, none]
  expect space.in_use.count() == 12
}

test "the space can be filled to its last page, and no further" {
  var space = Space.new(BitSet.of([0, (1 << 14) - 3]), 1 << 14)
  expect space.take_run((1 << 14) - 3) is none
  expect space.take_run((1 << 14) - 4) == 1
  expect space.take_run(3) is none
  expect space.take_run(2) == (1 << 14) - 2
  expect space.take_run(1) is none
}

type Count = Int where 1 <= it <= 5

test "each run is the one that a plain search finds" (pages: List<Bool>, counts: List<Count>) {
  numbers: List<Size> = List.filled_by(pages.size, page => page)
  var is_used = copy pages
  var space = Space.new(BitSet.of(numbers.filter(page => is_used[page])), pages.size)
  for count in counts {
    expected = numbers.find_where(first => {
      first + count <= is_used.size and not is_used[first..first + count].has(true)
    })

    expect space.take_run(count) == expected
    if expected is some(first) { is_used[first..first + count].fill(true) }
    expect space.in_use.list() == numbers.filter(page => is_used[page])
  }
}
