// Its pages have four words, and all stay in the cache.
fn small_heap() -> ObjectHeap {
  ObjectHeap.new(Layout { servers: 2, page_shift: 2, stripe_shift: 2 }, 100)
}

fn ObjectHeap.targets(self, address: Address) -> List<u32> {
  layout = @memory.layout
  var found = List<u32>()
  cell.push_targets(layout, address, @memory.view(address), edit found)
  found
}

test "an object that doesn't fit in the rest of a page starts the next" {
  var heap = small_heap()
  addresses = [(0, 0), (1, 0), (0, 1), (0, 8), (3, 0)].map(
    ((links, bytes)) => heap.allocate(links, bytes).address
  )
  expect addresses == [0, 1, 4, 6, 8] and heap.memory.page_count == 3
  expect cell.starts(heap.memory.layout, heap.memory.view(0)) == [0, 1]
  expect cell.starts(heap.memory.layout, heap.memory.view(4)) == [0, 2]
}

test "a large object is a chain of cells, and its data is never taken for links" {
  var heap = small_heap()
  small = heap.allocate(0, 0)
  large = heap.allocate(4, 24)
  expect large.address == 4 and large.page_count(heap.memory.layout) == 3

  heap.set_link(large, 2, small)
  heap.set_link(large, 3, large)
  expect heap.targets(4) == [8, 0] and heap.targets(8) == [12, 4] and heap.targets(12) == []

  heap.set_link(large, 2, none)
  expect heap.targets(4) == [8]
  expect heap.allocate(0, 0).address == 14
}

test "a write changes just the words that hold its bytes" {
  var heap = small_heap()
  object = heap.allocate(0, 24)
  heap.memory.write_back(0)
  heap.write(object, 3, 0)
  expect heap.memory.cache.changes(0) == []
  heap.write(object, 15, 2)
  expect heap.memory.cache.changes(0).map(change => change.address) == [2, 3]
}

test "nothing is written outside an object, or outside the heap" {
  var heap = small_heap()
  object = heap.allocate(1, 5)
  expect heap.set_link(object, 1, none) fails :no_such_slot
  expect heap.write(object, 4, 2) fails :outside_data
  expect heap.allocate(3 << 30, 0) fails :heap_is_full
  expect heap.allocate(1 << 56, 1 << 56) fails :heap_is_full
}

test "an object follows the last one on its page, unless that page has been freed" {
  var heap = small_heap()
  expect [3, 0].map(links => heap.allocate(links, 0).address) == [0, 4]
  heap.free([0])
  expect heap.allocate(0, 0).address == 5

  heap.free([1])
  expect heap.allocate(0, 0).address == 0 and heap.memory.page_count == 2
}

test "an object that fills a freed page doesn't lead the next onto the page after it" {
  var heap = small_heap()
  for links in [3, 1] { _ = heap.allocate(links, 0) }
  heap.free([0])
  expect [3, 0].map(links => heap.allocate(links, 0).address) == [0, 8]
}

test "a run of free pages goes on past the heap's end" {
  var heap = small_heap()
  for _ in 0..4 { _ = heap.allocate(3, 0) }
  heap.free([0, 2, 3])
  expect heap.allocate(9, 0).address == 8 and heap.memory.page_count == 5
}

test "an object on a freed page has none of the links or data that were there" {
  var heap = small_heap()
  first = heap.allocate(1, 16)
  heap.set_link(first, 0, first)
  heap.free([0])
  expect heap.allocate(2, 0).address == first.address
  expect List.filled_by(3, at => heap.memory.load(1 + at)) == [0, 0, 0]
}

// Placing touches no memory, so these needn't hold the 32 GiB.
test "an object is refused only if 32 GiB has no place for it" {
  huge_pages = Layout { servers: 1, page_shift: 18, stripe_shift: 18 }
  var heap = ObjectHeap.new(huge_pages, 1)
  _ = heap.allocate(0, 0)
  expect heap.place(max_heap_words - (1 << 18) + 1) fails :heap_is_full
  expect heap.place(max_heap_words - (1 << 18) - 1) == 1 << 18
  expect heap.place(2) fails :heap_is_full
  expect heap.place(1) == max_heap_words - 1
  expect heap.place(1) fails :heap_is_full

  heap.free([0])
  expect heap.place((1 << 18) + 1) fails :heap_is_full
  expect heap.place(1 << 18) == 0
}
