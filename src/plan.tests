import ./objects { ObjectHeap }

// Pages have 512 words, and pages 0 and 1 are on the first of two servers.
const two_servers = Layout { servers: 2, page_shift: 9, stripe_shift: 10 }

fn methods(heap: ObjectHeap) -> List<(Int, Method)> {
  decide(two_servers, heap.memory.cache).map(decision => (decision.page, decision.method))
}

test "a page of new data is traced here" {
  var heap = ObjectHeap.new(two_servers, 8)
  for _ in 0..4 { _ = heap.allocate(1, 1000) }
  expect methods(heap) == [(0, :trace_here)]
}

test "a page of many objects with one small change is sent back" {
  var heap = ObjectHeap.new(two_servers, 8)
  objects = List.filled_by(100, _ => heap.allocate(1, 16))
  heap.memory.cache.mark_clean(0)
  expect methods(heap) == []

  heap.write(objects[7], 0, 8)
  expect methods(heap) == [(0, :send_back)]
}

test "an estimate, worked by hand" {
  var heap = ObjectHeap.new(two_servers, 8)
  first = heap.allocate(4, 0)
  second = heap.allocate(1, 0)
  _ = heap.allocate(0, 0)
  same_server = heap.allocate(511, 0)
  other_server = heap.allocate(511, 0)
  heap.set_link(first, 0, second)
  heap.set_link(first, 1, same_server)
  heap.set_link(first, 2, same_server)
  for page in 0..3 { heap.memory.cache.mark_clean(page) }
  heap.set_link(first, 3, other_server)
  heap.set_link(second, 0, same_server)

  cache = heap.memory.cache
  expect count_crossings(two_servers, cache, 0)
    == Crossings { entries: 2, to_home: 1, to_others: 1 }

  // The two changes take 19 bits each, and 1 and 2 bits for their positions.
  expect decide(two_servers, cache)[0].estimate == Estimate { trace_here: 4 + 6, send_back: 4 + 6 }
  expect decide(two_servers, cache)[0].method == :send_back
}

test "a cycle within a page still has to be entered" {
  var heap = ObjectHeap.new(two_servers, 8)
  object = heap.allocate(1, 0)
  heap.set_link(object, 0, object)
  expect count_crossings(two_servers, heap.memory.cache, 0).entries == 1
}

test "a link to another modified page favors neither method" {
  var heap = ObjectHeap.new(two_servers, 8)
  object = heap.allocate(1, 0)
  heap.set_link(object, 0, heap.allocate(511, 0))
  expect count_crossings(two_servers, heap.memory.cache, 0)
    == Crossings { entries: 1, to_home: 0, to_others: 1 }
}
