import ./objects { ObjectHeap }

fn Marker.trace_page_0(edit self, heap: ObjectHeap) -> List<u32> {
  @trace(
    address => if address < 16 { address } else { none },
    (address, _) => heap.memory.view(address),
  )
}

test "a marker follows links on its own pages, and passes each of the others on once" {
  two_pages = Layout { servers: 1, page_shift: 4, stripe_shift: 4 }
  var heap = ObjectHeap.new(two_pages, 2)
  first = heap.allocate(2, 0)
  second = heap.allocate(3, 0)
  garbage = heap.allocate(2, 0)
  far = heap.allocate(10, 0)
  farther = heap.allocate(0, 0)
  for (from, slot, to) in [
    (first, 0, second),
    (first, 1, far),
    (second, 0, first),
    (second, 2, far),
    (garbage, 0, far),
    (garbage, 1, farther),
  ] {
    heap.set_link(from, slot, to)
  }

  var marker =
    Marker.new(two_pages, proof_only(Share { graph: heap.memory.graph([]), offsets: [] }))
  marker.add(first.address)
  expect marker.trace_page_0(heap) == [16]
  expect marker.marks.list() == [first.address, second.address]

  marker.add(garbage.address)
  expect marker.trace_page_0(heap) == [27]
}
