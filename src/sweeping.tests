import ./network { Settings }
import ./objects { ObjectHeap }
import ./plan { Method }

// Each object fills a page of two words, and has one slot.
fn heap_of_pages(count: Size, servers: Int, cache_pages: Int) -> ObjectHeap {
  var heap = ObjectHeap.new(Layout { servers, page_shift: 1, stripe_shift: 1 }, cache_pages)
  for _ in 0..count { _ = heap.allocate(1, 0) }
  heap
}

fn ObjectHeap.verdict(edit self, root_pages: [Int], method: Method) -> Verdict {
  decisions = plan.force_method(self, method)
  marked = marking.mark(edit @memory, root_pages.map(page => 2 * page), decisions, Settings {})
  judge(marked, @memory, @space.in_use.list())
}

test "a page is judged the same, whichever machine traced it" {
  var heap = heap_of_pages(8, servers: each(1, 3), cache_pages: each(1, 5, 8))
  expect heap.verdict([1, 4, 5, 6], each(Method.all)).dead_pages == [0, 2, 3, 7]
}

test "a page that's free already isn't freed again" {
  var heap = heap_of_pages(4, servers: 2, cache_pages: 1)
  heap.free([1, 3])
  expect heap.verdict([2], :trace_here) == Verdict { dead_pages: [0], bytes_sent: 4 * 65 }
}

test "each message is rounded up to whole bytes, and has a header on each packet" {
  (pages, method, request, answer) = each(
    (8, Method.send_back, 1 + 64, 1 + 64),
    (8, Method.trace_here, 2 + 64, 1 + 64),
    (9, Method.trace_here, 3 + 64, 2 + 64),
    (32_760, Method.trace_here, 4096 + 64, 4095 + 64),
    (32_768, Method.trace_here, 4097 + 128, 4096 + 64),
    (32_769, Method.send_back, 1 + 64, 4097 + 128),
  )

  var heap = heap_of_pages(pages, servers: 1, cache_pages: pages)
  expect heap.verdict([], method).bytes_sent == request + answer
}
