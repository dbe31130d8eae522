import ./marking
import ./network { Settings }
import ./objects { ObjectHeap }
import ./layout { Layout }

// Pages have 512 words, and pages 0 and 1 are on the first of two servers.
const two_servers = Layout { servers: 2, page_shift: 9, stripe_shift: 10 }

// Counts each page again, whatever censuses the heap has stored.
pub fn decide_afresh(heap: ObjectHeap) -> List<Decision> { decide(heap.memory, Censuses.new()) }

// Returns a decision to use this method for each modified page, whatever its estimates are.
pub fn force_method(heap: ObjectHeap, method: Method) -> List<Decision> {
  decide_afresh(heap).map(decision => Decision { ..decision, method })
}

fn methods(heap: ObjectHeap) -> List<(Int, Method)> {
  decide_afresh(heap).map(decision => (decision.page, decision.method))
}

fn first_crossings(heap: ObjectHeap) -> Crossings {
  count_crossings(heap.memory, Census.of(heap.memory, 0))
}

test "a page of new data is traced here" {
  var heap = ObjectHeap.new(two_servers, 8)
  for _ in 0..4 { _ = heap.allocate(1, 1000) }
  expect methods(heap) == [(0, :trace_here)]
}

test "a page of many objects with one small change is sent back" {
  var heap = ObjectHeap.new(two_servers, 8)
  objects = List.filled_by(100, _ => heap.allocate(1, 16))
  heap.memory.write_back(0)
  expect methods(heap) == []

  heap.write(objects[7], 0, 8)
  expect methods(heap) == [(0, :send_back)]
}

test "an estimate, worked by hand" {
  var heap = ObjectHeap.new(two_servers, 8)
  first = heap.allocate(4, 0)
  second = heap.allocate(1, 0)
  _ = heap.allocate(0, 0)
  same_server = heap.allocate(511, 0)
  other_server = heap.allocate(511, 0)
  heap.set_link(first, 0, second)
  heap.set_link(first, 1, same_server)
  heap.set_link(first, 2, same_server)
  for page in 0..3 { heap.memory.write_back(page) }
  heap.set_link(first, 3, other_server)
  heap.set_link(second, 0, same_server)

  expect first_crossings(heap) == Crossings { entries: 2, to_home: 1, to_others: 1 }

  // The two changes take 19 bits each, and 1 and 2 bits for their positions.
  expect decide_afresh(heap)[0].estimate == Estimate { trace_here: 4 + 6, send_back: 4 + 6 }
  expect decide_afresh(heap)[0].method == :send_back
}

test "a cycle within a page still has to be entered" {
  var heap = ObjectHeap.new(two_servers, 8)
  object = heap.allocate(1, 0)
  heap.set_link(object, 0, object)
  expect first_crossings(heap).entries == 1
}

test "a link to another modified page favors neither method" {
  var heap = ObjectHeap.new(two_servers, 8)
  object = heap.allocate(1, 0)
  heap.set_link(object, 0, heap.allocate(511, 0))
  expect first_crossings(heap) == Crossings { entries: 1, to_home: 0, to_others: 1 }
}

// Evicts every page, by making an object that's twice as large as the cache, and then reading it.
fn ObjectHeap.write_everything_back(edit self) {
  large = @allocate(200 * 511, 0)
  @read(large)
}

// Returns the bytes of a pause's messages, without their headers and credit.
fn body_bytes(take heap: ObjectHeap, root: Int, method: Method) -> Int {
  decisions = force_method(heap, method)
  marking.mark(edit heap.memory, [root], decisions, Settings {}).network.traffic.body_bytes
}

// Returns a page's estimate, and the bytes that it really adds to a pause by being modified. The
// root is on the same server, and links to `entries` objects on the page. The page has `exits`
// links to other pages there, and `written` words of new data.
fn estimated_and_real(entries: Size, exits: Size, written: Size) -> (Estimate, Estimate) {
  var heap = ObjectHeap.new(Layout { ..two_servers, stripe_shift: 20 }, 100)
  first = heap.allocate(exits, 8 * written)
  entered = [first] + List.filled_by(entries - 1, _ => heap.allocate(0, 0))
  root = heap.allocate(511, 0)
  for slot, object in entered { heap.set_link(root, slot, object) }
  for slot in 0..exits { heap.set_link(first, slot, heap.allocate(511, 0)) }
  heap.write_everything_back()
  if_clean = body_bytes(heap, root.address, :send_back)

  heap.write(first, 0, 8 * written)
  [decision] = decide_afresh(heap) else panic("one page is modified")
  real = Estimate {
    trace_here: body_bytes(heap, root.address, :trace_here) - if_clean,
    send_back: body_bytes(heap, root.address, :send_back) - if_clean,
  }

  (decision.estimate, real)
}

test "sending a page back costs what was estimated, to within two bytes" {
  (estimated, real) = estimated_and_real(each(1, 60), each(0, 60), each(1, 2, 30, 300))
  expect (real.send_back - estimated.send_back).abs() <= 2
}

test "tracing here costs from half of the estimate to all of it, if links are a page apart" {
  (estimated, real) = estimated_and_real(1, each(0, 1, 3, 10, 60), each(1, 300))
  expect estimated.trace_here / 2 <= real.trace_here <= estimated.trace_here
}

// The estimate charges two bytes for every link, but a run of neighbors takes a bit for each.
test "tracing here costs much less than the estimate, if links are close together" {
  (estimated, real) = estimated_and_real(60, 0, 1)
  expect estimated == Estimate { trace_here: 122, send_back: 11 }
  expect real == Estimate { trace_here: 10, send_back: 9 }
}
