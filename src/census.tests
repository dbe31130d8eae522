import random
import ./objects { Object, ObjectHeap }

// A page stays in the list once it has had a target.
fn Census.counts(self) -> (Size, Size, List<TargetPage>, Size) {
  (@cells, @inside, @on_home.filter(each => each.targets > 0), @on_other_servers)
}

fn Censuses.get(self, page: Size) -> read Census? { @by_page.get(page) }

// Pages have 1,024 words, and the even ones are on the first of two servers.
const two_servers = Layout { servers: 2, page_shift: 10, stripe_shift: 10 }

test "a census counts each target once, by where it is" {
  var heap = ObjectHeap.new(two_servers, 8)
  (first, second) = (heap.allocate(6, 0), heap.allocate(0, 0))
  [one, two, _, four] = List.filled_by(4, _ => heap.allocate(1023, 0)) else panic("there are four")
  for slot, target in [four, second, two, one, four, second] { heap.set_link(first, slot, target) }
  expect Census.of(heap.memory, 0).counts()
    == (2, 1, [TargetPage { page: 2, targets: 1 }, TargetPage { page: 4, targets: 1 }], 1)
}

test "a census that's stored agrees with a new one, whatever is linked, evicted or freed" (
  seed: Int,
) {
  var rng = random.new(seed), objects = List<(Object, Size)>()
  shape = Layout { ..two_servers, page_shift: rng.between(8, 10) }
  var heap = ObjectHeap.new(shape, rng.between(1, 6))
  for _ in 0..12 {
    for _ in 0..rng.between(1, 8) {
      links = if rng.chance(0.05) { 1100 } else { rng.between(1, 4) }
      objects.push((heap.allocate(links, rng.below(2000)), links))
    }

    for _ in 0..rng.below(40) {
      (from, links) = objects[rng.below(objects.size)]
      to: Object? = if rng.chance(0.2) { none } else { objects[rng.below(objects.size)].0 }
      heap.set_link(from, rng.below(links), to)
    }

    heap.take_censuses()
    for page in heap.memory.cache.modified_pages() {
      expect heap.censuses.get(page)?.counts() == Census.of(heap.memory, page).counts()
    }

    if rng.chance(0.3) {
      page = rng.below(heap.memory.page_count)
      heap.free([page])
      objects.retain(((object, _)) => {
        not 0 <= page - shape.page_of(object.address) < object.page_count(shape)
      })
    }
  }
}

test "a census with many corrections is dropped" {
  var heap = ObjectHeap.new(two_servers, 8)
  index = heap.allocate(17, 0)
  heap.take_censuses()
  for slot in 0..17 {
    expect heap.censuses.get(0) is not none
    heap.set_link(index, slot, heap.allocate(0, 0))
  }

  expect heap.censuses.get(0) is none
}

test "a tiny page has no census stored, and a small one only while it's modified" {
  page_shift = each(6, 7, 9, 10)
  var heap = ObjectHeap.new(Layout { ..two_servers, page_shift }, 8)
  _ = heap.allocate(1, 0)
  heap.take_censuses()
  expect (heap.censuses.get(0) is not none) == (page_shift > 6)

  heap.memory.write_back(0)
  heap.take_censuses()
  expect (heap.censuses.get(0) is not none) == (page_shift > 9)
}
