import random
import ./cache { Change }
import ./wire

// Eight pages of four words, on three servers.
fn small_memory(cache_pages: Capacity) -> Memory {
  var memory = Memory.new(Layout { servers: 3, page_shift: 2, stripe_shift: 3 }, cache_pages)
  for _ in 0..8 { memory.add_page() }
  memory
}

type SmallAddress = Int where 0 <= it < 32
type SmallCapacity = Int where 1 <= it <= 9
type Access = load(SmallAddress) | store(SmallAddress, List<u64>) | erase_page_of(SmallAddress)

test "paging never loses a write" (cache_pages: SmallCapacity, accesses: List<Access>) {
  var memory = small_memory(cache_pages), plain = [u64(0); 32]
  for access in accesses {
    match access {
      :load(address) => expect memory.load(address) == plain[address]
      :store(address, offered) => {
        words = offered.first_items(4 - address % 4)
        memory.store(address, words)
        plain[address..address + words.size].copy_from(words)
      }
      :erase_page_of(address) => {
        page = address / 4
        memory.erase(page)
        plain[4 * page..4 * page + 4].fill(0)
      }
    }
  }

  // A server's copy, with the cache's changes applied, is the newest data.
  for page in 0..8 {
    (home, start) = memory.place_at_home(4 * page)
    var words = copy memory.servers[home][start..start + 4]
    if memory.cache.is_modified(page) {
      for change in memory.cache.changes(page) { words[change.address - 4 * page] = change.word }
    }

    expect words == plain[4 * page..4 * page + 4]
  }

  expect List.filled_by(8, page => page).count(page => memory.cache.has(page)) <= cache_pages
}

fn bits_counted_afresh(changes: [Change]) -> Int {
  var bits = 0
  for at, change in changes {
    gap = if at == 0 { 0 } else { change.address - changes[at - 1].address - 1 }
    bits += wire.gap_bits(u32(gap)) + wire.word_bits(change.word)
  }

  bits
}

test "a page's running total of bits is that of its changes" (seed: Int) {
  var rng = random.new(seed)
  shape = Layout { servers: 2, page_shift: rng.between(1, 12), stripe_shift: 12 }
  var memory = Memory.new(shape, 2)
  for _ in 0..3 { memory.add_page() }
  for _ in 0..100 {
    page = if rng.chance(0.05) { 2 } else { rng.below(2) }
    at = rng.below(shape.page_words())
    count = min(rng.between(1, 3), shape.page_words() - at)
    memory.store(
      shape.page_start(page) + at,
      List.filled_by(count, _ => u64(rng.below(3)) << rng.below(63)),
    )
    if rng.chance(0.02) { memory.write_back(page) }
    expect memory.cache.change_bits(page) == bits_counted_afresh(memory.cache.changes(page))
    if rng.chance(0.02) { memory.erase(page) }
  }
}

test "a server's copy is out of date until the page is evicted" {
  var memory = small_memory(1)
  memory.store(9, [77])
  expect memory.cache.modified_pages() == [2] and memory.servers[1][1] == 0
  expect memory.cache.changes(2) == [Change { address: 9, word: 77 }]

  _ = memory.load(0)
  expect memory.cache.modified_pages() == [] and memory.servers[1][1] == 77
}

test "storing the same value doesn't modify a page" {
  var memory = small_memory(1)
  memory.store(9, [0])
  expect memory.cache.modified_pages() == []

  memory.store(8, [5, 6, 7])
  _ = memory.load(0)
  memory.store(8, [5, 0, 7, 0])
  expect memory.cache.changes(2) == [Change { address: 9, word: 0 }]
}

test "a page that was used since the last eviction gets a second chance" {
  var memory = small_memory(3)
  for page in [0, 1, 2, 3, 1, 4] { _ = memory.load(4 * page) }
  expect memory.cache.has(1) and not memory.cache.has(2)
}

fn Memory.cached_pages(self) -> List<Int> {
  List.filled_by(8, page => page).filter(page => @cache.has(page))
}

test "an erased page is zeros on every machine, and isn't modified" {
  var memory = small_memory(1)
  memory.store(9, [77])
  _ = memory.load(0)
  memory.store(10, [78])
  memory.erase(2)
  expect memory.cached_pages() == [] and memory.cache.modified_pages() == []
  expect memory.servers[1].all(word => word == 0)

  // The next page has the same frame, and none of the changes.
  expect memory.load(10) == 0 and memory.cache.changes(2) == []
}

test "all that was stored on a large page is erased, and nothing of the others" (seed: Int) {
  var rng = random.new(seed), plain = List.filled(3 * 1024, u64(0))
  var memory = Memory.new(Layout { servers: 1, page_shift: 10, stripe_shift: 10 }, 2)
  for _ in 0..3 { memory.add_page() }
  for _ in 0..50 {
    page = rng.below(3)
    if rng.chance(0.2) {
      memory.erase(page)
      plain[1024 * page..1024 * (page + 1)].fill(0)
    } else {
      address = 1024 * page + rng.below(1023)
      memory.store(address, [7, 8])
      plain[address..address + 2].copy_from([7, 8])
    }
  }

  for page in memory.cache.modified_pages() { memory.write_back(page) }
  expect memory.servers[0] == plain
}

test "an erased page's room in the cache is taken before any page is evicted" {
  var memory = small_memory(4)
  for page in [0, 1, 2, 3] { _ = memory.load(4 * page) }
  for page in [1, 3, 7] { memory.erase(page) }
  for page in [4, 5] { _ = memory.load(4 * page) }
  expect memory.cached_pages() == [0, 2, 4, 5]

  // The clock goes on from where it was.
  _ = memory.load(4 * 6)
  expect memory.cached_pages() == [2, 4, 5, 6]
}
