import ./cache { Change }

// Eight pages of four words, on three servers.
fn small_memory(cache_pages: Capacity) -> Memory {
  var memory = Memory.new(Layout { servers: 3, page_shift: 2, stripe_shift: 3 }, cache_pages)
  for _ in 0..8 { memory.add_page() }
  memory
}

type SmallAddress = Int where 0 <= it < 32
type SmallCapacity = Int where 1 <= it <= 9
type Access = load(SmallAddress) | store(SmallAddress, u64)

test "paging never loses a write" (cache_pages: SmallCapacity, accesses: List<Access>) {
  var memory = small_memory(cache_pages), plain = [u64(0); 32]
  for access in accesses {
    match access {
      :load(address) => expect memory.load(address) == plain[address]
      :store(address, word) => {
        memory.store(address, word)
        plain[address] = word
      }
    }
  }

  // A server's copy, with the cache's changes applied, is the newest data.
  for page in 0..8 {
    (home, start) = memory.place_at_home(page)
    var words = copy memory.servers[home][start..start + 4]
    if memory.cache.is_modified(page) {
      for change in memory.cache.changes(page) { words[change.address - 4 * page] = change.word }
    }

    expect words == plain[4 * page..4 * page + 4]
  }

  expect List.filled_by(8, page => page).count(page => memory.cache.has(page)) <= cache_pages
}

test "a server's copy is stale until the page is evicted" {
  var memory = small_memory(1)
  memory.store(9, 77)
  expect memory.cache.modified_pages() == [2] and memory.servers[1][1] == 0
  expect memory.cache.changes(2) == [Change { address: 9, word: 77 }]

  _ = memory.load(0)
  expect memory.cache.modified_pages() == [] and memory.servers[1][1] == 77
}

test "storing the same value doesn't modify a page" {
  var memory = small_memory(1)
  memory.store(9, 0)
  expect memory.cache.modified_pages() == []
}

test "a page that was used since the last eviction gets a second chance" {
  var memory = small_memory(3)
  for page in [0, 1, 2, 3, 1, 4] { _ = memory.load(4 * page) }
  expect memory.cache.has(1) and not memory.cache.has(2)
}
