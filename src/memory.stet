// The memory of all the machines, and the paging between them while the workload runs.
import ./cache { Cache, Capacity }
import ./layout { Address, Layout }

pub type Memory {
  pub readonly layout: Layout,
  pub readonly page_count: Size = 0,
  pub cache: Cache,

  // Each server's words. Its copy of a page is stale while the cache's is modified.
  pub servers: List<List<u64>> = [],
}

pub fn Memory.new(layout: Layout, cache_pages: Capacity) -> Memory {
  Memory { layout, cache: Cache.new(layout, cache_pages) }
}

// Adds a page of zeros to the end of the heap. A server joins when it gets its first page.
pub fn Memory.add_page(edit self) {
  home = @layout.home(@layout.page_start(@page_count))
  if home == @servers.size { @servers.push([]) }
  @servers[home].grow_by(@layout.page_words(), 0)
  @page_count += 1
}

pub fn Memory.load(edit self, address: Address) -> u64 {
  offset = @bring_in(address)
  @cache.words[offset]
}

pub fn Memory.store(edit self, address: Address, word: u64) {
  offset = @bring_in(address)
  @cache.store(offset, word)
}

// Returns the address's offset in the cache, after fetching its page if that's needed.
fn Memory.bring_in(edit self, address: Address) -> Size {
  if @cache.offset_of(address) is some(offset) {
    @cache.note_use(offset)
    return offset
  }

  if @cache.choose_victim() is some(victim) and @cache.is_modified(victim) { @write_back(victim) }
  page = @layout.page_of(address)
  (home, start) = @place_at_home(page)
  @cache.admit(page, @servers[home][start..start + @layout.page_words()])
  @cache.offset_of(address) else panic("the page was just admitted")
}

fn Memory.write_back(edit self, page: Size) {
  (home, start) = @place_at_home(page)
  @servers[home][start..start + @layout.page_words()].copy_from(@cache.page(page))
  @cache.mark_clean(page)
}

// Returns the page's server, and the offset at which the page starts there.
fn Memory.place_at_home(self, page: Size) -> (Size, Size) {
  address = @layout.page_start(page)
  (@layout.home(address), @layout.offset_at_home(address))
}
