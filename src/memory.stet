// The memory of all the machines, and the paging between them while the workload runs.
import ./cache { Cache }
import ./frames { Capacity }
import ./layout { Address, Layout, max_heap_words }
import ./page_size { PageSize }
import ./spec/graph { Graph }
import ./view { View }

pub type Memory {
  pub readonly layout: Layout,
  pub readonly page_count: Size = 0,
  pub cache: Cache,

  // Each server's words. Its copy of a page is out of date while the cache's is modified.
  pub servers: List<List<u64>> = [],

  // How far into each page anything has been stored, if its size calls for that. A page that's
  // missing has had nothing.
  pub readonly extents: List<u32> = [],
}

// A server's copy of a word. Words that it doesn't have yet will start as zeros.
pub spec fn Memory.word_at_home(self, address: Address) -> u64 {
  words = @servers.get(@layout.home(address)) else return 0
  words.get(@layout.offset_at_home(address)) else 0
}

// The newest data.
pub spec fn Memory.word(self, address: Address) -> u64 {
  @cache.changed_word(address) else @word_at_home(address)
}

pub spec fn Memory.graph(self, roots: [Address]) -> Graph {
  opaque

  claim result.layout == @layout, result.roots == roots
  claim every address: Address { result.word(address) == @word(address) }

  Graph { layout: @layout, words: range_list(0, max_heap_words).map(at => @word(at)), roots }
}

// Whether no machine has anything of a page past its extent, so that erasing that much erases all
// of it. That's so between pauses.
pub spec fn Memory.is_within_extents(self) -> Bool {
  @cache.layout == @layout and every address: Address {
    @layout.within_page(address) < @extent(@layout.page_of(address))
      or (@word_at_home(address) == 0 and not @cache.has_changed(address))
  }
}

pub spec fn Memory.loses_nothing(self, before: Memory) -> Bool {
  if before.is_within_extents() {
    @is_within_extents()
      and @layout == before.layout
      and every address: Address { @word(address) == before.word(address) }
  }
}

pub spec fn Memory.has_nothing_at(self, address: Address) -> Bool {
  @word_at_home(address) == 0 and not @cache.has(@layout.page_of(address))
}

// Whether no machine has anything of these pages now, and the rest are as they were.
pub spec fn Memory.has_erased(self, before: Memory, pages: [Size]) -> Bool {
  if before.is_within_extents() {
    @is_within_extents()
      and @layout == before.layout
      and (every page: Size {
        @cache.has(page) == (before.cache.has(page) and not pages.has(page))
          and @cache.is_modified(page) == (before.cache.is_modified(page) and not pages.has(page))
      })
      and every address: Address {
        if pages.has(@layout.page_of(address)) {
          @has_nothing_at(address)
        } else {
          @word(address) == before.word(address)
        }
      }
  }
}

pub fn Memory.new(layout: Layout, cache_pages: Capacity) -> Memory {
  claim result.is_within_extents()

  Memory { layout, cache: Cache.new(layout, cache_pages) }
}

fn Memory.has_extents(self) -> Bool { PageSize.of(@layout).has_extent }

// Returns how many of the page's first words may be other than zero.
pub fn Memory.extent(self, page: Size) -> Size {
  if @has_extents() { @extents.get(page) else 0 } else { @layout.page_words() }
}

fn Memory.set_extent(edit self, page: Size, extent: Size) {
  claim every other: Size {
    @extent(other)
      == if other == page and @has_extents() { extent } else { (old self).extent(other) }
  }

  if not @has_extents() { return }
  @extents.grow_to(page + 1, 0)
  @extents[page] = u32(extent)
}

// Adds a page of zeros to the end of the heap. A server joins when it gets its first page.
pub fn Memory.add_page(edit self) {
  claim @loses_nothing(old self)

  home = @layout.home_of_page(@page_count)
  if home == @servers.size { @servers.push([]) }
  @servers[home].grow_by(@layout.page_words(), 0)
  @page_count += 1
}

// Makes the page like one that was never used: it's zeros on its server, and isn't in the cache.
pub fn Memory.erase(edit self, page: Size) {
  claim @has_erased(old self, [page])

  (home, start) = @place_at_home(@layout.page_start(page))
  prove @layout.page_of(@layout.page_start(page)) == page
  prove @layout.within_page(@layout.page_start(page)) == 0
  @servers[home][start..start + @layout.page_words()][..@extent(page)].fill(0)
  @set_extent(page, 0)
  @cache.discard(page)
}

pub fn Memory.load(edit self, address: Address) -> u64 {
  claim @loses_nothing(old self)
  claim if (old self).is_within_extents() { result == (old self).word(address) }

  @bring_in(address)
  if @cache.changed_word(address) is some(word) { return word }
  (home, offset) = @place_at_home(address)
  @servers[home][offset]
}

// Returns the main computer's copy of a page that it has, from the address on. That isn't a use of
// the page, and doesn't delay its eviction.
pub fn Memory.view(self, address: Address) -> View {
  claim if @cache.layout == @layout {
    address + result.size() <= max_heap_words and every each: Address {
      if 0 <= each - address < result.size() {
        result.word_or_zero(each - address) == @word(each)
          and @layout.page_of(each) == @layout.page_of(address)
          and @layout.home(each) < @servers.size
      }
    }
  }

  (home, offset) = @place_at_home(address)
  @cache.view(address, @layout.rest_of_page(@servers[home], offset))
}

// Stores the words from the address on. They have to be on one page.
pub fn Memory.store(edit self, address: Address, words: [u64]) {
  require @layout.within_page(address) + words.size <= @layout.page_words()
  claim if (old self).is_within_extents() {
    @is_within_extents() and every each: Address {
      @word(each) == (words.get(each - address) else (old self).word(each))
    }
  }

  @bring_in(address)
  page = @layout.page_of(address)
  @set_extent(page, max(@extent(page), @layout.within_page(address) + words.size))
  (home, offset) = @place_at_home(address)
  @cache.store(address, words, @servers[home][offset..offset + words.size])
}

// Notes a use of the address's page, or fetches it if the cache doesn't have it.
fn Memory.bring_in(edit self, address: Address) {
  claim @loses_nothing(old self)
  claim @cache.offset_of(address) is not none

  if @cache.offset_of(address) is some(offset) { return @cache.note_use(offset) }
  if @cache.choose_victim() is some(victim) and @cache.is_modified(victim) { @write_back(victim) }
  @cache.admit(@cache.layout.page_of(address))
}

// Sends a page's changes to its server. The page stays in the cache.
pub fn Memory.write_back(edit self, page: Size) {
  claim @loses_nothing(old self)

  (home, start) = @place_at_home(@layout.page_start(page))
  var at: Size = 0
  while @cache.next_changes(page, at) is some((first, words)) {
    invariant if @cache.layout == @layout {
      every address: Address {
        is_sent = @layout.page_of(address) == page and @layout.within_page(address) < at
        @word_at_home(address)
          == if is_sent { (old self).word(address) } else { (old self).word_at_home(address) }
      }
    }

    at = first + words.size
    @servers[home][start + first..start + at].copy_from(words)
  }

  @cache.mark_clean(page)
}

// Returns the address's server, and the offset of its word there.
fn Memory.place_at_home(self, address: Address) -> (Size, Size) {
  claim every each: Address { @layout.is_run(address, each) } by {
    layout.a_run_stays_whole_at_home(@layout, address, each)
  }

  // The page's other words are around it, in the same order, and no other page's are among them.
  claim every each: Address {
    distance = @layout.offset_at_home(each) - (result.1 - @layout.within_page(address))
    is_there = @layout.home(each) == result.0 and 0 <= distance < @layout.page_words()
    is_there == (@layout.page_of(each) == @layout.page_of(address))
      and (not is_there or distance == @layout.within_page(each))
  } by {
    layout.a_page_stays_whole_at_home(@layout, address)
    layout.a_page_has_its_place_to_itself(
      @layout,
      @layout.page_start(@layout.page_of(address)),
      each,
    )
  }

  (@layout.home(address), @layout.offset_at_home(address))
}
