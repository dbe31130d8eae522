// What's settled when a pause begins, and which machine has to scan each address.
import bitset { BitSet }
import ../cache { Cache }
import ../layout { Address, Layout, max_heap_words }
import ./graph { Graph, Share }

// The graph has the newest data, and the cache is as the workload left it.
pub spec data Pause { graph: Graph, cache: Cache, stale_pages: BitSet }

pub spec fn Pause.is_stale(self, address: Address) -> Bool {
  @stale_pages.has(@graph.layout.page_of(address))
}

// The cache has each stale page, and its changes there are the graph's data.
pub spec fn Pause.is_sound(self) -> Bool {
  @cache.layout == @graph.layout and every address: Address {
    if @is_stale(address) {
      @cache.offset_of(address) is not none
        and (not @cache.has_changed(address)
          or @cache.changed_word(address) == @graph.word(address))
    }
  }
}

// Whether a later cache still has the stale pages' changes.
pub spec fn Pause.has_stale_changes_in(self, cache: Cache) -> Bool {
  opaque
  every address: Address {
    if @is_stale(address) { cache.changed_word(address) == @cache.changed_word(address) }
  }
}

pub spec fn Pause.main_share(self) -> Share {
  opaque

  claim result.graph == @graph
  claim every address: Address {
    result.offset_of(address) == if @is_stale(address) { @cache.offset_of(address) } else { none }
  }

  offsets = range_list(0, max_heap_words)
    .map(address => if @is_stale(address) { @cache.offset_of(address) } else { none })
  Share { graph: @graph, offsets }
}

pub spec fn Pause.offset_on(self, server: Size, address: Address) -> Size? {
  layout = @graph.layout
  if layout.home(address) != server or @is_stale(address) { return none }
  layout.offset_at_home(address)
}

pub spec fn Pause.share_of(self, server: Size) -> Share {
  opaque

  claim result.graph == @graph
  claim every address: Address { result.offset_of(address) == @offset_on(server, address) }

  offsets = range_list(0, max_heap_words).map(address => @offset_on(server, address))
  Share { graph: @graph, offsets }
}

// A server's copy of a word may be out of date only if the cache has changed it. Once the server
// has had its briefing, that's only on the stale pages.
pub spec fn Pause.allows(self, server: Size, words: [u64], is_briefed: Bool) -> Bool {
  opaque
  layout = @graph.layout
  every address: Address {
    may_be_old = @cache.has_changed(address) and (@is_stale(address) or not is_briefed)
    if layout.home(address) == server and not may_be_old {
      (words.get(layout.offset_at_home(address)) else 0) == @graph.word(address)
    }
  }
}

pub proof fn a_briefed_server_is_up_to_date(pause: Pause, server: Size, words: [u64]) {
  require pause.allows(server, words, true)
  claim pause.share_of(server).is_up_to_date(words)
}

pub proof fn the_main_computer_has_whole_pages(pause: Pause) {
  require pause.cache.layout == pause.graph.layout
  claim pause.main_share().is_whole_pages()

  shape = pause.graph.layout
  prove every a: Address, b: Address {
    if pause.cache.offset_of(a) is some(offset) {
      shape.within_page(offset) == shape.within_page(a)
        and (shape.page_of(a) != shape.page_of(b) or pause.cache.offset_of(b) == offset + (b - a))
        and (a == b or pause.cache.offset_of(b) != offset)
    }
  } by {
    cache.a_page_stays_whole_in_the_cache(pause.cache, a, b)

    // No two pages have the same frame.
    cache.no_two_words_share_an_offset(pause.cache, a, b)
  }
}

pub proof fn a_server_has_whole_pages(pause: Pause, server: Size) {
  claim pause.share_of(server).is_whole_pages()

  shape = pause.graph.layout
  prove every a: Address, b: Address {
    if pause.offset_on(server, a) is some(offset) {
      shape.within_page(offset) == shape.within_page(a)
        and (shape.page_of(a) != shape.page_of(b) or pause.offset_on(server, b) == offset + (b - a))
        and (a == b or pause.offset_on(server, b) != offset)
    }
  } by {
    layout.a_page_stays_whole_at_home(shape, a)
    layout.a_page_stays_whole_at_home(shape, b)
    if pause.offset_on(server, b) == pause.offset_on(server, a) {
      layout.no_two_words_share_a_place(shape, a, b)
    }
  }
}
