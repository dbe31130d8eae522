// An ordinary trace, as a definition. It knows nothing of machines, caches or messages.
import ../layout { Address, Layout, max_heap_words }
import ../view { View }

// The whole heap as one array, and the addresses that a trace starts from.
pub spec data Graph { layout: Layout, words: List<u64>, roots: List<Address> }

pub spec fn Graph.word(self, address: Int) -> u64 { @words.get(address) else 0 }

// Whether the cell at `from` has `to` in one of its slots, or goes on there. cell.stet has the
// format.
pub spec fn Graph.links(self, from: Address, to: Address) -> Bool {
  opaque
  page_words = @layout.page_words()
  slots = Int(@word(from)) / 2 % page_words
  continues = @word(from) % 2 == 1
  (continues and to == (from / page_words + 1) * page_words)
    or any at in from + 1..from + 1 + slots { @word(at) == to + 1 }
}

spec data Steps { count: Int }

// Whether some chain of links leads from a root to the address.
pub spec fn Graph.reaches(self, address: Address) -> Bool {
  opaque
  any steps: Steps { @reaches_within(steps.count, address) }
}

// Whether the page has a cell that the trace reaches. Each part of an object is a cell.
pub spec fn Graph.reaches_page(self, page: Size) -> Bool {
  opaque
  any address: Address { @layout.page_of(address) == page and @reaches(address) }
}

spec fn Graph.reaches_within(self, steps: Int, address: Address) -> Bool {
  decreases steps

  @roots.has(address)
    or (steps > 0
      and any from: Address { @reaches_within(steps - 1, from) and @links(from, address) })
}

pub proof fn a_link_is_followed(graph: Graph, from: Address, to: Address) {
  claim if graph.reaches(from) and graph.links(from, to) { graph.reaches(to) }

  prove every steps: Steps {
    if graph.reaches_within(steps.count, from) and graph.links(from, to) { graph.reaches(to) }
  } by {
    prove graph.reaches_within(max(steps.count, 0), from)
    reached_in(graph, Steps { count: max(steps.count, 0) + 1 }, to)
  }
}

// A set that has the roots, and that no link leaves, has all that's reached.
pub proof fn a_closed_set_has_all(graph: Graph, has: fn(Address) -> Bool, address: Address) {
  require every root in graph.roots { has(root) }
  require every from: Address, to: Address {
    if has(from) and graph.links(from, to) { has(to) }
  }

  claim if graph.reaches(address) { has(address) }

  prove every steps: Steps {
    if graph.reaches_within(steps.count, address) { has(address) }
  } by {
    a_closed_set_has_each_step(graph, has, steps.count)
  }
}

proof fn a_closed_set_has_each_step(graph: Graph, has: fn(Address) -> Bool, steps: Int) {
  require every root in graph.roots { has(root) }
  require every from: Address, to: Address {
    if has(from) and graph.links(from, to) { has(to) }
  }

  decreases steps
  claim every address: Address {
    if graph.reaches_within(steps, address) { has(address) }
  }

  if steps > 0 { a_closed_set_has_each_step(graph, has, steps - 1) }
}

proof fn reached_in(graph: Graph, steps: Steps, address: Address) {
  require graph.reaches_within(steps.count, address)
  claim graph.reaches(address)
}

// One machine's part of the heap: where in its memory each address is, if it's the one to scan it.
pub spec data Share { graph: Graph, offsets: List<Size?> }

pub spec fn Share.offset_of(self, address: Address) -> Size? { try @offsets.get(address) }

// Whether a share is made of whole pages, which don't overlap.
pub spec fn Share.is_whole_pages(self) -> Bool {
  opaque
  layout = @graph.layout
  every a: Address, b: Address {
    if @offset_of(a) is some(offset) {
      layout.within_page(offset) == layout.within_page(a)
        and (layout.page_of(a) != layout.page_of(b) or @offset_of(b) == offset + (b - a))
        and (a == b or @offset_of(b) != offset)
    }
  }
}

// Whether a machine's memory has the graph's data, all through its share.
pub spec fn Share.is_up_to_date(self, words: [u64]) -> Bool {
  opaque
  every address: Address {
    if @offset_of(address) is some(offset) { (words.get(offset) else 0) == @graph.word(address) }
  }
}

// Whether the view has the graph's data from this address on.
pub spec fn Graph.is_seen_in(self, address: Address, words: View) -> Bool {
  address + words.size() <= max_heap_words and every each: Address {
    if 0 <= each - address < words.size() { words.word_or_zero(each - address) == @word(each) }
  }
}

pub proof fn a_page_is_up_to_date(share: Share, words: [u64], address: Address, offset: Size) {
  require share.is_whole_pages(), share.is_up_to_date(words), share.offset_of(address) == offset
  claim if share.graph.layout.rest_of_page(words, offset) returns at_home {
    share.graph.is_seen_in(address, View { at_home })
  }

  layout = share.graph.layout
  prove every at in offset..offset + layout.page_words() - layout.within_page(offset) {
    (words.get(at) else 0) == share.graph.word(address + at - offset)
  } by {
    prove layout.within_page(offset) == layout.within_page(address)
    prove address + at - offset < 1 << 32
    prove layout.page_of(address + at - offset) == layout.page_of(address)
  }
}
