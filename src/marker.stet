// The marking loop, which the servers and the main computer all run on their own memory.
part proofs/marker

import bitset { BitSet }
import ./cell
import ./layout { Address, Layout }
import ./marks { Marks }
import ./network { Machine }
import ./spec/graph { Graph, Share }
import ./spec/mail { has_link }
import ./view { View }

pub type Marker {
  layout: Layout,
  pub readonly share: ProofOnly<Share>,
  pub readonly marks: Marks = Marks.new(),  // The offsets of the cells that were reached.
  to_visit: List<u32> = [],

  // The addresses that were passed on, as a bit for each, in blocks of 64. A plain bitmap would
  // cost every machine memory in proportion to the whole heap.
  passed_on: Map<u32, u64> = Map(),
}
  claim @layout == @share.graph.layout, @share.is_whole_pages()
  claim is_on_track(@share, @marks, @to_visit, @passed_on)

pub spec fn Marker.has_marked(self, address: Address) -> Bool { is_marked(@share, @marks, address) }

pub spec fn Marker.has_marked_page(self, page: Size) -> Bool {
  opaque
  any address: Address { @layout.page_of(address) == page and @has_marked(address) }
}

// Whether these are the pages of this machine's memory on which it has marked something.
pub spec fn Marker.has_marked_just(self, pages: BitSet) -> Bool {
  every address: Address {
    if @share.offset_of(address) is some(offset) {
      pages.has(@layout.page_of(offset)) == @has_marked_page(@layout.page_of(address))
    }
  }
}

pub spec fn Marker.has_passed_on(self, address: Address) -> Bool {
  has_bit_for(@passed_on, address)
}

// Whether the address has been marked or passed on, or is waiting for one of those.
pub spec fn Marker.has_seen(self, address: Address) -> Bool {
  is_seen(@share, @marks, @to_visit, @passed_on, address)
}

pub spec fn Marker.is_idle(self) -> Bool { @to_visit.is_empty() }

// Whether this is the earlier marker, once it has been given these links.
pub spec fn Marker.has_added(self, was: Marker, to: Machine, links: [Int]) -> Bool {
  @share == was.share and every address: Address {
    @has_seen(address) == (was.has_seen(address) or has_link(@layout, to, links, address))
      and @has_passed_on(address) == was.has_passed_on(address)
  }
}

// Whether this is the earlier marker, once it has dealt with all that it had, and passed on each of
// these links for the first and only time.
pub spec fn Marker.has_traced(self, was: Marker, leaving: [u32]) -> Bool {
  @share == was.share and @is_idle() and every address: Address {
    (@has_seen(address) or not was.has_seen(address))
      and leaving.count_of(u32(address))
        == Int(@has_passed_on(address)) - Int(was.has_passed_on(address))
  }
}

spec fn is_marked(share: Share, marks: Marks, address: Address) -> Bool {
  share.offset_of(address) is some(offset) and marks.has(offset)
}

spec fn has_bit_for(blocks: Map<u32, u64>, address: Address) -> Bool {
  opaque
  has_bit(blocks.get(u32(address) >> 6) else 0, address & 63)
}

spec fn is_seen(
  share: Share,
  marks: Marks,
  to_visit: [u32],
  passed_on: Map<u32, u64>,
  address: Address,
) -> Bool {
  to_visit.has(u32(address)) or is_marked(share, marks, address) or has_bit_for(passed_on, address)
}

// A marker sees only what the roots reach, passes on only what it mustn't scan, and has seen all
// the links of each cell that it has marked.
spec fn is_on_track(share: Share, marks: Marks, to_visit: [u32], passed_on: Map<u32, u64>) -> Bool {
  opaque
  (every address: Address {
    if is_seen(share, marks, to_visit, passed_on, address) { share.graph.reaches(address) }
  })
    and (every address: Address {
      if has_bit_for(passed_on, address) { share.offset_of(address) is none }
    })
    and every from: Address, to: Address {
      if is_marked(share, marks, from) and share.graph.links(from, to) {
        is_seen(share, marks, to_visit, passed_on, to)
      }
    }
}

pub fn Marker.new(layout: Layout, share: ProofOnly<Share>) -> Marker {
  proved require share.graph.layout == layout, share.is_whole_pages()
  claim result.share == share, result.is_idle()
  claim every address: Address { not result.has_seen(address) }

  Marker { layout, share }
}

pub fn Marker.add(edit self, address: Address) {
  proved require @share.graph.reaches(address)
  claim @share == old @share
  claim every each: Address {
    @has_seen(each) == (each == address or (old self).has_seen(each))
  }

  claim every each: Address { @has_passed_on(each) == (old self).has_passed_on(each) }

  @to_visit.push(u32(address))
}

// Adds the links of a message that came to this machine.
pub fn Marker.add_links(edit self, to: Machine, links: [u32]) {
  proved require every address: Address {
    if has_link(@layout, to, links, address) { @share.graph.reaches(address) }
  }

  claim @has_added(old self, to, links)

  for link in links {
    address: Address = if to is :server(number) { @layout.address_of(number, link) } else { link }
    @add(address)
  }
}

// Marks all that can be reached without leaving this machine, and returns the links that lead off
// it, apart from any that it has returned before. `locate` gives an address's offset in this
// machine's memory, or none if this machine mustn't scan it. `view_at` takes the address and that
// offset, and gives the machine's words from there.
pub inline fn Marker.trace(
  edit self,
  locate: fn(Address) -> Size?,
  view_at: fn(Address, Size) -> View,
) -> List<u32> {
  proved require every address: Address { locate(address) == @share.offset_of(address) }
  proved require every address: Address {
    if @share.offset_of(address) is some(offset) and view_at(address, offset) returns words {
      @share.graph.is_seen_in(address, words)
    }
  }

  claim @has_traced(old self, result)

  var leaving = List<u32>()
  loop {
    invariant @share == old @share, is_on_track(@share, @marks, @to_visit, @passed_on)
    invariant every each: Address {
      if (old self).has_seen(each) { @has_seen(each) }
    }

    invariant every each: Address {
      leaving.count_of(u32(each)) == Int(@has_passed_on(each)) - Int((old self).has_passed_on(each))
    }

    address = @to_visit.pop() else return leaving
    if locate(address) is some(offset) {
      if @marks.add(offset) {
        scan(@layout, address, view_at(address, offset), edit @to_visit, proof_only(@share.graph))
      }

      prove every to: Address {
        if @share.graph.links(address, to) { @share.graph.reaches(to) }
      } by {
        graph.a_link_is_followed(@share.graph, address, to)
      }
    } else if pass_on(edit @passed_on, address) {
      leaving.push(address)
    }
  }
}

// Returns the pages of this machine's memory that have a mark. Each cell of a survivor has one.
pub fn Marker.marked_pages(self) -> BitSet {
  claim @has_marked_just(result)

  var pages = BitSet.new(), next_page: Size = 0
  while @marks.first_from(@layout.page_start(next_page)) is some(offset) {
    invariant every page: Size {
      pages.has(page) == (page < next_page and has_mark_on(@layout, @marks, page))
    }

    pages.add(@layout.page_of(offset))
    next_page = @layout.page_of(offset) + 1
  }

  prove every address: Address {
    if @share.offset_of(address) is some(offset) {
      has_mark_on(@layout, @marks, @layout.page_of(offset))
        == @has_marked_page(@layout.page_of(address))
    }
  } by {
    marks_are_on_their_own_page(self, address)
  }

  pages
}

// This is the only place where marking reads memory, and it reads just the address's page.
pub fn scan(
  layout: Layout,
  address: Address,
  words: View,
  edit to_visit: List<u32>,
  newest: ProofOnly<Graph>,
) {
  // No machine ever scans an old copy of a page.
  proved require newest.layout == layout, newest.is_seen_in(address, words)
  claim every to: Address {
    to_visit.has(u32(to)) == ((old to_visit).has(u32(to)) or newest.links(address, to))
  }

  cell.push_targets(layout, address, words, edit to_visit)
}

// Returns false if the address has been passed on already.
fn pass_on(edit passed_on: Map<u32, u64>, address: u32) -> Bool {
  claim result == not has_bit_for(old passed_on, address)
  claim every each: Address {
    has_bit_for(passed_on, each) == (each == address or has_bit_for(old passed_on, each))
  }

  bit = u64(1) << (address & 63)
  edit block = passed_on.get_or_insert(address >> 6, 0)
  is_new = block & bit == 0
  block |= bit
  is_new
}
