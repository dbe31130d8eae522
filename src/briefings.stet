// Carries out the plan: tells each server which of its pages are stale, and brings the rest up to
// date.
//
// A modified page that isn't sent back is *stale* for the whole pause: its server's copy stays out
// of date, so the main computer traces it. The reports count these pages as "traced here".
part proofs/briefings

import bitset { BitSet }
import ./cache { Cache, Change }
import ./layout {
  Address, Layout, a_page_stays_whole_at_home, no_two_words_share_a_place, pages_stay_apart,
}
import ./memory { Memory }
import ./message { Briefing }
import ./plan { Decision, Method }
import ./spec/mail { is_full_briefing }
import ./spec/pause { Pause }

spec fn has_decided(decisions: [Decision], page: Int, method: Method) -> Bool {
  any decision in decisions { decision.page == page and decision.method == method }
}

pub fn stale_pages(decisions: [Decision]) -> BitSet {
  claim every page: Size {
    result.has(page) == has_decided(decisions, page, :trace_here)
  }

  chosen = decisions.filter(decision => decision.method is :trace_here)
  BitSet.of(chosen.map(decision => decision.page))
}

// Whether the decisions trace the pause's stale pages here, and send back all other modified ones.
pub spec fn is_plan_of(pause: Pause, decisions: [Decision]) -> Bool {
  every page: Size {
    has_decided(decisions, page, :trace_here) == pause.stale_pages.has(page)
      and (pause.cache.is_modified(page) or not pause.stale_pages.has(page))
      and has_decided(decisions, page, :send_back)
        == (pause.cache.is_modified(page) and not pause.stale_pages.has(page))
  }
}

pub spec fn is_pause_of(pause: Pause, memory: Memory, roots: [Address]) -> Bool {
  memory.is_within_extents()
    and pause.graph == memory.graph(roots)
    and identical(pause.cache, memory.cache)
}

// Whether `memory` is what's left of `before` once the briefings have been made.
pub spec fn has_begun(pause: Pause, before: Memory, memory: Memory, roots: [Address]) -> Bool {
  is_pause_of(pause, before, roots)
    and is_cleaned(pause, memory.cache, before.servers.size)
    and memory.layout == before.layout
    and memory.servers.size == before.servers.size
    and memory.extents == before.extents
}

// Whether only the stale pages still have changes, and all the others were on one of these servers.
pub spec fn is_cleaned(pause: Pause, cache: Cache, servers: Int) -> Bool {
  cache.has_same_words(pause.cache) and every address: Address {
    was_changed = pause.cache.has_changed(address)
    cache.has_changed(address) == (was_changed and pause.is_stale(address))
      and (not was_changed or pause.graph.layout.home(address) < servers)
  }
}

// Whether each page is traced on the main computer, and stays modified, just if that was decided.
pub spec fn are_carried_out(decisions: [Decision], pause: Pause, cache: Cache) -> Bool {
  every decision in decisions {
    pause.stale_pages.has(decision.page) == (decision.method is :trace_here)
      and cache.is_modified(decision.page) == (decision.method is :trace_here)
  }
}

pub spec fn are_full(pause: Pause, briefings: [Briefing]) -> Bool {
  every number: Size {
    if briefings.get(number) is some(briefing) {
      is_full_briefing(pause, number, briefing.stale_pages, briefing.offsets, briefing.words)
    }
  }
}

// Returns a briefing for each server. The pages that are sent back are clean afterward.
pub fn prepare(
  edit memory: Memory,
  decisions: [Decision],
  pause: ProofOnly<Pause>,
) -> List<Briefing> {
  proved require is_pause_of(pause, memory, pause.graph.roots), is_plan_of(pause, decisions)

  // Each modified page is on its server's list of stale ones, or else all its changes go there.
  claim result.size == memory.servers.size, are_full(pause, result)
  claim is_cleaned(pause, memory.cache, memory.servers.size)
  claim are_carried_out(decisions, pause, memory.cache)
  claim memory.layout == old memory.layout,
    memory.servers == old memory.servers,
    memory.extents == old memory.extents

  layout = memory.layout
  var briefings = List.filled(memory.servers.size, Briefing {})
  for _at, decision in decisions {
    invariant every done in decisions[.._at] { is_on(layout, done.page, briefings.size) }
    invariant every number: Size {
      if briefings.get(number) is some(each) { covers(pause, number, each, decisions[.._at]) }
    }

    home = layout.home_of_page(decision.page)
    prove every address: Address {
      if layout.page_of(address) == decision.page { layout.home(address) == home }
    } by {
      a_page_stays_whole_at_home(layout, address)
    }

    add(
      edit briefings[home],
      decision,
      memory.cache,
      pause,
      proof_only(home),
      proof_only(decisions[.._at]),
    )
  }

  prove every address: Address {
    if pause.cache.has_changed(address) { pause.cache.is_modified(layout.page_of(address)) }
  }

  clean(edit memory.cache, decisions)
  briefings
}

// Whether the page's home is one of the first few servers.
spec fn is_on(layout: Layout, page: Size, servers: Int) -> Bool {
  every address: Address {
    if layout.page_of(address) == page { layout.home(address) < servers }
  }
}

// Whether a server's briefing carries out these decisions, and says nothing else.
spec fn covers(pause: Pause, server: Size, said: Briefing, done: [Decision]) -> Bool {
  opaque
  layout = pause.graph.layout
  said.offsets.size == said.words.size and every address: Address {
    offset = layout.offset_at_home(address)
    page = layout.page_of(address)
    is_sent = has_decided(done, page, :send_back) and pause.cache.has_changed(address)
    if layout.home(address) == server {
      said.stale_pages.has(u32(layout.page_of(offset))) == has_decided(done, page, :trace_here)
        and (said.offsets.has(u32(offset)) or not is_sent)
        and every at in 0..said.offsets.size {
          if said.offsets[at] == offset { said.words[at] == pause.graph.word(address) }
        }
    }
  }
}

fn list_as_stale(edit briefing: Briefing, layout: Layout, start: Address) {
  claim briefing.offsets == old briefing.offsets, briefing.words == old briefing.words
  claim every address: Address {
    listed = u32(layout.page_at_home(address))
    if layout.home(address) == layout.home(start) {
      briefing.stale_pages.has(listed)
        == ((old briefing).stale_pages.has(listed)
          or layout.page_of(address) == layout.page_of(start))
    }
  } by {
    pages_stay_apart(layout, address, start)
  }

  briefing.stale_pages.push(u32(layout.page_at_home(start)))
}

fn add_changes(edit briefing: Briefing, layout: Layout, changes: [Change]) {
  claim briefing.stale_pages == old briefing.stale_pages
  claim briefing.offsets
    == old briefing.offsets + changes.map(change => u32(layout.offset_at_home(change.address)))
  claim briefing.words == old briefing.words + changes.map(change => change.word)

  for change in changes {
    briefing.offsets.push(u32(layout.offset_at_home(change.address)))
    briefing.words.push(change.word)
  }
}

fn add(
  edit briefing: Briefing,
  decision: Decision,
  cache: Cache,
  pause: ProofOnly<Pause>,
  server: ProofOnly<Size>,
  done: ProofOnly<List<Decision>>,
) {
  spec shape = pause.graph.layout
  proved require identical(cache, pause.cache), cache.layout == shape
  proved require every address: Address {
    if cache.changed_word(address) is some(word) { word == pause.graph.word(address) }
  }

  proved require every address: Address {
    if shape.page_of(address) == decision.page { shape.home(address) == server }
  }

  proved require covers(pause, server, briefing, done)
  claim covers(pause, server, briefing, done + [decision])

  layout = cache.layout
  match decision.method {
    :trace_here => {
      start: Address = layout.page_start(decision.page)
      prove layout.page_of(start) == decision.page
      list_as_stale(edit briefing, layout, start)
    }
    :send_back => {
      changes = cache.changes(decision.page)
      prove every change in changes, address: Address {
        if layout.home(address) == server
            and layout.offset_at_home(address) == layout.offset_at_home(change.address) {
          address == change.address
        }
      } by {
        no_two_words_share_a_place(layout, address, change.address)
      }

      add_changes(edit briefing, layout, changes)
    }
  }
}

fn clean(edit cache: Cache, decisions: [Decision]) {
  claim has_sent_back(cache, old cache, decisions)

  for decision in decisions {
    if decision.method is :send_back { cache.mark_clean(decision.page) }
  }
}

// Whether the pages that these decisions send back have become clean, and nothing else has changed.
spec fn has_sent_back(cache: Cache, before: Cache, decisions: [Decision]) -> Bool {
  cache.has_same_words(before)
    and (every page: Size {
      cache.is_modified(page)
        == (before.is_modified(page) and not has_decided(decisions, page, :send_back))
    })
    and every address: Address {
      is_sent = has_decided(decisions, cache.layout.page_of(address), :send_back)
      cache.has_changed(address) == (before.has_changed(address) and not is_sent)
    }
}
