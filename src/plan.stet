// Decides, for each modified page, whether to trace it on the main computer or to send it back.
//
// The estimates use only what the main computer knows before marking: the page, and its changes.
// They assume that all of its cells are alive, and that the pages around it are on their servers.
import ./cache { Cache, Change }
import ./cell
import ./layout { Layout }
import ./wire

// What a link or a page number typically takes in a set whose members are far apart.
const number_bytes = 2

pub table Method | label: Str {
  trace_here     | "trace here"
  send_back      | "send back"
}

// The bytes that each method would add to the pause.
pub data Estimate { trace_here: Int, send_back: Int }

pub data Decision { page: Size, estimate: Estimate, method: Method }

spec fn Estimate.of(self, method: Method) -> Int {
  match method {
    :trace_here => @trace_here
    :send_back => @send_back
  }
}

pub fn decide(layout: Layout, cache: Cache) -> List<Decision> {
  claim result.map(decision => decision.page) == cache.modified_pages()
  claim every decision in result {
    every other: Method {
      decision.estimate.of(decision.method) <= decision.estimate.of(other)
    }
  }

  cache.modified_pages().map(page => {
    estimate = estimate_page(layout, page, cache.page(page), cache.changes(page))
    Decision { page, estimate, method: cheaper(estimate) }
  })
}

// On a tie the page is sent back, since then it needn't be written when it's evicted.
fn cheaper(estimate: Estimate) -> Method {
  if estimate.trace_here < estimate.send_back { :trace_here } else { :send_back }
}

fn estimate_page(layout: Layout, page: Size, words: [u64], changes: [Change]) -> Estimate {
  crossings = count_crossings(layout, page, words)

  // Either way, the page's number goes to its server, and its links to other servers are sent.
  either_way = number_bytes * (1 + crossings.to_others)
  Estimate {
    trace_here: either_way + number_bytes * (crossings.entries + crossings.to_home),
    send_back: either_way + change_bytes(changes),
  }
}

// The distinct links that cross a page's edge.
data Crossings {
  entries: Int,  // A guess at those that come in.
  to_home: Int,  // To other pages on the same server.
  to_others: Int,
}

fn count_crossings(layout: Layout, page: Size, words: [u64]) -> Crossings {
  start = layout.page_start(page)
  cells = cell.starts(layout, words)
  var targets = List<Int>()
  for at in cells {
    cell.each_target(layout, start + at, words[at..], to => targets.push(to))
  }

  targets.sort()
  targets.dedup()

  inside = targets.count(to => layout.page_of(to) == page)
  to_others = targets.count(to => layout.home(to) != layout.home(start))

  // A cell that nothing on its page links to can only be reached from outside, and so is a cycle.
  Crossings {
    entries: max(cells.size - inside, 1),
    to_home: targets.size - inside - to_others,
    to_others,
  }
}

fn change_bytes(changes: [Change]) -> Int {
  var bits = 0
  for at, change in changes {
    gap = if at == 0 { 0 } else { change.address - changes[at - 1].address - 1 }
    bits += wire.gap_bits(u32(gap)) + wire.word_bits(change.word)
  }

  bits.ceil_div(8)
}
