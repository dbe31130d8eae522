// Decides, for each modified page, whether to trace it on the main computer or to send it back.
//
// The estimates use only what the main computer knows before marking: the page, and its changes.
// They assume that all of its cells are alive.
import ./census { Census, Censuses }
import ./memory { Memory }

// What a link or a page number typically takes in a set whose members are far apart.
const number_bytes = 2

pub table Method | label: Str {
  trace_here     | "trace here"
  send_back      | "send back"
}

// The bytes that each method would add to the pause.
pub data Estimate { trace_here: Int, send_back: Int }

pub data Decision { page: Size, estimate: Estimate, method: Method }

spec fn Estimate.of(self, method: Method) -> Int {
  match method {
    :trace_here => @trace_here
    :send_back => @send_back
  }
}

pub spec fn Decision.is_cheapest(self) -> Bool {
  every other: Method { @estimate.of(@method) <= @estimate.of(other) }
}

pub fn decide(memory: Memory, censuses: Censuses) -> List<Decision> {
  claim result.map(decision => decision.page) == memory.cache.modified_pages()
  claim every decision in result { decision.is_cheapest() }

  memory.cache.modified_pages().map(page => {
    estimate = censuses.consult(memory, page, census => estimate_page(memory, page, census))
    Decision { page, estimate, method: cheaper(estimate) }
  })
}

// On a tie the page is sent back, since then it needn't be written when it's evicted.
fn cheaper(estimate: Estimate) -> Method {
  if estimate.trace_here < estimate.send_back { :trace_here } else { :send_back }
}

fn estimate_page(memory: Memory, page: Size, census: Census) -> Estimate {
  crossings = count_crossings(memory, census)
  either_way = number_bytes * (1 + crossings.to_others)  // The 1 is for the page's own number.
  Estimate {
    trace_here: either_way + number_bytes * (crossings.entries + crossings.to_home),
    send_back: either_way + memory.cache.change_bits(page).ceil_div(8),
  }
}

// The distinct links that cross a page's edge.
data Crossings {
  entries: Int,  // A guess at those that come in.
  to_home: Int,  // To unmodified pages on the same server. They're free if the page goes back.

  // Those to other servers are sent either way. Those to modified pages are counted both ways too,
  // since it isn't settled yet where their targets will be traced.
  to_others: Int,
}

fn count_crossings(memory: Memory, census: Census) -> Crossings {
  var to_home = 0, to_others = census.on_other_servers
  for each in census.on_home {
    if memory.cache.is_modified(each.page) {
      to_others += each.targets
    } else {
      to_home += each.targets
    }
  }

  // A cell that nothing on its page links to can only be reached from outside, and so can a cycle.
  Crossings { entries: max(census.cells - census.inside, 1), to_home, to_others }
}
