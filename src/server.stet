// What a memory server does during a pause.
import bitset { BitSet }
import ./layout { Address, Layout }
import ./marker { Marker }
import ./message { Message }
import ./network { Network }
import ./routing { Batch }
import ./spec/pause { Pause, a_server_has_whole_pages }

// An idle server keeps its credit for this many of the longest delays. More links usually come,
// and then the credit can leave with the next batch, and needs no message of its own.
const patience = 8

pub type Server {
  layout: Layout,
  number: Size,
  pub readonly marker: Marker,
  stale_pages: BitSet? = none,  // This is none until the briefing comes.
  last_heard: Int = 0,          // The round in which the latest message came.
}

pub fn Server.new(layout: Layout, number: Size, pause: ProofOnly<Pause>) -> Server {
  proved require pause.graph.layout == layout

  proof a_server_has_whole_pages(pause, number)
  Server { layout, number, marker: Marker.new(layout, proof_only(pause.share_of(number))) }
}

pub fn Server.receive(edit self, message: Message, round: Int, edit words: [u64]) {
  @last_heard = round
  if message.briefing is some(briefing) {
    for at, offset in briefing.offsets { words[offset] = briefing.words[at] }
    @stale_pages = BitSet.of(briefing.stale_pages.map(page => Int(page)))
  }

  for offset in message.links { @marker.add(@layout.address_of(@number, offset)) }
}

// Does all the work that it has. Call it in each round in which the server holds credit.
pub fn Server.work(edit self, words: [u64], edit network: Network) {
  leaving = @trace(words) else return
  if not leaving.is_empty() {
    @spend_credit(@batches_within(network.purses[@number], leaving), edit network)
  } else if network.round - @last_heard >= patience * network.settings.max_delay {
    @spend_credit([routing.for_main_computer([])], edit network)
  }
}

// Returns none before the briefing, which another server's links can overtake.
fn Server.trace(edit self, words: [u64]) -> List<u32>? {
  // Nothing is scanned before the briefing, or on a page that the briefing called stale.
  claim before marker.scan(offset: scanned) {
    old @stale_pages is some(pages) and not pages.has(old @layout.page_of(scanned))
  }

  stale_pages = try @stale_pages
  (layout, number) = (@layout, @number)
  @marker.trace(words, address => {
    if layout.home(address) != number { return none }
    offset = layout.offset_at_home(address)
    if stale_pages.has(layout.page_of(offset)) { none } else { offset }
  })
}

// Each batch needs some credit. If there's too little, the main computer can lend more, so it gets
// all of the links to pass on.
fn Server.batches_within(self, credit: Size, leaving: [u32]) -> List<Batch> {
  batches = routing.batches(@layout, :server(@number), leaving)
  if batches.size <= credit { batches } else { [routing.for_main_computer(copy leaving)] }
}

// Sends the batches with the whole purse, so that none of it has to be returned separately. As
// little as possible goes to the main computer, where it's of no more use.
fn Server.spend_credit(self, batches: [Batch], edit network: Network) {
  for at, batch in batches {
    left = batches.size - at
    share = if batch.to is :main_computer and left > 1 { 1 } else { network.purses[@number] / left }
    network.send_from_server(@number, batch.to, share, batch.message.encode())
  }
}
