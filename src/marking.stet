// One pause's marking: the main computer's part in it, and the rounds that drive all the machines.
import bitset { BitSet }
import ./layout { Address, Layout }
import ./marker { Marker }
import ./memory { Memory }
import ./message { Briefing, Message }
import ./network { Network, Settings }
import ./plan { Decision }
import ./routing { Batch }
import ./server { Server }
import ./spec/pause { Pause, the_main_computer_has_whole_pages }

pub type Marking {
  layout: Layout,
  kept_pages: BitSet,  // The modified pages that the main computer traces.
  main_marker: Marker,
  servers: List<Server>,
  busy: Set<Size> = Set(),  // The servers that hold credit. The rest have nothing to do.
  pub readonly network: Network,
  pub readonly links_sent: Int = 0,
  pub readonly briefing_bytes: Int = 0,
}

// Marks all that the roots reach. There has to be a decision for each modified page, in ascending
// order. The pages that are sent back are clean afterward.
pub fn mark(
  edit memory: Memory,
  roots: [Address],
  decisions: [Decision],
  settings: Settings,
) -> Marking {
  // Marking ends only when no batch is in transit, and no server is able to send one.
  claim result.network.in_transit.is_empty()
  claim result.network.purses.all(purse => purse == 0)

  var marking = start(edit memory, roots, decisions, settings)
  while not marking.network.is_repaid() { marking.run_round(edit memory) }
  marking
}

// Traces as far as the main computer can, and sends each server its briefing and its first batch.
fn start(
  edit memory: Memory,
  roots: [Address],
  decisions: [Decision],
  settings: Settings,
) -> Marking {
  require decisions.map(decision => decision.page) == memory.cache.modified_pages()

  layout = memory.layout
  kept = decisions.filter(decision => decision.method is :trace_here)
  kept_pages = BitSet.of(kept.map(decision => decision.page))
  pause: ProofOnly<Pause> =
    proof_only(Pause { graph: memory.graph(roots), cache: memory.cache, kept_pages })
  proof the_main_computer_has_whole_pages(pause)
  var marking = Marking {
    layout,
    kept_pages,
    main_marker: Marker.new(layout, proof_only(pause.main_share())),
    servers: List.filled_by(memory.servers.size, number => Server.new(layout, number, pause)),
    network: Network.new(memory.servers.size, settings),
  }

  var messages = brief_servers(edit memory, decisions).map(briefing => Message { briefing })
  for root in roots { marking.main_marker.add(root) }
  for batch in marking.trace_on_main(memory) {
    messages[receiver(batch)].links = batch.message.links
  }

  for number, first in messages {
    body = first.encode()
    marking.briefing_bytes += body.size - Message { links: first.links }.encode().size
    marking.network.send_from_main(number, body)
  }

  marking
}

fn brief_servers(edit memory: Memory, decisions: [Decision]) -> List<Briefing> {
  layout = memory.layout
  var briefings = List.filled(memory.servers.size, Briefing {})
  for decision in decisions {
    address = layout.page_start(decision.page)
    edit briefing = briefings[layout.home(address)]
    match decision.method {
      :trace_here => briefing.stale_pages.push(u32(layout.page_of(layout.offset_at_home(address))))
      :send_back => {
        for change in memory.cache.changes(decision.page) {
          briefing.offsets.push(u32(layout.offset_at_home(change.address)))
          briefing.words.push(change.word)
        }

        memory.cache.mark_clean(decision.page)
      }
    }
  }

  briefings
}

fn Marking.trace_on_main(edit self, memory: Memory) -> List<Batch> {
  leaving = @main_marker.trace(memory.cache.words, address => {
    is_kept = @kept_pages.has(memory.layout.page_of(address))
    if is_kept { memory.cache.offset_of(address) } else { none }
  })

  routing.batches(@layout, :main_computer, leaving)
}

fn receiver(batch: Batch) -> Size {
  :server(number) = batch.to else panic("the main computer sends only to servers")
  number
}

// Each machine reads all that has arrived before it does any work, which makes its batches larger.
fn Marking.run_round(edit self, edit memory: Memory) {
  for envelope in @network.next_round() {
    arrived = message.decode(envelope.body) catch _ { panic("the network damages nothing") }
    @links_sent += arrived.links.size
    match envelope.to {
      :main_computer => for address in arrived.links { @main_marker.add(address) }
      :server(number) => {
        @servers[number].receive(arrived, @network.round, edit memory.servers[number])
        @busy.add(number)
      }
    }
  }

  for batch in @trace_on_main(memory) {
    @network.send_from_main(receiver(batch), batch.message.encode())
  }

  for number in @busy { @servers[number].work(memory.servers[number], edit @network) }
  @busy.retain(number => @network.purses[number] > 0)
}

// The marks stay on the machine that made them, where a sweep would need them. The simulator looks
// at them there, before the workload resumes.
pub fn Marking.is_marked(self, memory: Memory, address: Address) -> Bool {
  if @kept_pages.has(@layout.page_of(address)) {
    @main_marker.marks.has(memory.cache.offset_of(address) else panic("a kept page is cached"))
  } else {
    @servers[@layout.home(address)].marker.marks.has(@layout.offset_at_home(address))
  }
}
