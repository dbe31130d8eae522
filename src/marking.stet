// One pause's marking: the main computer's part in it, and the rounds that drive all the machines.
part proofs/marking

import bitset { BitSet }
import ./briefings
import ./layout { Address, Layout }
import ./marker { Marker }
import ./memory { Memory }
import ./message { Briefing, Message, meaning_of }
import ./network { Envelope, Network, Settings }
import ./plan { Decision }
import ./rota { Rota }
import ./routing { Batch }
import ./server { Server }
import ./spec/mail { carries, has_link, has_worked, is_true, is_truthful, on_main }
import ./spec/pause { Pause, the_main_computer_has_whole_pages }
import ./spec/scene { Scene, is_briefing_for }

pub type Marking {
  layout: Layout,
  pub readonly pause: ProofOnly<Pause>,
  pub readonly stale_pages: BitSet,  // These are the main computer's to trace.
  pub readonly main_marker: Marker,
  pub readonly servers: List<Server>,
  rota: Rota,
  pub readonly network: Network,
  pub readonly links_sent: Int = 0,
  pub readonly briefing_bytes: Int = 0,
}
  claim @layout == @pause.graph.layout, identical(@stale_pages, @pause.stale_pages)
  claim Scene { pause: @pause, main: @main_marker, servers: @servers, mail: [] }.is_shared_out()

// `unread` has the messages that have arrived in this round, and that nobody has looked at yet.
spec fn Marking.scene(self, unread: [Envelope]) -> Scene {
  Scene { pause: @pause, main: @main_marker, servers: @servers, mail: unread + @network.in_transit }
}

// Whether each machine's memory has what the pause needs it to have by now.
pub spec fn Marking.fits(self, memory: Memory) -> Bool {
  memory.layout == @layout
    and memory.cache.has_same_words(@pause.cache)
    and @pause.has_stale_changes_in(memory.cache)
    and memory.servers.size == @servers.size
    and every number, server in @servers { server.may_hold(memory.servers[number]) }
}

// Whether each server that holds links back has credit, and so keeps marking from ending.
spec fn Marking.is_covered(self) -> Bool {
  every server in @servers { server.is_covered(@network) }
}

// Whether each server that the rota may give a turn to has credit.
spec fn Marking.is_rota_in_credit(self) -> Bool {
  every number: Size {
    if @rota.has(number) { @network.has_credit(number) }
  }
}

// Between rounds, only a server that's waiting for its briefing has links that it hasn't traced.
spec fn Marking.is_between_rounds(self, memory: Memory) -> Bool {
  @fits(memory)
    and @scene([]).is_on_track()
    and @is_covered()
    and @is_rota_in_credit()
    and @rota.called.is_empty()
    and @main_marker.is_idle()
    and every server in @servers { not server.is_briefed() or server.marker.is_idle() }
}

// Whether every server has had its briefing, and no machine is left with a link to trace or send.
pub spec fn Marking.has_no_work_left(self) -> Bool {
  @main_marker.is_idle() and every server in @servers {
    server.is_briefed() and server.marker.is_idle() and server.outbox.is_empty()
  }
}

pub spec fn Marking.has_marked(self, address: Address) -> Bool { @scene([]).is_marked(address) }

pub spec fn Marking.has_marked_page(self, page: Size) -> Bool {
  opaque
  any address: Address { @layout.page_of(address) == page and @has_marked(address) }
}

// Marks all that the roots reach. There has to be a decision for each modified page, in ascending
// order. The pages that are sent back are clean afterward.
pub fn mark(
  edit memory: Memory,
  roots: [Address],
  decisions: [Decision],
  settings: Settings,
) -> Marking {
  proved require memory.is_within_extents()

  // The marks are exactly those of an ordinary trace of the newest data.
  claim every address: Address {
    result.has_marked(address) == (old memory).graph(roots).reaches(address)
  }

  // Each modified page is handled as was decided.
  claim briefings.are_carried_out(decisions, result.pause, memory.cache)

  // Marking ends only when no batch is in transit, and no server is able to send one.
  claim result.network.in_transit.is_empty()
  claim result.network.purses.all(purse => purse == 0)
  claim result.has_no_work_left()

  // The pause changes no data, and each page that it calls clean is up to date on its server.
  claim memory.loses_nothing(old memory), result.fits(memory)

  // allow(slow-guard): the decisions are checked once in each pause.
  var marking = start(edit memory, roots, decisions, settings)
  spec pause = marking.pause
  while not marking.network.is_repaid() {
    invariant marking.is_between_rounds(memory), identical(marking.pause, pause)

    marking.network.skip_quiet_rounds(marking.rota.next_wait_end())
    marking.run_round(edit memory)
  }

  proof scene.with_no_mail_all_are_briefed(marking.scene([]))
  prove every address: Address { marking.has_marked(address) == pause.graph.reaches(address) } by {
    scene.the_marks_are_exact(marking.scene([]), address)
  }

  prove every number: Size {
    if memory.servers.get(number) is some(words) { pause.allows(number, words, true) }
  }

  proof briefings.the_pause_loses_nothing(pause, old memory, memory, roots)
  marking
}

// Does all that comes before the first round.
fn start(
  edit memory: Memory,
  roots: [Address],
  decisions: [Decision],
  settings: Settings,
) -> Marking {
  require decisions.map(decision => decision.page) == memory.cache.modified_pages()
  proved require memory.is_within_extents()
  claim briefings.has_begun(result.pause, old memory, memory, roots)
  claim briefings.are_carried_out(decisions, result.pause, memory.cache)
  claim result.is_between_rounds(memory)

  var marking = Marking.new(memory, roots, decisions, settings)
  all_briefings = briefings.prepare(edit memory, decisions, marking.pause)
  marking.send_first_messages(memory, all_briefings)
  marking
}

// Sets up the machines, and gives the main computer the roots. Nothing is traced or sent yet.
fn Marking.new(
  memory: Memory,
  roots: [Address],
  decisions: [Decision],
  settings: Settings,
) -> Marking {
  proved require decisions.map(decision => decision.page) == memory.cache.modified_pages()
  proved require memory.is_within_extents()
  claim briefings.is_pause_of(result.pause, memory, roots)
  claim briefings.is_plan_of(result.pause, decisions)
  claim result.fits(memory), result.is_ready()

  layout = memory.layout
  stale_pages = briefings.stale_pages(decisions)
  pause: ProofOnly<Pause> =
    proof_only(Pause { graph: memory.graph(roots), cache: memory.cache, stale_pages })
  proof briefings.the_plan_is_sound(pause, memory, roots, decisions)
  proof the_main_computer_has_whole_pages(pause)
  var main_marker = Marker.new(layout, proof_only(pause.main_share()))
  add_roots(edit main_marker, roots)
  Marking {
    layout,
    pause,
    stale_pages,
    main_marker,
    servers: List.filled_by(memory.servers.size, number => Server.new(layout, number, pause)),
    rota: Rota.new(memory.servers.size),
    network: Network.new(memory.servers.size, settings),
  }
}

// Whether the main computer has the roots, and nothing else has happened.
spec fn Marking.is_ready(self) -> Bool {
  @network.in_transit.is_empty()
    and (every number: Size { not @rota.has(number) })
    and (every root in @pause.graph.roots { @main_marker.has_seen(root) })
    and (every address: Address { not @main_marker.has_passed_on(address) })
    and every server in @servers {
      not server.is_briefed()
        and server.outbox.is_empty()
        and every address: Address { not server.marker.has_passed_on(address) }
    }
}

// Traces as far as the main computer can, and sends each server its briefing and its first batch.
fn Marking.send_first_messages(edit self, memory: Memory, take all_briefings: List<Briefing>) {
  proved require @fits(memory), @is_ready()
  proved require all_briefings.size == @servers.size, briefings.are_full(@pause, all_briefings)
  claim @is_between_rounds(memory), identical(@pause, old @pause)

  spec prepared = all_briefings
  leaving = @trace_on_main(memory)
  batches = routing.batches(@layout, :main_computer, leaving)
  first = with_briefings(all_briefings, batches)
  send_from_main(edit @network, first)
  @briefing_bytes = @network.traffic.body_bytes - bytes_without_briefings(first)
  proof the_first_messages_are_on_track(
    @scene([]),
    old @main_marker,
    leaving,
    batches,
    first,
    prepared,
  )
  proof scene.the_start_is_on_track(@scene([]), old @main_marker)
}

// A briefing has no size in bytes of its own, since it shares a stream of bits with its message's
// links. So it's charged what it adds to the message, which is encoded again without it to see.
fn bytes_without_briefings(batches: [Batch]) -> Int {
  batches.sum(batch => Message { links: batch.message.links }.encode().size)
}

fn add_roots(edit marker: Marker, roots: [Address]) {
  proved require roots == marker.share.graph.roots
  claim marker.share == old marker.share
  claim every root in roots { marker.has_seen(root) }
  claim every address: Address {
    marker.has_passed_on(address) == (old marker).has_passed_on(address)
  }

  for root in roots { marker.add(root) }
}

// Returns a batch for every server, with its briefing and any links that it has in `batches`.
fn with_briefings(take all_briefings: List<Briefing>, batches: [Batch]) -> List<Batch> {
  claim are_briefed(result, all_briefings, batches)

  var first = List<Batch>()
  for number, briefing in take all_briefings {
    first.push(Batch { to: :server(number), message: Message { briefing } })
  }

  for batch in batches {
    first[receiver(batch)].message.links.extend(batch.message.links)
  }

  first
}

spec fn are_briefed(first: [Batch], all_briefings: [Briefing], batches: [Batch]) -> Bool {
  first.size == all_briefings.size
    and (every batch in batches { batch.to is :server(number) and number < first.size })
    and every number, each in first {
      each.to is :server(to)
        and to == number
        and each.message.briefing == all_briefings[number]
        and every link: u32 {
          each.message.links.has(link)
            == any batch in batches { batch.to == each.to and batch.message.links.has(link) }
        }
    }
}

// Returns the links that leave the main computer.
fn Marking.trace_on_main(edit self, memory: Memory) -> List<u32> {
  proved require @fits(memory)
  claim @main_marker.has_traced(old @main_marker, result)
  claim identical(self, Marking { ..old self, main_marker: @main_marker })

  prove every address: Address {
    if @pause.is_stale(address) and @layout.home(address) < @servers.size {
      memory.word(address) == @pause.graph.word(address)
    }
  }

  @main_marker.trace(
    address => {
      is_stale = @stale_pages.has(memory.layout.page_of(address))
      if is_stale { memory.cache.offset_of(address) } else { none }
    },
    (address, _) => memory.view(address),
  )
}

fn send_from_main(edit network: Network, batches: [Batch]) {
  claim routing.are_sent(batches, old network.in_transit, network.in_transit)
  claim network.purses == old network.purses

  for batch in batches {
    network.send_from_main(receiver(batch), batch.message.encode())
  }
}

fn receiver(batch: Batch) -> Size {
  :server(number) = batch.to else panic("the main computer sends only to servers")
  number
}

// Each machine reads all that has arrived before it does any work, which makes its batches larger.
fn Marking.run_round(edit self, edit memory: Memory) {
  proved require @is_between_rounds(memory)
  claim @is_between_rounds(memory), identical(@pause, old @pause)
  claim identical(memory.cache, old memory.cache), memory.servers.size == old memory.servers.size

  arrived = @network.next_round()
  proof scene.reordering_the_mail_stays_on_track((old self).scene([]), @scene(arrived))
  for _at, envelope in arrived {
    // A message counts as mail until it has been read, so no link is ever unaccounted for.
    invariant @fits(memory), @scene(arrived[_at..]).is_on_track(), @has_called_all_with_work()

    @deliver(envelope, edit memory, proof_only(arrived[_at + 1..]))
  }

  @work_on_main(memory)
  @work_on_servers(memory)
}

// Whether the rota has called each server that could trace some links now.
spec fn Marking.has_called_all_with_work(self) -> Bool {
  every server in @servers {
    @rota.called.has(server.number) or not server.is_briefed() or server.marker.is_idle()
  }
}

fn Marking.deliver(
  edit self,
  envelope: Envelope,
  edit memory: Memory,
  later: ProofOnly<List<Envelope>>,
) {
  proved require @fits(memory),
    @scene([envelope] + later).is_on_track(),
    @has_called_all_with_work()
  claim @fits(memory), @scene(later).is_on_track(), @has_called_all_with_work()
  claim identical(@pause, old @pause), identical(memory.cache, old memory.cache)
  claim @servers.size == old @servers.size, identical(@network, old @network)
  claim if (old self).is_covered() { @is_covered() }
  claim every number: Size {
    @rota.has(number) == ((old @rota).has(number) or envelope.to == :server(number))
  }

  spec was = @scene([envelope] + later)
  prove is_truthful(@pause, was.mail[0])
  arrived = message.decode(envelope.body) catch _ { panic("the network damages nothing") }
  prove is_true(@pause, envelope.to, arrived.meaning())
  prove every address: Address {
    carries(@layout, envelope, address) == has_link(@layout, envelope.to, arrived.links, address)
  }

  @links_sent += arrived.links.size
  match envelope.to {
    :main_computer => @main_marker.add_links(:main_computer, arrived.links)
    :server(number) => {
      @servers[number].receive(arrived, @network.round, edit memory.servers[number])
      @rota.call(number, @servers[number].wait_end(@network))
    }
  }

  proof scene.a_delivery_stays_on_track(was, @scene(later), envelope)
}

fn Marking.work_on_main(edit self, memory: Memory) {
  proved require @fits(memory), @scene([]).is_on_track()
  claim @scene([]).is_on_track(), @main_marker.is_idle(), @network.purses == old @network.purses
  claim identical(self, Marking { ..old self, main_marker: @main_marker, network: @network })

  leaving = @trace_on_main(memory)
  batches = routing.batches(@layout, :main_computer, leaving)
  send_from_main(edit @network, batches)
  proof routing.sending_finishes_the_work(
    @pause,
    :main_computer,
    on_main(old @main_marker),
    on_main(@main_marker),
    leaving,
    batches,
    old @network.in_transit,
    @network.in_transit,
  )
  proof scene.a_turn_stays_on_track((old self).scene([]), @scene([]), :main_computer)
}

fn Marking.work_on_servers(edit self, memory: Memory) {
  proved require @fits(memory),
    @scene([]).is_on_track(),
    @main_marker.is_idle(),
    @has_called_all_with_work(),
    @is_covered(),
    @is_rota_in_credit()
  claim @is_between_rounds(memory), identical(@pause, old @pause)

  turns = @rota.take_turns(@network.round)
  for _at, number in turns {
    invariant @fits(memory), @scene([]).is_on_track(), identical(@pause, old @pause)
    invariant @scene([]).is_shared_out(), @main_marker.is_idle(), @is_covered()
    invariant @is_rota_in_credit(), @rota.called.is_empty()
    invariant every later in turns[_at..] { @rota.has(later) }
    invariant every server in @servers {
      turns[_at..].has(server.number) or not server.is_briefed() or server.marker.is_idle()
    }

    spec was = @scene([])
    @servers[number].work(memory.servers[number], edit @network)
    proof scene.a_turn_stays_on_track(was, @scene([]), :server(number))
    if @network.purses[number] == 0 { @rota.dismiss(number) }
  }
}

// The marks stay on the machine that made them, where a sweep needs them. The simulator looks at
// them there, before the workload resumes.
pub fn Marking.is_marked(self, memory: Memory, address: Address) -> Bool {
  claim if @fits(memory) { result == @has_marked(address) }
  claim never panics

  if @stale_pages.has(@layout.page_of(address)) {
    memory.cache.offset_of(address) is some(offset) and @main_marker.marks.has(offset)
  } else {
    @servers.get(@layout.home(address)) is some(server)
      and server.marker.marks.has(@layout.offset_at_home(address))
  }
}
