import random
import ./network { Envelope, Machine }
import ./objects { Object, ObjectHeap }
import ./sweeping

// A heap, beside a plain graph of the same objects that knows nothing of pages or machines.
type World {
  heap: ObjectHeap,
  objects: List<Object> = [],
  slots: List<List<Int?>> = [],
  live: List<Int> = [],
  rng: random.Rng,
}

// The pages are tiny, so that many objects span several, and most links cross between machines.
fn World.new(seed: Int) -> World {
  var rng = random.new(seed)
  page_shift = rng.between(1, 5)
  shape = Layout { servers: rng.between(1, 6), page_shift, stripe_shift: page_shift + rng.below(3) }

  World { heap: ObjectHeap.new(shape, rng.between(1, 40)), rng }
}

fn World.pick(edit self) -> Int { @rng.choice(@live) else panic("there's a live object") }

data Roots { indexes: List<Int>, addresses: List<Address> }

fn World.any_roots(edit self, count: Size) -> Roots {
  indexes = List.filled_by(count, _ => @pick())
  Roots { indexes, addresses: indexes.map(index => @objects[index].address) }
}

fn World.mutate(edit self) {
  for _ in 0..@rng.between(1, 40) {
    links = @rng.below(if @rng.chance(0.1) { 20 } else { 4 })
    @live.push(@objects.size)
    @objects.push(@heap.allocate(links, @rng.below(40)))
    @slots.push(List.filled(links, none))
  }

  for _ in 0..@rng.below(150) {
    from = @pick()
    if @slots[from].is_empty() { continue }
    slot = @rng.below(@slots[from].size)
    to: Int? = if @rng.chance(0.2) { none } else { @pick() }
    @slots[from][slot] = to
    @heap.set_link(@objects[from], slot, to.map(index => @objects[index]))
  }
}

fn World.ordinary_trace(self, roots: [Int]) -> List<Int> {
  var reached = Set<Int>(), to_visit = copy roots
  while to_visit.pop() is some(index) {
    if reached.add(index) { to_visit.extend(@slots[index].filter_map(slot => slot)) }
  }

  reached.keys().sorted()
}

fn World.pages_of(self, index: Int) -> List<Int> {
  (object, shape) = (@objects[index], @heap.memory.layout)
  List.filled_by(object.page_count(shape), part => shape.page_of(object.address) + part)
}

// The answer mustn't depend on the methods, so these are chosen at random.
fn World.any_decisions(edit self) -> List<Decision> {
  var decisions = plan.decide_afresh(@heap)
  for edit decision in decisions {
    decision.method = if @rng.chance(0.5) { :trace_here } else { :send_back }
  }

  decisions
}

// A small loan makes servers run short of credit.
fn World.any_settings(edit self) -> Settings {
  Settings {
    max_delay: @rng.between(1, 5),
    seed: @rng.below(1000),
    loan: if @rng.chance(0.5) { @rng.between(1, 4) } else { 1 << 24 },
    min_batch: if @rng.chance(0.5) { @rng.between(2, 12) } else { 1 },
  }
}

// Overwrites the servers' old words with a header that's far too large, so that a scan of one
// panics. That's all of a stale page, and the changed words of one that's sent back.
fn World.poison_old_words(edit self, decisions: [Decision]) {
  edit memory = @heap.memory
  shape = memory.layout
  for decision in decisions {
    first = shape.page_start(decision.page)
    addresses: List<Int> = match decision.method {
      :trace_here => List.filled_by(shape.page_words(), at => first + at)
      :send_back => memory.cache.changes(decision.page).map(change => change.address)
    }

    for address in addresses {
      // The main computer needs its own copy of each of these words, as if it had changed it.
      memory.cache.store(address, [memory.load(address)], [u64.max_value()])
      memory.servers[shape.home(address)][shape.offset_at_home(address)] = u64.max_value()
    }
  }
}

test "the survivors are those of an ordinary trace, pause after pause" (seed: Int) {
  var world = World.new(seed)
  for _ in 0..3 {
    world.mutate()
    roots = world.any_roots(world.rng.below(5))
    decisions = world.any_decisions()
    settings = world.any_settings()

    // The poison would outlast the pause on a stale page, so it goes in a copy.
    var poisoned = copy world
    poisoned.poison_old_words(decisions)
    wary = mark(edit poisoned.heap.memory, roots.addresses, decisions, settings)
    marking = mark(edit world.heap.memory, roots.addresses, decisions, settings)
    expect wary.network.traffic == marking.network.traffic

    expected = world.ordinary_trace(roots.indexes)
    shape = world.heap.memory.layout
    for index, object in world.objects {
      for part in 0..object.page_count(shape) {
        address = object.address + shape.page_start(part)
        expect marking.is_marked(world.heap.memory, address) == expected.has(index)
      }
    }

    // No machine marked anything else, such as a cell on a stale page.
    marks = marking.main_marker.marks.list().size
      + marking.servers.sum(each => each.marker.marks.list().size)
    expect marks == expected.sum(index => world.objects[index].page_count(shape))
    expect world.heap.memory.cache.modified_pages() == marking.stale_pages.list()

    // A sweep finds just the pages that no survivor is on, and reads no old word to do so.
    in_use = world.heap.space.in_use.list()
    live_pages = expected.flat_map(index => world.pages_of(index))
    expect sweeping.judge(wary, poisoned.heap.memory, in_use).dead_pages
      == in_use.filter(page => not live_pages.has(page))
    world.live = expected
  }
}

// Runs a pause round by round, and also returns every message that arrived.
fn World.watch_pause(edit self, settings: Settings) -> (Marking, List<Envelope>) {
  roots = @any_roots(3).addresses
  decisions = @any_decisions()
  var marking = start(edit @heap.memory, roots, decisions, settings), arrived = List<Envelope>()
  while not marking.network.is_repaid() {
    arrived.extend(marking.network.in_transit.filter(each => each.due == marking.network.round + 1))
    marking.run_round(edit @heap.memory)
  }

  (marking, arrived)
}

test "the traffic that's counted is the traffic that arrived" (seed: Int) {
  var world = World.new(seed)
  world.mutate()
  settings = world.any_settings()
  (marking, arrived) = world.watch_pause(settings)
  expect marking.network.traffic.messages == arrived.size
  expect marking.network.traffic.body_bytes == arrived.sum(each => each.body.size)
  expect marking.links_sent == arrived.sum(each => message.decode(each.body).links.size)

  // A loan of 2^24 takes four bytes, and no message here needs a second packet.
  credit_bytes = arrived.sum(each => 1 + [7, 14, 21].count(bits => each.credit >= 1 << bits))
  expect marking.network.traffic.overhead_bytes == credit_bytes + 64 * arrived.size
}

// Returns the addresses that a message's links stand for.
fn targets(shape: Layout, envelope: Envelope) -> List<Int> {
  message.decode(envelope.body).links.map(link => match envelope.to {
    :main_computer => Int(link)
    :server(number) => shape.address_of(number, link)
  })
}

test "no machine sends a link twice in a pause, even when it's short of credit" {
  set_time_limit(120s)
  (loan, min_batch) = (each(1, 2, 3, 1 << 24), each(1, 3, 1000))
  var detours = 0
  for seed in 0..200 {
    var world = World.new(seed)
    for _ in 0..3 { world.mutate() }
    settings = Settings { max_delay: 1 + seed % 5, seed, loan, min_batch }
    (marking, arrived) = world.watch_pause(settings)
    var sent = Set<(Machine, Int)>()
    for envelope in arrived {
      for address in targets(marking.layout, envelope) {
        expect sent.add((envelope.from, address))
        is_from_home = envelope.from == :server(marking.layout.home(address))
        if envelope.to is :main_computer and not is_from_home { detours += 1 }
      }
    }
  }

  // Only a server that's short of credit sends another's link by way of the main computer.
  expect (detours > 0) == (loan <= 3)
}

// The rules for when links leave one machine, done the slow way. Object n fills page n, which is a
// whole stripe, and credit never runs short.
type Sender {
  machine: Machine,
  own: List<Int>,  // The objects that it scans.
  is_briefed: Bool,
  to_visit: List<Int> = [],
  seen: Set<Int> = Set(),
  unsent: List<Int> = [],
  wait_ends: Int? = none,
}

// Returns the receiver and the objects of each message that it has to send in this round.
fn Sender.turn(edit self, world: World, min_batch: Int, round: Int) -> List<(Machine, List<Int>)> {
  if not @is_briefed { return [] }
  while @to_visit.pop() is some(index) {
    if not @seen.add(index) { continue }
    if @own.has(index) {
      @to_visit.extend(world.slots[index].filter_map(slot => slot))
    } else {
      @unsent.push(index)
    }
  }

  servers = world.heap.memory.layout.servers
  is_wait_over = @wait_ends == round
  var sent = List<(Machine, List<Int>)>()
  for to in [Machine.main_computer] + List.filled_by(servers, number => Machine.server(number)) {
    batch = @unsent.filter(index => {
      home = Machine.server(index % servers)
      to == if home == @machine { Machine.main_computer } else { home }
    })

    if batch.size >= if is_wait_over or @machine is :main_computer { 1 } else { min_batch } {
      sent.push((to, batch.sorted()))
      @unsent.retain(index => not batch.has(index))
    }
  }

  if is_wait_over and sent.is_empty() { sent.push((:main_computer, [])) }
  if not sent.is_empty() and @unsent.is_empty() { @wait_ends = none }
  sent
}

fn World.with_an_object_to_a_page(seed: Int) -> World {
  var rng = random.new(seed)
  shape = Layout { servers: rng.between(1, 6), page_shift: 3, stripe_shift: 3 }
  var world = World { heap: ObjectHeap.new(shape, rng.between(1, 20)), rng }
  world.objects = List.filled_by(60, _ => world.heap.allocate(7, 0))
  for object in world.objects {
    linked = List.filled_by(world.rng.below(8), _ => world.rng.below(60))
    for slot, index in linked { world.heap.set_link(object, slot, world.objects[index]) }
    world.slots.push(linked.map(index => some(index)))
  }

  world
}

test "in each round, each machine sends just the batches that a slow model does" (seed: Int) {
  var world = World.with_an_object_to_a_page(seed)
  shape = world.heap.memory.layout
  settings = Settings { ..world.any_settings(), loan: 1 << 48, min_batch: world.rng.between(1, 8) }
  decisions = world.any_decisions()
  var marking = start(edit world.heap.memory, [0], decisions, settings)

  // The main computer's first turn is part of `start`.
  stale = marking.stale_pages.list()
  var senders: List<Sender> = [
    Sender { machine: :main_computer, own: stale, is_briefed: true, to_visit: [0] },
  ]
  _ = senders[0].turn(world, settings.min_batch, 0)
  for number in 0..shape.servers {
    own = List
      .filled_by(60, index => index)
      .filter(index => index % shape.servers == number and not stale.has(index))
    senders.push(Sender { machine: :server(number), own, is_briefed: false })
  }

  while not marking.network.is_repaid() {
    round = marking.network.round + 1
    arriving = marking.network.in_transit.filter(envelope => envelope.due == round)
    still_on_the_way = marking.network.in_transit.size - arriving.size
    marking.run_round(edit world.heap.memory)
    for edit sender in senders {
      for envelope in arriving.filter(envelope => envelope.to == sender.machine) {
        sender.to_visit.extend(targets(shape, envelope).map(address => shape.page_of(address)))
        if message.decode(envelope.body).briefing is not none { sender.is_briefed = true }
        if sender.machine is :server(_) { sender.wait_ends = round + 8 * settings.max_delay }
      }

      sent: List<(Machine, List<Int>)> = marking.network.in_transit[still_on_the_way..]
        .filter(envelope => envelope.from == sender.machine)
        .map(
          envelope => (envelope.to, targets(shape, envelope).map(each => Int(shape.page_of(each))))
        )
      expect sent == sender.turn(world, settings.min_batch, round)
    }
  }

  expect senders.all(sender => sender.unsent.is_empty() and sender.wait_ends is none)
}

// Runs a pause the slow way: in every round, each server that holds credit has a turn.
fn Marking.run_every_turn(edit self, edit memory: Memory) {
  var in_credit = List<Size>()
  while not @network.is_repaid() {
    for envelope in @network.next_round() {
      @deliver(envelope, edit memory, proof_only([]))
      if envelope.to is :server(number) { in_credit.push_unique(number) }
    }

    @work_on_main(memory)
    for number in in_credit { @servers[number].work(memory.servers[number], edit @network) }
    in_credit.retain(number => @network.purses[number] > 0)
  }
}

test "leaving out what's idle changes no message or delay" (seed: Int) {
  var world = World.new(seed)
  for _ in 0..3 { world.mutate() }
  roots = world.any_roots(3).addresses
  decisions = world.any_decisions()
  settings = Settings {
    ..world.any_settings(),
    max_delay: 1 + world.rng.below(1 << world.rng.below(8)),
  }

  var memory = copy world.heap.memory
  var slow = start(edit memory, roots, decisions, settings)
  slow.run_every_turn(edit memory)
  quick = mark(edit world.heap.memory, roots, decisions, settings)
  expect quick.network.round == slow.network.round and quick.links_sent == slow.links_sent
  expect quick.network.traffic == slow.network.traffic
}

test "a list that changes server at every link costs one message for each" {
  var heap = ObjectHeap.new(Layout { servers: 3, page_shift: 1, stripe_shift: 1 }, 1)
  objects = List.filled_by(1000, _ => heap.allocate(1, 0))
  for at in 1..1000 { heap.set_link(objects[at - 1], 0, objects[at]) }
  decisions = plan.force_method(heap, :send_back)
  marking = mark(edit heap.memory, [objects[0].address], decisions, Settings {})
  expect objects.all(object => marking.is_marked(heap.memory, object.address))

  // There are also three briefings, and the last server returns all of the credit.
  expect marking.network.traffic.messages == 999 + 3 + 1
}

test "an empty heap needs no messages" {
  var memory = Memory.new(Layout { servers: 3, page_shift: 1, stripe_shift: 1 }, 1)
  expect mark(edit memory, [], [], Settings {}).network.traffic.bytes() == 0
}
