import random
import ./historian
import ./plan { Method }

// Pages have eight words, and go to two servers in turn.
fn small_replay(cache_pages: Capacity) -> Replay {
  Replay.new(Layout { servers: 2, page_shift: 3, stripe_shift: 3 }, cache_pages, Settings {})
}

// The steps are separated by semicolons.
fn Replay.take_steps(edit self, steps: Str) {
  for line in steps.split(';') {
    if workload.parse(line) is some(step) { _ = @apply(step) }
  }
}

// Takes the steps, and then pauses.
fn Replay.play(edit self, steps: Str) -> Outcome {
  @take_steps(steps)
  @pause()
}

test "a link that was replaced on the main computer doesn't keep its old target alive" {
  var replay = small_replay(1)
  _ = replay.play(
    "new tag 1 48; new old 0 56; new fresh 0 56; root tag; root fresh; link tag 0 old"
  )
  expect replay.names() == ["tag", "old", "fresh"]

  // Reading `old` evicts the tag's page, so that its server has the link to `old`.
  outcome = replay.play("read old; link tag 0 fresh; unroot fresh")
  expect outcome.decisions.size == 1 and replay.names() == ["tag", "fresh"]
  expect outcome.objects_before == 3 and outcome.survivors == 2
}

test "a collected object can't be used, but its name can be given to another" {
  var replay = small_replay(1)
  expect replay.play("new a 1 0; new b 1 0; link a 0 b; link b 0 a").survivors == 0
  expect replay.play("root a") fails BadName.unknown("a")
  expect replay.play("new a 0 0; root a").survivors == 1
  expect replay.play("new a 0 0") fails BadName.taken("a")
}

test "fetching everything leaves out cached pages, and those that were found empty" {
  var replay = small_replay(2)
  first = replay.play("new garbage 0 168; new kept 0 280; root kept")
  expect first.remote_pages == 6 and first.fetch_bytes == 6 * 64 + 64
  expect replay.pause().remote_pages == 3
}

type Name = a | b | c | d | e
type Slot = Int where 0 <= it < 9

type Move =
  | make(Name)
  | link(Name, Slot, Name)
  | unlink(Name, Slot)
  | write(Name, offset: Slot)
  | touch(Name)
  | root(Name)
  | unroot(Name)
  | pause

fn Name.data_bytes(self) -> Int { 8 * Int(self) }

fn Move.line(self) -> Text {
  match self {
    :make(name) => "new {name.name} 9 {name.data_bytes()}"
    :link(name, slot, target) => "link {name.name} {slot} {target.name}"
    :unlink(name, slot) => "unlink {name.name} {slot}"
    :write(name, wanted) => {
      offset = min(wanted, name.data_bytes())
      "write {name.name} {offset} {name.data_bytes() - offset}"
    }
    :touch(name) => "read {name.name}"
    :root(name) => "root {name.name}"
    :unroot(name) => "unroot {name.name}"
    :pause => "pause"
  }
}

type Model { slots: Map<Name, [Name?; 9]> = Map(), roots: Set<Name> = Set() }

// Returns false if the move has to be refused.
fn Model.apply(edit self, move: Move) -> Bool {
  match move {
    :make(name) if not @slots.has(name) => @slots[name] = [none; 9]
    :link(name, slot, to) if @slots.has(name) and @slots.has(to) => @slots[name][slot] = to
    :unlink(name, slot) if @slots.has(name) => @slots[name][slot] = none
    :write(name, _) | :touch(name) if @slots.has(name) => {}
    :root(name) if @slots.has(name) => @roots.add(name)
    :unroot(name) if @slots.has(name) => @roots.swap_remove(name)
    :pause => {
      var reached = copy @roots
      for _ in Name.all {
        for name in reached.keys() { reached.extend(@slots[name].filter_map(slot => slot)) }
      }

      @slots.retain((name, _) => reached.has(name))
    }
    else => return false
  }

  true
}

type SmallCapacity = Int where 1 <= it <= 12
type Few = Int where 1 <= it <= 5

// An object takes up to 13 of the smallest pages, and several objects share one of the largest.
data SmallMachine { servers: Few, page_shift: Few, cache_pages: SmallCapacity }

fn SmallMachine.replay(self, sweeps: Bool) -> Replay {
  shape = Layout { servers: @servers, page_shift: @page_shift, stripe_shift: @page_shift }
  Replay.new(shape, @cache_pages, Settings {}, sweeps)
}

test "a workload agrees with a plain graph" (moves: List<Move>, machine: SmallMachine) {
  var replay = machine.replay(sweeps: each(false, true)), model = Model {}
  for move in Name.all.map(name => Move.make(name)) + [Move.root(:a)] + moves + [Move.pause] {
    line = move.line()
    step = workload.parse(line) else panic("a move is a step")
    if model.apply(move) {
      _ = replay.apply(step)
    } else {
      expect replay.apply(step) fails BadName(_)
    }

    expect replay.names() == model.slots.map((name, _) => "{name.name}")
  }
}

// The words from `start` up to `end`.
data Extent { start: Int, end: Int }

// The rules for placing and freeing, done the slow way. It's told which objects survive.
type Shelves {
  page_words: Int,
  extents: Map<Text, Extent> = Map(),
  is_used: List<Bool> = [],  // For each page up to the heap's end.
  last_end: Int? = none,     // This is none once the last object's last page has been freed.
}

fn Shelves.place(edit self, name: Str, fields: Int) {
  pages = max(fields.ceil_div(@page_words - 1), 1)
  words = fields + pages
  start = if @last_end is some(end) and (end + words - 1) / @page_words == (end - 1) / @page_words {
    end
  } else {
    var first = 0
    while @is_used[first..].first_items(pages).has(true) { first += 1 }
    @is_used.grow_to(first + pages, false)
    @is_used[first..first + pages].fill(true)
    first * @page_words
  }

  @extents[name] = Extent { start, end: start + words }
  @last_end = start + words
}

fn Shelves.pages_in_use(self) -> Int { @is_used.count(is_used => is_used) }

// Returns how many pages it frees.
fn Shelves.sweep(edit self, survivors: [Text]) -> Int {
  @extents.retain((name, _) => survivors.has(name))
  used_before = @pages_in_use()
  for page in 0..@is_used.size {
    @is_used[page] = @extents.any((_, extent) => {
      extent.start / @page_words <= page <= (extent.end - 1) / @page_words
    })
  }

  if @last_end is some(end) and not @is_used[(end - 1) / @page_words] { @last_end = none }
  used_before - @pages_in_use()
}

// No message here needs a second packet.
fn sweep_bytes(shape: Layout, heap_pages: Int, decisions: [Decision]) -> Int {
  stripe_pages = 1 << (shape.stripe_shift - shape.page_shift)
  homes = List.filled_by(heap_pages, page => page / stripe_pages % shape.servers)
  Set.of(homes).keys().sum(server => {
    stale = decisions.count(each => each.method is :trace_here and homes[each.page] == server)
    (64 + 1 + stale.ceil_div(8)) + (64 + homes.count(home => home == server).ceil_div(8))
  })
}

// Returns the newest value of each of the object's fields, and leaves the cache as it is.
fn Replay.fields_of(self, name: Str) -> List<u64> {
  (memory, object) = (@heap.memory, @objects[name])
  shape = memory.layout
  List
    .filled_by(object.words(shape), at => object.address + at)
    .filter(address => address != object.address and shape.within_page(address) != 0)
    .map(address => match memory.cache.changed_word(address) {
      some(word) => word
      none => memory.servers[shape.home(address)][shape.offset_at_home(address)]
    })
}

// The same workload, played with and without sweeping.
type Twins {
  swept: Replay,
  unswept: Replay,
  shelves: Shelves,
  sizes: Map<Text, (Int, Int)> = Map(),  // Each object's slots and bytes of data.
  rng: random.Rng,
}

fn Twins.new(seed: Int) -> Twins {
  var rng = random.new(seed)
  page_shift = rng.between(1, 5)
  shape = Layout { servers: rng.between(1, 5), page_shift, stripe_shift: page_shift + rng.below(3) }
  cache_pages = rng.between(1, 40)
  settings = Settings { max_delay: rng.between(1, 4), seed, min_batch: rng.between(1, 3) }
  Twins {
    swept: Replay.new(shape, cache_pages, settings, sweeps: true),
    unswept: Replay.new(shape, cache_pages, settings),
    shelves: Shelves { page_words: shape.page_words() },
    rng,
  }
}

fn Twins.take_steps(edit self, steps: Str) {
  @swept.take_steps(steps)
  @unswept.take_steps(steps)
}

fn Twins.make_object(edit self) {
  name = "n{@sizes.size}"
  (links, bytes) = (@rng.below(4), @rng.below(if @rng.chance(0.2) { 300 } else { 30 }))
  @take_steps("new {name} {links} {bytes}")
  @sizes[name] = (links, bytes)

  shape = @swept.heap.memory.layout
  made = @swept.objects[name]
  for other, object in @swept.objects {
    expect other == name
      or object.address + object.words(shape) <= made.address
      or made.address + made.words(shape) <= object.address
  }

  @shelves.place(name, links + bytes.ceil_div(8))
  expect made.address == @shelves.extents[name].start
  expect @swept.fields_of(name) == @unswept.fields_of(name)
}

fn Twins.use_object(edit self) {
  names = @swept.names()
  name = @rng.choice(names) else return
  target = @rng.choice(names) else return
  (links, bytes) = @sizes[name]
  @take_steps(match @rng.below(8) {
    0 => "root {name}"
    1 | 2 => "unroot {name}"
    3 => "write {name} 0 {@rng.below(bytes + 1)}"
    4 if links > 0 => "unlink {name} {@rng.below(links)}"
    5 | 6 if links > 0 => "link {name} {@rng.below(links)} {target}"
    else => "read {name}"
  })
}

fn Twins.pause(edit self) {
  outcome = @swept.pause()
  _ = @unswept.pause()
  expect @swept.names() == @unswept.names()

  memory = @swept.heap.memory
  shape = memory.layout
  pages_freed = @shelves.sweep(@unswept.names())
  expect outcome.sweep == Sweep {
    pages_freed,
    pages_in_use: @shelves.pages_in_use(),
    heap_pages: @shelves.is_used.size,
    bytes_alive: 8 * @shelves.extents.values().sum(extent => extent.end - extent.start),
    bytes_sent: sweep_bytes(shape, @shelves.is_used.size, outcome.decisions),
  }

  for page, is_used in @shelves.is_used {
    address = shape.page_start(page)
    (home, start) = (shape.home(address), shape.offset_at_home(address))
    is_zeros = memory.servers[home][start..start + shape.page_words()].all(word => word == 0)
    expect is_used or (is_zeros and not memory.cache.has(page))
  }

  // Links differ, since their targets were placed differently.
  for name in @swept.names() {
    (links, _) = @sizes[name]
    expect @swept.fields_of(name)[links..] == @unswept.fields_of(name)[links..]
  }
}

test "sweeping places and frees as a slow model does, and changes no survivor" (seed: Int) {
  var twins = Twins.new(seed)
  for _ in 0..8 {
    for _ in 0..twins.rng.below(80) {
      if twins.rng.chance(0.25) { twins.make_object() } else { twins.use_object() }
    }

    twins.pause()
  }
}

// Returns what a pause would send now, if it followed these decisions.
fn Replay.traffic_with(self, decisions: [Decision]) -> Traffic {
  var memory = copy @heap.memory
  marking.mark(edit memory, @roots.keys(), decisions, @settings).network.traffic
}

fn Replay.bytes_if_all(self, method: Method) -> Int {
  @traffic_with(plan.force_method(@heap, method)).bytes()
}

// Plays three days of a historian. At each pause, `pause` has to take that step.
fn Replay.play_historian<E>(edit self, tags: Size, pause: fn(edit Replay) fails E) {
  historian.generate(
    tags,
    72,
    0,
    lines => for line in lines.lines() {
      step = workload.parse(line) else panic("the historian prints no blank lines")
      if step is :pause { pause(edit self) } else { _ = @apply(step) }
    },
  )
}

test "on a historian, choosing for each page beats either method alone" {
  set_time_limit(120s)
  shape = Layout { servers: each(1, 4), page_shift: 9, stripe_shift: 11 }
  var played = Replay.new(shape, 128, Settings {})
  played.play_historian(500, (edit replay) => {
    best_alone = min(replay.bytes_if_all(:trace_here), replay.bytes_if_all(:send_back))
    expect replay.pause().traffic.bytes() < best_alone
  })
}

// This leaves out headers and credit, as the estimates do.
test "on a historian, each page's estimates foretell what the other method would cost" {
  set_time_limit(120s)
  shape = Layout { servers: each(1, 4), page_shift: 9, stripe_shift: 11 }
  var played = Replay.new(shape, 48, Settings {})
  played.play_historian(200, (edit replay) => {
    decisions = plan.decide_afresh(replay.heap)
    chosen_bytes = replay.traffic_with(decisions).body_bytes
    for at, decision in decisions {
      var switched = copy decisions
      switched[at].method = if decision.method is :send_back { :trace_here } else { :send_back }
      saved = replay.traffic_with(switched).body_bytes - chosen_bytes
      foretold = (decision.estimate.trace_here - decision.estimate.send_back).abs()
      expect (saved - foretold).abs() <= shape.page_bytes() / 10

      // Where the choice is the wrong one, little is lost.
      expect saved >= -20
    }

    _ = replay.pause()
  })
}

// Returns a heap on one server, on which these steps have been played and their pages written back.
fn settled(steps: Str) -> Replay {
  var replay = Replay.new(Layout { servers: 1, page_shift: 9, stripe_shift: 13 }, 256, Settings {})
  _ = replay.play("{steps}; new filler 0 2000000; read filler")
  replay
}

fn for_each_number(count: Size, steps: fn(Size) -> Text) -> Text {
  List.filled_by(count, steps).join(";")
}

// This test and the next measure README.md's two cases in which the estimates choose badly.
test "the estimates miss the headers of a list that goes in and out of modified pages" {
  count = 20_000
  var replay = settled(
    [
      for_each_number(count, at => "new cold{at} 1 16"),
      for_each_number(count, at => "new hot{at} 1 16; link cold{at} 0 hot{at}"),
      for_each_number(count - 1, at => "link hot{at} 0 cold{at + 1}"),
      "root cold0",
    ].join(";")
  )
  replay.take_steps(for_each_number(count, at => "write hot{at} 0 8"))

  expect replay.bytes_if_all(:send_back) == 177_762
  outcome = replay.pause()
  expect outcome.traffic.bytes() == 2_867_192 and outcome.fetch_bytes == 648_960
}

test "the estimates miss links from outside to objects that their own page also links to" {
  count = 20_000
  var replay = settled(
    [
      "new index {count} 0; root index",
      for_each_number(count, at => "new row{at} 1 16; link index {at} row{at}"),
      for_each_number(count - 1, at => "link row{at + 1} 0 row{at}"),
    ].join(";")
  )
  replay.take_steps(for_each_number(count.ceil_div(128), at => "write row{128 * at} 0 8"))

  expect replay.bytes_if_all(:send_back) == 1653
  expect replay.pause().traffic.bytes() == 7708
}
