// What a memory server does during a pause.
import bitset { BitSet }
import ./layout { Address, Layout }
import ./marker { Marker }
import ./message { Briefing, Message, flag_at }
import ./network { Network }
import ./outbox { Outbox }
import ./routing { Batch }
import ./spec/graph
import ./spec/mail { Worker, has_worked, is_true }
import ./spec/pause { Pause, a_briefed_server_is_up_to_date, a_server_has_whole_pages }
import ./view { View }

// An idle server keeps its credit for this many of the longest delays. More links usually come,
// and then the credit can leave with the next batch, and needs no message of its own.
const patience = 8

pub type Server {
  layout: Layout,
  pub readonly number: Size,
  pub readonly pause: ProofOnly<Pause>,
  pub readonly marker: Marker,
  pub readonly outbox: Outbox,
  stale_pages: BitSet? = none,  // This is none until the briefing comes.
  last_heard: Int = 0,          // The round in which the latest message came.
}
  claim @layout == @pause.graph.layout, @marker.share == @pause.share_of(@number)

  // It holds back only links that it has passed on, and each of them once.
  claim @outbox.layout == @layout,
    every address: Address {
      @outbox.count_of(address) <= Int(@marker.has_passed_on(address))
    }

  // The pages that a server takes to be stale are just those that are.
  claim if @stale_pages is some(pages) { lists_stale_pages(@pause, @number, pages) }

spec fn lists_stale_pages(pause: Pause, server: Size, pages: BitSet) -> Bool {
  opaque
  layout = pause.graph.layout
  every address: Address {
    if layout.home(address) == server {
      pages.has(layout.page_at_home(address)) == pause.is_stale(address)
    }
  }
}

pub spec fn Server.is_briefed(self) -> Bool { @stale_pages is not none }

pub spec fn Server.may_hold(self, words: [u64]) -> Bool {
  @pause.allows(@number, words, @is_briefed())
}

pub spec fn Server.worker(self) -> Worker { Worker { marker: @marker, outbox: @outbox } }

// Whether it has credit, if it holds any link back. Marking can't end while a server has credit.
pub spec fn Server.is_covered(self, network: Network) -> Bool {
  @outbox.is_empty() or network.has_credit(@number)
}

pub fn Server.new(layout: Layout, number: Size, pause: ProofOnly<Pause>) -> Server {
  proved require pause.graph.layout == layout
  claim result.number == number, identical(result.pause, pause), not result.is_briefed()
  claim every address: Address { not result.marker.has_passed_on(address) }
  claim result.outbox.is_empty()

  proof a_server_has_whole_pages(pause, number)
  marker = Marker.new(layout, proof_only(pause.share_of(number)))
  Server { layout, number, pause, marker, outbox: Outbox.new(layout) }
}

pub fn Server.receive(edit self, message: Message, round: Int, edit words: [u64]) {
  proved require @may_hold(words), is_true(@pause, :server(@number), message.meaning())
  claim @number == old @number, identical(@pause, old @pause), @may_hold(words)
  claim @is_briefed() == ((old self).is_briefed() or message.briefing is not none)
  claim @marker.has_added(old @marker, :server(@number), message.links),
    identical(@outbox, old @outbox)

  @last_heard = round
  if message.briefing is some(briefing) {
    apply_changes(briefing, edit words)
    stale_pages = BitSet.of(briefing.stale_pages.map(page => Int(page)))
    prove every page: Size {
      stale_pages.has(page) == message.meaning().stale_pages.has(page)
    }

    prove @pause.allows(@number, words, true)
    @stale_pages = stale_pages
  }

  @marker.add_links(:server(@number), message.links)
}

fn apply_changes(briefing: Briefing, edit words: [u64]) {
  claim are_applied(briefing, briefing.offsets.size, old words, words)

  for at, offset in briefing.offsets { words[offset] = briefing.words[at] }
}

// Whether the first `count` changes have been made, and no others.
spec fn are_applied(briefing: Briefing, count: Int, before: [u64], words: [u64]) -> Bool {
  words.size == before.size and every offset: Size {
    if any at in 0..count { briefing.offsets.get(at) is some(each) and each == offset } {
      offset < words.size and any at in 0..count {
        briefing.offsets.get(at) is some(each)
          and each == offset
          and briefing.words.get(at) == words[offset]
      }
    } else {
      words.get(offset) == before.get(offset)
    }
  }
}

// The round in which it gives up its credit, unless a message comes first.
pub fn Server.wait_end(self, network: Network) -> Int {
  @last_heard + patience * network.settings.max_delay
}

// Does all the work that it has. While the server holds credit, call it in each round in which a
// message comes or its wait ends. In any other, it does nothing.
pub fn Server.work(edit self, words: [u64], edit network: Network) {
  proved require @may_hold(words), network.has_credit(@number)
  claim @number == old @number,
    identical(@pause, old @pause),
    @is_briefed() == (old self).is_briefed()
  claim if @is_briefed() { @marker.is_idle() }
  claim has_worked(
    @pause,
    :server(@number),
    (old self).worker(),
    @worker(),
    old network.in_transit,
    network.in_transit,
  )

  // It never gives up the last of its credit while it holds a link back, and spends no other's.
  claim @is_covered(network)
  claim network.has_spent_only(@number, old network)

  found = @trace(words) else return
  is_waiting = network.round < @wait_end(network)
  if found.is_empty() and is_waiting { return }
  var leaving = @outbox.add(found, network.settings.min_batch)
  if leaving.is_empty() and is_waiting { return }

  // Marking may end as soon as a server has given up its credit, so no link can stay behind then.
  if not is_waiting { leaving.extend(@outbox.take_all()) }
  batches = @batches_within(network.purses[@number], edit leaving)
  @spend_credit(batches, edit network)
  proof routing.sending_finishes_the_work(
    @pause,
    :server(@number),
    (old self).worker(),
    @worker(),
    leaving,
    batches,
    old network.in_transit,
    network.in_transit,
  )
}

// Returns none before the briefing, which another server's links can overtake.
fn Server.trace(edit self, words: [u64]) -> List<u32>? {
  proved require @may_hold(words)

  // Nothing is scanned before the briefing, or on a page that the briefing called stale.
  claim before marker.scan(address: scanned) {
    old @layout.home(scanned) == old @number
      and old @stale_pages is some(pages)
      and not pages.has(old @layout.page_at_home(scanned))
  }

  claim @number == old @number,
    identical(@pause, old @pause),
    @is_briefed() == (old self).is_briefed()
  claim (result is not none) == @is_briefed(), identical(@outbox, old @outbox)
  claim if result is some(leaving) {
    @marker.has_traced(old @marker, leaving)
  } else {
    identical(@marker, old @marker)
  }

  stale_pages = try @stale_pages
  (layout, number) = (@layout, @number)

  // The briefing brought each page that isn't stale up to date, so a view of one is too.
  proof a_briefed_server_is_up_to_date(@pause, number, words)
  prove every address: Address {
    if @marker.share.offset_of(address) is some(offset)
        and layout.rest_of_page(words, offset) returns at_home {
      @pause.graph.is_seen_in(address, View { at_home })
    }
  } by {
    if @marker.share.offset_of(address) is some(offset) {
      graph.a_page_is_up_to_date(@marker.share, words, address, offset)
    }
  }

  @marker.trace(
    address => {
      if layout.home(address) != number { return none }
      offset = layout.offset_at_home(address)
      if stale_pages.has(layout.page_of(offset)) { none } else { offset }
    },
    (_, offset) => View { at_home: layout.rest_of_page(words, offset) },
  )
}

// A server that holds links back keeps a share of its credit, so that marking can't end without
// them.
fn Server.shares_kept(self) -> Size {
  if @outbox.is_empty() { 0 } else { 1 }
}

// Each batch needs some credit. If there's too little, the main computer can lend more, so it gets
// all of the links to pass on, and those that were held back join `leaving`. With no links, an
// empty batch returns the credit.
fn Server.batches_within(edit self, credit: Size, edit leaving: List<u32>) -> List<Batch> {
  claim routing.are_for(@layout, result, :server(@number), leaving)
  claim identical(self, Server { ..old self, outbox: @outbox }), not result.is_empty()
  claim every address: Address {
    leaving.count_of(u32(address)) + @outbox.count_of(address)
      == (old leaving).count_of(u32(address)) + (old @outbox).count_of(address)
  }

  batches = routing.batches(@layout, :server(@number), leaving)
  if 1 <= batches.size <= credit - @shares_kept() { return batches }
  leaving.extend(@outbox.take_all())
  [routing.for_main_computer(copy leaving)]
}

// Sends the batches with all of the purse that isn't kept, so that none of it has to be returned
// separately. The main computer has no more use for it, so beside other batches it gets the least.
fn Server.spend_credit(self, batches: [Batch], edit network: Network) {
  claim routing.are_sent(batches, old network.in_transit, network.in_transit)
  claim network.has_spent_only(@number, old network)
  claim if not batches.is_empty() { @is_covered(network) }

  for at, batch in batches {
    left = batches.size - at
    even_share = network.purses[@number] / (left + @shares_kept())
    share = if batch.to is :main_computer and left > 1 { 1 } else { even_share }
    network.send_from_server(@number, batch.to, share, batch.message.encode())
  }
}

pub spec fn Server.is_stale(self, page: Int) -> Bool {
  @stale_pages is some(pages) and pages.has(page)
}

pub spec fn Server.stale_before(self, page: Int) -> Int {
  decreases page
  claim result >= 0

  if page <= 0 { 0 } else { @stale_before(page - 1) + Int(@is_stale(page - 1)) }
}

// A stale page is judged by the request, and any other by this server's marks.
pub spec fn Server.has_answered(self, request: [u8], page_count: Int, answer: [u8]) -> Bool {
  request.size >= 1
    and (every page in 0..page_count {
      if @is_stale(page) {
        flag_at(answer, page) == flag_at(request[1..], @stale_before(page))
      }
    })
    and every address: Address {
      if @pause.offset_on(@number, address) is some(offset)
          and @layout.page_of(offset) < page_count {
        flag_at(answer, @layout.page_of(offset))
          == not @marker.has_marked_page(@layout.page_of(address))
      }
    }
}

// Answers the main computer's request to sweep, with whether each of its pages is free.
pub fn Server.sweep(self, request: [u8], page_count: Size) -> List<u8> {
  claim @has_answered(request, page_count, result)

  stale_pages = @stale_pages else panic("marking ends only once each server has had its briefing")
  are_dead = message.decode_sweep(request, stale_pages.count())
  marked_pages = @marker.marked_pages()
  var are_free = List<Bool>(), next = 0
  for page in 0..page_count {
    invariant are_free.size == page, next == @stale_before(page)
    invariant every done, is_free in are_free {
      is_free
        == if @is_stale(done) {
          flag_at(request[1..], @stale_before(done))
        } else {
          not marked_pages.has(done)
        }
    }

    if stale_pages.has(page) {
      are_free.push(are_dead[next])
      next += 1
    } else {
      are_free.push(not marked_pages.has(page))
    }
  }

  // None of the pages that were this server's to trace is stale, so its own marks judged them all.
  prove every address: Address {
    if @pause.offset_on(@number, address) is some(offset) {
      not @is_stale(@layout.page_of(offset))
        and marked_pages.has(@layout.page_of(offset))
          == @marker.has_marked_page(@layout.page_of(address))
    }
  }

  message.encode_flags(are_free)
}
