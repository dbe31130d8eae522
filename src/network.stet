// Carries messages between the machines in rounds, counts their bytes, and keeps the credit by
// which the main computer knows when marking is over.
//
// The main computer lends some credit with each message that it sends. A server keeps what arrives
// in its purse, and has to put some in each message of its own. So when the main computer has been
// repaid in full, no message is in transit and no server can send another. This is Mattern's credit
// recovery. It needs no acknowledgments and no polling, and messages may overtake each other.
import random

// These are about what RDMA over Ethernet uses.
const packet_header_bytes = 64
const max_packet_payload = 4096

pub type Machine = main_computer | server(Size)
pub type Credit = Int where it >= 1
pub type Delay = Int where 1 <= it <= 255
pub type BatchSize = Int where it >= 1

pub data Settings {
  max_delay: Delay = 1,  // Each message takes from 1 to this many rounds.
  seed: Int = 0,
  min_batch: BatchSize = 1,  // A server holds back a batch that has fewer links.
  loan: Credit = 1 << 24,
}

pub data Envelope { from: Machine, to: Machine, credit: Credit, due: Int, body: List<u8> }

pub data Traffic { messages: Int = 0, body_bytes: Int = 0, overhead_bytes: Int = 0 }

pub fn Traffic.bytes(self) -> Int { @body_bytes + @overhead_bytes }

// Returns what it takes to send this much as one message.
pub fn with_headers(payload_bytes: Size) -> Int {
  payload_bytes + packet_header_bytes * payload_bytes.ceil_div(max_packet_payload)
}

fn Traffic.count(edit self, envelope: Envelope) {
  credit_bytes = u64(envelope.credit).bit_width().ceil_div(7)  // It's sent as a varint.
  @messages += 1
  @body_bytes += envelope.body.size
  @overhead_bytes += with_headers(credit_bytes + envelope.body.size) - envelope.body.size
}

// When the message at this position in `in_transit` is due. Another may have taken the position
// since, and then this is ignored.
data Arrival { due: Int, at: Size }

// A round's messages are taken from the last to the first. That decides the order in which the
// servers work, and so which delay each of their own messages gets.
fn is_sooner(a: Arrival, b: Arrival) -> Bool { a.due < b.due or (a.due == b.due and a.at > b.at) }

pub type Network {
  pub readonly settings: Settings,
  delays: random.Rng,
  pub readonly round: Int = 0,
  pub readonly traffic: Traffic = Traffic {},
  pub readonly in_transit: List<Envelope> = [],
  arrivals: Heap<Arrival> = Heap(),  // Each message in transit has one that's right.
  pub readonly purses: List<Size>,
  owed: Int = 0,  // This is all that the main computer can see.
}
  // Credit is never made or lost on the way.
  claim @owed == @purses.sum() + @in_transit.sum(envelope => envelope.credit)

pub fn Network.new(server_count: Size, settings: Settings) -> Network {
  Network { settings, delays: random.new(settings.seed), purses: List.filled(server_count, 0) }
}

pub fn Network.is_repaid(self) -> Bool {
  claim result == (@in_transit.is_empty() and @purses.all(purse => purse == 0))

  @owed == 0
}

pub spec fn has_one_more(now: [Envelope], before: [Envelope], to: Machine, body: [u8]) -> Bool {
  now.last() is some(sent) and now == before + [sent] and sent.to == to and sent.body == body
}

pub spec fn Network.has_credit(self, server: Size) -> Bool {
  @purses.get(server) is some(purse) and purse > 0
}

// Whether every other server has the credit that it had.
pub spec fn Network.has_spent_only(self, server: Size, was: Network) -> Bool {
  every other: Size {
    other == server or @purses.get(other) == was.purses.get(other)
  }
}

pub fn Network.send_from_main(edit self, server: Size, take body: List<u8>) {
  claim has_one_more(@in_transit, old @in_transit, :server(server), body)

  envelope = @seal(:main_computer, :server(server), @settings.loan, body)
  @owed += envelope.credit
  @in_transit.push(envelope)
}

pub fn Network.send_from_server(
  edit self,
  server: Size,
  to: Machine,
  credit: Credit,
  take body: List<u8>,
) {
  require credit <= @purses[server]
  claim has_one_more(@in_transit, old @in_transit, to, body)

  envelope = @seal(:server(server), to, credit, body)
  @purses[server] -= envelope.credit
  @in_transit.push(envelope)
}

// The envelope has to go at the end of `in_transit`.
fn Network.seal(
  edit self,
  from: Machine,
  to: Machine,
  credit: Credit,
  take body: List<u8>,
) -> Envelope {
  due = @round + @delays.between(1, @settings.max_delay)
  envelope = Envelope { from, to, credit, due, body }
  @traffic.count(envelope)
  @arrivals.push(Arrival { due, at: @in_transit.size }, is_sooner)
  envelope
}

// Passes over rounds in which nothing arrives, so that the next is the first in which a message
// does, or else `alarm` if that's sooner.
pub fn Network.skip_quiet_rounds(edit self, alarm: Int?) {
  claim identical(self, Network { ..old self, round: @round })

  next = @arrivals.peek()?.due else alarm else panic("there's something to wait for")
  @round = min(next, alarm else next) - 1
}

// Moves on by one round, and returns the messages that arrive in it.
pub fn Network.next_round(edit self) -> List<Envelope> {
  // No message is lost, repeated or changed.
  claim is_permutation(result + @in_transit, old @in_transit)

  // Each server that had credit or gets a message has credit now.
  claim every server: Size {
    if (old self).has_credit(server) { @has_credit(server) }
  }

  claim every envelope in result {
    if envelope.to is :server(server) { @has_credit(server) }
  }

  @round += 1
  var arrived = List<Envelope>()
  while @arrivals.peek() is some(next) and next.due <= @round {
    at = next.at
    @arrivals.pop(is_sooner)
    if at >= @in_transit.size or @in_transit[at].due > @round { continue }
    envelope = @in_transit.swap_remove(at)
    if @in_transit.get(at) is some(moved) {
      @arrivals.push(Arrival { due: moved.due, at }, is_sooner)
    }

    match envelope.to {
      :main_computer => @owed -= envelope.credit
      :server(server) => @purses[server] += envelope.credit
    }

    arrived.push(envelope)
  }

  arrived
}
