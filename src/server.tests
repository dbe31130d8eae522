import ./cell { Header }
import ./memory { Memory }
import ./network { Machine, Settings }

// Server 0 of 3 has the addresses 0 to 7, in two pages. Server 1 has 8 to 15.
const three_servers = Layout { servers: 3, page_shift: 2, stripe_shift: 3 }

type Rig { server: Server, words: List<u64>, network: Network }

// The cell at 0 links to 4, 8 and 16. The cell at 4 links to 9.
fn Rig.new(loan: Int, min_batch: Int = 1) -> Rig {
  words: List<u64> = [
    Header { words: 4, links: 3, continues: false }.pack(three_servers),
    cell.link_to(4),
    cell.link_to(8),
    cell.link_to(16),
    Header { words: 2, links: 1, continues: false }.pack(three_servers),
    cell.link_to(9),
    0,
    0,
  ]

  // Only proofs look at the pause, so any will do here.
  spec empty = Memory.new(three_servers, 1)
  spec pause = Pause { graph: empty.graph([]), cache: empty.cache, stale_pages: BitSet.new() }
  server = Server.new(three_servers, 0, proof_only(pause))
  Rig { server, words, network: Network.new(3, Settings { loan, min_batch }) }
}

// Runs a round in which the server gets this message, and returns what it sends.
fn Rig.deliver(edit self, incoming: Message) -> List<(Machine, Int, List<u32>)> {
  @network.send_from_main(0, incoming.encode())
  _ = @network.next_round()
  @server.receive(incoming, @network.round, edit @words)
  @server.work(@words, edit @network)
  @in_transit()
}

// Runs a round in which the server gets nothing, and returns what it sends.
fn Rig.wait(edit self) -> List<(Machine, Int, List<u32>)> {
  _ = @network.next_round()
  @server.work(@words, edit @network)
  @in_transit()
}

fn Rig.in_transit(self) -> List<(Machine, Int, List<u32>)> {
  @network.in_transit.map(sent => (sent.to, sent.credit, message.decode(sent.body).links))
}

test "links that overtake the briefing wait for it, and a link to a stale page is passed on" {
  var rig = Rig.new(50)
  expect rig.deliver(Message { links: [0, 4] }) == [] and rig.server.marker.marks.list().is_empty()
  expect rig.deliver(Message { briefing: Briefing { stale_pages: [1] } })
    == [(:main_computer, 1, [4]), (:server(1), 49, [0]), (:server(2), 50, [0])]
  expect rig.server.marker.marks.list() == [0]
}

test "a page that's sent back is scanned with its changes" {
  var rig = Rig.new(2)
  briefing = Briefing { offsets: [5], words: [cell.link_to(17)] }
  expect rig.deliver(Message { briefing, links: [4] }) == [(:server(2), 2, [1])]
}

test "a server that's short of credit sends its links through the main computer" {
  var rig = Rig.new(1)
  expect rig.deliver(Message { briefing: Briefing {}, links: [0] })
    == [(:main_computer, 1, [8, 9, 16])]
}

test "an idle server waits before it returns its credit" {
  var rig = Rig.new(50)
  expect rig.deliver(Message { briefing: Briefing {} }) == []
  for _ in 0..8 {
    expect rig.network.in_transit.is_empty()
    _ = rig.network.next_round()
    rig.server.work(rig.words, edit rig.network)
  }

  expect rig.network.next_round().size == 1 and rig.network.is_repaid()
}

test "a full batch leaves at once, and a short one leaves with the credit when the wait is over" {
  var rig = Rig.new(50, min_batch: 2)
  expect rig.deliver(Message { briefing: Briefing {}, links: [0] }) == [(:server(1), 25, [0, 1])]
  for _ in 0..7 { expect rig.wait() == [] }
  expect rig.wait() == [(:server(2), 25, [0])] and rig.network.purses[0] == 0
}

test "any message starts the wait again, and then each short batch goes to its own receiver" {
  var rig = Rig.new(30, min_batch: 2)
  expect rig.deliver(Message { briefing: Briefing { stale_pages: [1] }, links: [0] }) == []
  for _ in 0..7 { expect rig.wait() == [] }

  // It has this link for the main computer already.
  expect rig.deliver(Message { links: [4] }) == []
  for _ in 0..7 { expect rig.wait() == [] }
  expect rig.wait() == [(:main_computer, 1, [4]), (:server(1), 29, [0]), (:server(2), 30, [0])]
}

test "a server that can't keep any credit holds no link back" {
  var rig = Rig.new(1, min_batch: 2)
  expect rig.deliver(Message { briefing: Briefing {}, links: [0] })
    == [(:main_computer, 1, [8, 9, 16])]

  rig = Rig.new(2, min_batch: 2)
  expect rig.deliver(Message { briefing: Briefing {}, links: [0] }) == [(:server(1), 1, [0, 1])]
}

test "a server judges its own pages by its marks, and takes the main computer's word for the rest" {
  (is_reached, is_stale_page_dead) = (each(true, false), each(true, false))
  var rig = Rig.new(50)
  _ = rig.deliver(Message {
    briefing: Briefing { stale_pages: [1] },
    links: if is_reached { [0] } else { [] },
  })

  answer = rig.server.sweep(message.encode_sweep([is_stale_page_dead]), 2)
  expect message.decode_flags(answer, 2) == [not is_reached, is_stale_page_dead]
}
