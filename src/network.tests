test "the main computer isn't repaid while a batch passes between idle servers" {
  var network = Network.new(2, Settings { loan: 8 })
  network.send_from_main(0, [1])
  expect network.next_round().size == 1 and network.purses == [8, 0]

  network.send_from_server(0, :main_computer, 7, [2])
  _ = network.next_round()
  network.send_from_server(0, :server(1), 1, [3])
  expect network.purses == [0, 0] and not network.is_repaid()

  _ = network.next_round()
  network.send_from_server(1, :main_computer, 1, [4])
  expect not network.is_repaid()
  expect network.next_round().map(envelope => envelope.body) == [[4]] and network.is_repaid()
}

test "each message arrives once, within the longest delay" (max_delay: Delay, seed: Int) {
  var network = Network.new(1, Settings { max_delay, seed })
  for number in 0..20 { network.send_from_main(0, [u8(number)]) }
  var arrived = List<Int>()
  for _ in 0..max_delay {
    for envelope in network.next_round() { arrived.push(envelope.body[0]) }
  }

  expect arrived.sorted() == List.filled_by(20, number => number)
}

type FewRounds = Int where 1 <= it <= 12

test "each round's messages are those that a search of them all finds, in the same order" (
  max_delay: FewRounds,
  seed: Int,
  sent_in_each_round: List<u8>,
) {
  var network = Network.new(1, Settings { max_delay, seed })
  for count in sent_in_each_round + List.filled(max_delay, u8(0)) {
    for _ in 0..count % 16 {
      network.send_from_main(0, network.traffic.messages.hex(4).into_bytes())
    }

    var left = copy network.in_transit, due = List<Envelope>()
    for at in reverse 0..left.size {
      if left[at].due == network.round + 1 { due.push(left.swap_remove(at)) }
    }

    expect network.next_round() == due and network.in_transit == left
  }

  expect network.in_transit.is_empty() and network.arrivals.is_empty()
}

test "skipping stops just before the next message or the alarm" (max_delay: Delay, seed: Int) {
  var network = Network.new(1, Settings { max_delay, seed })
  network.skip_quiet_rounds(1000)
  expect network.next_round() == [] and network.round == 1000

  network.send_from_main(0, [])
  due = network.in_transit[0].due
  alarm: Int? = each(none, some(1001), some(1100), some(2000))
  network.skip_quiet_rounds(alarm)
  expect network.next_round().size == Int(network.round == due)
  expect network.round == min(due, alarm else due)
}

test "messages can overtake each other, and take as long as the longest delay" {
  var network = Network.new(1, Settings { max_delay: 3 })
  for _ in 0..50 { network.send_from_main(0, []) }
  dues = network.in_transit.map(envelope => envelope.due)
  expect not dues.is_sorted() and dues.min() == 1 and dues.max() == 3
}

test "a message pays for its credit, and for a header on each packet" {
  var network = Network.new(1, Settings { loan: 128 })
  network.send_from_main(0, List.filled(4094, 0))
  expect network.traffic == Traffic { messages: 1, body_bytes: 4094, overhead_bytes: 66 }
  network.send_from_main(0, List.filled(4095, 0))
  expect network.traffic.bytes() == (4096 + 64) + (4097 + 2 * 64)
}
