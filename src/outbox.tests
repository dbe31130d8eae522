// Server 0 has the addresses 0 to 7, server 1 has 8 to 15, and server 2 has 16 to 23.
const three_servers = Layout { servers: 3, page_shift: 2, stripe_shift: 3 }

test "each receiver's batch fills separately, and leaves whole" {
  var outbox = Outbox.new(three_servers)
  expect outbox.add([8, 16, 0, 9], 3) == []
  expect outbox.add([10, 17, 11], 3) == [8, 9, 10, 11]
  expect outbox.add([12, 18], 3) == [16, 17, 18]
  expect not outbox.is_empty()
  expect outbox.take_all().sorted() == [0, 12] and outbox.is_empty()
}

test "with a minimum of one, nothing is held" (found: List<u32>) {
  var outbox = Outbox.new(three_servers)
  expect outbox.add(found, 1).sorted() == found.sorted() and outbox.is_empty()
}
