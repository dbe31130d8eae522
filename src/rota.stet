// Which servers have a turn in each round, and in what order.
//
// A server acts only when a message comes or its wait is over, so it needs no turn in any other
// round. Each message's delay is drawn as it's sent, which makes the order of the turns matter:
// it's the order in which the servers came to hold credit.

data Wait { server: Size, ends: Int }

pub type Rota {
  places: List<Int?>,  // Each server's place in the order, while it holds credit.
  next_place: Int = 0,
  pub readonly called: List<Size> = [],  // The servers that have had a message in this round.

  // A wait stays here even if a later message starts it again, and then gives a turn that's idle.
  waits: Deque<Wait> = Deque(),
}
  claim every server in @called { @has(server) }

  // No two servers have the same place.
  claim every server, place in @places {
    if place is some(taken) {
      taken < @next_place
        and every other, its_place in @places { its_place != place or other == server }
    }
  }

// Whether the server has been called, and not dismissed since.
pub spec fn Rota.has(self, server: Size) -> Bool { @places.get(server) is some(some(_)) }

pub fn Rota.new(server_count: Size) -> Rota {
  claim every server: Size { not result.has(server) }

  Rota { places: List.filled(server_count, none) }
}

// Gives a server that has had a message a turn in this round, and another when its wait ends. That
// can't be before the end of an earlier wait.
pub fn Rota.call(edit self, server: Size, wait_ends: Int) {
  require not (@waits.last() is some(latest) and latest.ends > wait_ends)
  claim every each: Size { @has(each) == (each == server or (old self).has(each)) }

  if @places[server] is none {
    @places[server] = @next_place
    @next_place += 1
  }

  @called.push(server)
  @waits.push_back(Wait { server, ends: wait_ends })
}

// Call this once the server has given up its credit. It has no more turns until it's called again.
pub fn Rota.dismiss(edit self, server: Size) {
  proved require @called.is_empty()
  claim every each: Size { @has(each) == (each != server and (old self).has(each)) }

  @places[server] = none
}

pub fn Rota.next_wait_end(self) -> Int? { @waits.first()?.ends }

// Returns the servers that have a turn in this round, in order.
pub fn Rota.take_turns(edit self, round: Int) -> List<Size> {
  claim @called.is_empty()
  claim every server in old @called { result.has(server) }
  claim every server: Size { @has(server) == (old self).has(server) }

  // Only a server that's on the rota has a turn, and it has just one.
  claim every at, server in result { @has(server) and not result[at + 1..].has(server) }

  var turns = replace(edit @called, [])
  while @waits.first() is some(wait) and wait.ends <= round {
    if @places[wait.server] is not none { turns.push(wait.server) }
    @waits.pop_front()
  }

  turns.sort_by_int(server => @places[server] else panic("a server with a turn has a place"))
  turns.dedup()
  turns
}

test "servers keep their order for as long as they hold credit" {
  var rota = Rota.new(3)
  for server in [2, 0, 2, 1] { rota.call(server, 9) }
  expect rota.take_turns(1) == [2, 0, 1]

  rota.dismiss(2)
  for server in [2, 1] { rota.call(server, 10) }
  expect rota.take_turns(2) == [1, 2]
}

test "a server that holds credit has a turn when its wait ends, and none before" {
  var rota = Rota.new(3)
  for server in [1, 2] { rota.call(server, 9) }
  _ = rota.take_turns(1)
  rota.dismiss(2)
  expect rota.take_turns(8) == [] and rota.next_wait_end() == 9

  rota.call(0, 17)
  expect rota.take_turns(9) == [1, 0] and rota.next_wait_end() == 17
}
