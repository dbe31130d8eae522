// What stays true of all the machines together as a pause goes on, and why that's enough.
import ../layout { Address }
import ../marker { Marker }
import ../message { meaning_of }
import ../network { Envelope, Machine }
import ../server { Server }
import ./graph
import ./mail { Worker, are_truthful, carries, has_worked, is_on_its_way, is_sent, on_main }
import ./pause { Pause }

// The mail is all that has been sent and not yet read.
pub spec data Scene { pause: Pause, main: Marker, servers: List<Server>, mail: List<Envelope> }

pub spec fn Scene.marker(self, machine: Machine) -> Marker? {
  match machine {
    :main_computer => @main
    :server(number) => (try @servers.get(number)).marker
  }
}

spec fn Scene.worker(self, machine: Machine) -> Worker? {
  match machine {
    :main_computer => on_main(@main)
    :server(number) => (try @servers.get(number)).worker()
  }
}

// Whether the machine has seen the address, or will.
spec fn Scene.expects(self, machine: Machine, address: Address) -> Bool {
  opaque
  (@marker(machine) is some(marker) and marker.has_seen(address))
    or is_on_its_way(@pause.graph.layout, @mail, machine, address)
}

spec fn Scene.is_handed_over(self, from: Machine, address: Address) -> Bool {
  home = Machine.server(@pause.graph.layout.home(address))
  (from != :main_computer and @expects(:main_computer, address))
    or (from != home and @expects(home, address))
}

spec fn Scene.has_lost_no_link(self) -> Bool {
  opaque
  (every root in @pause.graph.roots { @main.has_seen(root) })
    and every machine: Machine, address: Address {
      if @worker(machine) is some(worker) and worker.has_let_go(address) {
        @is_handed_over(machine, address)
      }
    }
}

pub spec fn is_briefing_for(envelope: Envelope, number: Int) -> Bool {
  envelope.to is :server(to) and to == number and meaning_of(envelope.body).has_briefing
}

spec fn Scene.has_lost_no_briefing(self) -> Bool {
  opaque
  every number, server in @servers {
    server.is_briefed() or any envelope in @mail { is_briefing_for(envelope, number) }
  }
}

pub spec fn Scene.is_on_track(self) -> Bool {
  are_truthful(@pause, @mail) and @has_lost_no_link() and @has_lost_no_briefing()
}

// Whether only this machine may differ from the earlier scene's.
pub spec fn Scene.differs_only_at(self, was: Scene, machine: Machine) -> Bool {
  identical(@pause, was.pause)
    and @servers.size == was.servers.size
    and (machine is :main_computer or identical(@main, was.main))
    and every number, server in @servers {
      (machine is :server(changed) and changed == number) or identical(server, was.servers[number])
    }
}

pub proof fn the_start_is_on_track(now: Scene, unused: Marker) {
  require has_worked(now.pause, :main_computer, on_main(unused), on_main(now.main), [], now.mail)
  require every root in now.pause.graph.roots { unused.has_seen(root) }
  require every address: Address { not unused.has_passed_on(address) }
  require every number, server in now.servers {
    (any envelope in now.mail { is_briefing_for(envelope, number) })
      and every address: Address { not server.marker.has_passed_on(address) }
  }

  claim now.is_on_track()
}

pub proof fn reordering_the_mail_stays_on_track(was: Scene, now: Scene) {
  require was.is_on_track(), identical(now.pause, was.pause), is_permutation(now.mail, was.mail)
  require identical(now.main, was.main), identical(now.servers, was.servers)
  claim now.is_on_track()

  prove every machine: Machine, address: Address {
    if was.expects(machine, address) { now.expects(machine, address) }
  }
}

pub proof fn a_delivery_stays_on_track(was: Scene, now: Scene, envelope: Envelope) {
  require was.is_on_track(),
    now.differs_only_at(was, envelope.to),
    was.mail == [envelope] + now.mail
  require was.marker(envelope.to) is some(before)
    and now.marker(envelope.to) is some(marker)
    and every address: Address {
      marker.has_passed_on(address) == before.has_passed_on(address)
        and marker.has_seen(address)
          == (before.has_seen(address) or carries(was.pause.graph.layout, envelope, address))
    }

  require every number, server in now.servers {
    server.is_briefed() == (was.servers[number].is_briefed() or is_briefing_for(envelope, number))
      and identical(server.outbox, was.servers[number].outbox)
  }

  claim now.is_on_track()

  prove every machine: Machine, address: Address {
    if was.expects(machine, address) { now.expects(machine, address) }
  }
}

pub proof fn a_turn_stays_on_track(was: Scene, now: Scene, worker: Machine) {
  require was.is_on_track(), now.differs_only_at(was, worker)
  require was.worker(worker) is some(before)
    and now.worker(worker) is some(after)
    and has_worked(was.pause, worker, before, after, was.mail, now.mail)
  require every number, server in now.servers {
    server.is_briefed() == was.servers[number].is_briefed()
  }

  claim now.is_on_track()

  prove every machine: Machine, address: Address {
    if was.expects(machine, address) { now.expects(machine, address) }
  }

  prove every address: Address {
    if is_sent(now.pause.graph.layout, now.mail, worker, address) {
      now.is_handed_over(worker, address)
    }
  }
}

// The machine that has to scan an address.
pub spec fn Scene.owner(self, address: Address) -> Machine {
  if @pause.is_stale(address) { :main_computer } else { :server(@pause.graph.layout.home(address)) }
}

pub spec fn Scene.is_marked(self, address: Address) -> Bool {
  opaque
  @marker(@owner(address)) is some(marker) and marker.has_marked(address)
}

// Each machine has the share that the pause gives it.
pub spec fn Scene.is_shared_out(self) -> Bool {
  @pause.is_sound() and @main.share == @pause.main_share() and every number, server in @servers {
    server.number == number and identical(server.pause, @pause)
  }
}

pub spec fn Scene.is_quiet(self) -> Bool {
  @mail.is_empty()
    and @main.is_idle()
    and every server in @servers { server.marker.is_idle() and server.outbox.is_empty() }
}

pub proof fn with_no_mail_all_are_briefed(now: Scene) {
  require now.is_on_track(), now.mail.is_empty()
  claim every server in now.servers { server.is_briefed() }
}

// Once all is quiet, the marks are those of an ordinary trace.
pub proof fn the_marks_are_exact(now: Scene, address: Address) {
  require now.is_on_track(), now.is_shared_out(), now.is_quiet()
  claim now.is_marked(address) == now.pause.graph.reaches(address)

  prove every root in now.pause.graph.roots { now.is_marked(root) } by {
    what_was_seen_is_marked(now, :main_computer, root)
  }

  prove every from: Address, to: Address {
    if now.is_marked(from) and now.pause.graph.links(from, to) { now.is_marked(to) }
  } by {
    prove now.marker(now.owner(from)) is some(marker) and marker.has_seen(to)
  }

  graph.a_closed_set_has_all(now.pause.graph, each => now.is_marked(each), address)
}

proof fn what_was_seen_is_marked(now: Scene, machine: Machine, address: Address) {
  require now.is_on_track(), now.is_shared_out(), now.is_quiet()
  require now.marker(machine) is some(marker) and marker.has_seen(address)
  claim now.is_marked(address)

  // A link can only be handed to the main computer or to its home, and one of those owns it.
  an_idle_machine_marks_or_hands_over(now, machine, address)
  an_idle_machine_marks_or_hands_over(now, :main_computer, address)

  // The home passes a link to a stale page back to the main computer.
  an_idle_machine_marks_or_hands_over(now, :server(now.pause.graph.layout.home(address)), address)
}

proof fn an_idle_machine_marks_or_hands_over(now: Scene, machine: Machine, address: Address) {
  require now.is_on_track(), now.is_shared_out(), now.is_quiet()
  claim if now.expects(machine, address) {
    if machine == now.owner(address) {
      now.is_marked(address)
    } else {
      now.is_handed_over(machine, address)
    }
  }

  if now.expects(machine, address) and now.marker(machine) is some(marker) {
    prove marker.is_idle() and marker.has_seen(address)
  }
}
