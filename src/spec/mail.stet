// What the messages of a pause carry, and what has to be true of each.
import ../layout { Address, Layout }
import ../marker { Marker }
import ../message { Meaning, meaning_of }
import ../network { Envelope, Machine }
import ../outbox { Outbox }
import ./pause { Pause }

// The address that a link stands for, in a message to this machine.
pub spec fn target(layout: Layout, to: Machine, link: Int) -> Int {
  match to {
    :main_computer => link
    :server(number) => layout.address_at(number, link)
  }
}

pub spec fn has_link(layout: Layout, to: Machine, links: [Int], address: Address) -> Bool {
  any link in links { target(layout, to, link) == address }
}

// A link may go to the main computer, or to its home if it isn't there already.
pub spec fn may_go(layout: Layout, from: Machine, to: Machine, address: Address) -> Bool {
  to != from and (to is :main_computer or to == :server(layout.home(address)))
}

// A briefing lists exactly the server's stale pages. It has the newest value of every word
// that has changed on the server's other pages, and no wrong value.
pub spec fn is_full_briefing(
  pause: Pause,
  server: Size,
  stale_pages: [Int],
  offsets: [Int],
  words: [Int],
) -> Bool {
  opaque
  layout = pause.graph.layout
  offsets.size == words.size and every address: Address {
    offset = layout.offset_at_home(address)
    is_sent_back = pause.cache.has_changed(address) and not pause.is_stale(address)
    if layout.home(address) == server {
      stale_pages.has(layout.page_of(offset)) == pause.is_stale(address)
        and (offsets.has(offset) or not is_sent_back)
        and every at in 0..offsets.size {
          if offsets[at] == offset { words[at] == pause.graph.word(address) }
        }
    }
  }
}

// A message has links only to what the roots reach, and any briefing in it is a full one.
pub spec fn is_true(pause: Pause, to: Machine, said: Meaning) -> Bool {
  (not said.has_briefing
      or (to is :server(server)
        and is_full_briefing(pause, server, said.stale_pages, said.offsets, said.words)))
    and every address: Address {
      if has_link(pause.graph.layout, to, said.links, address) { pause.graph.reaches(address) }
    }
}

pub spec fn is_truthful(pause: Pause, envelope: Envelope) -> Bool {
  opaque
  is_true(pause, envelope.to, meaning_of(envelope.body))
}

pub spec fn are_truthful(pause: Pause, mail: [Envelope]) -> Bool {
  every envelope in mail { is_truthful(pause, envelope) }
}

pub spec fn carries(layout: Layout, envelope: Envelope, address: Address) -> Bool {
  opaque
  has_link(layout, envelope.to, meaning_of(envelope.body).links, address)
}

pub spec fn is_on_its_way(layout: Layout, mail: [Envelope], to: Machine, address: Address) -> Bool {
  any envelope in mail { envelope.to == to and carries(layout, envelope, address) }
}

// Whether a link that this machine passed on is in the mail, to somewhere that it may go.
pub spec fn is_sent(layout: Layout, mail: [Envelope], from: Machine, address: Address) -> Bool {
  any envelope in mail {
    may_go(layout, from, envelope.to, address) and carries(layout, envelope, address)
  }
}

// What a machine's turn can change. Only a server has an outbox.
pub spec data Worker { marker: Marker, outbox: Outbox? }

pub spec fn on_main(marker: Marker) -> Worker { Worker { marker, outbox: none } }

// Whether it has passed the link on, and isn't holding it back.
pub spec fn Worker.has_let_go(self, address: Address) -> Bool {
  @marker.has_passed_on(address) and not (@outbox is some(held) and held.has(address))
}

// What a machine's turn does: it forgets nothing, and truthfully sends each link that it lets go.
pub spec fn has_worked(
  pause: Pause,
  machine: Machine,
  was: Worker,
  now: Worker,
  before: [Envelope],
  mail: [Envelope],
) -> Bool {
  before.is_prefix_of(mail)
    and (every at in before.size..mail.size { is_truthful(pause, mail[at]) })
    and (every address: Address {
      if was.marker.has_seen(address) { now.marker.has_seen(address) }
    })
    and every address: Address {
      if now.has_let_go(address) and not was.has_let_go(address) {
        is_sent(pause.graph.layout, mail, machine, address)
      }
    }
}
