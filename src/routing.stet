// Sorts the links that leave a machine into a batch for each receiver.
//
// A link goes to the home of its target. Only that server is told which of its pages are stale, so
// it's the one that passes links to those on to the main computer.
part proofs/routing

import ./layout { Address, Layout, a_link_arrives_unchanged }
import ./message { Message, meaning_of }
import ./network { Envelope, Machine }
import ./spec/mail { Worker, has_link, has_worked, may_go }
import ./spec/pause { Pause }

pub data Batch { to: Machine, message: Message }

pub spec fn Batch.has(self, layout: Layout, address: Address) -> Bool {
  has_link(layout, @to, @message.links, address)
}

// Whether the batches have all of these links and no others, each going where it may.
pub spec fn are_for(layout: Layout, batches: [Batch], sender: Machine, addresses: [u32]) -> Bool {
  (every batch in batches {
    batch.message.briefing is none and every address: Address {
      if batch.has(layout, address) {
        addresses.has(u32(address)) and may_go(layout, sender, batch.to, address)
      }
    }
  })
    and every address in addresses {
      any batch in batches { batch.has(layout, address) }
    }
}

// Whether the mail has grown by one envelope for each batch, with what that batch says.
pub spec fn are_sent(batches: [Batch], before: [Envelope], mail: [Envelope]) -> Bool {
  before.is_prefix_of(mail)
    and mail.size == before.size + batches.size
    and every at, batch in batches {
      sent = mail[before.size + at]
      said = batch.message.meaning()
      sent.to == batch.to
        and (said.offsets.size != said.words.size or meaning_of(sent.body) == said)
    }
}

// Returns the batch for the main computer first, if there is one, and then the servers' in order.
pub fn batches(layout: Layout, sender: Machine, addresses: [u32]) -> List<Batch> {
  claim are_for(layout, result, sender, addresses)

  var to_main = List<u32>(), to_servers = List<Int>()
  for _at, address in addresses {
    invariant every each: u32 {
      to_main.has(each) == (addresses[.._at].has(each) and sender == :server(layout.home(each)))
    }

    invariant every key in to_servers {
      any each in addresses[.._at] {
        key == key_of(layout, each) and sender != :server(layout.home(each))
      }
    }

    invariant every each in addresses[.._at] {
      sender == :server(layout.home(each)) or to_servers.has(key_of(layout, each))
    }

    if sender == :server(layout.home(address)) {
      to_main.push(address)
    } else {
      to_servers.push(key_of(layout, address))
    }
  }

  var found = List<Batch>()
  if not to_main.is_empty() { found.push(for_main_computer(to_main)) }
  others = for_servers(to_servers)
  prove every batch in others {
    every address: Address {
      if batch.has_key(key_of(layout, address)) { batch.has(layout, address) }
    }
  }

  prove every address in addresses {
    if sender == :server(layout.home(address)) {
      found[0].has(layout, address)
    } else {
      any batch in others { batch.has(layout, address) }
    }
  }

  found + others
}

// A key sorts by server, and then by the offset there.
fn key_of(layout: Layout, address: Address) -> Int {
  claim result >= 0, result >> 32 == layout.home(address)
  claim address_in(layout, result) == address

  proof a_link_arrives_unchanged(layout, address)
  (layout.home(address) << 32) + layout.offset_at_home(address)
}

spec fn address_in(layout: Layout, key: Int) -> Int {
  layout.address_at(key >> 32, key & 0xffff_ffff)
}

spec fn Batch.has_key(self, key: Int) -> Bool {
  @to is :server(number) and number == key >> 32 and @message.links.has(u32.wrap(key))
}

fn for_servers(take keys: List<Int>) -> List<Batch> {
  claim every batch in result {
    batch.message.briefing is none and every link in batch.message.links {
      any key in keys {
        batch.to is :server(n) and n == key >> 32 and link == key & 0xffff_ffff
      }
    }
  }

  claim every key in keys {
    any batch in result { batch.has_key(key) }
  }

  keys.sort_by_int(key => key)
  runs = keys.chunks_by(key => key >> 32)
  prove every key in keys {
    any run in runs { run.has(key) }
  }

  found = runs.map(run => {
    Batch { to: :server(run[0] >> 32), message: Message { links: run.map(key => u32.wrap(key)) } }
  })

  prove every at, run in runs {
    every key in run { found[at].has_key(key) }
  }

  found
}

pub fn for_main_computer(take addresses: List<u32>) -> Batch {
  claim result.to is :main_computer, result.message.briefing is none
  claim every address: u32 { result.message.links.has(address) == addresses.has(address) }

  addresses.sort_by_int(address => address)
  Batch { to: :main_computer, message: Message { links: addresses } }
}

test "links are grouped by receiver, and sorted as the receiver numbers them" {
  three_servers = Layout { servers: 3, page_shift: 2, stripe_shift: 3 }
  expect batches(three_servers, :server(1), [37, 24, 16, 9, 2]) == [
    Batch { to: :main_computer, message: Message { links: [9, 37] } },
    Batch { to: :server(0), message: Message { links: [2, 8] } },
    Batch { to: :server(2), message: Message { links: [0] } },
  ]

  expect batches(three_servers, :main_computer, [37, 9])
    == [Batch { to: :server(1), message: Message { links: [1, 13] } }]
  expect batches(three_servers, :server(0), []) == []
}
