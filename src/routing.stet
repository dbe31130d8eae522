// Sorts the links that leave a machine into a batch for each receiver.
//
// A link goes to the home of its target. Only that server is told which of its pages are stale, so
// it's the one that passes links to those on to the main computer.
import ./layout { Layout }
import ./message { Message }
import ./network { Machine }

pub data Batch { to: Machine, message: Message }

// Returns the batch for the main computer first, if there is one, and then the servers' in order.
pub fn batches(layout: Layout, sender: Machine, addresses: [u32]) -> List<Batch> {
  var to_main = List<u32>(), to_servers = List<Int>()
  for address in addresses {
    home = layout.home(address)
    if sender == :server(home) {
      to_main.push(address)
    } else {
      to_servers.push((home << 32) | layout.offset_at_home(address))
    }
  }

  var found = List<Batch>()
  if not to_main.is_empty() { found.push(for_main_computer(to_main)) }
  to_servers.sort_by_int(key => key)
  for keys in to_servers.chunks_by(key => key >> 32) {
    links = keys.map(key => u32.wrap(key))
    found.push(Batch { to: :server(keys[0] >> 32), message: Message { links } })
  }

  found
}

pub fn for_main_computer(take addresses: List<u32>) -> Batch {
  addresses.sort_by_int(address => address)
  Batch { to: :main_computer, message: Message { links: addresses } }
}

test "links are grouped by receiver, and sorted as the receiver numbers them" {
  three_servers = Layout { servers: 3, page_shift: 2, stripe_shift: 3 }
  expect batches(three_servers, :server(1), [37, 24, 16, 9, 2]) == [
    Batch { to: :main_computer, message: Message { links: [9, 37] } },
    Batch { to: :server(0), message: Message { links: [2, 8] } },
    Batch { to: :server(2), message: Message { links: [0] } },
  ]

  expect batches(three_servers, :main_computer, [37, 9])
    == [Batch { to: :server(1), message: Message { links: [1, 13] } }]
  expect batches(three_servers, :server(0), []) == []
}
