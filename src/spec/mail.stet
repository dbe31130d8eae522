// What the messages of a pause carry, and what has to be true of each.
import ../layout { Address, Layout }
import ../network { Machine }

// The address that a link stands for, in a message to this machine.
pub spec fn target(layout: Layout, to: Machine, link: Int) -> Int {
  match to {
    :main_computer => link
    :server(number) => layout.address_at(number, link)
  }
}

pub spec fn has_link(layout: Layout, to: Machine, links: [Int], address: Address) -> Bool {
  any link in links { target(layout, to, link) == address }
}

// A link may go to the main computer, or to its home if it isn't there already.
pub spec fn may_go(layout: Layout, from: Machine, to: Machine, address: Address) -> Bool {
  to != from and (to is :main_computer or to == :server(layout.home(address)))
}
