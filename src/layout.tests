test "stripes go to the servers in turn, and sit side by side there" {
  layout = Layout { servers: 3, page_shift: 2, stripe_shift: 3 }
  addresses = [0, 7, 8, 16, 24, 37]
  expect addresses.map(address => layout.home(address)) == [0, 0, 1, 2, 0, 1]
  expect addresses.map(address => layout.offset_at_home(address)) == [0, 7, 0, 0, 8, 13]
  expect addresses.map(address => layout.page_at_home(address)) == [0, 1, 0, 0, 2, 3]
  expect [0, 1, 2, 4, 6, 9].map(page => layout.home_of_page(page)) == [0, 0, 1, 2, 0, 1]
  expect layout.page_of(37) == 9 and layout.within_page(37) == 1 and layout.page_start(9) == 36
}

test "a home and an offset name one address" (layout: Layout, address: Address) {
  expect layout.address_of(layout.home(address), layout.offset_at_home(address)) == address
}

test "a page stays whole on its server" (layout: Layout, address: Address) {
  start = layout.page_start(layout.page_of(address))
  expect layout.home(address) == layout.home(start)
  expect layout.offset_at_home(address) == layout.offset_at_home(start) + (address - start)
}
