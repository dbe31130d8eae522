// How addresses, pages and offsets on the servers correspond.
part of layout

pub proof fn no_two_words_share_a_place(layout: Layout, a: Address, b: Address) {
  require layout.home(a) == layout.home(b), layout.offset_at_home(a) == layout.offset_at_home(b)
  claim a == b

  a_link_arrives_unchanged(layout, a)
  a_link_arrives_unchanged(layout, b)
}

pub proof fn a_page_stays_whole_at_home(layout: Layout, address: Address) {
  spec start = layout.page_start(layout.page_of(address))
  claim layout.home(address) == layout.home(start)
  claim layout.offset_at_home(address) == layout.offset_at_home(start) + layout.within_page(address)
  claim layout.within_page(layout.offset_at_home(address)) == layout.within_page(address)

  page = layout.page_words()
  stripe = 1 << layout.stripe_shift
  pages_per_stripe = 1 << (layout.stripe_shift - layout.page_shift)
  shift_of_sum(layout.page_shift, layout.stripe_shift - layout.page_shift)
  prove stripe == page * pages_per_stripe
  shifts_divide(layout, address)
  shifts_divide(layout, start)
  prove start == address / page * page
  prove layout.within_page(layout.offset_at_home(address)) == layout.offset_at_home(address) % page
  a_stripe_has_whole_pages(address, page, pages_per_stripe, (address / stripe) / layout.servers)
}

proof fn shifts_divide(layout: Layout, address: Address) {
  spec stripe = 1 << layout.stripe_shift
  claim layout.within_page(address) == address % layout.page_words()
  claim layout.offset_at_home(address)
    == address / stripe / layout.servers * stripe + address % stripe
}

proof fn a_stripe_has_whole_pages(word: Int, page: Int, pages: Int, earlier_stripes: Int) {
  require word >= 0, page >= 1, pages >= 1, earlier_stripes >= 0

  spec stripe = page * pages
  spec start = word / page * page
  claim start / stripe == word / stripe
  claim start % stripe + word % page == word % stripe
  claim (earlier_stripes * stripe + word % stripe) % page == word % page
}

pub proof fn pages_stay_apart(layout: Layout, a: Address, b: Address) {
  claim (layout.page_of(a) == layout.page_of(b))
    == (layout.home(a) == layout.home(b) and layout.page_at_home(a) == layout.page_at_home(b))
}

pub proof fn a_page_has_its_place_to_itself(layout: Layout, start: Address, other: Address) {
  require layout.within_page(start) == 0

  spec distance = layout.offset_at_home(other) - layout.offset_at_home(start)
  claim (layout.page_of(other) == layout.page_of(start))
    == (layout.home(other) == layout.home(start) and 0 <= distance < layout.page_words())
  claim if layout.page_of(other) == layout.page_of(start) { distance == layout.within_page(other) }

  a_page_stays_whole_at_home(layout, start)
  a_page_stays_whole_at_home(layout, other)
  pages_stay_apart(layout, start, other)
}

// Whether `other`, if it's from the address to the end of its page, is as far from it on its
// server.
pub spec fn Layout.is_run(self, address: Address, other: Address) -> Bool {
  if 0 <= other - address < @page_words() - @within_page(address) {
    @page_of(other) == @page_of(address)
      and @within_page(other) == @within_page(address) + (other - address)
      and @home(other) == @home(address)
      and @offset_at_home(other) == @offset_at_home(address) + (other - address)
  }
}

pub proof fn a_run_stays_whole_at_home(layout: Layout, address: Address, other: Address) {
  claim layout.is_run(address, other)

  a_page_stays_whole_at_home(layout, address)
  a_page_stays_whole_at_home(layout, other)
}

pub proof fn an_offset_is_at_home(layout: Layout, server: Size, offset: Size, address: Address) {
  require server < layout.servers, address == layout.address_at(server, offset)
  claim layout.home(address) == server, layout.offset_at_home(address) == offset

  stripe = 1 << layout.stripe_shift
  shifts_divide(layout, address)
  prove address / stripe == offset / stripe * layout.servers + server
}

// The same step within a page can be taken from the same place on any other page.
pub proof fn pages_are_alike(layout: Layout, from: Size, to: Size, elsewhere: Size) {
  require layout.page_of(to) == layout.page_of(from),
    layout.within_page(elsewhere) == layout.within_page(from)

  spec moved = elsewhere + (to - from)
  claim moved >= 0 and moved >> layout.page_shift == layout.page_of(elsewhere)
  claim if elsewhere < max_heap_words { moved < max_heap_words }
}
