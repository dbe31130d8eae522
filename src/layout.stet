// How the heap is cut into pages, and dealt out to the memory servers.
//
// The heap is an array of 64-bit words. Runs of pages, called stripes, go to the servers in turn.
// Each server keeps its stripes side by side, so a word has an address in the heap, and a smaller
// offset in the memory of its home server.
part proofs/layout

pub const word_bytes = 8
pub const max_heap_words = 1 << 32

pub type Address = Int where 0 <= it < max_heap_words

// A packet names a machine in 16 bits, and the main computer needs a number too.
pub type ServerCount = Int where 1 <= it <= 65_535

// A page has room for a header and at least one field, and is no larger than a 2 MiB huge page.
pub type PageShift = Int where 1 <= it <= 18
pub type StripeShift = Int where 1 <= it <= 32

// A page has 2^page_shift words, and a stripe has 2^stripe_shift.
pub data Layout { servers: ServerCount, page_shift: PageShift, stripe_shift: StripeShift }
  where page_shift <= stripe_shift

pub fn Layout.page_words(self) -> Int { 1 << @page_shift }

pub fn Layout.page_bytes(self) -> Int { @page_words() * word_bytes }

// How many pages the addresses cover.
pub fn Layout.max_pages(self) -> Size { max_heap_words >> @page_shift }

// These three work on an address, and on an offset in any machine's memory.
pub fn Layout.page_of(self, word: Size) -> Size { word >> @page_shift }

pub fn Layout.within_page(self, word: Size) -> Size { word & (@page_words() - 1) }

pub fn Layout.page_start(self, page: Size) -> Size { page << @page_shift }

// Returns a machine's words from the offset to the end of its page.
pub fn Layout.rest_of_page(self, words: [u64], offset: Size) -> [u64] {
  words[offset..offset + @page_words() - @within_page(offset)]
}

pub fn Layout.home(self, address: Address) -> Size {
  claim result < @servers

  (address >> @stripe_shift) % @servers
}

pub fn Layout.offset_at_home(self, address: Address) -> Size {
  claim result <= address

  stripe = address >> @stripe_shift
  ((stripe / @servers) << @stripe_shift) + @within_stripe(address)
}

pub fn Layout.home_of_page(self, page: Size) -> Size { @home(@page_start(page)) }

// Returns the number that the address's page has in its server's own memory.
pub fn Layout.page_at_home(self, address: Address) -> Size { @page_of(@offset_at_home(address)) }

// Undoes `home` and `offset_at_home`.
pub fn Layout.address_of(self, server: Size, offset: Size) -> Address {
  claim result == @address_at(server, offset)

  stripe = (offset >> @stripe_shift) * @servers + server
  (stripe << @stripe_shift) + @within_stripe(offset)
}

pub spec fn Layout.address_at(self, server: Int, offset: Int) -> Int {
  opaque
  stripe = 1 << @stripe_shift
  (offset / stripe * @servers + server) * stripe + offset % stripe
}

pub proof fn a_link_arrives_unchanged(layout: Layout, address: Address) {
  claim layout.address_of(layout.home(address), layout.offset_at_home(address)) == address
  claim layout.address_at(layout.home(address), layout.offset_at_home(address)) == address
}

fn Layout.within_stripe(self, word: Size) -> Size { word & ((1 << @stripe_shift) - 1) }
