// How addresses and offsets in the cache correspond.
part of cache

pub proof fn no_two_words_share_an_offset(cache: Cache, a: Address, b: Address) {
  claim if cache.offset_of(a) is some(offset) and cache.offset_of(b) == offset { a == b }
}

pub proof fn a_page_stays_whole(cache: Cache, a: Address, b: Address) {
  spec shape = cache.layout
  claim if cache.offset_of(a) is some(offset) { shape.within_page(offset) == shape.within_page(a) }
  claim if cache.offset_of(a) is some(offset) and shape.page_of(a) == shape.page_of(b) {
    cache.offset_of(b) == offset + (b - a)
  }
}
