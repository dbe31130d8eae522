// How addresses and offsets in the cache correspond.
part of cache

pub proof fn no_two_words_share_an_offset(cache: Cache, a: Address, b: Address) {
  claim if cache.offset_of(a) is some(offset) and cache.offset_of(b) == offset { a == b }
}

// From an address to the end of its page, the words are side by side in the cache too.
proof fn a_run_stays_whole_in_the_cache(cache: Cache, address: Address, other: Address) {
  spec left = cache.layout.page_words() - cache.layout.within_page(address)
  claim if cache.offset_of(address) is some(start) {
    if 0 <= other - address < left {
      cache.offset_of(other) == start + (other - address)
    } else {
      not (cache.offset_of(other) is some(offset) and 0 <= offset - start < left)
    }
  }
}

pub proof fn a_page_stays_whole_in_the_cache(cache: Cache, a: Address, b: Address) {
  spec shape = cache.layout
  claim if cache.offset_of(a) is some(offset) { shape.within_page(offset) == shape.within_page(a) }
  claim if cache.offset_of(a) is some(offset) and shape.page_of(a) == shape.page_of(b) {
    cache.offset_of(b) == offset + (b - a)
  }
}
