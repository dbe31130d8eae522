// The pages that the main computer has, and the words of them that it has changed.
//
// A page's other words are the same as its server's, and aren't stored a second time. So it takes
// no longer to bring a huge page in than a small one. frames.stet chooses which page to evict,
// and price.stet says what a page's changes would cost to send.
part proofs/cache

import ./flags { Flags }
import ./frames { Capacity, Frames }
import ./layout { Address, Layout }
import ./price { Price }
import ./view { View }

pub data Change { address: Address, word: u64 }

// What a frame's changes come to.
type Summary { is_modified: Bool = false, price: Price = Price.new() }

pub type Cache {
  pub readonly layout: Layout,
  frames: Frames,
  summaries: List<Summary> = [],

  // The frames' words, one after another. An offset is a position in both of these, and its word
  // means nothing unless its flag is set.
  words: List<u64> = [],
  changed: Flags = Flags.new(),
}
  claim @summaries.size == @frames.count()
  claim @words.size == @summaries.size * @layout.page_words(), @changed.bytes.size == @words.size

  // An empty frame isn't modified.
  claim every frame, summary in @summaries {
    if summary.is_modified { @frames.page_in(frame) is not none }
  }

  // A changed word is always on a modified page, and no further in than its last change.
  claim every offset: Size {
    if @changed.has(offset) {
      @summaries.get(@layout.page_of(offset)) is some(summary)
        and summary.is_modified
        and @layout.within_page(offset) < summary.price.end
    }
  }

// Whether the main computer's copy of the word may differ from its server's.
pub spec fn Cache.has_changed(self, address: Address) -> Bool { @changed_word(address) is not none }

spec fn Cache.has_same_pages(self, other: Cache) -> Bool {
  @layout == other.layout and @frames.has_same_pages(other.frames)
}

pub spec fn Cache.has_same_words(self, other: Cache) -> Bool {
  @has_same_pages(other) and @words == other.words
}

pub spec fn Cache.has_same_changes(self, other: Cache) -> Bool {
  @has_same_words(other) and @changed == other.changed
}

pub spec fn Cache.is_on_a_page(self, offset: Size) -> Bool {
  @frames.page_in(@layout.page_of(offset)) is not none
}

pub fn Cache.new(layout: Layout, capacity: Capacity) -> Cache {
  Cache { layout, frames: Frames.new(capacity) }
}

pub fn Cache.has(self, page: Size) -> Bool { @frames.frame_of(page) is not none }

pub fn Cache.is_modified(self, page: Size) -> Bool {
  @frames.frame_of(page) is some(frame) and @summaries[frame].is_modified
}

// Returns none if the address's page isn't here.
pub fn Cache.offset_of(self, address: Address) -> Size? {
  claim if result is some(offset) { offset < @words.size and @is_on_a_page(offset) }

  frame = try @frames.frame_of(@layout.page_of(address))
  @layout.page_start(frame) + @layout.within_page(address)
}

fn Cache.start_of(self, page: Size) -> Size {
  @offset_of(@layout.page_start(page)) else panic("the page is in the cache")
}

// Returns the main computer's copy of a word, if it has changed it.
pub fn Cache.changed_word(self, address: Address) -> u64? { @changed_at(try @offset_of(address)) }

fn Cache.changed_at(self, offset: Size) -> u64? {
  if @changed.has(offset) { @words[offset] } else { none }
}

// Lays the page's changes over its server's words, which begin at the address.
pub fn Cache.view(self, address: Address, at_home: [u64]) -> View {
  require @layout.within_page(address) + at_home.size == @layout.page_words()
  claim result.size() == at_home.size
  claim every at, word in at_home {
    result.word_or_zero(at) == (@changed_word(address + at) else word)
  }

  start = @offset_of(address) else panic("the page is in the cache")
  end = start + at_home.size
  View { at_home, changed: @changed.bytes[start..end], changes: @words[start..end] }
}

pub fn Cache.note_use(edit self, offset: Size) {
  claim @has_same_changes(old self)

  @frames.note_use(@layout.page_of(offset))
}

// Stores the words from the address on, in one page. `at_home` has the server's copy of them.
// Storing the value that's already there changes nothing, and so costs no traffic later.
pub fn Cache.store(edit self, address: Address, words: [u64], at_home: [u64]) {
  require @layout.within_page(address) + words.size <= @layout.page_words(),
    at_home.size == words.size
  claim @layout == old @layout
  claim every each: Address {
    @changed_word(each)
      == if words.get(each - address) is some(word)
          and word != ((old self).changed_word(each) else at_home[each - address]) {
            some(word)
          } else {
            (old self).changed_word(each)
          }
  } by {
    a_run_stays_whole_in_the_cache(old self, address, each)
  }

  start = @offset_of(address) else panic("the page is in the cache")

  // A new object's words all differ, and follow the page's other changes. This is only for speed.
  if @follows_changes(start) and are_all_new(words, at_home) { return @put(start, words) }

  for at, word in words {
    invariant every each: Size {
      was = (old self).changed_at(each)
      is_put = 0 <= each - start < at and words[each - start] != (was else at_home[each - start])
      @changed_at(each) == if is_put { some(words[each - start]) } else { was }
    }

    if word != (@changed_at(start + at) else at_home[at]) { @put(start + at, [word]) }
  }
}

// Records a change to one word, or to a run of words that follow the page's other changes.
inline fn Cache.put(edit self, start: Size, words: [u64]) {
  proved require @is_on_a_page(start),
    @layout.within_page(start) + words.size <= @layout.page_words()
  proved require words.size == 1 or @follows_changes(start)
  claim @has_same_pages(old self)
  claim every each: Size {
    @changed_at(each) == (words.get(each - start) else (old self).changed_at(each))
  }

  replaced = @changed_at(start)
  edit summary = @summaries[@layout.page_of(start)]
  if replaced is some(word) {
    summary.price.remove_word(word)
  } else {
    summary.price.add_positions(@layout, @changed, start, words.size)
    summary.is_modified = true
    @changed.set(start, start + words.size)
  }

  summary.price.add_words(words)
  @words[start..start + words.size].copy_from(words)
}

fn Cache.follows_changes(self, offset: Size) -> Bool {
  @layout.within_page(offset) >= @summaries[@layout.page_of(offset)].price.end
}

fn are_all_new(words: [u64], at_home: [u64]) -> Bool {
  require words.size == at_home.size

  for at, word in words {
    if word == at_home[at] { return false }
  }

  not words.is_empty()
}

// Returns about how many bits a briefing would take for the page's changes.
pub fn Cache.change_bits(self, page: Size) -> Size {
  @summaries[@layout.page_of(@start_of(page))].price.bits
}

// Returns them in ascending order.
pub fn Cache.modified_pages(self) -> List<Size> {
  claim every page: Size { result.count_of(page) == Int(@is_modified(page)) }

  var pages = List<Size>()
  for frame, summary in @summaries {
    invariant every page: Size {
      pages.count_of(page)
        == Int(@is_modified(page) and @frames.frame_of(page) is some(at) and at < frame)
    }

    if summary.is_modified {
      pages.push(@frames.page_in(frame) else panic("an empty frame isn't modified"))
    }
  }

  pages.sorted()
}

// Whether these are changes of the page, and have all of those among its first `count` words.
spec fn lists_changes(cache: Cache, page: Size, count: Int, changes: [Change]) -> Bool {
  (every change in changes {
    cache.layout.page_of(change.address) == page
      and cache.changed_word(change.address) == change.word
  })
    and every address: Address {
      if cache.layout.page_of(address) == page
          and cache.layout.within_page(address) < count
          and cache.has_changed(address) {
        any change in changes { change.address == address }
      }
    }
}

// Returns the words that the page's server hasn't seen, in ascending order.
pub fn Cache.changes(self, page: Size) -> List<Change> {
  claim every change in result {
    @layout.page_of(change.address) == page and @changed_word(change.address) == change.word
  }

  claim every address: Address {
    if @layout.page_of(address) == page and @has_changed(address) {
      any change in result { change.address == address }
    }
  }

  var changes = List<Change>(), at: Size = 0
  while @next_changes(page, at) is some((first, words)) {
    invariant lists_changes(self, page, at, changes)

    for distance, word in words {
      invariant lists_changes(self, page, first + distance, changes)

      changes.push(Change { address: @layout.page_start(page) + first + distance, word })
    }

    at = first + words.size
  }

  changes
}

// Returns the page's first run of changed words that's at `from` or later, and where it starts.
// Both count from the start of the page.
pub fn Cache.next_changes(self, page: Size, from: Size) -> (Size, [u64])? {
  claim if result is some((first, words)) {
    from <= first and first + words.size <= @layout.page_words()
  }

  claim every address: Address {
    at = @layout.within_page(address)
    if @layout.page_of(address) == page and at >= from {
      if result is some((first, words)) {
        at >= first + words.size or @changed_word(address) == words.get(at - first)
      } else {
        not @has_changed(address)
      }
    }
  }

  start = @start_of(page)
  (first, after) = try @changed.first_run(start + from, start + @layout.page_words())
  (first - start, @words[first..after])
}

// Call this once the page's changes have gone to its server.
pub fn Cache.mark_clean(edit self, page: Size) {
  claim @has_same_words(old self)
  claim every other: Size {
    @is_modified(other) == (other != page and (old self).is_modified(other))
  }

  claim every address: Address {
    @has_changed(address) == (@layout.page_of(address) != page and (old self).has_changed(address))
  }

  start = @start_of(page)
  @changed.clear(start, start + @layout.page_words())
  @summaries[@layout.page_of(start)] = Summary {}
}

// Drops the page, if it's here, along with any changes to it. The next pages to come take its room.
pub fn Cache.discard(edit self, page: Size) {
  claim @layout == old @layout
  claim every other: Size {
    @has(other) == (other != page and (old self).has(other))
      and @is_modified(other) == (other != page and (old self).is_modified(other))
  }

  claim every address: Address {
    @changed_word(address)
      == if @layout.page_of(address) == page { none } else { (old self).changed_word(address) }
  }

  if not @has(page) { return }
  @mark_clean(page)
  @frames.discard(page)
}

// Returns the page that the next `admit` will replace, or none if there's still room.
pub fn Cache.choose_victim(edit self) -> Size? {
  claim @has_same_changes(old self)
  claim (result is not none) == @frames.is_full()

  @frames.choose_victim()
}

pub fn Cache.admit(edit self, page: Size) {
  require not @has(page)
  claim @layout == old @layout, @has(page)

  // Only a page with no changes may be dropped.
  claim every address: Address { @changed_word(address) == (old self).changed_word(address) }

  frame = @frames.admit(page)
  if frame == @summaries.size {
    @summaries.push(Summary {})
    @words.grow_by(@layout.page_words(), 0)
    @changed.grow_by(@layout.page_words())
  } else if @summaries[frame].is_modified {
    panic("a modified page is written back before it's replaced")
  }
}
