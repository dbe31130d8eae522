// The pages that the main computer has, and which of their words it has changed.
part proofs/cache

import ./flags { Flags }
import ./layout { Address, Layout }

pub type Capacity = Int where it >= 1

pub data Change { address: Address, word: u64 }

// A frame is empty once its page has been discarded.
type Frame { page: Size?, was_used: Bool = true, is_modified: Bool = false }

pub type Cache {
  pub readonly layout: Layout,
  capacity: Capacity,
  frames: List<Frame> = [],
  frame_of_page: List<u32?> = [],
  hand: Size = 0,         // The next frame that the clock algorithm will consider evicting.
  first_empty: Size = 0,  // The first frame that has no page, or else the number of frames.

  // The frames' contents, one after another. An offset is a position in these two lists.
  pub readonly words: List<u64> = [],
  changed: Flags = Flags.new(),
}
  claim @words.size == @frames.size * @layout.page_words(), @changed.bytes.size == @words.size

  // Pages and frames are paired off.
  claim every page, found in @frame_of_page {
    if found is some(frame) { frame < @frames.size and @frames[frame].page == page }
  }

  claim every at, frame in @frames {
    if frame.page is some(page) {
      page < @frame_of_page.size and @frame_of_page[page] is some(found) and found == at
    } else {
      not frame.is_modified
    }
  }

  claim @first_empty <= @frames.size <= @capacity
  claim every at, frame in @frames {
    if at <= @first_empty { (frame.page is none) == (at == @first_empty) }
  }

  // A changed word is always on a modified page.
  claim every offset: Size {
    if @changed.has(offset) {
      @frames.get(@layout.page_of(offset)) is some(frame) and frame.is_modified
    }
  }

// The main computer's copy of a word, if it has one.
pub spec fn Cache.word(self, address: Address) -> u64? { @words.get(try @offset_of(address)) }

// Whether that copy may differ from its server's.
pub spec fn Cache.has_changed(self, address: Address) -> Bool {
  @offset_of(address) is some(offset) and @changed.has(offset)
}

pub spec fn Cache.has_same_words(self, other: Cache) -> Bool {
  @layout == other.layout and @words == other.words and @frame_of_page == other.frame_of_page
}

pub spec fn Cache.has_same_changes(self, other: Cache) -> Bool {
  @has_same_words(other) and @changed == other.changed
}

pub spec fn Cache.is_on_a_page(self, offset: Size) -> Bool {
  @frames.get(@layout.page_of(offset)) is some(frame) and frame.page is not none
}

pub fn Cache.new(layout: Layout, capacity: Capacity) -> Cache { Cache { layout, capacity } }

fn Cache.frame_of(self, page: Size) -> Size? { Int(try try @frame_of_page.get(page)) }

pub fn Cache.has(self, page: Size) -> Bool { @frame_of(page) is not none }

pub fn Cache.is_modified(self, page: Size) -> Bool {
  @frame_of(page) is some(frame) and @frames[frame].is_modified
}

// Returns none if the address's page isn't here.
pub fn Cache.offset_of(self, address: Address) -> Size? {
  claim if result is some(offset) { offset < @words.size and @is_on_a_page(offset) }

  frame = try @frame_of(@layout.page_of(address))
  @layout.page_start(frame) + @layout.within_page(address)
}

fn Cache.start_of(self, page: Size) -> Size {
  @offset_of(@layout.page_start(page)) else panic("the page is in the cache")
}

pub fn Cache.page(self, page: Size) -> [u64] {
  claim result.size == @layout.page_words()
  claim every address: Address {
    if @layout.page_of(address) == page { @word(address) == result[@layout.within_page(address)] }
  }

  start = @start_of(page)
  @words[start..start + @layout.page_words()]
}

pub fn Cache.note_use(edit self, offset: Size) {
  claim @has_same_changes(old self)

  @frames[@layout.page_of(offset)].was_used = true
}

// Storing the value that's already there changes nothing, and so costs no traffic later.
pub fn Cache.store(edit self, offset: Size, word: u64) {
  proved require @is_on_a_page(offset)
  claim @layout == old @layout
  claim every address: Address {
    if (old self).offset_of(address) == offset and (old self).word(address) != word {
      @word(address) == word and @has_changed(address)
    } else {
      @word(address) == (old self).word(address)
        and @has_changed(address) == (old self).has_changed(address)
    }
  }

  if @words[offset] == word { return }
  @words[offset] = word
  @changed.set(offset)
  @frames[@layout.page_of(offset)].is_modified = true
}

// Returns them in ascending order.
pub fn Cache.modified_pages(self) -> List<Size> {
  claim every page: Size { result.count_of(page) == Int(@is_modified(page)) }

  @frames
    .filter(frame => frame.is_modified)
    .map(frame => frame.page else panic("an empty frame isn't modified"))
    .sorted()
}

// Returns the words that the page's server hasn't seen, in ascending order.
pub fn Cache.changes(self, page: Size) -> List<Change> {
  claim every change in result {
    @layout.page_of(change.address) == page and @word(change.address) == change.word
  }

  claim every address: Address {
    if @layout.page_of(address) == page and @has_changed(address) {
      any change in result { change.address == address }
    }
  }

  var changes = List<Change>(), at: Size = 0
  while @next_changes(page, at) is some((first, words)) {
    for distance, word in words {
      changes.push(Change { address: @layout.page_start(page) + first + distance, word })
    }

    at = first + words.size
  }

  changes
}

// Returns the page's first run of changed words that's at `from` or later, and where it starts.
// Both count from the start of the page.
pub fn Cache.next_changes(self, page: Size, from: Size) -> (Size, [u64])? {
  start = @start_of(page)
  (first, after) = try @changed.first_run(start + from, start + @layout.page_words())
  (first - start, @words[first..after])
}

// Call this once the page's changes have gone to its server.
pub fn Cache.mark_clean(edit self, page: Size) {
  claim @has_same_words(old self)
  claim every other: Size {
    @is_modified(other) == (other != page and (old self).is_modified(other))
  }

  claim every address: Address {
    @has_changed(address) == (@layout.page_of(address) != page and (old self).has_changed(address))
  }

  start = @start_of(page)
  @changed.clear(start, start + @layout.page_words())
  @frames[@layout.page_of(start)].is_modified = false
}

// Drops the page, if it's here, along with any changes to it. The next pages to come take its room.
pub fn Cache.discard(edit self, page: Size) {
  claim @layout == old @layout
  claim every other: Size {
    @has(other) == (other != page and (old self).has(other))
      and @is_modified(other) == (other != page and (old self).is_modified(other))
  }

  claim every address: Address {
    if @layout.page_of(address) != page {
      @word(address) == (old self).word(address)
        and @has_changed(address) == (old self).has_changed(address)
    }
  }

  frame = @frame_of(page) else return
  @mark_clean(page)
  @frame_of_page[page] = none
  @frames[frame].page = none
  @first_empty = min(@first_empty, frame)
}

fn Cache.has_room(self) -> Bool { @first_empty < @capacity }

// Returns the page that the next `admit` will replace, or none if there's still room.
pub fn Cache.choose_victim(edit self) -> Size? {
  claim @has_same_changes(old self)

  // Nothing is evicted while there's room, such as a discarded page's.
  claim (result is none)
    == (@frames.size < @capacity or any frame in @frames { frame.page is none })

  prove if @first_empty < @frames.size { @frames[@first_empty].page is none }
  if @has_room() { return none }
  while @frames[@hand].was_used {
    @frames[@hand].was_used = false
    @hand = (@hand + 1) % @frames.size
  }

  @frames[@hand].page
}

pub fn Cache.admit(edit self, page: Size, contents: [u64]) {
  require not @has(page), contents.size == @layout.page_words()
  claim @layout == old @layout
  claim every address: Address { @has_changed(address) == (old self).has_changed(address) }

  // Only a page with no changes may be dropped.
  claim every address: Address {
    if @layout.page_of(address) == page {
      @word(address) == contents[@layout.within_page(address)]
    } else {
      @word(address) == (old self).word(address)
        or (@word(address) is none and not @has_changed(address))
    }
  }

  frame = if @has_room() { @first_empty } else { @hand }
  if not @has_room() {
    if @frames[frame].is_modified {
      panic("a modified page is written back before it's replaced")
    }

    victim = @frames[frame].page else panic("a full cache has a page in each frame")
    @frame_of_page[victim] = none
    @hand = (@hand + 1) % @frames.size
  }

  @frame_of_page.grow_to(page + 1, none)
  @frame_of_page[page] = u32(frame)
  if frame == @frames.size {
    @frames.push(Frame { page })
    @words.extend(contents)
    @changed.grow_by(contents.size)
  } else {
    @frames[frame] = Frame { page }
    start = @layout.page_start(frame)
    @words[start..start + contents.size].copy_from(contents)
  }

  while @first_empty < @frames.size and @frames[@first_empty].page is not none { @first_empty += 1 }
}
