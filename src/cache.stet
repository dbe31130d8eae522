// The pages that the main computer has, and which of their words it has changed.
import ./layout { Address, Layout }

pub type Capacity = Int where it >= 1

pub data Change { address: Address, word: u64 }

type Frame { page: Size, was_used: Bool = true, is_modified: Bool = false }

pub type Cache {
  layout: Layout,
  capacity: Capacity,
  frames: List<Frame> = [],
  frame_of_page: List<u32?> = [],
  hand: Size = 0,  // The next frame that the clock algorithm will consider evicting.

  // The frames' contents, one after another. An offset is a position in these two lists.
  pub readonly words: List<u64> = [],
  is_changed: List<Bool> = [],
}

pub fn Cache.new(layout: Layout, capacity: Capacity) -> Cache { Cache { layout, capacity } }

fn Cache.frame_of(self, page: Size) -> Size? { Int(try try @frame_of_page.get(page)) }

pub fn Cache.has(self, page: Size) -> Bool { @frame_of(page) is not none }

pub fn Cache.is_modified(self, page: Size) -> Bool {
  @frame_of(page) is some(frame) and @frames[frame].is_modified
}

// Returns none if the address's page isn't here.
pub fn Cache.offset_of(self, address: Address) -> Size? {
  frame = try @frame_of(@layout.page_of(address))
  @layout.page_start(frame) + @layout.within_page(address)
}

fn Cache.start_of(self, page: Size) -> Size {
  @offset_of(@layout.page_start(page)) else panic("the page is in the cache")
}

pub fn Cache.page(self, page: Size) -> [u64] {
  start = @start_of(page)
  @words[start..start + @layout.page_words()]
}

pub fn Cache.note_use(edit self, offset: Size) { @frames[@layout.page_of(offset)].was_used = true }

// Storing the value that's already there changes nothing, and so costs no traffic later.
pub fn Cache.store(edit self, offset: Size, word: u64) {
  if @words[offset] == word { return }
  @words[offset] = word
  @is_changed[offset] = true
  @frames[@layout.page_of(offset)].is_modified = true
}

// Returns them in ascending order.
pub fn Cache.modified_pages(self) -> List<Size> {
  @frames.filter(frame => frame.is_modified).map(frame => frame.page).sorted()
}

// Returns the words that the page's server hasn't seen, in ascending order.
pub fn Cache.changes(self, page: Size) -> List<Change> {
  start = @start_of(page)
  var changes = List<Change>()
  for at in 0..@layout.page_words() {
    if @is_changed[start + at] {
      changes.push(Change { address: @layout.page_start(page) + at, word: @words[start + at] })
    }
  }

  changes
}

// Call this once the page's changes have gone to its server.
pub fn Cache.mark_clean(edit self, page: Size) {
  start = @start_of(page)
  @is_changed[start..start + @layout.page_words()].fill(false)
  @frames[@layout.page_of(start)].is_modified = false
}

// Returns the page that the next `admit` will replace, or none if there's still room.
pub fn Cache.choose_victim(edit self) -> Size? {
  if @frames.size < @capacity { return none }
  while @frames[@hand].was_used {
    @frames[@hand].was_used = false
    @hand = (@hand + 1) % @frames.size
  }

  @frames[@hand].page
}

pub fn Cache.admit(edit self, page: Size, contents: [u64]) {
  require not @has(page), contents.size == @layout.page_words()

  @frame_of_page.grow_to(page + 1, none)
  if @frames.size < @capacity {
    @frame_of_page[page] = u32(@frames.size)
    @frames.push(Frame { page })
    @words.extend(contents)
    @is_changed.grow_by(contents.size, false)
    return
  }

  if @frames[@hand].is_modified {
    panic("a modified page is written back before it's replaced")
  }

  @frame_of_page[@frames[@hand].page] = none
  @frame_of_page[page] = u32(@hand)
  @frames[@hand] = Frame { page }
  start = @layout.page_start(@hand)
  @words[start..start + contents.size].copy_from(contents)
  @hand = (@hand + 1) % @frames.size
}
