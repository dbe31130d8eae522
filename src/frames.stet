// Which page is in each frame of the cache, and which one is evicted next.
//
// Victims are chosen by the clock algorithm: a hand goes round the frames, and passes once over a
// page that has been used since it last came by.

pub type Capacity = Int where it >= 1

// A frame is empty once its page has been discarded.
type Frame { page: Size?, was_used: Bool = true }

pub type Frames {
  capacity: Capacity,
  frames: List<Frame> = [],
  frame_of_page: List<u32?> = [],
  hand: Size = 0,         // The next frame that the clock algorithm will consider evicting.
  first_empty: Size = 0,  // The first frame that has no page, or else the number of frames.
}
  // Pages and frames are paired off.
  claim every page, found in @frame_of_page {
    if found is some(frame) { frame < @frames.size and @frames[frame].page == page }
  }

  claim every at, frame in @frames {
    if frame.page is some(page) {
      page < @frame_of_page.size and @frame_of_page[page] is some(found) and found == at
    }
  }

  claim @first_empty <= @frames.size <= @capacity
  claim every at, frame in @frames {
    if at <= @first_empty { (frame.page is none) == (at == @first_empty) }
  }

pub spec fn Frames.has_same_pages(self, other: Frames) -> Bool {
  @frame_of_page == other.frame_of_page
}

pub spec fn Frames.is_full(self) -> Bool {
  @frames.size == @capacity and every frame in @frames { frame.page is not none }
}

pub fn Frames.new(capacity: Capacity) -> Frames { Frames { capacity } }

// Counts the frames that have ever had a page.
pub fn Frames.count(self) -> Size { @frames.size }

pub fn Frames.frame_of(self, page: Size) -> Size? { Int(try try @frame_of_page.get(page)) }

pub fn Frames.page_in(self, frame: Size) -> Size? { (try @frames.get(frame)).page }

pub fn Frames.note_use(edit self, frame: Size) { @frames[frame].was_used = true }

// Empties the page's frame, if it has one. The next pages to come take its room.
pub fn Frames.discard(edit self, page: Size) {
  frame = @frame_of(page) else return
  @frame_of_page[page] = none
  @frames[frame].page = none
  @first_empty = min(@first_empty, frame)
}

fn Frames.has_room(self) -> Bool { @first_empty < @capacity }

// Returns the page that the next `admit` will replace, or none if there's still room.
pub fn Frames.choose_victim(edit self) -> Size? {
  claim @has_same_pages(old self), @count() == (old self).count()
  claim every frame: Size { @page_in(frame) == (old self).page_in(frame) }

  // Nothing is evicted while there's room, such as a discarded page's.
  claim (result is not none) == @is_full()

  prove if @first_empty < @frames.size { @frames[@first_empty].page is none }
  if @has_room() { return none }
  while @frames[@hand].was_used {
    @frames[@hand].was_used = false
    @hand = (@hand + 1) % @frames.size
  }

  @frames[@hand].page
}

// Returns the frame that the page takes, which may be a new one.
pub fn Frames.admit(edit self, page: Size) -> Size {
  require @frame_of(page) is none
  claim result <= (old self).count(), @count() == max((old self).count(), result + 1)
  claim every frame: Size {
    @page_in(frame) == if frame == result { some(page) } else { (old self).page_in(frame) }
  }

  claim every other: Size {
    had = (old self).frame_of(other)
    @frame_of(other)
      == if other == page { some(result) } else if had == result { none } else { had }
  }

  frame = if @has_room() { @first_empty } else { @hand }
  if not @has_room() {
    victim = @frames[frame].page else panic("a full cache has a page in each frame")
    @frame_of_page[victim] = none
    @hand = (@hand + 1) % @frames.size
  }

  @frame_of_page.grow_to(page + 1, none)
  @frame_of_page[page] = u32(frame)
  if frame == @frames.size { @frames.push(Frame { page }) } else { @frames[frame] = Frame { page } }

  while @first_empty < @frames.size and @frames[@first_empty].page is not none { @first_empty += 1 }
  frame
}
