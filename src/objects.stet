// Allocates objects in the paged memory, and reads and writes their fields.
part proofs/objects

import bitset { BitSet }
import splitmix
import ./cell { Header }
import ./census { Censuses }
import ./frames { Capacity }
import ./layout { Address, Layout, a_run_stays_whole_at_home, max_heap_words, word_bytes }
import ./memory { Memory }
import ./space { Space }
import ./spec/graph { Graph, a_link_is_followed }

const words_at_a_time = 32  // How much data is made and stored at once.

pub type Object { pub readonly address: Address, links: Size, data_bytes: Size }

pub table Refusal | message: Str {
  heap_is_full    | "the heap has no room for this object in its 32 GiB of addresses"
  no_such_slot    | "the object has no such link slot"
  outside_data    | "the write goes past the end of the object's data"
}

pub Refusal is Shown {
  fn text(self) -> Text { @message }
}

pub type ObjectHeap {
  pub memory: Memory,
  pub readonly space: Space,
  pub readonly censuses: Censuses = Censuses.new(),
  top: Size = 0,        // Where the object that was made last ends.
  data_state: u64 = 0,  // Generates the data, so that it doesn't compress unrealistically well.
}

// The object has the words from its address up to here.
pub spec fn Object.end(self, layout: Layout) -> Int {
  opaque
  fields = @links + @data_bytes.ceil_div(word_bytes)
  @address + fields + max(fields.ceil_div(layout.page_words() - 1), 1)
}

pub spec fn Object.has(self, address: Address, layout: Layout) -> Bool {
  @address <= address < @end(layout)
}

pub spec fn Object.is_apart_from(self, other: Object, layout: Layout) -> Bool {
  @end(layout) <= other.address or other.end(layout) <= @address
}

// An object starts a page, or else is all on one.
pub spec fn Object.is_well_placed(self, layout: Layout) -> Bool {
  opaque
  @address < @end(layout)
    and (layout.within_page(@address) == 0
      or layout.within_page(@address) + @end(layout) - @address <= layout.page_words())
}

// Whether a new object can't be given this word.
pub spec fn ObjectHeap.is_taken(self, address: Address) -> Bool {
  layout = @memory.layout
  @space.in_use.has(layout.page_of(address))
    and not (layout.within_page(@top) > 0
      and layout.page_of(@top) == layout.page_of(address)
      and @top <= address)
}

// Whether each of the object's cells but the last says that the object goes on.
spec fn is_chained(memory: Memory, object: Object) -> Bool {
  every address: Address { is_chained_at(memory, object, address) }
}

spec fn is_chained_at(memory: Memory, object: Object, address: Address) -> Bool {
  layout = memory.layout
  if layout.within_page(address) == 0
      and object.address <= address
      and address + layout.page_words() < object.end(layout) {
    memory.word(address) % 2 == 1
  }
}

pub spec fn ObjectHeap.holds(self, object: Object) -> Bool {
  opaque
  object.is_well_placed(@memory.layout) and is_chained(@memory, object) and every address: Address {
    if object.has(address, @memory.layout) { @is_taken(address) }
  }
}

// Whether nothing has changed but fields, none of which is the first word of a page.
pub spec fn ObjectHeap.has_same_cells(self, before: ObjectHeap) -> Bool {
  @memory.is_within_extents()
    and @memory.layout == before.memory.layout
    and identical(@space, before.space)
    and @top == before.top
    and every address: Address {
      if @memory.layout.within_page(address) == 0 {
        @memory.word(address) == before.memory.word(address)
      }
    }
}

pub spec fn ObjectHeap.has_freed(self, before: ObjectHeap, pages: [Size]) -> Bool {
  @memory.has_erased(before.memory, pages) and @top == before.top and every page: Size {
    @space.in_use.has(page) == (before.space.in_use.has(page) and not pages.has(page))
  }
}

pub fn ObjectHeap.new(layout: Layout, cache_pages: Capacity) -> ObjectHeap {
  claim result.memory.is_within_extents()

  ObjectHeap {
    memory: Memory.new(layout, cache_pages),
    space: Space.new(BitSet.new(), layout.max_pages()),
  }
}

// An object's fields are its link slots and then its data, a word each.
fn Object.fields(self) -> Int { @links + @data_bytes.ceil_div(word_bytes) }

fn fields_per_cell(layout: Layout) -> Int { layout.page_words() - 1 }

fn Object.field_address(self, layout: Layout, field: Size) -> Address {
  claim if @is_well_placed(layout) and field < @links + @data_bytes.ceil_div(word_bytes) {
    layout.within_page(result) != 0
  }

  per_cell = fields_per_cell(layout)

  // Most fields are in the first cell. The last line would do for them too, but dividing is slow.
  if field < per_cell { return @address + 1 + field }
  @address + layout.page_start(field / per_cell) + 1 + field % per_cell
}

// The object has one cell on each of this many pages.
pub fn Object.page_count(self, layout: Layout) -> Size {
  max(@fields().ceil_div(fields_per_cell(layout)), 1)
}

// Counts its fields, and the header of each cell.
pub fn Object.words(self, layout: Layout) -> Int { @fields() + @page_count(layout) }

// Returns where a new object of this size goes: right after the last one if it fits on that page,
// and otherwise on the first run of enough free pages.
fn ObjectHeap.place(edit self, words: Size) -> Address {
  require words >= 1
  spec shape = (old @memory).layout
  claim identical(@memory, old @memory)
  claim if fails { identical(self, old self) }
  claim if succeeds {
    @top == result + words
      and (shape.within_page(result) == 0
        or shape.within_page(result) + words <= shape.page_words())
      and every address: Address {
        if result <= address < result + words {
          @is_taken(address) and not (old self).is_taken(address)
        } else {
          @is_taken(address) or not (old self).is_taken(address)
        }
      }
  }

  layout = @memory.layout
  taken = layout.within_page(@top)
  fits_here =
    taken > 0 and taken + words <= layout.page_words() and @space.in_use.has(layout.page_of(@top))
  address = if fits_here {
    @top
  } else {
    first = @space.take_run(words.ceil_div(layout.page_words())) else fail Refusal.heap_is_full
    proof a_run_has_the_words(layout, first, words)
    layout.page_start(first)
  }

  @top = address + words
  prove if not fits_here and layout.within_page(@top) > 0 {
    not (old @space).in_use.has(layout.page_of(@top))
  }

  prove if fits_here {
    every word: Address {
      if address <= word < address + words { layout.page_of(word) == layout.page_of(address) }
    }
  }

  prove if fits_here and layout.within_page(@top) > 0 {
    layout.page_of(@top) == layout.page_of(address)
  }

  address
}

pub fn ObjectHeap.free(edit self, pages: [Size]) {
  claim @has_freed(old self, pages)

  var in_use = copy @space.in_use
  for _at, page in pages {
    invariant @memory.has_erased(old @memory, pages[.._at])

    @memory.erase(page)
    @censuses.drop(page)
    in_use.remove(page)
  }

  @space = Space.new(in_use, @space.limit)
}

// Call this before a pause's estimates, so that later ones needn't count the same pages again.
pub fn ObjectHeap.take_censuses(edit self) {
  claim identical(self, ObjectHeap { ..old self, censuses: @censuses })
  claim every object: Object { @holds(object) == (old self).holds(object) }

  @censuses.update(@memory)
}

// The new object's slots are empty, and all of its data is written.
pub fn ObjectHeap.allocate(edit self, links: Size, data_bytes: Size) -> Object {
  claim if (old @memory).is_within_extents() { @memory.is_within_extents() }
  claim @memory.layout == old @memory.layout
  claim if (old @memory).is_within_extents() and succeeds { @holds(result) }

  // It overlaps no other object, and leaves each one's cells chained together.
  claim if (old @memory).is_within_extents() {
    every other: Object {
      if (old self).holds(other) {
        @holds(other) and (fails or other.is_apart_from(result, @memory.layout))
      }
    }
  }

  layout = @memory.layout
  shape = Object { address: 0, links, data_bytes }
  if shape.fields() >= max_heap_words { fail Refusal.heap_is_full }
  object = Object { ..shape, address: @place(shape.words(layout)) }
  prove object.end(layout) == @top and object.is_well_placed(layout)
  while layout.page_start(@memory.page_count) < @top {
    invariant @memory.loses_nothing(old @memory), @memory.layout == layout

    @memory.add_page()
  }

  write_headers(edit @memory, object)

  // Only the first page can have a census. Any others were free, and a free page has no census.
  @censuses.note_new_cell(layout.page_of(object.address))
  @write(object, 0, data_bytes)
  prove every other: Object {
    if (old @memory).is_within_extents() and (old self).holds(other) {
      @holds(other) and other.is_apart_from(object, layout)
    }
  } by {
    a_new_object_leaves_room(old self, self, object, other)
  }

  object
}

fn write_headers(edit memory: Memory, object: Object) {
  spec shape = (old memory).layout
  proved require object.is_well_placed(shape)
  claim memory.layout == shape
  claim if (old memory).is_within_extents() {
    memory.is_within_extents() and is_chained(memory, object) and every address: Address {
      object.has(address, shape) or memory.word(address) == (old memory).word(address)
    }
  }

  layout = memory.layout
  (cells, per_cell) = (object.page_count(layout), fields_per_cell(layout))
  proof each_page_has_one_cell(object, layout, cells)
  for index in 0..cells {
    invariant if (old memory).is_within_extents() {
      memory.is_within_extents() and every address: Address {
        (object.has(address, shape) or memory.word(address) == (old memory).word(address))
          and (address >= object.address + index * shape.page_words()
            or is_chained_at(memory, object, address))
      }
    }

    first_field = index * per_cell
    header = Header {
      words: 1 + min(object.fields() - first_field, per_cell),
      links: (object.links - first_field).clamp(0, per_cell),
      continues: index + 1 < cells,
    }

    start: Address = object.address + layout.page_start(index)
    proof a_cell_is_on_one_page(object, layout, cells, index, start)
    memory.store(start, [header.pack(layout)])
  }
}

pub fn ObjectHeap.set_link(edit self, object: Object, slot: Size, target: Object?) {
  claim if (old @memory).is_within_extents() { @memory.is_within_extents() }
  claim if (old @memory).is_within_extents() and object.is_well_placed(old @memory.layout) {
    @has_same_cells(old self)
  }

  if slot >= object.links { fail Refusal.no_such_slot }
  address = object.field_address(@memory.layout, slot)
  was = cell.target_of(@memory.load(address))
  @memory.store(address, [cell.link_to(target?.address)])
  @censuses.note_link(@memory.layout.page_of(address), was, target?.address)
}

// Gives a new value to each word that holds one of these bytes of the object's data.
pub fn ObjectHeap.write(edit self, object: Object, offset: Size, bytes: Size) {
  claim if (old @memory).is_within_extents() { @memory.is_within_extents() }
  claim @memory.layout == old @memory.layout
  claim if (old @memory).is_within_extents() and object.is_well_placed(old @memory.layout) {
    @has_same_cells(old self)
  }

  if offset + bytes > object.data_bytes { fail Refusal.outside_data }
  if bytes == 0 { return }
  layout = @memory.layout
  end = object.links + (offset + bytes).ceil_div(word_bytes)
  var field = object.links + offset / word_bytes, words = [u64(0); words_at_a_time]
  while field < end {
    invariant if (old @memory).is_within_extents() and object.is_well_placed(layout) {
      @has_same_cells(old self)
    }

    address = object.field_address(layout, field)
    count =
      min(min(end - field, layout.page_words() - layout.within_page(address)), words_at_a_time)
    for edit word in words[..count] { word = splitmix.next(edit @data_state) }
    prove every each: Address {
      if 0 <= each - address < count { layout.within_page(each) >= layout.within_page(address) }
    } by {
      a_run_stays_whole_at_home(layout, address, each)
    }

    @memory.store(address, words[..count])
    field += count
  }
}

// Brings each of the object's pages into the cache.
pub fn ObjectHeap.read(edit self, object: Object) {
  claim if (old @memory).is_within_extents() { @has_same_cells(old self) }

  for index in 0..object.page_count(@memory.layout) {
    _ = @memory.load(object.address + @memory.layout.page_start(index))
  }
}
