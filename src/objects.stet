// Allocates objects in the paged memory, and reads and writes their fields.
import bitset { BitSet }
import splitmix
import ./cache { Capacity }
import ./cell { Header }
import ./layout { Address, Layout, max_heap_words, word_bytes }
import ./memory { Memory }
import ./space { Space }

pub type Object { pub readonly address: Address, links: Size, data_bytes: Size }

pub table Refusal | message: Str {
  heap_is_full    | "the heap has no room for this object in its 32 GiB of addresses"
  no_such_slot    | "the object has no such link slot"
  outside_data    | "the write goes past the end of the object's data"
}

pub Refusal is Shown {
  fn text(self) -> Text { @message }
}

pub type ObjectHeap {
  pub memory: Memory,
  pub readonly space: Space,
  top: Size = 0,        // Where the object that was made last ends.
  data_state: u64 = 0,  // Generates the data, so that it doesn't compress unrealistically well.
}

pub fn ObjectHeap.new(layout: Layout, cache_pages: Capacity) -> ObjectHeap {
  claim result.memory.is_coherent()

  ObjectHeap {
    memory: Memory.new(layout, cache_pages),
    space: Space.new(BitSet.new(), layout.max_pages()),
  }
}

// An object's fields are its link slots and then its data, a word each.
fn Object.fields(self) -> Int { @links + @data_bytes.ceil_div(word_bytes) }

fn fields_per_cell(layout: Layout) -> Int { layout.page_words() - 1 }

fn Object.field_address(self, layout: Layout, field: Size) -> Address {
  per_cell = fields_per_cell(layout)
  if field < per_cell { return @address + 1 + field }
  @address + layout.page_start(field / per_cell) + 1 + field % per_cell
}

// The object has one cell on each of this many pages.
pub fn Object.page_count(self, layout: Layout) -> Size {
  max(@fields().ceil_div(fields_per_cell(layout)), 1)
}

// Counts its fields, and the header of each cell.
pub fn Object.words(self, layout: Layout) -> Int { @fields() + @page_count(layout) }

// Returns where a new object of this size goes: right after the last one if it fits on that page,
// and otherwise on the first run of enough free pages.
fn ObjectHeap.place(edit self, words: Size) -> Address {
  layout = @memory.layout
  taken = layout.within_page(@top)
  fits_here =
    taken > 0 and taken + words <= layout.page_words() and @space.in_use.has(layout.page_of(@top))
  address = if fits_here {
    @top
  } else {
    first = @space.take_run(words.ceil_div(layout.page_words())) else fail Refusal.heap_is_full
    layout.page_start(first)
  }

  @top = address + words
  address
}

pub fn ObjectHeap.free(edit self, pages: [Size]) {
  claim @memory.has_erased(old @memory, pages)
  claim every page: Size {
    @space.in_use.has(page) == ((old @space).in_use.has(page) and not pages.has(page))
  }

  var in_use = copy @space.in_use
  for _at, page in pages {
    invariant @memory.has_erased(old @memory, pages[.._at])

    @memory.erase(page)
    in_use.remove(page)
  }

  @space = Space.new(in_use, @space.limit)
}

// The new object's slots are empty, and all of its data is written.
pub fn ObjectHeap.allocate(edit self, links: Size, data_bytes: Size) -> Object {
  claim if (old @memory).is_coherent() { @memory.is_coherent() }

  layout = @memory.layout
  shape = Object { address: 0, links, data_bytes }
  if shape.fields() >= max_heap_words { fail Refusal.heap_is_full }
  cells = shape.page_count(layout)
  address = @place(shape.words(layout))
  while layout.page_start(@memory.page_count) < @top { @memory.add_page() }

  object = Object { ..shape, address }
  per_cell = fields_per_cell(layout)
  for index in 0..cells {
    first_field = index * per_cell
    header = Header {
      words: 1 + min(object.fields() - first_field, per_cell),
      links: (links - first_field).clamp(0, per_cell),
      continues: index + 1 < cells,
    }

    @memory.store(address + layout.page_start(index), header.pack(layout))
  }

  @write(object, 0, data_bytes)
  object
}

pub fn ObjectHeap.set_link(edit self, object: Object, slot: Size, target: Object?) {
  claim if (old @memory).is_coherent() { @memory.is_coherent() }

  if slot >= object.links { fail Refusal.no_such_slot }
  @memory.store(object.field_address(@memory.layout, slot), cell.link_to(target?.address))
}

// Gives a new value to each word that holds one of these bytes of the object's data.
pub fn ObjectHeap.write(edit self, object: Object, offset: Size, bytes: Size) {
  claim if (old @memory).is_coherent() { @memory.is_coherent() }

  if offset + bytes > object.data_bytes { fail Refusal.outside_data }
  if bytes == 0 { return }
  for word in offset / word_bytes..(offset + bytes).ceil_div(word_bytes) {
    address = object.field_address(@memory.layout, object.links + word)
    @memory.store(address, splitmix.next(edit @data_state))
  }
}

// Brings each of the object's pages into the cache.
pub fn ObjectHeap.read(edit self, object: Object) {
  claim if (old @memory).is_coherent() { @memory.is_coherent() }

  for index in 0..object.page_count(@memory.layout) {
    _ = @memory.load(object.address + @memory.layout.page_start(index))
  }
}
