// Why objects keep their words to themselves, and why a trace that reaches one reaches all of it.
part of objects

pub proof fn each_part_is_reached(
  heap: ObjectHeap,
  graph: Graph,
  object: Object,
  address: Address,
) {
  spec shape = heap.memory.layout
  spec start = shape.page_start(shape.page_of(address))

  require heap.holds(object), graph.reaches(object.address), graph.layout == shape
  require every each: Address { graph.word(each) == heap.memory.word(each) }
  require object.has(address, shape)
  decreases address

  claim graph.reaches(max(start, object.address)), graph.reaches_page(shape.page_of(address))

  if start > object.address {
    before = start - shape.page_words()
    prove before >= object.address and shape.within_page(before) == 0
    each_part_is_reached(heap, graph, object, before)
    prove graph.links(before, start)
    a_link_is_followed(graph, before, start)
  }
}

proof fn a_run_has_the_words(layout: Layout, first: Size, words: Size) {
  spec start = first * layout.page_words()
  spec end_page = first + words.ceil_div(layout.page_words())

  require words >= 1

  claim start % layout.page_words() == 0
  claim every address: Address {
    if start <= address < start + words { first <= layout.page_of(address) < end_page }
  }

  claim if (start + words) % layout.page_words() > 0 {
    first <= (start + words) / layout.page_words() < end_page
  }
}

proof fn each_page_has_one_cell(object: Object, layout: Layout, cells: Int) {
  require cells == max(
    (object.links + object.data_bytes.ceil_div(word_bytes)).ceil_div(layout.page_words() - 1),
    1,
  )
  claim (cells - 1) * layout.page_words()
    < object.end(layout) - object.address
    <= cells * layout.page_words()
}

proof fn a_new_object_leaves_room(
  before: ObjectHeap,
  heap: ObjectHeap,
  made: Object,
  other: Object,
) {
  spec shape = before.memory.layout

  require before.holds(other), heap.memory.layout == shape, made.is_well_placed(shape)
  require every address: Address {
    if before.is_taken(address) {
      heap.is_taken(address)
        and not made.has(address, shape)
        and (shape.within_page(address) != 0
          or heap.memory.word(address) == before.memory.word(address))
    }
  }

  claim heap.holds(other), other.is_apart_from(made, shape)

  prove other.is_well_placed(shape)
}

pub proof fn freeing_other_pages_leaves_it(
  before: ObjectHeap,
  heap: ObjectHeap,
  pages: [Size],
  object: Object,
) {
  spec shape = before.memory.layout

  require before.memory.is_within_extents(), before.holds(object), heap.has_freed(before, pages)
  require every address: Address {
    if object.has(address, shape) { not pages.has(shape.page_of(address)) }
  }

  claim heap.holds(object)
}

proof fn a_cell_is_on_one_page(
  object: Object,
  layout: Layout,
  cells: Int,
  index: Int,
  start: Address,
) {
  spec page = layout.page_words()

  require object.is_well_placed(layout), 0 <= index < cells, start == object.address + index * page
  require (cells - 1) * page < object.end(layout) - object.address <= cells * page

  claim object.has(start, layout), (index + 1 < cells) == (start + page < object.end(layout))
  claim every address: Address {
    if start < address < start + page and object.has(address, layout) {
      layout.within_page(address) != 0
    }
  }

  if layout.within_page(object.address) == 0 {
    prove layout.within_page(start) == 0
  } else {
    prove cells == 1 and start == object.address
  }
}
