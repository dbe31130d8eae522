// Why a machine can tell from its marks which of the heap's pages have anything alive on them.
part of marker

spec fn has_mark_on(layout: Layout, marks: Marks, page: Size) -> Bool {
  opaque
  any offset: Size { layout.page_of(offset) == page and marks.has(offset) }
}

proof fn marks_are_on_their_own_page(marker: Marker, address: Address) {
  spec shape = marker.layout
  claim if marker.share.offset_of(address) is some(offset) {
    has_mark_on(shape, marker.marks, shape.page_of(offset))
      == marker.has_marked_page(shape.page_of(address))
  }

  if marker.share.offset_of(address) is some(offset) {
    prove every other: Size {
      if shape.page_of(other) == shape.page_of(offset) and marker.marks.has(other) {
        marker.has_marked_page(shape.page_of(address))
      }
    } by {
      layout.pages_are_alike(shape, offset, other, address)
      prove shape.page_of(address + other - offset) == shape.page_of(address)
    }

    prove every other: Address {
      if shape.page_of(other) == shape.page_of(address) and marker.has_marked(other) {
        has_mark_on(shape, marker.marks, shape.page_of(offset))
      }
    } by {
      layout.pages_are_alike(shape, address, other, offset)
    }
  }
}
