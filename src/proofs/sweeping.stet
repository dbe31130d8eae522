// Why a server's answer is right for all of its pages, whichever machine traced them.
part of sweeping

// Whether the flags say which of the server's pages have no mark on any machine.
spec fn is_right_answer(marked: Marking, layout: Layout, server: Size, are_free: [Bool]) -> Bool {
  opaque
  every address: Address {
    page = layout.page_at_home(address)
    if layout.home(address) == server and are_free.get(page) is some(is_free) {
      is_free == not marked.has_marked_page(layout.page_of(address))
    }
  }
}

// Whether there's a flag for each stale page among the server's first few, which is true if the
// main computer has no mark there.
spec fn is_right_request(
  marked: Marking,
  layout: Layout,
  server: Server,
  page_count: Int,
  are_dead: [Bool],
) -> Bool {
  opaque
  are_dead.size == server.stale_before(page_count) and every address: Address {
    page = layout.page_at_home(address)
    if layout.home(address) == server.number and page < page_count and server.is_stale(page) {
      are_dead.get(server.stale_before(page))
        == not marked.main_marker.has_marked_page(layout.page_of(address))
    }
  }
}

proof fn the_answer_is_right(
  marked: Marking,
  number: Size,
  are_dead: [Bool],
  request: [u8],
  answer: [u8],
  are_free: [Bool],
) {
  spec shape = marked.pause.graph.layout

  require number < marked.servers.size, marked.has_no_work_left()
  require is_right_request(marked, shape, marked.servers[number], are_free.size, are_dead)
  require request.size >= 1
    and every at, is_dead in are_dead { flag_at(request[1..], at) == is_dead }
  require marked.servers[number].has_answered(request, are_free.size, answer)
  require every at, is_free in are_free { is_free == flag_at(answer, at) }

  claim is_right_answer(marked, shape, number, are_free)

  prove every address: Address {
    if shape.home(address) == number
        and are_free.get(shape.page_at_home(address)) is some(is_free) {
      is_free == not marked.has_marked_page(shape.page_of(address))
    }
  } by {
    marking.a_page_is_marked_by_its_owner(marked, address)
  }
}
