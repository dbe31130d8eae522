// Once marking has ended, finds the pages that hold no part of a survivor.
//
// Each machine judges the pages that were its to trace, by its own marks. The main computer tells
// each server how its stale pages fared, and the server answers for all of its pages. There's just
// one message each way, so they need no credit.
part proofs/sweeping

import bitset { BitSet }
import ./layout { Address, Layout, an_offset_is_at_home, pages_stay_apart }
import ./marking { Marking }
import ./memory { Memory }
import ./message { flag_at }
import ./network
import ./server { Server }

// The pages to free, and all the bytes that it took to find them.
pub data Verdict { dead_pages: List<Size>, bytes_sent: Int }

pub fn judge(marked: Marking, memory: Memory, in_use: [Size]) -> Verdict {
  proved require marked.fits(memory), marked.has_no_work_left()
  claim every page: Size {
    result.dead_pages.has(page) == (in_use.has(page) and not marked.has_marked_page(page))
  }

  layout = memory.layout
  marked_frames = marked.main_marker.marked_pages()
  var answers = List<List<Bool>>(), bytes_sent = 0
  for number, server in marked.servers {
    // Each answer covers the server's stale pages too, so the answers alone say what to free.
    invariant every done, answer in answers { is_right_answer(marked, layout, done, answer) }

    page_count = layout.page_of(memory.servers[number].size)
    are_dead = judge_on_main(marked, memory, marked_frames, number, page_count)
    request = message.encode_sweep(are_dead)
    answer = server.sweep(request, page_count)
    bytes_sent += network.with_headers(request.size) + network.with_headers(answer.size)
    are_free = message.decode_flags(answer, page_count)
    proof the_answer_is_right(marked, number, are_dead, request, answer, are_free)
    answers.push(are_free)
  }

  Verdict { dead_pages: free_among(in_use, layout, answers, proof_only(marked)), bytes_sent }
}

fn free_among(
  pages: [Size],
  layout: Layout,
  answers: [List<Bool>],
  marked: ProofOnly<Marking>,
) -> List<Size> {
  proved require every number, answer in answers { is_right_answer(marked, layout, number, answer) }
  claim every page: Size {
    result.has(page) == (pages.has(page) and not marked.has_marked_page(page))
  }

  var found = List<Size>()
  for page in pages {
    start: Address = layout.page_start(page)
    is_free = answers[layout.home(start)][layout.page_at_home(start)]
    if is_free { found.push(page) }
  }

  found
}

// Returns whether each of the server's stale pages has no marks.
fn judge_on_main(
  marked: Marking,
  memory: Memory,
  marked_frames: BitSet,
  server: Size,
  page_count: Size,
) -> List<Bool> {
  proved require marked.fits(memory), marked.has_no_work_left(), server < marked.servers.size
  proved require marked.main_marker.has_marked_just(marked_frames)
  require server < memory.layout.servers
  claim is_right_request(marked, memory.layout, marked.servers[server], page_count, result)

  layout = memory.layout
  var are_dead = List<Bool>()
  for page in 0..page_count {
    invariant is_right_request(marked, layout, marked.servers[server], page, are_dead)

    start = layout.address_of(server, layout.page_start(page))
    proof an_offset_is_at_home(layout, server, layout.page_start(page), start)
    prove marked.servers[server].is_stale(page) == marked.stale_pages.has(layout.page_of(start))
    prove every address: Address {
      if layout.home(address) == server and layout.page_at_home(address) == page {
        layout.page_of(address) == layout.page_of(start)
      }
    } by {
      pages_stay_apart(layout, address, start)
    }

    if marked.stale_pages.has(layout.page_of(start)) {
      offset = memory.cache.offset_of(start) else panic("a stale page is in the cache")
      are_dead.push(not marked_frames.has(layout.page_of(offset)))
    }
  }

  are_dead
}
