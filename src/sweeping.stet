// Once marking has ended, finds the pages that hold no part of a survivor.
//
// Each machine judges the pages that were its to trace, by its own marks. The main computer tells
// each server how its stale pages fared, and the server answers for all of its pages. There's just
// one message each way, so they need no credit.
import ./marking { Marking }
import ./memory { Memory }
import ./message
import ./network

// The pages to free, and all the bytes that it took to find them.
pub data Verdict { dead_pages: List<Size>, bytes_sent: Int }

pub fn judge(marked: Marking, memory: Memory, in_use: [Size]) -> Verdict {
  layout = memory.layout
  var answers = List<List<Bool>>(), bytes_sent = 0
  for number, are_dead in judge_on_main(marked, memory) {
    page_count = layout.page_of(memory.servers[number].size)
    request = message.encode_sweep(are_dead)
    answer = marked.servers[number].sweep(request, page_count)
    bytes_sent += network.with_headers(request.size) + network.with_headers(answer.size)
    answers.push(message.decode_flags(answer, page_count))
  }

  dead_pages = in_use.filter(page => {
    (home, start) = memory.place_at_home(page)
    answers[home][layout.page_of(start)]
  })

  Verdict { dead_pages, bytes_sent }
}

// Returns, for each server, whether each of its pages that were traced here has no marks.
fn judge_on_main(marked: Marking, memory: Memory) -> List<List<Bool>> {
  layout = memory.layout
  marked_frames = marked.main_marker.marked_pages()
  var are_dead = List.filled(memory.servers.size, List<Bool>())
  for page in marked.kept_pages.list() {
    start = layout.page_start(page)
    offset = memory.cache.offset_of(start) else panic("a page that was traced here is in the cache")
    are_dead[layout.home(start)].push(not marked_frames.has(layout.page_of(offset)))
  }

  are_dead
}
