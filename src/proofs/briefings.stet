// Why the briefings carry out the plan, and lose no write.
part of briefings

pub proof fn the_plan_is_sound(
  pause: Pause,
  memory: Memory,
  roots: [Address],
  decisions: [Decision],
) {
  spec pages = decisions.map(decision => decision.page)

  require is_pause_of(pause, memory, roots)
  require every page: Size { pages.count_of(page) == Int(memory.cache.is_modified(page)) }
  require every page: Size {
    pause.stale_pages.has(page) == has_decided(decisions, page, :trace_here)
  }

  claim pause.is_sound(), is_plan_of(pause, decisions)
  claim every number: Size {
    if memory.servers.get(number) is some(words) { pause.allows(number, words, false) }
  }

  prove every j in 0..pages.size {
    every i in 0..j { pages[i] != pages[j] }
  }

  prove every page: Size { pages.has(page) == memory.cache.is_modified(page) }
}

pub proof fn the_pause_loses_nothing(
  pause: Pause,
  before: Memory,
  memory: Memory,
  roots: [Address],
) {
  require has_begun(pause, before, memory, roots)
  require every number: Size {
    if memory.servers.get(number) is some(words) { pause.allows(number, words, true) }
  }

  claim memory.loses_nothing(before)
}
