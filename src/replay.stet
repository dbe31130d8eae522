// Plays a workload's steps on the heap, and collects at each pause.
import bitset { BitSet }
import ./frames { Capacity }
import ./layout { Address, Layout, word_bytes }
import ./marking { Marking }
import ./memory { Memory }
import ./network { Settings, Traffic }
import ./objects { Object, ObjectHeap, each_part_is_reached, freeing_other_pages_leaves_it }
import ./plan { Decision }
import ./spec/graph { Graph }
import ./sweeping
import ./workload { Step }

pub type BadName = unknown(Text) | taken(Text)

pub BadName is Shown {
  fn text(self) -> Text {
    match self {
      :unknown(name) => "'{name}' was never made, or didn't survive a pause"
      :taken(name) => "there's already an object called '{name}'"
    }
  }
}

pub data Sweep {
  pages_freed: Size,
  pages_in_use: Size,
  heap_pages: Size,  // All those up to the heap's end.
  bytes_alive: Int,
  bytes_sent: Int,
}

// What one pause found, and what it cost.
pub data Outcome {
  pause_number: Int,
  objects_before: Size,
  survivors: Size,
  decisions: List<Decision>,
  rounds: Int,
  links_sent: Int,
  briefing_bytes: Int,
  traffic: Traffic,  // This is just marking's.
  sweep: Sweep?,

  // What fetching everything would have cost.
  remote_pages: Size,
  fetch_bytes: Int,
}

pub type Replay {
  heap: ObjectHeap,
  settings: Settings,
  sweeps: Bool,
  objects: Map<Text, Object> = Map(),  // Those that haven't been collected, oldest first.
  roots: Set<Address> = Set(),
  pauses: Int = 0,
}
  claim @heap.memory.is_within_extents()

  // Each object that hasn't been collected has all of its words on pages in use, and to itself.
  claim every _, object in @objects { @heap.holds(object) }
  claim every name, object in @objects {
    every other_name, other in @objects {
      name == other_name or object.is_apart_from(other, @heap.memory.layout)
    }
  }

spec fn Replay.graph(self) -> Graph { @heap.memory.graph(@roots.keys()) }

// Whether a pause now would have to free the page.
spec fn Replay.is_to_free(self, page: Size) -> Bool {
  @sweeps and @heap.space.in_use.has(page) and not @graph().reaches_page(page)
}

pub fn Replay.new(
  layout: Layout,
  cache_pages: Capacity,
  settings: Settings,
  sweeps: Bool = false,
) -> Replay {
  Replay { heap: ObjectHeap.new(layout, cache_pages), settings, sweeps }
}

// Returns an outcome if the step is a pause.
pub fn Replay.apply(edit self, step: Step) -> Outcome? {
  match step {
    :new(name, links, data_bytes) => {
      if @objects.has(name) { fail BadName.taken(name) }
      @objects[name] = @heap.allocate(links, data_bytes)
    }
    :link(name, slot, target) => @heap.set_link(@find(name), slot, @find(target))
    :unlink(name, slot) => @heap.set_link(@find(name), slot, none)
    :write(name, offset, bytes) => @heap.write(@find(name), offset, bytes)
    :read(name) => @heap.read(@find(name))
    :root(name) => @roots.add(@find(name).address)
    :unroot(name) => @roots.swap_remove(@find(name).address)
    :pause => return @pause()
  }

  none
}

fn Replay.find(self, name: Str) -> Object { @objects.get(name) else fail BadName.unknown(name) }

pub fn Replay.pause(edit self) -> Outcome {
  spec newest = (old self).graph()

  // The survivors are exactly the objects that an ordinary trace of the newest data reaches.
  claim every name, object in old @objects { @objects.has(name) == newest.reaches(object.address) }
  claim every name, object in @objects { (old @objects).get(name) == object }
  claim result.survivors == @objects.size

  // A sweep frees each page in use that the trace doesn't reach, and no other.
  claim every page: Size {
    @heap.space.in_use.has(page)
      == ((old @heap).space.in_use.has(page) and not (old self).is_to_free(page))
  }

  // No machine keeps anything of a freed page. Apart from that, the next pause starts from the same
  // data and the same roots.
  claim @heap.memory.layout == old @heap.memory.layout, @roots == old @roots
  claim every address: Address {
    if (old self).is_to_free(@heap.memory.layout.page_of(address)) {
      @heap.memory.has_nothing_at(address)
    } else {
      @heap.memory.word(address) == (old @heap.memory).word(address)
    }
  }

  // Each modified page is handled once, by a method whose estimate is no higher than the other's.
  claim every page: Size {
    result.decisions.map(decision => decision.page).count_of(page)
      == Int((old @heap.memory.cache).is_modified(page))
  }

  claim every decision in result.decisions {
    decision.is_cheapest()
      and @heap.memory.cache.is_modified(decision.page)
        == (decision.method is :trace_here and not (old self).is_to_free(decision.page))
  }

  @pauses += 1
  objects_before = @objects.size
  remote_pages = @remote_pages()
  @heap.take_censuses()
  decisions = plan.decide(@heap.memory, @heap.censuses)
  marked = marking.mark(edit @heap.memory, @roots.keys(), decisions, @settings)
  drop_unmarked(edit @objects, marked, @heap.memory)
  prove every page: Size { marked.has_marked_page(page) == newest.reaches_page(page) }
  prove every _, object in @objects {
    every address: Address {
      if object.has(address, @heap.memory.layout) {
        newest.reaches_page(@heap.memory.layout.page_of(address))
      }
    }
  } by {
    each_part_is_reached((old self).heap, newest, object, address)
  }

  sweep: Sweep? = if @sweeps { @sweep(marked) } else { none }
  Outcome {
    pause_number: @pauses,
    objects_before,
    survivors: @objects.size,
    decisions,
    rounds: marked.network.round,
    links_sent: marked.links_sent,
    briefing_bytes: marked.briefing_bytes,
    traffic: marked.network.traffic,
    sweep,
    remote_pages,
    fetch_bytes: network.with_headers(remote_pages * @heap.memory.layout.page_bytes()),
  }
}

fn drop_unmarked(edit objects: Map<Text, Object>, marked: Marking, memory: Memory) {
  proved require marked.fits(memory)
  claim every name, object in old objects { objects.has(name) == marked.has_marked(object.address) }
  claim every name, object in objects { (old objects).get(name) == object }

  objects.retain((_, object) => marked.is_marked(memory, object.address))
}

// Call this once the objects that weren't marked have been dropped.
fn Replay.sweep(edit self, marked: Marking) -> Sweep {
  proved require marked.fits(@heap.memory), marked.has_no_work_left()
  proved require every _, object in @objects {
    every address: Address {
      if object.has(address, @heap.memory.layout) {
        marked.has_marked_page(@heap.memory.layout.page_of(address))
      }
    }
  }

  claim identical(self, Replay { ..old self, heap: @heap })
  claim @heap.memory.layout == old @heap.memory.layout
  claim every page: Size {
    @heap.space.in_use.has(page)
      == ((old @heap).space.in_use.has(page) and marked.has_marked_page(page))
  }

  claim every page: Size {
    is_freed = (old @heap).space.in_use.has(page) and not marked.has_marked_page(page)
    @heap.memory.cache.is_modified(page)
      == ((old @heap.memory.cache).is_modified(page) and not is_freed)
  }

  claim every address: Address {
    page = @heap.memory.layout.page_of(address)
    if (old @heap).space.in_use.has(page) and not marked.has_marked_page(page) {
      @heap.memory.has_nothing_at(address)
    } else {
      @heap.memory.word(address) == (old @heap.memory).word(address)
    }
  }

  layout = @heap.memory.layout
  verdict = sweeping.judge(marked, @heap.memory, @heap.space.in_use.list())
  @heap.free(verdict.dead_pages)
  prove every _, object in @objects { @heap.holds(object) } by {
    freeing_other_pages_leaves_it(old @heap, @heap, verdict.dead_pages, object)
  }

  var words_alive = 0
  for _, object in @objects { words_alive += object.words(layout) }
  Sweep {
    pages_freed: verdict.dead_pages.size,
    pages_in_use: @heap.space.in_use.count(),
    heap_pages: @heap.memory.page_count,
    bytes_alive: words_alive * word_bytes,
    bytes_sent: verdict.bytes_sent,
  }
}

// Counts the pages that aren't in the cache. Those that an earlier pause found empty are left out,
// since an ordinary collector would have freed them.
fn Replay.remote_pages(self) -> Size {
  layout = @heap.memory.layout
  var in_use = BitSet.new()
  for _, object in @objects {
    first = layout.page_of(object.address)
    for page in first..first + object.page_count(layout) { in_use.add(page) }
  }

  in_use.iter().filter(page => not @heap.memory.cache.has(page)).size
}

// Returns the names of the objects that haven't been collected, oldest first.
pub fn Replay.names(self) -> List<Text> { @objects.keys() }

pub fn Replay.first_page(self, name: Str) -> Size {
  @heap.memory.layout.page_of(@objects[name].address)
}
