// Counts a page's cells and the targets of its links, for the estimates.
//
// A census is stored, and brought up to date at each step. Otherwise each pause would go over all
// of the page, however little of it had changed or was alive. page_size.stet says for how long.
import ./cell
import ./layout { Address, Layout }
import ./memory { Memory }
import ./page_size { PageSize }

// A census is dropped once it has more corrections than one for this many words of its page. That
// keeps it small, and taking it again costs about what those steps did.
const words_per_correction = 64

pub data TargetPage { page: u32, targets: u32 }

// A target is counted once, however many of the page's links lead to it. A page stays in `on_home`
// when its last target goes, with a count of 0, which adds nothing to an estimate.
pub type Census {
  layout: Layout,
  page: Size,
  pub readonly cells: Size,
  pub readonly inside: Size = 0,                // The targets on the page itself,
  pub readonly on_home: List<TargetPage> = [],  // on its server's other pages, in their order,
  pub readonly on_other_servers: Size = 0,      // and elsewhere.

  links: List<u32> = [],               // Each link's target when the census was taken, in order.
  corrections: Map<u32, Int> = Map(),  // How many more links each target has had since.
}

// The page has to be in the cache.
pub fn Census.of(memory: Memory, page: Size) -> Census {
  layout = memory.layout
  start = layout.page_start(page)
  cells = cell.starts(layout, memory.view(start))
  var links = List<u32>()
  for at in cells {
    cell.push_targets(layout, start + at, memory.view(start + at), edit links)
  }

  links.sort()

  var census = Census { layout, page, cells: cells.size }
  for at, target in links {
    if at == 0 or links[at - 1] != target { census.count_target(target, 1) }
  }

  census.links = links
  census
}

fn Census.count_target(edit self, target: Address, more: Int) {
  page = u32(@layout.page_of(target))
  if page == @page {
    @inside += more
  } else if @layout.home(target) != @layout.home_of_page(@page) {
    @on_other_servers += more
  } else {
    at = @on_home.partition_point(each => each.page < page)
    if @on_home.get(at)?.page != page { @on_home.insert(at, TargetPage { page, targets: 0 }) }
    @on_home[at].targets = u32(@on_home[at].targets + more)
  }
}

fn Census.count_link(edit self, target: Address, more: Int) {
  listed =
    @links.partition_point(each => each <= target) - @links.partition_point(each => each < target)
  edit correction = @corrections.get_or_insert(u32(target), 0)
  before = listed + correction
  correction += more
  if before == 0 or before + more == 0 { @count_target(target, more) }
}

// The censuses that are stored. They have to hear of each new cell, changed link and freed page.
pub type Censuses { by_page: Map<Size, Census> = Map() }

pub fn Censuses.new() -> Censuses { Censuses {} }

// Returns what `use` makes of a cached page's census. If none is stored, the page is counted now.
pub fn Censuses.consult<T: Owned>(self, memory: Memory, page: Size, use: fn(Census) -> T) -> T {
  if @by_page.get(page) is some(census) { use(census) } else { use(Census.of(memory, page)) }
}

// Drops the censuses whose time is up, and stores one for each modified page that should have one.
pub fn Censuses.update(edit self, memory: Memory) {
  match PageSize.of(memory.layout).census_life {
    :not_stored => return
    :while_modified => @by_page.retain((page, _) => memory.cache.is_modified(page))
    :until_freed => {}
  }

  for page in memory.cache.modified_pages() {
    if not @by_page.has(page) { @by_page[page] = Census.of(memory, page) }
  }
}

// The cell has no links yet, and doesn't go on to the next page.
pub fn Censuses.note_new_cell(edit self, page: Size) {
  if edit @by_page.get(page) is some(census) { census.cells += 1 }
}

pub fn Censuses.note_link(edit self, page: Size, was: Address?, now: Address?) {
  edit census = @by_page.get(page) else return
  if was is some(target) { census.count_link(target, -1) }
  if now is some(target) { census.count_link(target, 1) }
  if census.corrections.size * words_per_correction > census.layout.page_words() { @drop(page) }
}

pub fn Censuses.drop(edit self, page: Size) { _ = @by_page.swap_remove(page) }
