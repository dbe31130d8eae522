// The three sizes of page, and the notes that the simulator takes on each to save going over it.
// None of this changes a report.
//
// - An extent says how far into a page anything has been stored, so that freeing the page erases
//   only that much (memory.stet).
// - A census counts a page's cells and links for the estimates. If it's stored, a later pause
//   needn't count them again (census.stet).
import ./layout { Layout }

// A census is also dropped early if many of its page's links change.
pub type CensusLife = not_stored | while_modified | until_freed

// A census would take too much memory beside a tiny page. Small pages are many, and each is quick
// to erase or count again. A large page is slow to go over even once in each pause.
pub table PageSize | has_extent: Bool | census_life: CensusLife {
  tiny             | false            | :not_stored
  small            | false            | :while_modified
  large            | true             | :until_freed
}

pub fn PageSize.of(layout: Layout) -> PageSize {
  bytes = layout.page_bytes()
  if bytes <= 512 { :tiny } else if bytes <= 4096 { :small } else { :large }
}
