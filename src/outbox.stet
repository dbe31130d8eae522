// The links that a server has found for other machines, and holds back until their batch is full.
import ./layout { Layout }
import ./network { BatchSize }

pub type Outbox {
  layout: Layout,

  // The addresses in each batch, by their home. The server's own are its batch for the main
  // computer.
  batches: Map<Size, List<u32>> = Map(),
}

pub fn Outbox.new(layout: Layout) -> Outbox { Outbox { layout } }

pub fn Outbox.is_empty(self) -> Bool { @batches.is_empty() }

// Adds the links to their batches. Takes out each of those that's now full, and returns its links.
pub fn Outbox.add(edit self, found: [u32], min_batch: BatchSize) -> List<u32> {
  for address in found {
    @batches.get_or_insert(@layout.home(address), []).push(address)
  }

  // Only a batch that has grown can have filled, and there may be thousands of others.
  var ready = List<u32>()
  for address in found {
    home = @layout.home(address)
    if @batches.get(home) is some(batch) and batch.size >= min_batch {
      ready.extend(batch)
      _ = @batches.swap_remove(home)
    }
  }

  ready
}

// Takes out every batch, however short, and returns their links.
pub fn Outbox.take_all(edit self) -> List<u32> {
  var links = List<u32>()
  for _, batch in @batches { links.extend(batch) }
  @batches = Map()
  links
}
