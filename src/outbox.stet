// The links that a server has found for other machines, and holds back until their batch is full.
import ./layout { Address, Layout }
import ./network { BatchSize }

pub type Outbox {
  pub readonly layout: Layout,

  // The addresses in each batch, by their home. The server's own are its batch for the main
  // computer.
  batches: Map<Size, List<u32>> = Map(),
}
  claim are_by_home(@layout, @batches)

spec fn are_by_home(layout: Layout, batches: Map<Size, List<u32>>) -> Bool {
  every home, batch in batches {
    every address in batch { layout.home(address) == home }
  }
}

spec fn batch_for(batches: Map<Size, List<u32>>, home: Size) -> [u32] { batches.get(home) else [] }

// How many times it holds the link.
pub spec fn Outbox.count_of(self, address: Address) -> Int {
  batch_for(@batches, @layout.home(address)).count_of(u32(address))
}

pub spec fn Outbox.has(self, address: Address) -> Bool { @count_of(address) > 0 }

// Whether these links would bring a batch up to the minimum.
spec fn Outbox.fills(self, home: Size, found: [u32], min_batch: Int) -> Bool {
  added = found.count(address => @layout.home(address) == home)
  added > 0 and batch_for(@batches, home).size + added >= min_batch
}

pub fn Outbox.new(layout: Layout) -> Outbox {
  claim result.is_empty()

  Outbox { layout }
}

pub fn Outbox.is_empty(self) -> Bool {
  claim if result {
    every address: Address { not @has(address) }
  }

  @batches.is_empty()
}

// Adds the links to their batches. Takes out each of those that's now full, and returns its links.
pub fn Outbox.add(edit self, found: [u32], min_batch: BatchSize) -> List<u32> {
  claim @layout == old @layout

  // No link is lost or repeated.
  claim every address: Address {
    result.count_of(u32(address)) + @count_of(address)
      == (old self).count_of(address) + found.count_of(u32(address))
  }

  // A batch leaves just when it's full, and then all of it does.
  claim every address: Address {
    if (old self).fills(@layout.home(address), found, min_batch) {
      not @has(address)
    } else {
      not result.has(u32(address))
    }
  }

  if min_batch == 1 and @is_empty() { return copy found }  // The default needs no sorting out.
  for _at, address in found {
    invariant every each: Size {
      batch_for(@batches, each).size
        == batch_for(old @batches, each).size
          + found[.._at].count(link => @layout.home(link) == each)
    }

    invariant every each: Address {
      @count_of(each) == (old self).count_of(each) + found[.._at].count_of(u32(each))
    }

    @batches.get_or_insert(@layout.home(address), []).push(address)
  }

  // Only a batch that has grown can have filled, and there may be thousands of others.
  var ready = List<u32>()
  spec grown = @batches
  for _at, address in found {
    invariant every each: Size {
      is_done = found[.._at].any(link => @layout.home(link) == each)
      @batches.get(each)
        == if is_done and batch_for(grown, each).size >= min_batch { none } else { grown.get(each) }
    }

    invariant every each: Address {
      ready.count_of(u32(each)) + @count_of(each)
        == batch_for(grown, @layout.home(each)).count_of(u32(each))
    }

    home = @layout.home(address)
    if @batches.get(home) is some(batch) and batch.size >= min_batch {
      ready.extend(batch)
      _ = @batches.swap_remove(home)
    }
  }

  ready
}

// Takes out every batch, however short, and returns their links.
pub fn Outbox.take_all(edit self) -> List<u32> {
  claim @layout == old @layout, @is_empty()
  claim every address: Address {
    result.count_of(u32(address)) == (old self).count_of(address)
  }

  var links = List<u32>()
  for _, batch in @batches {
    invariant every address: Address {
      links.count_of(u32(address))
        == if _rest.has(@layout.home(address)) { 0 } else { @count_of(address) }
    }

    links.extend(batch)
  }

  @batches = Map()
  links
}
