// Why the first messages of a pause say all that they have to.
part of marking

proof fn the_first_messages_are_on_track(
  now: Scene,
  unused: Marker,
  leaving: [u32],
  batches: [Batch],
  first: [Batch],
  all_briefings: [Briefing],
) {
  spec pause = now.pause
  spec shape = pause.graph.layout

  require now.main.share.graph == pause.graph, now.main.has_traced(unused, leaving)
  require routing.are_for(shape, batches, :main_computer, leaving)
  require are_briefed(first, all_briefings, batches), routing.are_sent(first, [], now.mail)
  require briefings.are_full(pause, all_briefings)

  claim has_worked(pause, :main_computer, on_main(unused), on_main(now.main), [], now.mail)
  claim every number in 0..all_briefings.size { is_briefing_for(now.mail[number], number) }

  prove every at, each in first { meaning_of(now.mail[at].body) == each.message.meaning() }
  prove every at, each in first {
    every address: Address {
      carries(shape, now.mail[at], address) == each.has(shape, address)
    }
  }

  prove every each in first {
    every address: Address {
      if each.has(shape, address) { leaving.has(u32(address)) }
    }
  }

  prove every batch in batches {
    every address: Address {
      if batch.has(shape, address) {
        batch.to is :server(number) and first[number].has(shape, address)
      }
    }
  }
}

pub proof fn a_page_is_marked_by_its_owner(marked: Marking, address: Address) {
  spec shape = marked.layout
  spec page = shape.page_of(address)

  require shape.home(address) < marked.servers.size

  claim marked.has_marked_page(page)
    == if marked.stale_pages.has(page) {
      marked.main_marker.has_marked_page(page)
    } else {
      marked.servers[shape.home(address)].marker.has_marked_page(page)
    }

  prove every other: Address {
    if shape.page_of(other) == page { shape.home(other) == shape.home(address) }
  } by {
    layout.pages_stay_apart(shape, other, address)
  }

  prove every other: Address {
    if shape.page_of(other) == page {
      marked.has_marked(other)
        == if marked.stale_pages.has(page) {
          marked.main_marker.has_marked(other)
        } else {
          marked.servers[shape.home(address)].marker.has_marked(other)
        }
    }
  }
}
