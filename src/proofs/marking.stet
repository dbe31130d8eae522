// Why the first messages of a pause say all that they have to.
part of marking

proof fn the_first_messages_are_on_track(
  now: Scene,
  unused: Marker,
  leaving: [u32],
  batches: [Batch],
  first: [Batch],
  all_briefings: [Briefing],
) {
  spec pause = now.pause
  spec shape = pause.graph.layout

  require now.main.share.graph == pause.graph, now.main.has_traced(unused, leaving)
  require routing.are_for(shape, batches, :main_computer, leaving)
  require are_briefed(first, all_briefings, batches), routing.are_sent(first, [], now.mail)
  require briefings.are_full(pause, all_briefings)

  claim has_worked(pause, :main_computer, unused, now.main, [], now.mail)
  claim every number in 0..all_briefings.size { is_briefing_for(now.mail[number], number) }

  prove every at, each in first { meaning_of(now.mail[at].body) == each.message.meaning() }
  prove every at, each in first {
    every address: Address {
      carries(shape, now.mail[at], address) == each.has(shape, address)
    }
  }

  prove every each in first {
    every address: Address {
      if each.has(shape, address) { leaving.has(u32(address)) }
    }
  }

  prove every batch in batches {
    every address: Address {
      if batch.has(shape, address) {
        batch.to is :server(number) and first[number].has(shape, address)
      }
    }
  }
}
