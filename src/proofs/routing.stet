// Why a machine that sends its batches has lost none of its links.
part of routing

pub proof fn sending_finishes_the_work(
  pause: Pause,
  sender: Machine,
  was: Worker,
  now: Worker,
  leaving: [u32],
  batches: [Batch],
  before: [Envelope],
  mail: [Envelope],
) {
  spec shape = pause.graph.layout

  require now.marker.share.graph == pause.graph
  require every address: Address {
    (now.marker.has_seen(address) or not was.marker.has_seen(address))
      and leaving.count_of(u32(address))
        == Int(now.has_let_go(address)) - Int(was.has_let_go(address))
  }

  require are_for(shape, batches, sender, leaving), are_sent(batches, before, mail)

  claim has_worked(pause, sender, was, now, before, mail)
}
