// Why a machine that sends its batches has lost none of its links.
part of routing

pub proof fn sending_finishes_the_work(
  pause: Pause,
  sender: Machine,
  was: Marker,
  marker: Marker,
  leaving: [u32],
  batches: [Batch],
  before: [Envelope],
  mail: [Envelope],
) {
  spec shape = pause.graph.layout

  require marker.share.graph == pause.graph, marker.has_traced(was, leaving)
  require are_for(shape, batches, sender, leaving), are_sent(batches, before, mail)

  claim has_worked(pause, sender, was, marker, before, mail)
}
