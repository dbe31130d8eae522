// What the machines say to each other during a pause, and how it's written as bytes.
import cursor
import cursor/low_bits { Writer }
import ./wire

// The first thing that the main computer tells each server. A server scans nothing until it has
// this. Its numbers are in the server's own memory, and each list of them is ascending.
pub data Briefing {
  stale_pages: List<u32> = [],  // These are traced on the main computer.

  // The changes that bring the pages that are sent back up to date.
  offsets: List<u32> = [],
  words: List<u64> = [],
}

// A batch of links, in ascending order. The links are offsets in the receiver's memory if that's a
// server, since those are closer together, and addresses if it's the main computer.
pub data Message { briefing: Briefing? = none, links: List<u32> = [] }

pub fn Message.encode(self) -> List<u8> {
  var out = Writer.new()
  out.put(Int(@briefing is not none), 1)
  if @briefing is some(briefing) {
    wire.put_set(edit out, briefing.stale_pages)
    wire.put_set(edit out, briefing.offsets)
    for word in briefing.words { wire.put_word(edit out, word) }
  }

  wire.put_set(edit out, @links)
  out.finish()
}

pub fn decode(bytes: [u8]) -> Message fails cursor.Error {
  var input = low_bits.reader(bytes), message = Message {}
  if input.unsigned(1) == 1 {
    var briefing = Briefing {}
    briefing.stale_pages = wire.read_set(edit input)
    briefing.offsets = wire.read_set(edit input)
    for _ in briefing.offsets { briefing.words.push(wire.read_word(edit input)) }
    message.briefing = briefing
  }

  message.links = wire.read_set(edit input)
  message
}
