// What the machines say to each other during a pause, and how it's written as bytes.
import cursor
import cursor/low_bits { Writer, number_at }
import ./spec/codes { Numbers }
import ./wire

// The first thing that the main computer tells each server. A server scans nothing until it has
// this. Its numbers are in the server's own memory, and each list of them is ascending.
pub data Briefing {
  stale_pages: List<u32> = [],  // These are traced on the main computer.

  // The changes that bring the pages that are sent back up to date.
  offsets: List<u32> = [],
  words: List<u64> = [],
}

// A batch of links, in ascending order. The links are offsets in the receiver's memory if that's a
// server, since those are closer together, and addresses if it's the main computer.
pub data Message { briefing: Briefing? = none, links: List<u32> = [] }

// What a message says. The three lists of a briefing are empty if there's none.
pub spec data Meaning {
  has_briefing: Bool,
  stale_pages: List<Int>,
  offsets: List<Int>,
  words: List<Int>,
  links: List<Int>,
}

pub spec fn Message.meaning(self) -> Meaning {
  briefing = @briefing else Briefing {}
  Meaning {
    has_briefing: @briefing is not none,
    stale_pages: briefing.stale_pages,
    offsets: briefing.offsets,
    words: briefing.words,
    links: @links,
  }
}

// What these bytes say. `encode` and `decode` both agree with it, so nothing changes on the way.
pub spec fn meaning_of(bytes: [u8]) -> Meaning {
  opaque
  has_briefing = number_at(bytes, 0, 1) == 1
  left_out = Numbers { values: [], end: 1 }
  stale_pages = if has_briefing { codes.set(bytes, 1) } else { left_out }
  offsets = if has_briefing { codes.set(bytes, stale_pages.end) } else { left_out }
  words = codes.words(bytes, offsets.end, offsets.values.size)
  Meaning {
    has_briefing,
    stale_pages: stale_pages.values,
    offsets: offsets.values,
    words: words.values,
    links: codes.set(bytes, words.end).values,
  }
}

pub fn Message.encode(self) -> List<u8> {
  claim if @meaning().offsets.size == @meaning().words.size { meaning_of(result) == @meaning() }

  var out = Writer.new()
  wire.put_bits(edit out, Int(@briefing is not none), 1)
  if @briefing is some(briefing) {
    wire.put_set(edit out, briefing.stale_pages)
    wire.put_set(edit out, briefing.offsets)
    wire.put_words(edit out, briefing.words)
  }

  wire.put_set(edit out, @links)
  wire.finish(out)
}

pub fn decode(bytes: [u8]) -> Message fails cursor.Error {
  claim if succeeds { result.meaning() == meaning_of(bytes) }

  var input = low_bits.reader(bytes), message = Message {}
  if input.unsigned(1) == 1 {
    stale_pages = wire.read_set(edit input)
    offsets = wire.read_set(edit input)
    words = wire.read_words(edit input, offsets.size)
    message.briefing = Briefing { stale_pages, offsets, words }
  }

  message.links = wire.read_set(edit input)
  message
}

// A request to sweep is this byte, and then a flag for each of the server's stale pages.
const sweep_command: u8 = 's'

pub spec fn flag_at(bytes: [u8], at: Int) -> Bool {
  opaque
  number_at(bytes, at, 1) == 1
}

pub fn encode_sweep(are_dead: [Bool]) -> List<u8> {
  claim result.size >= 1 and every at, is_dead in are_dead { flag_at(result[1..], at) == is_dead }

  [sweep_command] + encode_flags(are_dead)
}

pub fn decode_sweep(bytes: [u8], count: Size) -> List<Bool> { decode_flags(bytes[1..], count) }

// Each flag takes a bit. Their number isn't sent, since both machines know it.
pub fn encode_flags(flags: [Bool]) -> List<u8> {
  claim every at, flag in flags { flag_at(result, at) == flag }

  var out = Writer.new()
  for _at, flag in flags {
    invariant out.position() == _at
    invariant every data: List<u8> {
      if codes.begins_with(data, out) {
        every done in 0.._at { flag_at(data, done) == flags[done] }
      }
    }

    wire.put_bits(edit out, Int(flag), 1)
  }

  wire.finish(out)
}

pub fn decode_flags(bytes: [u8], count: Size) -> List<Bool> {
  claim result.size == count and every at, flag in result { flag == flag_at(bytes, at) }

  List.filled_by(count, at => (bytes[at / 8] >> (at % 8)) & 1 == 1)
}
