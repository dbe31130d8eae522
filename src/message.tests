test "a message reads back as it was written" (
  links: Set<u32>,
  stale_pages: Set<u32>,
  changes: Map<u32, u64>,
  has_briefing: Bool,
) {
  offsets = changes.keys().sorted()
  briefing = Briefing {
    stale_pages: stale_pages.keys().sorted(),
    offsets,
    words: offsets.map(offset => changes[offset]),
  }

  message = Message {
    briefing: if has_briefing { briefing } else { none },
    links: links.keys().sorted(),
  }

  expect decode(message.encode()) == message
}

test "the first and last addresses" {
  message = Message { links: each([0, 0xffff_ffff], [0xffff_fffe, 0xffff_ffff]) }
  expect decode(message.encode()) == message
}

test "an empty batch takes one byte" { expect Message {}.encode().size == 1 }

test "a sweep's messages read back as they were written" (flags: List<Bool>) {
  expect decode_sweep(encode_sweep(flags), flags.size) == flags
  expect decode_flags(encode_flags(flags), flags.size) == flags
}
