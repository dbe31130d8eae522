test "a header reads back as it was written" (layout: Layout, a: u32, b: u32, continues: Bool) {
  words = 1 + Int(a) % layout.page_words()
  header = Header { words, links: Int(b) % words, continues }
  expect unpack(layout, header.pack(layout)) == header
}

test "a cell that fills the largest page" {
  layout = Layout { servers: 1, page_shift: 18, stripe_shift: 18 }
  header = Header { words: 1 << 18, links: (1 << 18) - 1, continues: true }
  expect unpack(layout, header.pack(layout)) == header
}
