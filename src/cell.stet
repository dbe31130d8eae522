// How objects are stored in a page.
//
// A page holds cells, one after another, and then zeros. A cell is a header word, then its links,
// and then its data. An object that fits in a page is one cell. A larger one is a cell on each of
// several pages in a row, so that any machine can scan a page without looking at another.
import ./layout { Address, Layout }
import ./view { View }

pub data Header {
  words: Size,  // The size of the whole cell, with its header.
  links: Size,
  continues: Bool,  // The object goes on at the start of the next page.
}

// The fields are as narrow as the page size allows, since a small word is cheap to send.
pub fn Header.pack(self, layout: Layout) -> u64 {
  require @links < @words <= layout.page_words()
  claim (result % 2 == 1) == @continues

  u64((((@words << layout.page_shift) + @links) << 1) + Int(@continues))
}

pub fn unpack(layout: Layout, word: u64) -> Header {
  claim result.links == Int(word) / 2 % layout.page_words(), result.continues == (word % 2 == 1)

  sizes = Int(word >> 1)
  Header {
    words: sizes >> layout.page_shift,
    links: sizes & (layout.page_words() - 1),
    continues: word & 1 == 1,
  }
}

// A zero word is an empty slot, so a link is stored as one more than its target.
pub fn link_to(target: Address?) -> u64 {
  if target is some(address) { u64(address + 1) } else { 0 }
}

pub fn target_of(link: u64) -> Address? {
  if link == 0 { none } else { Int(link - 1) }
}

pub spec fn is_target(layout: Layout, address: Address, words: View, to: Int) -> Bool {
  page_words = layout.page_words()
  header = Int(words.word_or_zero(0))
  (header % 2 == 1 and to == (address / page_words + 1) * page_words)
    or any at in 1..1 + header / 2 % page_words { words.word_or_zero(at) == to + 1 }
}

// Adds each address that the cell keeps alive to `found`. `words` begins with its header.
pub inline fn push_targets(layout: Layout, address: Address, words: View, edit found: List<u32>) {
  claim Int(words.word_or_zero(0)) / 2 % layout.page_words() < words.size()
  claim every to: u32 {
    found.has(to) == ((old found).has(to) or is_target(layout, address, words, to))
  }

  header = unpack(layout, words.word(0))
  if header.continues {
    found.push(u32(layout.page_start(layout.page_of(address) + 1)))
  }

  spec before = found
  for at in 1..1 + header.links {
    invariant every to: u32 {
      found.has(to)
        == (before.has(to) or any earlier in 1..at { words.word_or_zero(earlier) == to + 1 })
    }

    link = words.word(at)
    if link != 0 { found.push(u32(link - 1)) }
  }
}

// Returns where each of a page's cells starts, within the page.
pub fn starts(layout: Layout, page: View) -> List<Size> {
  var found = List<Size>(), at = 0
  while at < page.size() and page.word(at) != 0 {
    found.push(at)
    at += unpack(layout, page.word(at)).words
  }

  found
}
