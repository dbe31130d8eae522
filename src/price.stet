// What a page's changes would take in a briefing, for the estimate of sending the page back.
//
// It's a running total, so that no pause has to go over the changes for it. Each change pays for
// its word, and for its position. That's coded as the gap since the change before, and the page's
// first change counts as having none.
import ./flags { Flags }
import ./layout { Layout }
import ./wire

pub type Price {
  pub readonly bits: u32 = 0,
  pub readonly end: u32 = 0,  // Where in the page the last change ends.
}

pub fn Price.new() -> Price { Price {} }

pub inline fn Price.add_words(edit self, words: [u64]) {
  @bits = u32(@bits + words.sum(word => wire.word_bits(word)))
}

pub fn Price.remove_word(edit self, word: u64) { @bits = u32(@bits - wire.word_bits(word)) }

// Adds the positions of `count` changes in a row, from the offset `first` in the cache. `changed`
// has the page's other changes, and none of these yet.
pub inline fn Price.add_positions(
  edit self,
  layout: Layout,
  changed: Flags,
  first: Size,
  count: Size,
) {
  page_start = first - layout.within_page(first)
  (last, others_end) = (first + count - 1, page_start + @end)
  var added = (count - 1) * wire.gap_bits(0)
  if first >= others_end {
    added += position_bits(if @end > 0 { others_end - 1 } else { none }, first)
    @end = u32(last + 1 - page_start)
  } else {
    // They split the gap between two other changes, or come before the first.
    before = changed.last_in(page_start, first)
    after = changed.first_in(first, others_end) else panic("the last change comes later")
    added += position_bits(before, first)
      + position_bits(last, after)
      - position_bits(before, after)
  }

  @bits = u32(@bits + added)
}

fn position_bits(previous: Size?, offset: Size) -> Int {
  wire.gap_bits(if previous is some(earlier) { u32(offset - earlier - 1) } else { 0 })
}
