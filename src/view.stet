// What one machine has of a page, from some word to the page's end.
//
// The main computer's copy of a page is its server's but for the words that it has changed, so the
// simulator stores only those. A view lays them over the server's words. A server's view has none.

pub data View {
  at_home: [u64],
  changed: [u8] = [],  // This is 1 where `changes` has the word.
  changes: [u64] = [],
} where changed.size == changes.size

pub fn View.size(self) -> Size { @at_home.size }

pub spec fn View.word_or_zero(self, at: Int) -> u64 {
  (if @changed.get(at) == 1 { @changes.get(at) } else { @at_home.get(at) }) else 0
}

pub inline fn View.word(self, at: Size) -> u64 {
  require at < @at_home.size
  claim result == @word_or_zero(at)

  if @changed.get(at) == 1 { @changes[at] } else { @at_home[at] }
}
