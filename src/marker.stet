// The marking loop, which the servers and the main computer all run on their own memory.
import bitset { BitSet }
import ./cell
import ./layout { Address, Layout }

pub type Marker {
  layout: Layout,
  pub readonly marks: BitSet = BitSet.new(),  // The offsets of the cells that were reached.
  to_visit: List<u32> = [],

  // The addresses that were passed on, as a bit for each, in blocks of 64. A plain bitmap would
  // cost every machine memory in proportion to the whole heap.
  passed_on: Map<u32, u64> = Map(),
}

pub fn Marker.new(layout: Layout) -> Marker { Marker { layout } }

pub fn Marker.add(edit self, address: Address) { @to_visit.push(u32(address)) }

// Marks all that can be reached without leaving this machine, and returns the links that lead off
// it, apart from any that it has returned before. `locate` gives an address's offset in `words`, or
// none if this machine mustn't scan it.
pub inline fn Marker.trace(edit self, words: [u64], locate: fn(Address) -> Size?) -> List<u32> {
  var leaving = List<u32>()
  while @to_visit.pop() is some(address) {
    if locate(address) is some(offset) {
      if @marks.add(offset) { @scan(address, words, offset) }
    } else if @pass_on(address) {
      leaving.push(address)
    }
  }

  leaving
}

// This is the only place where marking reads memory, and it reads just the offset's page.
pub fn Marker.scan(edit self, address: Address, words: [u64], offset: Size) {
  layout = @layout
  page_end = layout.page_start(layout.page_of(offset) + 1)
  cell.each_target(layout, address, words[offset..page_end], target => @add(target))
}

// Returns false if the address has been passed on already.
fn Marker.pass_on(edit self, address: u32) -> Bool {
  bit = u64(1) << (address & 63)
  edit block = @passed_on.get_or_insert(address >> 6, 0)
  is_new = block & bit == 0
  block |= bit
  is_new
}
