// Which pages are in use, and where the first run of enough free ones is.
//
// Between sweeps, a run of free pages only ever loses pages from its front. So the runs are listed
// once for each sweep, and a tree of their lengths leads straight past those that are too short.
import bitset { BitSet }

pub type Space {
  pub readonly in_use: BitSet,
  run_ends: List<Size>,  // The page after each run of free pages, in ascending order.

  // A binary tree, whose root is at 1, and in which node n has the children 2n and 2n + 1. Its
  // leaves are the runs' lengths and then zeros, and each other node is the larger of its children.
  longest: List<Size>,
}

// All the other pages below `limit` are free.
pub fn Space.new(take in_use: BitSet, limit: Size) -> Space {
  claim identical(result.in_use, in_use)

  var run_ends = List<Size>(), lengths = List<Size>(), start = 0
  while start < limit {
    end = in_use.first_from(start) else limit
    if end > start {
      run_ends.push(end)
      lengths.push(end - start)
    }

    start = end + 1
  }

  Space { in_use, run_ends, longest: tree_of(lengths) }
}

fn tree_of(lengths: [Size]) -> List<Size> {
  var leaves = 1
  while leaves < lengths.size { leaves *= 2 }
  var tree: List<Size> = List.filled(2 * leaves, 0)
  tree[leaves..leaves + lengths.size].copy_from(lengths)
  for node in reverse 1..leaves { tree[node] = max(tree[2 * node], tree[2 * node + 1]) }
  tree
}

// Puts the first `count` free pages in a row to use, and returns the first of them.
pub fn Space.take_run(edit self, count: Size) -> Size? {
  require count >= 1

  leaf = try first_leaf_of_at_least(@longest, count)
  first = @run_ends[leaf - @longest.size / 2] - @longest[leaf]
  set_leaf(edit @longest, leaf, @longest[leaf] - count)
  for page in first..first + count { @in_use.add(page) }
  first
}

fn first_leaf_of_at_least(tree: [Size], length: Size) -> Size? {
  if tree[1] < length { return none }
  var node = 1
  while 2 * node < tree.size {
    node = if tree[2 * node] >= length { 2 * node } else { 2 * node + 1 }
  }

  node
}

fn set_leaf(edit tree: [Size], leaf: Size, length: Size) {
  tree[leaf] = length
  var node = leaf / 2
  while node >= 1 {
    tree[node] = max(tree[2 * node], tree[2 * node + 1])
    node /= 2
  }
}
