// Which pages are in use, and where the first run of enough free ones is.
//
// Between sweeps, a run of free pages only ever loses pages from its front. So the runs are listed
// once for each sweep, and a tree of their lengths leads straight past those that are too short.
part proofs/space

import bitset { BitSet }

pub type Space {
  pub readonly in_use: BitSet,
  pub readonly limit: Size,  // How many pages there can be.
  run_ends: List<Size>,      // The page after each run of free pages, in ascending order.

  // A binary tree, whose root is at 1, and in which node n has the children 2n and 2n + 1. Its
  // leaves are the runs' lengths and then zeros, and each other node is the larger of its children.
  longest: List<Size>,
}
  claim are_below(@in_use, @limit)
  claim is_tree(@longest), @run_ends.size <= @longest.size / 2
  claim every leaf in @longest.size / 2 + @run_ends.size..@longest.size { @longest[leaf] == 0 }
  claim are_the_runs(@in_use, @limit, @run_ends, @longest[@longest.size / 2..], @limit)

spec fn are_below(pages: BitSet, limit: Int) -> Bool {
  every page: Size {
    if pages.has(page) { page < limit }
  }
}

pub spec fn Space.has_room_at(self, first: Int, count: Int) -> Bool {
  0 <= first
    and first + count <= @limit
    and every page in first..first + count { not @in_use.has(page) }
}

// All the other pages below `limit` are free.
pub fn Space.new(take in_use: BitSet, limit: Size) -> Space {
  proved require are_below(in_use, limit)
  claim identical(result.in_use, in_use), result.limit == limit

  var run_ends = List<Size>(), lengths = List<Size>(), start = 0
  while start < limit {
    invariant lengths.size == run_ends.size, start >= 0
    invariant are_the_runs(in_use, limit, run_ends, lengths, start)
    invariant every earlier in run_ends { earlier < start }

    end = in_use.first_from(start) else limit
    if end > start {
      run_ends.push(end)
      lengths.push(end - start)
    }

    start = end + 1
  }

  Space { in_use, limit, run_ends, longest: tree_of(lengths) }
}

fn tree_of(lengths: [Size]) -> List<Size> {
  claim is_tree(result), lengths.size <= result.size / 2
  claim every at in 0..result.size / 2 { result[result.size / 2 + at] == (lengths.get(at) else 0) }

  var leaves = 1
  while leaves < lengths.size { leaves *= 2 }
  var tree: List<Size> = List.filled(2 * leaves, 0)
  tree[leaves..leaves + lengths.size].copy_from(lengths)
  for node in reverse 1..leaves { tree[node] = max(tree[2 * node], tree[2 * node + 1]) }
  tree
}

// Puts the first `count` free pages in a row to use, and returns the first of them.
pub fn Space.take_run(edit self, count: Size) -> Size? {
  require count >= 1
  claim @limit == old @limit
  claim if result is some(first) {
    (old self).has_room_at(first, count) and every page: Size {
      @in_use.has(page) == ((old @in_use).has(page) or first <= page < first + count)
    }
  } else {
    identical(self, old self)
  }

  // No lower place would do, and it's refused only if there's none.
  claim every other: Size {
    if (old self).has_room_at(other, count) { result is some(first) and first <= other }
  }

  leaf = try first_leaf_of_at_least(@longest, count)
  first = @run_ends[leaf - @longest.size / 2] - @longest[leaf]
  set_leaf(edit @longest, leaf, @longest[leaf] - count)
  for page in first..first + count { @in_use.add(page) }
  first
}

fn first_leaf_of_at_least(tree: [Size], length: Size) -> Size? {
  proved require is_tree(tree)
  claim if result is some(leaf) { tree.size / 2 <= leaf < tree.size and tree[leaf] >= length }
  claim every leaf in tree.size / 2..(result else tree.size) { tree[leaf] < length }

  prove every leaf in 1..tree.size { tree[leaf] <= tree[1] }
  if tree[1] < length { return none }
  var node = 1
  spec var level = 1
  while 2 * node < tree.size {
    invariant 1 <= level <= node < 2 * level <= tree.size,
      is_whole_level(level),
      tree[node] >= length

    // The nodes to its left, on its level, lead only to runs that are too short.
    invariant every other in level..node { tree[other] < length }

    proof levels_double(level, tree.size / 2)
    spec level *= 2
    node = if tree[2 * node] >= length { 2 * node } else { 2 * node + 1 }
  }

  node
}

fn set_leaf(edit tree: [Size], leaf: Size, length: Size) {
  proved require is_tree(tree), tree.size / 2 <= leaf < tree.size
  claim is_tree(tree), tree.size == old tree.size
  claim every other in tree.size / 2..tree.size {
    tree[other] == if other == leaf { length } else { (old tree)[other] }
  }

  tree[leaf] = length
  var node = leaf / 2
  while node >= 1 {
    invariant every other in 1..tree.size / 2 { other == node or is_max(tree, other) }

    tree[node] = max(tree[2 * node], tree[2 * node + 1])
    node /= 2
  }
}
