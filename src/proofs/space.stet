// Why the tree leads to the lowest place that has room.
part of space

// Whether these are all the runs of free pages below `done`, in order. A run may be empty.
spec fn are_the_runs(in_use: BitSet, limit: Int, ends: [Size], lengths: [Size], done: Int) -> Bool {
  ends.size <= lengths.size
    and (every at, end in ends {
      lengths[at] <= end <= limit
        and (end == limit or in_use.has(end))
        and (every earlier in 0..at { ends[earlier] < end - lengths[at] })
        and every page in end - lengths[at]..end { not in_use.has(page) }
    })
    and every page in 0..min(done, limit) {
      in_use.has(page) or any at in 0..ends.size { ends[at] - lengths[at] <= page < ends[at] }
    }
}

// Whether a level of the tree can begin at this node, which is so for each power of two.
spec fn is_whole_level(node: Int) -> Bool {
  decreases node

  node == 1 or (node > 1 and node % 2 == 0 and is_whole_level(node / 2))
}

proof fn levels_double(a: Int, b: Int) {
  require is_whole_level(a), is_whole_level(b)
  decreases a
  claim a == b or 2 * a <= b or 2 * b <= a

  if a > 1 and b > 1 { levels_double(a / 2, b / 2) }
}

spec fn is_max(tree: [Size], node: Int) -> Bool {
  1 <= node and 2 * node + 1 < tree.size and tree[node] == max(tree[2 * node], tree[2 * node + 1])
}

spec fn is_tree(tree: [Size]) -> Bool {
  tree.size >= 2
    and tree.size % 2 == 0
    and is_whole_level(tree.size / 2)
    and every node in 1..tree.size / 2 { is_max(tree, node) }
}
