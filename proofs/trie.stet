// What the proofs know of the trie in which names are kept.

part of names

// The node that `key` leads to from the root.
spec fn walk(children: Edges, key: [Char]) -> Size? {
  last = key.last() else return 0
  node = try walk(children, key[..key.size - 1])
  children.get((node, last))
}

// No edge leads to the root or to a number that's still unused, and no two lead to one node.
spec fn is_tree(children: Edges) -> Bool {
  every edge, child in children {
    0 < child <= children.size
      and every other, other_child in children { other == edge or other_child != child }
  }
}

spec fn grew(before: Edges, after: Edges) -> Bool {
  every edge, child in before { after.get(edge) == child }
}

proof fn paths_stay(before: Edges, after: Edges, key: [Char]) {
  require grew(before, after)
  claim if walk(before, key) is some(node) { walk(after, key) == node }

  if key.size > 0 { paths_stay(before, after, key[..key.size - 1]) }
}

proof fn one_path_to_a_node(children: Edges, a: [Char], b: [Char]) {
  require is_tree(children)
  claim if walk(children, a) is some(node) and walk(children, b) == node { a == b }

  if a.size > 0 and b.size > 0 {
    one_path_to_a_node(children, a[..a.size - 1], b[..b.size - 1])
  }
}
