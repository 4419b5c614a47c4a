// What the proofs know of the trie in which names are kept.

part of names

// The node that `key` leads to from the root.
spec fn walk(children: Edges, key: [Char]) -> Size? { walk_from(children, 0, key) }

spec fn walk_from(children: Edges, start: Size, key: [Char]) -> Size? {
  last = key.last() else return start
  node = try walk_from(children, start, key[..key.size - 1])
  children.get((node, last))
}

// No edge leads to the root or to a number that's still unused, and no two lead to one node.
spec fn is_tree(children: Edges) -> Bool {
  every edge, child in children {
    0 < child <= children.size
      and every other, other_child in children { other == edge or other_child != child }
  }
}

spec fn grew(before: Edges, after: Edges) -> Bool {
  every edge, child in before { after.get(edge) == child }
}

proof fn paths_stay(before: Edges, after: Edges, key: [Char]) {
  require grew(before, after)
  claim if walk(before, key) is some(node) { walk(after, key) == node }

  if key.size > 0 { paths_stay(before, after, key[..key.size - 1]) }
}

proof fn one_path_to_a_node(children: Edges, a: [Char], b: [Char]) {
  require is_tree(children)
  claim if walk(children, a) is some(node) and walk(children, b) == node { a == b }

  if a.size > 0 and b.size > 0 {
    one_path_to_a_node(children, a[..a.size - 1], b[..b.size - 1])
  }
}

proof fn walks_on(children: Edges, a: [Char], b: [Char]) {
  claim walk(children, a + b)
    == if walk(children, a) is some(node) { walk_from(children, node, b) } else { none }

  if b.size > 0 { walks_on(children, a, b[..b.size - 1]) }
}

// Once some tokens lead out of the trie, no more of them lead back.
proof fn dead_end(children: Edges, keys: [List<Char>], first: Int, lost: Int) {
  require 0 <= first < lost, walk(children, joined(keys, first, lost)) is none
  claim every end in lost..=keys.size { walk(children, joined(keys, first, end)) is none }
  decreases keys.size - lost

  if lost < keys.size {
    walks_on(children, joined(keys, first, lost), keys[lost])
    dead_end(children, keys, first, lost + 1)
  }
}

// Each token's key is found in a run that has the token.
pub proof fn part_of_joined(keys: [List<Char>], first: Int, at: Int, end: Int) {
  require 0 <= first <= at < end <= keys.size
  claim (joined(keys, first, at) + keys[at]).is_prefix_of(joined(keys, first, end))

  if at + 1 < end { part_of_joined(keys, first, at, end - 1) }
}

pub proof fn same_place_same_name(
  names: Names,
  keys: [List<Char>],
  first: Int,
  a: [Char],
  a_end: Int,
  b: [Char],
  b_end: Int,
) {
  require names.has(a), appears(a, keys, first, a_end)
  require names.has(b), appears(b, keys, first, b_end), a.size == b.size
  claim a == b

  if a_end <= b_end {
    part_of_joined(keys, first, a_end - 1, b_end)
  } else {
    part_of_joined(keys, first, b_end - 1, a_end)
  }
}
