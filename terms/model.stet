// The terms that the claims use for the tree. None of this is compiled, and it calls none of the
// package's code.

import sha256 { sha256_of }
import ../heads { Head }
import ../tree { Entry, Inclusion, Node }

// A stamp is hashed as its microseconds since 1970, in two's complement.
pub spec fn time_bytes(time: Moment) -> [u8] {
  micros = time.micros()
  big_endian_bytes(if micros < 0 { micros + (1 << 64) } else { micros }, 8)
}

pub spec fn node_bytes(node: Node) -> [u8] {
  time_bytes(node.earliest) + time_bytes(node.latest) + node.hash
}

pub spec fn leaf_input(entry: Entry) -> [u8] { [0] + time_bytes(entry.time) + entry.payload }

pub spec fn pair_input(left: Node, right: Node) -> [u8] {
  [1] + node_bytes(left) + node_bytes(right)
}

// What the log signs.
pub spec fn head_bytes(size: Size, root: Node?) -> [u8] {
  start = "absence tree head v1\n".bytes + big_endian_bytes(size, 8)
  if root is some(node) { start + node_bytes(node) } else { start }
}

// SHA-256, as an array.
pub spec fn digest(input: [u8]) -> [u8; 32] {
  opaque

  claim result == sha256_of(input)

  var hash = [u8(0); 32]
  for i in 0..32 { hash[i] = sha256_of(input)[i] }
  hash
}

pub spec fn leaf(entry: Entry) -> Node {
  Node { earliest: entry.time, latest: entry.time, hash: digest(leaf_input(entry)) }
}

pub spec fn join(left: Node, right: Node) -> Node {
  Node {
    earliest: min(left.earliest, right.earliest),
    latest: max(left.latest, right.latest),
    hash: digest(pair_input(left, right)),
  }
}

// The root that a path leads to from the node at `index` in a level of `width` nodes, or none if
// the path has the wrong length.
pub spec fn climb(node: Node, index: Int, width: Int, path: [Node]) -> Node? {
  decreases width

  if width <= 1 {
    return if path.size == 0 { node } else { none }
  }

  if index % 2 == 0 and index + 1 == width { return climb(node, index / 2, (width + 1) / 2, path) }
  if path.size == 0 { return none }
  above = if index % 2 == 0 { join(node, path[0]) } else { join(path[0], node) }
  climb(above, index / 2, (width + 1) / 2, path[1..])
}

// Where a climb is after one level.
pub spec data Step { node: Node, path: List<Node> }

pub spec fn step(node: Node, index: Int, width: Int, path: [Node]) -> Step {
  if (index % 2 == 0 and index + 1 == width) or path.size == 0 { return Step { node, path } }

  (left, right) = if index % 2 == 0 { (node, path[0]) } else { (path[0], node) }
  Step { node: join(left, right), path: path[1..] }
}

// Along that path, no sibling on the left is later than `time`, and none on the right is earlier.
pub spec fn is_divided_at(time: Moment, index: Int, width: Int, path: [Node]) -> Bool {
  decreases width

  if width <= 1 or path.size == 0 { return true }
  if index % 2 == 0 and index + 1 == width {
    return is_divided_at(time, index / 2, (width + 1) / 2, path)
  }

  (if index % 2 == 0 { time <= path[0].earliest } else { path[0].latest <= time })
    and is_divided_at(time, index / 2, (width + 1) / 2, path[1..])
}

// Along that path, no sibling on the right is earlier than `time`.
pub spec fn is_followed_from(time: Moment, index: Int, width: Int, path: [Node]) -> Bool {
  decreases width

  if width <= 1 or path.size == 0 { return true }
  if index % 2 == 0 and index + 1 == width {
    return is_followed_from(time, index / 2, (width + 1) / 2, path)
  }

  (index % 2 == 1 or time <= path[0].earliest)
    and is_followed_from(time, index / 2, (width + 1) / 2, path[1..])
}

// That path's siblings on the left. They're the whole path in a tree that ends at `index`.
pub spec fn left_siblings(index: Int, width: Int, path: [Node]) -> [Node] {
  decreases width
  claim if index == 0 { result.size == 0 }

  if width <= 1 or path.size == 0 { return [] }
  if index % 2 == 0 and index + 1 == width {
    return left_siblings(index / 2, (width + 1) / 2, path)
  }

  rest = left_siblings(index / 2, (width + 1) / 2, path[1..])
  if index % 2 == 0 { rest } else { [path[0]] + rest }
}

// The nodes are a leaf and its path, which place it last under the old root, and after the same
// siblings under the new one.
pub spec fn links(nodes: [Node], old_size: Int, old_root: Node?, size: Int, root: Node?) -> Bool {
  last = old_size - 1
  nodes.size > 0
    and climb(nodes[0], last, old_size, left_siblings(last, size, nodes[1..])) == old_root
    and climb(nodes[0], last, size, nodes[1..]) == root
}

// An entry with its index and its path. The claims use this in place of an Inclusion, since the
// proofs work out paths of their own, and only a spec type's lists have no limit on their length.
pub spec data Located { index: Int, entry: Entry, path: List<Node> }

pub spec fn located(inclusion: Inclusion) -> Located {
  Located { index: inclusion.index, entry: inclusion.entry, path: inclusion.path }
}

// The entry's path leads from its index to the head's root.
pub spec fn is_under(item: Located, head: Head) -> Bool {
  0 <= item.index < head.size
    and climb(leaf(item.entry), item.index, head.size, item.path) == head.root
}

// By its path, nothing to the entry's left is later than it, and nothing to its right is earlier.
pub spec fn is_in_order(item: Located, head: Head) -> Bool {
  is_divided_at(item.entry.time, item.index, head.size, item.path)
}

// The node at `index` of the level above this one.
pub spec fn parent(level: [Node], index: Int) -> Node {
  require 0 <= 2 * index < level.size

  if 2 * index + 1 < level.size {
    join(level[2 * index], level[2 * index + 1])
  } else {
    level[2 * index]
  }
}

pub spec fn pairs_up(level: [Node], above: [Node]) -> Bool {
  level.size > 1
    and above.size == (level.size + 1) / 2
    and every i in 0..above.size { above[i] == parent(level, i) }
}

// Each level pairs up the one below it, until just the root is left.
pub spec fn is_tree(levels: [List<Node>]) -> Bool {
  levels.size > 0
    and levels[levels.size - 1].size <= 1
    and every height in 1..levels.size { pairs_up(levels[height - 1], levels[height]) }
}

pub spec fn level_above(level: [Node]) -> [Node] {
  opaque

  claim result.size == (level.size + 1) / 2
  claim every i in 0..result.size { result[i] == parent(level, i) }

  range_list(0, (level.size + 1) / 2).map(i => parent(level, i))
}

// The root of the tree over these nodes.
pub spec fn root_of(level: [Node]) -> Node? {
  decreases level.size
  claim (result is none) == (level.size == 0)

  if level.size == 0 { return none }
  if level.size == 1 { level[0] } else { root_of(level_above(level)) }
}

// The siblings on the way up from the node at this index, in the tree over these nodes.
pub spec fn path_of(level: [Node], index: Int) -> [Node] {
  require 0 <= index
  decreases level.size

  if level.size <= 1 { return [] }
  sibling = if index % 2 == 0 { index + 1 } else { index - 1 }
  rest = path_of(level_above(level), index / 2)
  if sibling < level.size { [level[sibling]] + rest } else { rest }
}

// No node reaches past the start of the next.
pub spec fn is_sorted(level: [Node]) -> Bool {
  (every node in level { node.earliest <= node.latest })
    and every i in 1..level.size { level[i - 1].latest <= level[i].earliest }
}
