// The terms that the claims use for the tree. None of this is compiled, and it calls none of the
// package's code.

import sha256 { sha256_of }
import ./tree { Entry, Inclusion, Node }

// A stamp is hashed as its microseconds since 1970, in two's complement.
pub spec fn time_bytes(time: Moment) -> [u8] {
  micros = time.micros()
  big_endian_bytes(if micros < 0 { micros + (1 << 64) } else { micros }, 8)
}

pub spec fn node_bytes(node: Node) -> [u8] {
  time_bytes(node.earliest) + time_bytes(node.latest) + node.hash
}

pub spec fn leaf_input(entry: Entry) -> [u8] { [0] + time_bytes(entry.time) + entry.payload }

pub spec fn pair_input(left: Node, right: Node) -> [u8] {
  [1] + node_bytes(left) + node_bytes(right)
}

// SHA-256, as an array.
pub spec fn digest(input: [u8]) -> [u8; 32] {
  opaque

  claim result == sha256_of(input)

  var hash = [u8(0); 32]
  for i in 0..32 { hash[i] = sha256_of(input)[i] }
  hash
}

pub spec fn leaf(entry: Entry) -> Node {
  Node { earliest: entry.time, latest: entry.time, hash: digest(leaf_input(entry)) }
}

pub spec fn join(left: Node, right: Node) -> Node {
  Node {
    earliest: min(left.earliest, right.earliest),
    latest: max(left.latest, right.latest),
    hash: digest(pair_input(left, right)),
  }
}

// The root that a path leads to from the node at `index` in a level of `width` nodes, or none if
// the path has the wrong length.
pub spec fn climb(node: Node, index: Int, width: Int, path: [Node]) -> Node? {
  decreases width

  if width <= 1 {
    return if path.size == 0 { node } else { none }
  }

  if index % 2 == 0 and index + 1 == width { return climb(node, index / 2, (width + 1) / 2, path) }
  if path.size == 0 { return none }
  above = if index % 2 == 0 { join(node, path[0]) } else { join(path[0], node) }
  climb(above, index / 2, (width + 1) / 2, path[1..])
}

// Along that path, no sibling on the left is later than `time`, and none on the right is earlier.
pub spec fn is_divided_at(time: Moment, index: Int, width: Int, path: [Node]) -> Bool {
  decreases width

  if width <= 1 or path.size == 0 { return true }
  if index % 2 == 0 and index + 1 == width {
    return is_divided_at(time, index / 2, (width + 1) / 2, path)
  }

  (if index % 2 == 0 { time <= path[0].earliest } else { path[0].latest <= time })
    and is_divided_at(time, index / 2, (width + 1) / 2, path[1..])
}

// The entry is at that index of the tree that has this size and root.
pub spec fn is_included(inclusion: Inclusion, size: Int, root: Node?) -> Bool {
  inclusion.index < size
    and root is not none
    and climb(leaf(inclusion.entry), inclusion.index, size, inclusion.path) == root
}

pub spec fn is_in_order(inclusion: Inclusion, size: Int) -> Bool {
  is_divided_at(inclusion.entry.time, inclusion.index, size, inclusion.path)
}
