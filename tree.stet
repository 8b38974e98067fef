// The Merkle tree over a log's entries.
//
// It has the shape of RFC 9162's tree: each level pairs up the nodes of the one below, and a last
// node with no partner moves up unchanged. Unlike there, a node also commits to the span of time
// below it, so that a log can't hide an entry by filing it out of order.

import sha256 { sha256 }

pub data Entry { time: Moment, payload: List<u8> }

// Stands for all the entries below one point of the tree.
pub data Node { earliest: Moment, latest: Moment, hash: [u8; 32] }

// These keep an entry's bytes from being passed off as a pair of nodes, or the reverse.
const leaf_tag: u8 = 0
const pair_tag: u8 = 1

fn time_bytes(time: Moment) -> [u8; 8] { u64.wrap(time.micros()).be_bytes() }

pub fn node_bytes(node: Node) -> List<u8> {
  concat([time_bytes(node.earliest), time_bytes(node.latest), node.hash])
}

pub fn leaf(entry: Entry) -> Node {
  hash = sha256(concat([[leaf_tag], time_bytes(entry.time), entry.payload]))
  Node { earliest: entry.time, latest: entry.time, hash }
}

pub fn join(left: Node, right: Node) -> Node {
  Node {
    earliest: min(left.earliest, right.earliest),
    latest: max(left.latest, right.latest),
    hash: sha256(concat([[pair_tag], node_bytes(left), node_bytes(right)])),
  }
}

// Keeps every node, so that reading the root or a path needs no hashing. The first level has the
// leaves, and the last has the root, if there is one.
pub type Tree { levels: List<List<Node>> }

pub fn Tree.new() -> Tree { Tree { levels: [[]] } }

pub fn Tree.root(self) -> Node? { try @levels[@levels.size - 1].first() }

// Adds a leaf, which changes only the last node of each level.
pub fn Tree.push(edit self, node: Node) {
  @levels[0].push(node)
  var height = 0
  while @levels[height].size > 1 {
    last = (@levels[height].size - 1) / 2
    updated = parent(@levels[height], last)
    height += 1
    if height == @levels.size { @levels.push([]) }
    @levels[height].truncate(last)
    @levels[height].push(updated)
  }
}

// Returns the node at this index of the next level up.
fn parent(level: [Node], index: Int) -> Node {
  left = level[2 * index]
  if level.get(2 * index + 1) is some(right) { join(left, right) } else { left }
}
