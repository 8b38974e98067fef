// The Merkle tree over a log's entries.
//
// It has the shape of RFC 9162's tree: each level pairs up the nodes of the one below, and a last
// node with no partner moves up unchanged. Unlike there, a node also commits to the span of time
// below it, so that a log can't hide an entry by filing it out of order.

import sha256 { sha256 }
import ./heads { Head }
import ./terms/model
import ./lemmas/tree_lemmas { is_past_level }

pub data Entry { time: Moment, payload: List<u8> }

// Stands for all the entries below one point of the tree.
pub data Node { earliest: Moment, latest: Moment, hash: [u8; 32] }

// These keep an entry's bytes from being passed off as a pair of nodes, or the reverse.
const leaf_tag: u8 = 0
const pair_tag: u8 = 1

fn time_bytes(time: Moment) -> [u8; 8] {
  claim result == model.time_bytes(time)

  u64.wrap(time.micros()).be_bytes()
}

pub fn node_bytes(node: Node) -> List<u8> {
  claim result == model.node_bytes(node)

  concat([time_bytes(node.earliest), time_bytes(node.latest), node.hash])
}

pub fn leaf(entry: Entry) -> Node {
  claim result == model.leaf(entry)

  hash = sha256(concat([[leaf_tag], time_bytes(entry.time), entry.payload]))
  Node { earliest: entry.time, latest: entry.time, hash }
}

pub fn join(left: Node, right: Node) -> Node {
  claim result == model.join(left, right)

  Node {
    earliest: min(left.earliest, right.earliest),
    latest: max(left.latest, right.latest),
    hash: sha256(concat([[pair_tag], node_bytes(left), node_bytes(right)])),
  }
}

// Keeps every node, so the root and the paths at the newest size need no hashing. Those at an
// earlier size take at most one hash for each level. The first level has the leaves, and the last
// has the root, if there is one.
pub type Tree { levels: List<List<Node>> }
  claim model.is_tree(@levels)

pub spec fn Tree.leaves(self) -> [Node] { @levels[0] }

pub fn Tree.new() -> Tree {
  claim result.leaves().size == 0

  Tree { levels: [[]] }
}

pub fn Tree.root(self) -> Node? {
  claim (result is none) == (@leaves().size == 0)
  claim result == model.root_of(@leaves())

  proof tree_lemmas.top_is_root(@levels, 0)
  try @levels[@levels.size - 1].first()
}

// At an earlier size, each level was the start of what it is now, except that its last node may
// have covered fewer leaves. That node is the level's edge, and it isn't stored, so it has to be
// worked out again. Given the edge at index `last` of this level, this returns the next level's.
fn edge_above(level: [Node], last: Int, edge: Node) -> Node {
  require 0 <= last < level.size

  if last % 2 == 1 { join(level[last - 1], edge) } else { edge }
}

// Returns the root that the tree had at this size, which is the top level's edge.
pub fn Tree.root_at(self, size: Int) -> Node? {
  require 0 <= size <= @levels[0].size
  claim result == model.root_of(@leaves()[..size])

  if size == 0 { return none }
  var last = size - 1
  var edge = @levels[0][last]
  spec var past = @leaves()[..size]
  for height, level in @levels {
    invariant is_past_level(past, @levels, height) and past.size == last + 1 and past[last] == edge
    invariant model.root_of(past) == model.root_of(@leaves()[..size])

    edge = edge_above(level, last, edge)
    last /= 2

    // One level up, the past tree again differs from this one only in its last node.
    proof tree_lemmas.past_level_rises(past, @levels, height)
    spec past = model.level_above(past)
  }

  edge
}

// Adds a leaf, which changes only the last node of each level.
pub fn Tree.push(edit self, node: Node) {
  claim @leaves() == (old self).leaves() + [node]

  spec before = @levels
  @levels[0].push(node)
  var height = 0
  while @levels[height].size > 1 {
    invariant 0 <= height < @levels.size and @levels.size == max(before.size, height + 1)
    invariant every h in 1..height + 1 { model.pairs_up(@levels[h - 1], @levels[h]) }
    invariant every h in height + 1..@levels.size { @levels[h] == before[h] }
    invariant if height < before.size {
      differs_only_in_last(before[height], @levels[height])
    } else {
      @levels[height].size == 1
    }

    decreases @levels[height].size

    last = (@levels[height].size - 1) / 2
    updated = parent(@levels[height], last)
    height += 1
    if height == @levels.size { @levels.push([]) }
    @levels[height].truncate(last)
    @levels[height].push(updated)
  }
}

// The level's last node was replaced, or one was added.
spec fn differs_only_in_last(before: [Node], after: [Node]) -> Bool {
  max(before.size, 1) <= after.size <= before.size + 1
    and every i in 0..after.size - 1 { after[i] == before[i] }
}

// Returns the node at this index of the next level up.
fn parent(level: [Node], index: Int) -> Node {
  require 0 <= index < (level.size + 1) / 2
  claim result == model.parent(level, index)

  left = level[2 * index]
  if level.get(2 * index + 1) is some(right) { join(left, right) } else { left }
}

// Returns the siblings on the way up from the leaf at this index, lowest first.
pub fn Tree.path(self, index: Int) -> List<Node> {
  require 0 <= index < @levels[0].size
  claim result == model.path_of(@leaves(), index)

  var path = List<Node>(), at = index
  for height, level in @levels {
    invariant if height < @levels.size {
      0 <= at < @levels[height].size
        and path + model.path_of(@levels[height], at) == model.path_of(@leaves(), index)
    } else {
      path == model.path_of(@leaves(), index)
    }

    proof {
      if height + 1 < @levels.size { tree_lemmas.next_level_is_above(@levels, height) }
    }

    if level.get(sibling_index(at)) is some(sibling) { path.push(sibling) }
    at /= 2
  }

  path
}

// Returns the path that this leaf had when the tree had this size. A sibling may be a level's edge,
// so this works those out on its way up, as `root_at` does.
pub fn Tree.path_at(self, index: Int, size: Int) -> List<Node> {
  require 0 <= index < size <= @levels[0].size
  claim result == model.path_of(@leaves()[..size], index)
  claim model.climb(@leaves()[index], index, size, result) == model.root_of(@leaves()[..size])
  claim if model.is_sorted(@leaves()) {
    model.is_divided_at(@leaves()[index].earliest, index, size, result)
  }

  proof {
    tree_lemmas.path_reaches_root(@leaves()[..size], index)
    if model.is_sorted(@leaves()) {
      tree_lemmas.path_is_in_order(@leaves()[..size], index, @leaves()[index].earliest)
    }
  }

  if size == @levels[0].size { return @path(index) }  // This needs no hashing.

  var path = List<Node>(), at = index, last = size - 1
  var edge = @levels[0][last]
  spec var past = @leaves()[..size]
  for height, level in @levels {
    invariant is_past_level(past, @levels, height) and past.size == last + 1 and past[last] == edge
    invariant path + model.path_of(past, at) == model.path_of(@leaves()[..size], index)

    if has_sibling(at, last + 1) {
      sibling = sibling_index(at)
      path.push(if sibling == last { edge } else { level[sibling] })
    }

    edge = edge_above(level, last, edge)
    at /= 2
    last /= 2
    spec past = model.level_above(past)
  }

  path
}

// Returns the nodes of a growth proof between these sizes. growth.stet says what they are.
pub fn Tree.link(self, from: Int, to: Int) -> List<Node> {
  spec old_root = model.root_of(@leaves()[..from])

  require 0 <= from <= to <= @levels[0].size
  claim if from == 0 or from == to {
    result.size == 0
  } else {
    model.links(result, from, old_root, to, model.root_of(@leaves()[..to]))
  }

  claim if model.is_sorted(@leaves()) and old_root is some(root) and from < to {
    model.is_followed_from(root.latest, from - 1, to, result[1..])
  }

  if from == 0 or from == to { return [] }
  proof {
    tree_lemmas.left_siblings_are_old_path(@leaves()[..from], @leaves()[..to])
    tree_lemmas.path_reaches_root(@leaves()[..from], from - 1)
    if model.is_sorted(@leaves()) and old_root is some(root) {
      tree_lemmas.root_ends_with_last(@leaves()[..from])
      tree_lemmas.path_is_followed(@leaves()[..to], from - 1, root.latest)
    }
  }

  [@levels[0][from - 1]] + @path_at(from - 1, to)
}

fn sibling_index(index: Int) -> Int {
  if index % 2 == 0 { index + 1 } else { index - 1 }
}

// In a level of `width` nodes, only the last can lack a sibling, and it then moves up unchanged.
pub fn has_sibling(index: Int, width: Int) -> Bool {
  require 0 <= index < width

  sibling_index(index) < width
}

// An entry, its position in the log, and the path that shows it to be there.
pub data Inclusion { index: Size, entry: Entry, path: List<Node> }

// An entry that's in a tree is out of order if one to its left is later, or one to its right is
// earlier.
pub type Placement = in_order | out_of_order | not_included

// Follows the path up to the head's root. The index and the head's size decide which side each
// sibling is on, and how many there are, so the path has no say in either.
pub fn placement(inclusion: Inclusion, head: Head) -> Placement {
  spec item = model.located(inclusion)

  claim (result is not :not_included) == model.is_under(item, head)
  claim if result is not :not_included { (result is :in_order) == model.is_in_order(item, head) }

  if inclusion.index >= head.size { return :not_included }

  time = inclusion.entry.time
  var node = leaf(inclusion.entry)
  var at: Int = inclusion.index
  var width: Int = head.size
  var used = 0
  var is_in_order = true
  while width > 1 {
    invariant model.climb(node, at, width, inclusion.path[used..])
      == model.climb(model.leaf(inclusion.entry), inclusion.index, head.size, inclusion.path)
    invariant model.is_in_order(item, head)
      == (is_in_order and model.is_divided_at(time, at, width, inclusion.path[used..]))
    decreases width

    if has_sibling(at, width) {
      sibling = inclusion.path.get(used) else return :not_included
      used += 1
      if at % 2 == 0 {
        if sibling.earliest < time { is_in_order = false }
        node = join(node, sibling)
      } else {
        if sibling.latest > time { is_in_order = false }
        node = join(sibling, node)
      }
    }

    at /= 2
    width = (width + 1) / 2
  }

  if used < inclusion.path.size or head.root != node { return :not_included }
  if is_in_order { :in_order } else { :out_of_order }
}
