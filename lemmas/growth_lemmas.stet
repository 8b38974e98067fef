// Why a growth proof ties two heads together, short of a collision.

import ../growth { GrowthProof, is_linked }
import ../heads { Head }
import ../terms/collisions { climb_inputs, collide, inputs_of, new_inputs, old_inputs }
import ../terms/history { carried, rerouted, traced }
import ../terms/model { Located, climb, is_under, leaf, left_siblings, step }
import ../tree { Node }
import ./binding_lemmas { climbs_agree, climbs_keep_order }

pub proof fn links_agree(a: GrowthProof, b: GrowthProof, from: Head, to: Head) {
  require is_linked(a, from, to), is_linked(b, from, to)
  require not collide(new_inputs(a, from, to), new_inputs(b, from, to))
  claim a == b

  if a.nodes.size > 0 {
    last = from.size - 1
    climbs_agree(a.nodes[0], last, a.nodes[1..], b.nodes[0], last, b.nodes[1..], to.size)
  }
}

pub proof fn root_spans(node: Node, index: Int, width: Int, path: [Node]) {
  decreases width
  claim if climb(node, index, width, path) is some(root) { node.latest <= root.latest }

  if width <= 1 { return }
  next = step(node, index, width, path)
  root_spans(next.node, index / 2, (width + 1) / 2, next.path)
}

pub proof fn entry_is_carried(item: Located, proof: GrowthProof, from: Head, to: Head) {
  require is_linked(proof, from, to), is_under(item, from)
  require not collide(inputs_of(item, from), old_inputs(proof, from, to))
  claim is_under(carried(item, proof, from, to), to)

  if proof.nodes.size == 0 { return }
  (node, last, path) = (proof.nodes[0], from.size - 1, proof.nodes[1..])
  old_path = left_siblings(last, to.size, path)
  old_path_is_all_left(last, to.size, path)
  start = leaf(item.entry)
  if item.index == last {
    climbs_agree(start, last, item.path, node, last, old_path, from.size)
  } else {
    reroute(start, item.index, item.path, last, node, from.size, old_path, node, to.size, path)
  }
}

// An entry of the later head is one of the earlier head's, or is stamped no earlier than any of
// them.
pub proof fn entry_is_traced(item: Located, proof: GrowthProof, from: Head, to: Head) {
  require growth.is_valid(proof, from, to), is_under(item, to)
  require not collide(inputs_of(item, to), new_inputs(proof, from, to))
  claim if item.index < from.size { is_under(traced(item, proof, from, to), from) }
  claim if item.index >= from.size and from.root is some(root) { item.entry.time >= root.latest }

  if proof.nodes.size == 0 { return }
  (node, last, path) = (proof.nodes[0], from.size - 1, proof.nodes[1..])
  old_path = left_siblings(last, to.size, path)
  old_path_is_all_left(last, to.size, path)
  start = leaf(item.entry)
  if item.index < last {
    reroute(start, item.index, item.path, last, node, to.size, path, node, from.size, old_path)
  } else if item.index == last {
    climbs_agree(node, last, path, start, last, item.path, to.size)
  } else if from.root is some(root) {
    climbs_keep_order(node, last, path, start, item.index, item.path, to.size, root.latest)
  }
}

// A head's latest stamp never goes back.
pub proof fn latest_is_kept(proof: GrowthProof, from: Head, to: Head) {
  require is_linked(proof, from, to)
  claim if from.root is some(old_root) { to.root is some(root) and root.latest >= old_root.latest }

  if proof.nodes.size > 0 {
    new_climb_is_later(proof.nodes[0], proof.nodes[0], from.size - 1, to.size, proof.nodes[1..])
  }
}

proof fn new_climb_is_later(old_node: Node, new_node: Node, last: Int, width: Int, path: [Node]) {
  require 0 <= last < width, old_node.latest <= new_node.latest
  decreases width
  claim if climb(old_node, last, last + 1, left_siblings(last, width, path)) is some(old_root)
      and climb(new_node, last, width, path) is some(root) {
    old_root.latest <= root.latest
  }

  if width <= 1 { return }
  next = step(new_node, last, width, path)
  old_above = if last % 2 == 1 and path.size > 0 { model.join(path[0], old_node) } else { old_node }
  new_climb_is_later(old_above, next.node, last / 2, (width + 1) / 2, next.path)
}

// `b` and `c` climb from `last` in two trees, past the same siblings on the left. In b's tree, `a`
// climbs to one of those siblings, so it has a path in c's tree too.
proof fn reroute(
  a: Node,
  index: Int,
  a_path: [Node],
  last: Int,
  b: Node,
  b_width: Int,
  b_path: [Node],
  c: Node,
  c_width: Int,
  c_path: [Node],
) {
  require 0 <= index < last, last < b_width, last < c_width
  require left_siblings(last, b_width, b_path) == left_siblings(last, c_width, c_path)
  require climb(b, last, b_width, b_path) is not none, climb(c, last, c_width, c_path) is not none
  require climb(a, index, b_width, a_path) == climb(b, last, b_width, b_path)
  require not collide(
    climb_inputs(a, index, b_width, a_path),
    climb_inputs(b, last, b_width, b_path),
  )
  decreases last
  claim climb(a, index, c_width, rerouted(index, a_path, c, last, c_width, c_path))
    == climb(c, last, c_width, c_path)

  if index / 2 == last / 2 {
    climbs_agree(a, index, a_path, b, last, b_path, b_width)
    return
  }

  next_a = step(a, index, b_width, a_path)
  next_b = step(b, last, b_width, b_path)
  next_c = step(c, last, c_width, c_path)
  reroute(
    next_a.node,
    index / 2,
    next_a.path,
    last / 2,
    next_b.node,
    (b_width + 1) / 2,
    next_b.path,
    next_c.node,
    (c_width + 1) / 2,
    next_c.path,
  )
}

proof fn old_path_is_all_left(last: Int, width: Int, path: [Node]) {
  require 0 <= last < width
  decreases width
  claim left_siblings(last, last + 1, left_siblings(last, width, path))
    == left_siblings(last, width, path)

  if width <= 1 or path.size == 0 { return }
  rest = if last % 2 == 0 and last + 1 == width { path } else { path[1..] }
  old_path_is_all_left(last / 2, (width + 1) / 2, rest)
}
