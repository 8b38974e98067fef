// The terms that the laws use for a SHA-256 collision. None of this is compiled.
//
// Collisions exist, so no claim may assume otherwise. A law says instead that whoever cheats has
// one in hand, and these say just where it is.

import sha256 { sha256_of }
import ../absence { Inclusion, Proof, Window }
import ../audit_log { AuditLog }
import ../auditor { Auditor }
import ../growth { GrowthProof }
import ../heads { Head }
import ../tree { Node }
import ./history { Move, backward, carried, traced }
import ./model { Located, join, leaf, leaf_input, left_siblings, located, pair_input }

// Two different inputs, one from each list, have the same SHA-256.
pub spec fn collide(ours: [List<u8>], theirs: [List<u8>]) -> Bool {
  any a in ours {
    any b in theirs { a != b and sha256_of(a) == sha256_of(b) }
  }
}

// All that `climb` hashes.
pub spec fn climb_inputs(node: Node, index: Int, width: Int, path: [Node]) -> [List<u8>] {
  decreases width

  if width <= 1 or path.size == 0 { return [] }
  if index % 2 == 0 and index + 1 == width {
    return climb_inputs(node, index / 2, (width + 1) / 2, path)
  }

  (left, right) = if index % 2 == 0 { (node, path[0]) } else { (path[0], node) }
  [pair_input(left, right)] + climb_inputs(join(left, right), index / 2, (width + 1) / 2, path[1..])
}

// All that's hashed on the way from this entry to the head's root.
pub spec fn inputs_of(item: Located, head: Head) -> [List<u8>] {
  [leaf_input(item.entry)] + climb_inputs(leaf(item.entry), item.index, head.size, item.path)
}

// All that's hashed on a growth proof's way to the earlier root.
pub spec fn old_inputs(proof: GrowthProof, from: Head, to: Head) -> [List<u8>] {
  if proof.nodes.size == 0 { return [] }
  last = from.size - 1
  climb_inputs(proof.nodes[0], last, from.size, left_siblings(last, to.size, proof.nodes[1..]))
}

// All that's hashed on a growth proof's way to the later root.
pub spec fn new_inputs(proof: GrowthProof, from: Head, to: Head) -> [List<u8>] {
  if proof.nodes.size == 0 { return [] }
  climb_inputs(proof.nodes[0], from.size - 1, to.size, proof.nodes[1..])
}

// The two entries' paths to this head hold a collision.
pub spec fn paths_collide(ours: Located, theirs: Located, head: Head) -> Bool {
  collide(inputs_of(ours, head), inputs_of(theirs, head))
}

// The neighbor's path holds a collision with the log's own path from that index.
pub spec fn collides_with_log(neighbor: Inclusion, log: AuditLog) -> Bool {
  (index, size) = (neighbor.index, log.entries.size)
  index < size and paths_collide(located(neighbor), located(log.inclusion(index, size)), log.head())
}

// The entry's path holds a collision with that of one of the proof's neighbors.
pub spec fn collides_with_proof(item: Located, proof: Proof, head: Head) -> Bool {
  (proof.earlier is :neighbor(earlier) and paths_collide(located(earlier), item, head))
    or (proof.later is :neighbor(later) and paths_collide(located(later), item, head))
}

// The path of an entry under the auditor's head holds a collision with the proof. If the proof is
// for the previous head, it may hold one with the growth proof from there instead.
pub spec fn collides_with_answer(
  item: Located,
  holder: Auditor,
  window: Window,
  proof: Proof,
) -> Bool {
  held = holder.signed.head
  if absence.is_valid(proof, held, window) { return collides_with_proof(item, proof, held) }
  previous = holder.previous_head() else return false
  link = holder.previous_link()
  collide(inputs_of(item, held), new_inputs(link, previous, held))
    or collides_with_proof(traced(item, link, previous, held), proof, previous)
}

// On its way forward, the entry's path and a growth proof hold a collision.
pub spec fn collides_forward(item: Located, first: Head, moves: [Move]) -> Bool {
  if moves.size == 0 { return false }
  (proof, next) = (moves[0].proof, moves[0].head)
  collide(inputs_of(item, first), old_inputs(proof, first, next))
    or collides_forward(carried(item, proof, first, next), next, moves[1..])
}

// On its way back, the entry's path and a growth proof hold a collision.
pub spec fn collides_backward(item: Located, first: Head, moves: [Move]) -> Bool {
  if moves.size == 0 { return false }
  (proof, next) = (moves[0].proof, moves[0].head)
  collides_backward(item, next, moves[1..])
    or collide(inputs_of(backward(item, next, moves[1..]), next), new_inputs(proof, first, next))
}
