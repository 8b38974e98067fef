// Proves that a later head of a log begins with exactly the entries of an earlier one.
//
// This module has the proof and the check of it, and `audit_log` builds proofs.

pub module

must only panic explicitly

import json { Json }
import ./heads { Checked, Head, Node }
import ./terms/model
import ./tree

// The leaf of the earlier head's last entry, and then that leaf's path under the later head. The
// siblings on its left cover the other earlier entries, and those on its right cover the added
// ones. There are no nodes if the earlier head is empty, or if nothing was added.
pub data GrowthProof { nodes: List<Node> }
pub GrowthProof is Json

// `:fork` and `:out_of_order` accuse whoever signed the heads. The other two accuse nobody, since
// anyone on the way could cause them.
pub table GrowthRefusal | reason: Str {
  older                 | "the later head has fewer entries than the earlier one"
  fork                  | "the two heads have the same size, but differ"
  not_linked            | "the proof doesn't show that the later head extends the earlier one"
  out_of_order          | "an added entry is stamped before an entry of the earlier head"
}

GrowthRefusal is Shown {
  fn text(self) -> Text { @reason }
}

// Accepts a proof that the log only grew from one head to the other, or fails with the first
// refusal above that applies. Both heads have to have been checked with the same log's key.
pub fn check_growth(earlier: Checked<Head>, later: Checked<Head>, proof: GrowthProof)
    fails GrowthRefusal uses nothing {
  claim never panics
  claim terminates
  claim succeeds == is_valid(proof, heads.head_of(earlier), heads.head_of(later))
  claim if fails GrowthRefusal(refusal) {
    refusal == refusal_of(proof, heads.head_of(earlier), heads.head_of(later))
  }

  from = heads.head_of(earlier)
  to = heads.head_of(later)
  if to.size < from.size { fail :older }
  if to.size == from.size and to != from { fail :fork }

  if from.root is some(old_root) and from.size < to.size {
    check_link(from.size, old_root, to, proof.nodes)
  } else if not proof.nodes.is_empty() {
    fail :not_linked
  }
}

// Climbs to both roots at once. The sizes decide which side each sibling is on, and how many there
// are, so the proof has no say in either.
fn check_link(old_size: Size, old_root: Node, to: Head, nodes: [Node]) fails GrowthRefusal {
  spec last = old_size - 1
  spec is_link = model.links(nodes, old_size, old_root, to.size, to.root)

  require 0 < old_size < to.size
  claim if not is_link {
    fails :not_linked
  } else if model.is_followed_from(old_root.latest, last, to.size, nodes[1..]) {
    succeeds
  } else {
    fails :out_of_order
  }

  var old_node = nodes.first() else fail :not_linked
  var new_node = old_node
  var at = old_size - 1
  var width: Int = to.size
  var used = 1
  var is_ordered = true
  while width > 1 {
    invariant 0 <= at < width and 1 <= used <= nodes.size
    invariant model.climb(new_node, at, width, nodes[used..])
      == model.climb(nodes[0], last, to.size, nodes[1..])
    invariant model.climb(old_node, at, at + 1, model.left_siblings(at, width, nodes[used..]))
      == model.climb(nodes[0], last, old_size, model.left_siblings(last, to.size, nodes[1..]))
    invariant model.is_followed_from(old_root.latest, last, to.size, nodes[1..])
      == (is_ordered and model.is_followed_from(old_root.latest, at, width, nodes[used..]))
    decreases width

    if tree.has_sibling(at, width) {
      sibling = nodes.get(used) else fail :not_linked
      used += 1
      if at % 2 == 0 {
        if sibling.earliest < old_root.latest { is_ordered = false }
        new_node = tree.join(new_node, sibling)
      } else {
        old_node = tree.join(sibling, old_node)
        new_node = tree.join(sibling, new_node)
      }
    }

    at /= 2
    width = (width + 1) / 2
  }

  // Until both roots match, the stamps are only the sender's word, and mustn't accuse the log.
  if used < nodes.size or old_node != old_root or to.root != new_node { fail :not_linked }
  if not is_ordered { fail :out_of_order }
}

// The proofs that the checker accepts. laws/following.stet shows that none of them lets a log do
// more than grow.
pub spec fn is_valid(proof: GrowthProof, from: Head, to: Head) -> Bool {
  is_linked(proof, from, to) and is_in_order(proof, from, to)
}

// Why a proof that isn't valid is refused.
pub spec fn refusal_of(proof: GrowthProof, from: Head, to: Head) -> GrowthRefusal {
  if to.size < from.size { return :older }
  if to.size == from.size and to != from { return :fork }
  if is_linked(proof, from, to) { :out_of_order } else { :not_linked }
}

pub spec fn is_linked(proof: GrowthProof, from: Head, to: Head) -> Bool {
  if from.size == 0 or from == to { return proof.nodes.size == 0 }
  from.size < to.size and model.links(proof.nodes, from.size, from.root, to.size, to.root)
}

pub spec fn is_in_order(proof: GrowthProof, from: Head, to: Head) -> Bool {
  if from.root is some(root) and proof.nodes.size > 0 {
    model.is_followed_from(root.latest, from.size - 1, to.size, proof.nodes[1..])
  } else {
    true
  }
}
