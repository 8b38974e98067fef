// Proves that a later head of a log begins with exactly the entries of an earlier one.
//
// This module has the proof and the check of it, and `audit_log` builds proofs.

pub module

must only panic explicitly

import json { Json }
import ./heads { Checked, Head, Node }
import ./tree

// The leaf of the earlier head's last entry, and then that leaf's path under the later head. The
// siblings on its left cover the other earlier entries, and those on its right cover the added
// ones. There are no nodes if the earlier head is empty, or if nothing was added.
pub data GrowthProof { nodes: List<Node> }
pub GrowthProof is Json

// `:fork` and `:out_of_order` accuse whoever signed the heads. The other two accuse nobody, since
// anyone on the way could cause them.
pub table GrowthRefusal | reason: Str {
  older                 | "the later head has fewer entries than the earlier one"
  fork                  | "the two heads have the same size, but differ"
  not_linked            | "the proof doesn't show that the later head extends the earlier one"
  out_of_order          | "an added entry is stamped before an entry of the earlier head"
}

GrowthRefusal is Shown {
  fn text(self) -> Text { @reason }
}

// Accepts a proof that the log only grew from one head to the other, or fails with the first
// refusal above that applies. Both heads have to have been checked with the same log's key.
pub fn check_growth(earlier: Checked<Head>, later: Checked<Head>, proof: GrowthProof)
    fails GrowthRefusal uses nothing {
  from = heads.head_of(earlier)
  to = heads.head_of(later)
  if to.size < from.size { fail :older }
  if to.size == from.size and to != from { fail :fork }

  if from.root is some(old_root) and from.size < to.size {
    check_link(from.size, old_root, to, proof.nodes)
  } else if not proof.nodes.is_empty() {
    fail :not_linked
  }
}

// Climbs to both roots at once. The sizes decide which side each sibling is on, and how many there
// are, so the proof has no say in either.
fn check_link(old_size: Size, old_root: Node, to: Head, nodes: [Node]) fails GrowthRefusal {
  require 0 < old_size < to.size

  var old_node = nodes.first() else fail :not_linked
  var new_node = old_node
  var at = old_size - 1
  var width: Int = to.size
  var used = 1
  var is_in_order = true
  while width > 1 {
    if at % 2 == 1 or at + 1 < width {
      sibling = nodes.get(used) else fail :not_linked
      used += 1
      if at % 2 == 0 {
        if sibling.earliest < old_root.latest { is_in_order = false }
        new_node = tree.join(new_node, sibling)
      } else {
        old_node = tree.join(sibling, old_node)
        new_node = tree.join(sibling, new_node)
      }
    }

    at /= 2
    width = (width + 1) / 2
  }

  // Until both roots match, the stamps are only the sender's word, and mustn't accuse the log.
  if used < nodes.size or old_node != old_root or to.root != new_node { fail :not_linked }
  if not is_in_order { fail :out_of_order }
}
