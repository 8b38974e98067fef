// The terms that the laws use for the moves that an auditor makes, however many, and for following
// an entry through them. None of this is compiled.

import ../growth { GrowthProof }
import ../heads { Head }
import ../tree { Node }
import ./model { Located, left_siblings, step }

pub spec data Move { head: Head, proof: GrowthProof }

// An auditor that held `first` could make these moves, by the claims on `Auditor`.
pub spec fn is_history(first: Head, moves: [Move]) -> Bool {
  if moves.size == 0 { return true }
  growth.is_valid(moves[0].proof, first, moves[0].head) and is_history(moves[0].head, moves[1..])
}

pub spec fn last_head(first: Head, moves: [Move]) -> Head {
  if moves.size == 0 { first } else { last_head(moves[0].head, moves[1..]) }
}

// An entry of the first head, with its path under the last.
pub spec fn forward(item: Located, first: Head, moves: [Move]) -> Located {
  claim result.index == item.index and result.entry == item.entry

  if moves.size == 0 { return item }
  forward(carried(item, moves[0].proof, first, moves[0].head), moves[0].head, moves[1..])
}

// An entry of the last head, with its path under the first if its index is there.
pub spec fn backward(item: Located, first: Head, moves: [Move]) -> Located {
  claim result.index == item.index and result.entry == item.entry

  if moves.size == 0 { return item }
  traced(backward(item, moves[0].head, moves[1..]), moves[0].proof, first, moves[0].head)
}

// The same entry at the same index, with its path under the later head.
pub spec fn carried(item: Located, proof: GrowthProof, from: Head, to: Head) -> Located {
  if proof.nodes.size == 0 { return item }
  path = rerouted(item.index, item.path, proof.nodes[0], from.size - 1, to.size, proof.nodes[1..])
  Located { ..item, path }
}

// The same entry at the same index, with its path under the earlier head.
pub spec fn traced(item: Located, proof: GrowthProof, from: Head, to: Head) -> Located {
  if proof.nodes.size == 0 { return item }
  last = from.size - 1
  old_path = left_siblings(last, to.size, proof.nodes[1..])
  Located {
    ..item,
    path: rerouted(item.index, item.path, proof.nodes[0], last, from.size, old_path),
  }
}

// Follows `path` up from `index` until it meets the climb from `node`, which is at `last` in a
// level of `width` nodes, and then follows that climb's path.
pub spec fn rerouted(
  index: Int,
  path: [Node],
  node: Node,
  last: Int,
  width: Int,
  last_path: [Node],
) -> [Node] {
  decreases last

  if not (0 <= index < last) or path.size == 0 { return last_path }
  next = step(node, last, width, last_path)
  if index / 2 == last / 2 { return [node] + next.path }
  [path[0]] + rerouted(index / 2, path[1..], next.node, last / 2, (width + 1) / 2, next.path)
}
