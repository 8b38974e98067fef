// What holds over all the moves that an auditor makes, however many. None of this is compiled.

import ./growth { GrowthProof }
import ./growth_lemmas { carried, new_inputs, old_inputs, traced }
import ./heads { Head }
import ./model { Located, collide, inputs_of, is_under }

pub spec data Move { head: Head, proof: GrowthProof }

// An auditor that held `first` could make these moves, by the claims on `Auditor`.
pub spec fn is_history(first: Head, moves: [Move]) -> Bool {
  if moves.size == 0 { return true }
  growth.is_valid(moves[0].proof, first, moves[0].head) and is_history(moves[0].head, moves[1..])
}

pub spec fn last_head(first: Head, moves: [Move]) -> Head {
  if moves.size == 0 { first } else { last_head(moves[0].head, moves[1..]) }
}

// An entry of the first head, with its path under the last.
pub spec fn forward(item: Located, first: Head, moves: [Move]) -> Located {
  claim result.index == item.index and result.entry == item.entry

  if moves.size == 0 { return item }
  forward(carried(item, moves[0].proof, first, moves[0].head), moves[0].head, moves[1..])
}

// On its way forward, the entry's path and a growth proof hold a collision.
pub spec fn collides_forward(item: Located, first: Head, moves: [Move]) -> Bool {
  if moves.size == 0 { return false }
  (proof, next) = (moves[0].proof, moves[0].head)
  collide(inputs_of(item, first), old_inputs(proof, first, next))
    or collides_forward(carried(item, proof, first, next), next, moves[1..])
}

pub proof fn entry_goes_forward(item: Located, first: Head, moves: [Move]) {
  require is_history(first, moves), is_under(item, first), not collides_forward(item, first, moves)
  decreases moves.size
  claim is_under(forward(item, first, moves), last_head(first, moves))

  if moves.size == 0 { return }
  (proof, next) = (moves[0].proof, moves[0].head)
  growth_lemmas.entry_is_carried(item, proof, first, next)
  entry_goes_forward(carried(item, proof, first, next), next, moves[1..])
}

// An entry of the last head, with its path under the first if its index is there.
pub spec fn backward(item: Located, first: Head, moves: [Move]) -> Located {
  claim result.index == item.index and result.entry == item.entry

  if moves.size == 0 { return item }
  traced(backward(item, moves[0].head, moves[1..]), moves[0].proof, first, moves[0].head)
}

// On its way back, the entry's path and a growth proof hold a collision.
pub spec fn collides_backward(item: Located, first: Head, moves: [Move]) -> Bool {
  if moves.size == 0 { return false }
  (proof, next) = (moves[0].proof, moves[0].head)
  collides_backward(item, next, moves[1..])
    or collide(inputs_of(backward(item, next, moves[1..]), next), new_inputs(proof, first, next))
}

pub proof fn entry_goes_backward(item: Located, first: Head, moves: [Move]) {
  require is_history(first, moves), is_under(item, last_head(first, moves))
  require not collides_backward(item, first, moves)
  decreases moves.size
  claim if item.index < first.size { is_under(backward(item, first, moves), first) }
  claim if item.index >= first.size and first.root is some(root) { item.entry.time >= root.latest }

  if moves.size == 0 { return }
  (proof, next) = (moves[0].proof, moves[0].head)
  entry_goes_backward(item, next, moves[1..])
  if item.index < next.size {
    growth_lemmas.entry_is_traced(backward(item, next, moves[1..]), proof, first, next)
  } else {
    growth_lemmas.latest_is_kept(proof, first, next)
  }
}
