// What holds over all the moves that an auditor makes, however many. None of this is compiled.

import ./growth { GrowthProof }
import ./growth_lemmas { Located, carried, inputs_of, is_under, old_inputs }
import ./heads { Head }
import ./model { collide }

pub spec data Move { head: Head, proof: GrowthProof }

// An auditor that held `first` could make these moves, by the claims on `Auditor`.
pub spec fn is_history(first: Head, moves: [Move]) -> Bool {
  if moves.size == 0 { return true }
  growth.is_valid(moves[0].proof, first, moves[0].head) and is_history(moves[0].head, moves[1..])
}

pub spec fn last_head(first: Head, moves: [Move]) -> Head {
  if moves.size == 0 { first } else { last_head(moves[0].head, moves[1..]) }
}

// An entry of the first head, with its path under the last.
pub spec fn forward(item: Located, first: Head, moves: [Move]) -> Located {
  claim result.index == item.index and result.entry == item.entry

  if moves.size == 0 { return item }
  forward(carried(item, moves[0].proof, first, moves[0].head), moves[0].head, moves[1..])
}

// On its way forward, the entry's path and a growth proof hold a collision.
pub spec fn collides_forward(item: Located, first: Head, moves: [Move]) -> Bool {
  if moves.size == 0 { return false }
  (proof, next) = (moves[0].proof, moves[0].head)
  collide(inputs_of(item, first), old_inputs(proof, first, next))
    or collides_forward(carried(item, proof, first, next), next, moves[1..])
}

pub proof fn entry_goes_forward(item: Located, first: Head, moves: [Move]) {
  require is_history(first, moves), is_under(item, first), not collides_forward(item, first, moves)
  decreases moves.size
  claim is_under(forward(item, first, moves), last_head(first, moves))

  if moves.size == 0 { return }
  (proof, next) = (moves[0].proof, moves[0].head)
  growth_lemmas.entry_is_carried(item, proof, first, next)
  entry_goes_forward(carried(item, proof, first, next), next, moves[1..])
}
