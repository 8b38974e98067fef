// Why what holds of one move holds over all the moves that an auditor makes.

import ../heads { Head }
import ../terms/collisions { collides_backward, collides_forward }
import ../terms/history { Move, backward, carried, forward, is_history, last_head }
import ../terms/model { Located, is_under }
import ./growth_lemmas

pub proof fn entry_goes_forward(item: Located, first: Head, moves: [Move]) {
  require is_history(first, moves), is_under(item, first), not collides_forward(item, first, moves)
  decreases moves.size
  claim is_under(forward(item, first, moves), last_head(first, moves))

  if moves.size == 0 { return }
  (proof, next) = (moves[0].proof, moves[0].head)
  growth_lemmas.entry_is_carried(item, proof, first, next)
  entry_goes_forward(carried(item, proof, first, next), next, moves[1..])
}

pub proof fn entry_goes_backward(item: Located, first: Head, moves: [Move]) {
  require is_history(first, moves), is_under(item, last_head(first, moves))
  require not collides_backward(item, first, moves)
  decreases moves.size
  claim if item.index < first.size { is_under(backward(item, first, moves), first) }
  claim if item.index >= first.size and first.root is some(root) { item.entry.time >= root.latest }

  if moves.size == 0 { return }
  (proof, next) = (moves[0].proof, moves[0].head)
  entry_goes_backward(item, next, moves[1..])
  if item.index < next.size {
    growth_lemmas.entry_is_traced(backward(item, next, moves[1..]), proof, first, next)
  } else {
    growth_lemmas.latest_is_kept(proof, first, next)
  }
}
