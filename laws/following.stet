// What's promised to an Auditor that follows a log, even if the log is dishonest.

import ../absence { Proof, Window }
import ../auditor { Auditor }
import ../lemmas/binding_lemmas { entries_agree }
import ../lemmas/growth_lemmas
import ../lemmas/history_lemmas
import ../lemmas/window_lemmas { valid_proof_hides_nothing }
import ../terms/collisions {
  collides_backward, collides_forward, collides_with_answer, paths_collide,
}
import ../terms/history { Move }
import ../terms/model { Located, is_under }

// Whatever heads an auditor moves to, an entry of the one that it holds stays at its index, and no
// other entry is found there. This holds even if the log is dishonest.
pub proof fn followed_entry_is_kept(holder: Auditor, moves: [Move], kept: Located, found: Located) {
  spec first = holder.signed.head
  spec last = history.last_head(first, moves)
  spec moved = history.forward(kept, first, moves)

  require history.is_history(first, moves), is_under(kept, first)
  require not collides_forward(kept, first, moves)

  claim moved.index == kept.index and moved.entry == kept.entry and is_under(moved, last)
  claim if is_under(found, last) and found.index == kept.index {
    found.entry == kept.entry or paths_collide(moved, found, last)
  }

  history_lemmas.entry_goes_forward(kept, first, moves)
  if is_under(found, last) and not paths_collide(moved, found, last) {
    entries_agree(moved, found, last)
  }
}

// An auditor accepts no proof for a window that has an entry under the head that it holds, with
// either verdict, and whichever head the proof was made against.
pub proof fn answer_hides_nothing(holder: Auditor, window: Window, proof: Proof, hidden: Located) {
  spec held = holder.signed.head

  require is_under(hidden, held), window.opens <= hidden.entry.time <= window.closes

  claim if holder.check_proof(window, proof) returns _ {
    collides_with_answer(hidden, holder, window, proof)
  }

  if collides_with_answer(hidden, holder, window, proof) { return }
  if absence.is_valid(proof, held, window) {
    valid_proof_hides_nothing(held, window, proof, hidden)
    return
  }

  previous = holder.previous_head() else return
  :neighbor(later) = proof.later else return
  if not absence.is_valid(proof, previous, window) { return }
  link = holder.previous_link()
  growth_lemmas.entry_is_traced(hidden, link, previous, held)
  if hidden.index < previous.size {
    // The previous head has this entry too, and the proof hides nothing there.
    valid_proof_hides_nothing(previous, window, proof, history.traced(hidden, link, previous, held))
  } else {
    // The move added this entry, so it's stamped no earlier than the later neighbor.
    growth_lemmas.root_spans(model.leaf(later.entry), later.index, previous.size, later.path)
  }
}

// Once an auditor is told `:empty`, no head that it moves to has an entry in that window, even if
// the log is dishonest.
pub proof fn followed_window_stays_empty(
  holder: Auditor,
  window: Window,
  proof: Proof,
  moves: [Move],
  hidden: Located,
) {
  spec first = holder.signed.head
  spec last = history.last_head(first, moves)
  spec traced = history.backward(hidden, first, moves)

  require history.is_history(first, moves), is_under(hidden, last)
  require window.opens <= hidden.entry.time <= window.closes

  claim if holder.check_proof(window, proof) returns :empty {
    collides_backward(hidden, first, moves) or collides_with_answer(traced, holder, window, proof)
  }

  if collides_backward(hidden, first, moves) { return }
  :neighbor(later) = proof.later else return
  history_lemmas.entry_goes_backward(hidden, first, moves)
  if hidden.index < first.size {
    answer_hides_nothing(holder, window, proof, traced)
  } else if absence.is_valid(proof, first, window) {
    growth_lemmas.root_spans(model.leaf(later.entry), later.index, first.size, later.path)
  } else if holder.previous_head() is some(previous) {
    growth_lemmas.root_spans(model.leaf(later.entry), later.index, previous.size, later.path)
    growth_lemmas.latest_is_kept(holder.previous_link(), previous, first)
  }
}
