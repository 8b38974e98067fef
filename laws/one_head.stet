// What's promised of a window proof that's checked against one head, whoever made that head.

import ../absence { Proof, Window }
import ../heads { Checked, Head }
import ../lemmas/window_lemmas { valid_proof_hides_nothing }
import ../terms/collisions { collides_with_proof }
import ../terms/model { Located, is_under }

// No window that contains an entry gets an accepted proof. This holds for any head at all, even one
// that a dishonest log made over unsorted entries.
pub proof fn no_entry_is_hidden(
  checked: Checked<Head>,
  window: Window,
  proof: Proof,
  hidden: Located,
) {
  spec head = heads.head_of(checked)

  require is_under(hidden, head), window.opens <= hidden.entry.time <= window.closes

  claim if absence.check_proof(checked, window, proof) returns _ {
    collides_with_proof(hidden, proof, head)
  }

  valid_proof_hides_nothing(head, window, proof, hidden)
}
