// Why a window proof's neighbors tell the truth about their head, short of a collision.

import ../absence { Inclusion, Proof, Window }
import ../audit_log { AuditLog }
import ../heads { Head }
import ../terms/collisions { collides_with_log, collides_with_proof }
import ../terms/model { Located, is_under, located }
import ./binding_lemmas { entries_agree }

// Every entry is at or beyond one of the two neighbors, and each neighbor divides the others by
// time.
pub proof fn valid_proof_hides_nothing(head: Head, window: Window, proof: Proof, item: Located) {
  require is_under(item, head)
  claim if absence.is_valid(proof, head, window) and not collides_with_proof(item, proof, head) {
    item.entry.time < window.opens or item.entry.time > window.closes
  }

  if not absence.is_valid(proof, head, window) or collides_with_proof(item, proof, head) { return }
  if proof.earlier is :neighbor(earlier) { entries_agree(located(earlier), item, head) }
  if proof.later is :neighbor(later) { entries_agree(located(later), item, head) }
}

// Short of a collision, the only path from an index to the log's root is the log's own.
pub proof fn neighbor_is_the_logs_own(log: AuditLog, neighbor: Inclusion) {
  spec head = log.head()
  spec item = located(neighbor)

  claim if is_under(item, head) and not collides_with_log(neighbor, log) {
    neighbor.entry == log.entries[neighbor.index] and model.is_in_order(item, head)
  }

  if is_under(item, head) and not collides_with_log(neighbor, log) {
    entries_agree(item, located(log.inclusion(neighbor.index, head.size)), head)
  }
}
