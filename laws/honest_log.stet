// What's promised of an honest log, which is one that's kept in an AuditLog.

import ../absence { Inclusion, Proof, Verdict, Window }
import ../audit_log { AuditLog, NotEmpty }
import ../auditor { Auditor }
import ../growth { GrowthProof }
import ../heads { Checked, Head }
import ../lemmas/growth_lemmas { links_agree }
import ../lemmas/window_lemmas { neighbor_is_the_logs_own }
import ../terms/collisions { collide, collides_with_log, collides_with_proof, new_inputs }
import ../terms/model { located }
import ./one_head { no_entry_is_hidden }

// The log has this head now, or had it at an earlier size.
fn is_head_of(log: AuditLog, head: Head) -> Bool {
  (log.head_at(head.size) catch _ { return false }) == head
}

// No window that contains one of the log's entries gets an accepted proof against its head.
pub proof fn no_logged_entry_is_hidden(
  log: AuditLog,
  checked: Checked<Head>,
  window: Window,
  proof: Proof,
  index: Size,
) {
  require heads.head_of(checked) == log.head()
  require index < log.entries.size, window.opens <= log.entries[index].time <= window.closes
  claim if absence.check_proof(checked, window, proof) returns _
      and log.inclusion(index, log.entries.size) returns hidden {
    collides_with_proof(located(hidden), proof, log.head())
  }

  if log.inclusion(index, log.entries.size) returns hidden {
    no_entry_is_hidden(checked, window, proof, located(hidden))
  }
}

// A neighbor that's accepted is the entry that the log has at that index.
pub proof fn neighbor_is_genuine(log: AuditLog, neighbor: Inclusion) {
  require absence.is_authentic(neighbor, log.head())
  claim neighbor.entry == log.entries[neighbor.index] or collides_with_log(neighbor, log)

  neighbor_is_the_logs_own(log, neighbor)
}

// The builder makes a proof for every empty window, and the checker accepts it. The verdict is
// `:empty` as soon as the log has an entry after the window.
pub fn empty_window_is_accepted(log: AuditLog, checked: Checked<Head>, window: Window) -> Verdict {
  require heads.head_of(checked) == log.head()
  claim succeeds
    == log.entries.all(entry => entry.time < window.opens or entry.time > window.closes)
  claim if succeeds {
    (result is :empty) == log.entries.any(entry => entry.time > window.closes)
  }

  absence.check_proof(checked, window, log.prove_empty(window))
}

// An auditor who is told `:empty` needn't ask again, since all that the log appends is later.
pub proof fn empty_verdict_is_final(
  log: AuditLog,
  grown: AuditLog,
  checked: Checked<Head>,
  window: Window,
  proof: Proof,
  appended: Size,
) {
  require heads.head_of(checked) == log.head()
  require log.entries.is_prefix_of(grown.entries), log.entries.size <= appended < grown.entries.size
  claim if absence.check_proof(checked, window, proof) returns :empty {
    grown.entries[appended].time > window.closes
      or (proof.later is :neighbor(later) and collides_with_log(later, log))
  }

  if absence.is_valid(proof, log.head(), window) and proof.later is :neighbor(later) {
    neighbor_is_genuine(log, later)
  }
}

// What a log gives for an earlier size is exactly what it gave at that size.
pub proof fn past_is_unchanged(log: AuditLog, grown: AuditLog, window: Window) {
  spec size = log.entries.size

  require log.entries.is_prefix_of(grown.entries)

  claim grown.head_at(size) == log.head()
  claim if log.prove_empty(window) returns proof { grown.prove_empty_at(window, size) == proof }
  claim if log.prove_empty(window) fails NotEmpty { index } {
    grown.prove_empty_at(window, size) fails NotEmpty { index: found } and found == index
  }

  prove grown.leaves()[..size] == log.leaves()
}

// An honest log's growth proof is accepted, between any two of its sizes.
pub fn honest_growth_is_accepted(log: AuditLog, earlier: Checked<Head>, later: Checked<Head>) {
  require is_head_of(log, heads.head_of(earlier)), is_head_of(log, heads.head_of(later))
  claim succeeds == (heads.head_of(earlier).size <= heads.head_of(later).size)

  proof = log.prove_growth(heads.head_of(earlier).size, heads.head_of(later).size)
  growth.check_growth(earlier, later, proof)
}

// `:log_unordered` blames whoever signed the head, so nobody can forge a proof that gets it from an
// honest log's.
pub proof fn honest_log_is_not_blamed(
  log: AuditLog,
  checked: Checked<Head>,
  window: Window,
  proof: Proof,
) {
  require heads.head_of(checked) == log.head()
  claim if absence.check_proof(checked, window, proof) fails :log_unordered {
    (proof.earlier is :neighbor(earlier) and collides_with_log(earlier, log))
      or (proof.later is :neighbor(later) and collides_with_log(later, log))
  }

  if proof.earlier is :neighbor(earlier) { neighbor_is_the_logs_own(log, earlier) }
  if proof.later is :neighbor(later) {
    neighbor_is_the_logs_own(log, later)  // The same reason serves for this side.
  }
}

// Between an honest log's heads, any proof but the log's own is refused as not linked. So nobody
// can forge one that gets the log accused.
pub proof fn honest_growth_is_not_blamed(
  log: AuditLog,
  earlier: Checked<Head>,
  later: Checked<Head>,
  proof: GrowthProof,
) {
  spec from = heads.head_of(earlier)
  spec to = heads.head_of(later)

  require is_head_of(log, from), is_head_of(log, to)

  claim if to.size < from.size { growth.check_growth(earlier, later, proof) fails :older }
  claim if log.prove_growth(from.size, to.size) returns own and proof != own {
    growth.check_growth(earlier, later, proof) fails :not_linked
      or collide(new_inputs(proof, from, to), new_inputs(own, from, to))
  }

  if log.prove_growth(from.size, to.size) returns own
      and growth.is_linked(proof, from, to)
      and not collide(new_inputs(proof, from, to), new_inputs(own, from, to)) {
    links_agree(proof, own, from, to)
  }
}

// An honest log's proof against an auditor's held or previous head is never taken for a forged one.
pub proof fn honest_answer_is_not_blamed(
  log: AuditLog,
  holder: Auditor,
  window: Window,
  head: Head,
) {
  require is_head_of(log, head), holder.signed.head == head or holder.previous_head() == head
  claim if log.prove_empty_at(window, head.size) returns proof {
    holder.check_proof(window, proof) returns _
      or holder.check_proof(window, proof) fails :out_of_date
  }
}
