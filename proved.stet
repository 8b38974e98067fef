// Laws that span the log and the auditor. This file is only here for its proofs.

import json
import ./absence { Inclusion, Proof, Verdict, Window }
import ./audit_log { AuditLog, NotEmpty }
import ./auditor { Auditor }
import ./lemmas/binding_lemmas { entries_agree }
import ./growth { GrowthProof }
import ./lemmas/growth_lemmas { links_agree }
import ./lemmas/history_lemmas
import ./heads { Checked, Head, PublicKey, SignedHead }
import ./terms/history { Move }
import ./terms/collisions {
  collide, collides_backward, collides_forward, collides_with_answer, collides_with_log,
  collides_with_proof, new_inputs, paths_collide,
}
import ./terms/model { Located, is_under, located }
import ./lemmas/rsa_lemmas

// The builder makes a proof for every empty window, and the checker accepts it. The verdict is
// `:empty` as soon as the log has an entry after the window.
pub fn empty_window_is_accepted(log: AuditLog, checked: Checked<Head>, window: Window) -> Verdict {
  require heads.head_of(checked) == log.head()
  claim succeeds
    == log.entries.all(entry => entry.time < window.opens or entry.time > window.closes)
  claim if succeeds {
    (result is :empty) == log.entries.any(entry => entry.time > window.closes)
  }

  absence.check_proof(checked, window, log.prove_empty(window))
}

// No window that contains an entry gets an accepted proof. This holds for any head at all, even one
// that a dishonest log made over unsorted entries.
pub proof fn no_entry_is_hidden(
  checked: Checked<Head>,
  window: Window,
  proof: Proof,
  hidden: Located,
) {
  spec head = heads.head_of(checked)

  require is_under(hidden, head), window.opens <= hidden.entry.time <= window.closes

  claim if absence.check_proof(checked, window, proof) returns _ {
    collides_with_proof(hidden, proof, head)
  }

  valid_proof_hides_nothing(head, window, proof, hidden)
}

// The same, for each entry of an AuditLog.
pub proof fn no_logged_entry_is_hidden(
  log: AuditLog,
  checked: Checked<Head>,
  window: Window,
  proof: Proof,
  index: Size,
) {
  require heads.head_of(checked) == log.head()
  require index < log.entries.size, window.opens <= log.entries[index].time <= window.closes
  claim if absence.check_proof(checked, window, proof) returns _
      and log.inclusion(index, log.entries.size) returns hidden {
    collides_with_proof(located(hidden), proof, log.head())
  }

  if log.inclusion(index, log.entries.size) returns hidden {
    no_entry_is_hidden(checked, window, proof, located(hidden))
  }
}

// A neighbor that's accepted is the entry that the log has at that index.
pub proof fn neighbor_is_genuine(log: AuditLog, neighbor: Inclusion) {
  require absence.is_authentic(neighbor, log.head())
  claim neighbor.entry == log.entries[neighbor.index] or collides_with_log(neighbor, log)

  neighbor_is_the_logs_own(log, neighbor)
}

// `:log_unordered` blames whoever signed the head, so nobody can forge a proof that gets it from an
// honest log's.
pub proof fn honest_log_is_not_blamed(
  log: AuditLog,
  checked: Checked<Head>,
  window: Window,
  proof: Proof,
) {
  require heads.head_of(checked) == log.head()
  claim if absence.check_proof(checked, window, proof) fails :log_unordered {
    (proof.earlier is :neighbor(earlier) and collides_with_log(earlier, log))
      or (proof.later is :neighbor(later) and collides_with_log(later, log))
  }

  if proof.earlier is :neighbor(earlier) { neighbor_is_the_logs_own(log, earlier) }
  if proof.later is :neighbor(later) {
    neighbor_is_the_logs_own(log, later)  // The same reason serves for this side.
  }
}

// Short of a collision, the only path from an index to the log's root is the log's own.
proof fn neighbor_is_the_logs_own(log: AuditLog, neighbor: Inclusion) {
  spec head = log.head()
  spec item = located(neighbor)

  claim if is_under(item, head) and not collides_with_log(neighbor, log) {
    neighbor.entry == log.entries[neighbor.index] and model.is_in_order(item, head)
  }

  if is_under(item, head) and not collides_with_log(neighbor, log) {
    entries_agree(item, located(log.inclusion(neighbor.index, head.size)), head)
  }
}

// An auditor who is told `:empty` needn't ask again, since all that the log appends is later.
pub proof fn empty_verdict_is_final(
  log: AuditLog,
  grown: AuditLog,
  checked: Checked<Head>,
  window: Window,
  proof: Proof,
  appended: Size,
) {
  require heads.head_of(checked) == log.head()
  require log.entries.is_prefix_of(grown.entries), log.entries.size <= appended < grown.entries.size
  claim if absence.check_proof(checked, window, proof) returns :empty {
    grown.entries[appended].time > window.closes
      or (proof.later is :neighbor(later) and collides_with_log(later, log))
  }

  if absence.is_valid(proof, log.head(), window) and proof.later is :neighbor(later) {
    neighbor_is_genuine(log, later)
  }
}

// What a log gives for an earlier size is exactly what it gave at that size.
pub proof fn past_is_unchanged(log: AuditLog, grown: AuditLog, window: Window) {
  spec size = log.entries.size

  require log.entries.is_prefix_of(grown.entries)

  claim grown.head_at(size) == log.head()
  claim if log.prove_empty(window) returns proof { grown.prove_empty_at(window, size) == proof }
  claim if log.prove_empty(window) fails NotEmpty { index } {
    grown.prove_empty_at(window, size) fails NotEmpty { index: found } and found == index
  }

  prove grown.leaves()[..size] == log.leaves()
}

// An honest log's growth proof is accepted, between any two of its sizes.
pub fn honest_growth_is_accepted(log: AuditLog, earlier: Checked<Head>, later: Checked<Head>) {
  require is_head_of(log, heads.head_of(earlier)), is_head_of(log, heads.head_of(later))
  claim succeeds == (heads.head_of(earlier).size <= heads.head_of(later).size)

  proof = log.prove_growth(heads.head_of(earlier).size, heads.head_of(later).size)
  growth.check_growth(earlier, later, proof)
}

// Between an honest log's heads, any proof but the log's own is refused as not linked. So nobody
// can forge one that gets the log accused.
pub proof fn honest_growth_is_not_blamed(
  log: AuditLog,
  earlier: Checked<Head>,
  later: Checked<Head>,
  proof: GrowthProof,
) {
  spec from = heads.head_of(earlier)
  spec to = heads.head_of(later)

  require is_head_of(log, from), is_head_of(log, to)

  claim if to.size < from.size { growth.check_growth(earlier, later, proof) fails :older }
  claim if log.prove_growth(from.size, to.size) returns own and proof != own {
    growth.check_growth(earlier, later, proof) fails :not_linked
      or collide(new_inputs(proof, from, to), new_inputs(own, from, to))
  }

  if log.prove_growth(from.size, to.size) returns own
      and growth.is_linked(proof, from, to)
      and not collide(new_inputs(proof, from, to), new_inputs(own, from, to)) {
    links_agree(proof, own, from, to)
  }
}

// The log has this head now, or had it at an earlier size.
fn is_head_of(log: AuditLog, head: Head) -> Bool {
  (log.head_at(head.size) catch _ { return false }) == head
}

// Whatever heads an auditor moves to, an entry of the one that it holds stays at its index, and no
// other entry is found there. This holds even if the log is dishonest.
pub proof fn followed_entry_is_kept(holder: Auditor, moves: [Move], kept: Located, found: Located) {
  spec first = holder.signed.head
  spec last = history.last_head(first, moves)
  spec moved = history.forward(kept, first, moves)

  require history.is_history(first, moves), is_under(kept, first)
  require not collides_forward(kept, first, moves)

  claim moved.index == kept.index and moved.entry == kept.entry and is_under(moved, last)
  claim if is_under(found, last) and found.index == kept.index {
    found.entry == kept.entry or paths_collide(moved, found, last)
  }

  history_lemmas.entry_goes_forward(kept, first, moves)
  if is_under(found, last) and not paths_collide(moved, found, last) {
    entries_agree(moved, found, last)
  }
}

// Once an auditor is told `:empty`, no head that it moves to has an entry in that window, even if
// the log is dishonest.
pub proof fn followed_window_stays_empty(
  holder: Auditor,
  window: Window,
  proof: Proof,
  moves: [Move],
  hidden: Located,
) {
  spec first = holder.signed.head
  spec last = history.last_head(first, moves)
  spec traced = history.backward(hidden, first, moves)

  require history.is_history(first, moves), is_under(hidden, last)
  require window.opens <= hidden.entry.time <= window.closes

  claim if holder.check_proof(window, proof) returns :empty {
    collides_backward(hidden, first, moves) or collides_with_answer(traced, holder, window, proof)
  }

  if collides_backward(hidden, first, moves) { return }
  :neighbor(later) = proof.later else return
  history_lemmas.entry_goes_backward(hidden, first, moves)
  if hidden.index < first.size {
    answer_hides_nothing(holder, window, proof, traced)
  } else if absence.is_valid(proof, first, window) {
    growth_lemmas.root_spans(model.leaf(later.entry), later.index, first.size, later.path)
  } else if holder.previous_head() is some(previous) {
    growth_lemmas.root_spans(model.leaf(later.entry), later.index, previous.size, later.path)
    growth_lemmas.latest_is_kept(holder.previous_link(), previous, first)
  }
}

// An auditor accepts no proof for a window that has an entry under the head that it holds, with
// either verdict, and whichever head the proof was made against.
pub proof fn answer_hides_nothing(holder: Auditor, window: Window, proof: Proof, hidden: Located) {
  spec held = holder.signed.head

  require is_under(hidden, held), window.opens <= hidden.entry.time <= window.closes

  claim if holder.check_proof(window, proof) returns _ {
    collides_with_answer(hidden, holder, window, proof)
  }

  if collides_with_answer(hidden, holder, window, proof) { return }
  if absence.is_valid(proof, held, window) {
    valid_proof_hides_nothing(held, window, proof, hidden)
    return
  }

  previous = holder.previous_head() else return
  :neighbor(later) = proof.later else return
  if not absence.is_valid(proof, previous, window) { return }
  link = holder.previous_link()
  growth_lemmas.entry_is_traced(hidden, link, previous, held)
  if hidden.index < previous.size {
    valid_proof_hides_nothing(previous, window, proof, history.traced(hidden, link, previous, held))
  } else {
    // The move added this entry, so it's stamped no earlier than the later neighbor.
    growth_lemmas.root_spans(model.leaf(later.entry), later.index, previous.size, later.path)
  }
}

// Every entry is at or beyond one of the two neighbors, and each neighbor divides the others by
// time.
proof fn valid_proof_hides_nothing(head: Head, window: Window, proof: Proof, item: Located) {
  require is_under(item, head)
  claim if absence.is_valid(proof, head, window) and not collides_with_proof(item, proof, head) {
    item.entry.time < window.opens or item.entry.time > window.closes
  }

  if not absence.is_valid(proof, head, window) or collides_with_proof(item, proof, head) { return }
  if proof.earlier is :neighbor(earlier) { entries_agree(located(earlier), item, head) }
  if proof.later is :neighbor(later) { entries_agree(located(later), item, head) }
}

// An honest log's proof against an auditor's held or previous head is never taken for a forged one.
pub proof fn honest_answer_is_not_blamed(
  log: AuditLog,
  holder: Auditor,
  window: Window,
  head: Head,
) {
  require is_head_of(log, head), holder.signed.head == head or holder.previous_head() == head
  claim if log.prove_empty_at(window, head.size) returns proof {
    holder.check_proof(window, proof) returns _
      or holder.check_proof(window, proof) fails :out_of_date
  }
}

// No two heads have the same bytes to sign.
pub proof fn heads_are_signed_apart(a: Head, b: Head) {
  claim if a.bytes_to_sign() == b.bytes_to_sign() { a == b }
}

// A server can't move a signature to another head, and no signature is good for every head.
pub proof fn signature_serves_one_head(a: SignedHead, b: SignedHead, key: PublicKey) {
  require a.signature == b.signature, a.head != b.head
  claim if heads.check_signature(a, key) returns _ and heads.check_signature(b, key) returns _ {
    collide([a.head.bytes_to_sign()], [b.head.bytes_to_sign()])
  }

  rsa_lemmas.block_fixes_digest(a.head.bytes_to_sign(), b.head.bytes_to_sign(), a.signature.size)
}

// What the log sends as JSON is what the auditor reads.
pub proof fn answer_survives_json(signed: SignedHead, proof: Proof) {
  claim json.try_decode<SignedHead>(json.encode(signed)) == signed
  claim json.try_decode<Proof>(json.encode(proof)) == proof
}

pub proof fn growth_survives_json(proof: GrowthProof) {
  claim json.try_decode<GrowthProof>(json.encode(proof)) == proof
}

// No JSON that a server sends can crash or hang the auditor.
pub fn any_json_can_be_read(head_json: [u8], proof_json: [u8]) -> (SignedHead, Proof) {
  claim never panics
  claim terminates

  (json.decode<SignedHead>(head_json), json.decode<Proof>(proof_json))
}

pub fn any_growth_json_can_be_read(proof_json: [u8]) -> GrowthProof {
  claim never panics
  claim terminates

  json.decode<GrowthProof>(proof_json)
}
