// Proves that an append-only audit log has no entry inside a time window.
//
// This module has the proof and the auditor's check of it. `heads` checks a head's signature, and
// `audit_log` builds proofs. `growth` and `auditor` follow a log from one head to the next.

pub module

must only panic explicitly

import json { Json }
import ./heads { Checked, Head }
import ./terms/model
import ./tree

pub type Entry = tree.Entry
pub type Inclusion = tree.Inclusion

// Includes both of its ends.
pub type Window { pub readonly opens: Moment, pub readonly closes: Moment } where opens <= closes

pub data Reversed {}

Reversed is Shown {
  fn text(self) -> Text { "the window closes before it opens" }
}

pub fn Window.new(opens: Moment, closes: Moment) -> Window fails Reversed uses nothing {
  claim never panics
  claim fails == (closes < opens)
  claim if succeeds { result.opens == opens and result.closes == closes }

  if closes < opens { fail Reversed {} }
  Window { opens, closes }
}

// What lies on each side of a window: a neighboring entry, or the marker for that end of the log.
pub type Earlier = log_start | neighbor(Inclusion)
pub type Later = log_end | neighbor(Inclusion)

// A proof doesn't carry its window or its head, so that the auditor has to check it against theirs.
pub data Proof { earlier: Earlier, later: Later }
pub Proof is Json

// `:empty_so_far` means that the head has no entry after the window, so the log may still append
// one inside it, or may have since it signed that head.
pub type Verdict = empty | empty_so_far

// Only an `Auditor` gives `:out_of_date`. It accuses nobody, and says nothing about the window.
pub table Refusal | reason: Str {
  not_adjacent    | "the proof's two sides aren't next to each other in the log"
  not_before      | "the earlier neighbor isn't stamped before the window opens"
  not_after       | "the later neighbor isn't stamped after the window closes"
  not_included    | "a neighbor's path doesn't lead to the head"
  log_unordered   | "the head covers entries that aren't in timestamp order"
  out_of_date     | "the proof is out of date, so ask again under the head held now"
}

Refusal is Shown {
  fn text(self) -> Text { @reason }
}

// Accepts a proof that the window is empty under this head, or fails with the first thing that's
// wrong with it. A refusal doesn't show that the window has an entry.
pub fn check_proof(checked: Checked<Head>, window: Window, proof: Proof) -> Verdict fails Refusal
    uses nothing {
  claim never panics
  claim terminates
  claim succeeds == is_valid(proof, heads.head_of(checked), window)
  claim if succeeds { (result is :empty_so_far) == (proof.later is :log_end) }
  claim never (fails :out_of_date)

  head = heads.head_of(checked)
  gap_start = if proof.earlier is :neighbor(earlier) { earlier.index + 1 } else { 0 }
  gap_end = if proof.later is :neighbor(later) { later.index } else { head.size }
  if gap_start != gap_end { fail :not_adjacent }

  if proof.earlier is :neighbor(earlier) {
    if earlier.entry.time >= window.opens { fail :not_before }
    check_neighbor(head, earlier)
  }

  :neighbor(later) = proof.later else return :empty_so_far
  if later.entry.time <= window.closes { fail :not_after }
  check_neighbor(head, later)
  :empty
}

fn check_neighbor(head: Head, neighbor: Inclusion) fails Refusal {
  match tree.placement(neighbor, head) {
    :in_order => {}
    :out_of_order => fail :log_unordered
    :not_included => fail :not_included
  }
}

// The proofs that the checker accepts. laws/one_head.stet shows that none hides an entry.
pub spec fn is_valid(proof: Proof, head: Head, window: Window) -> Bool {
  match (proof.earlier, proof.later) {
    (:log_start, :log_end) => head.size == 0
    (:log_start, :neighbor(later)) => later.index == 0 and follows(later, head, window)
    (:neighbor(earlier), :log_end) =>
      earlier.index == head.size - 1 and precedes(earlier, head, window)
    (:neighbor(earlier), :neighbor(later)) => later.index == earlier.index + 1
      and precedes(earlier, head, window)
      and follows(later, head, window)
  }
}

pub spec fn precedes(neighbor: Inclusion, head: Head, window: Window) -> Bool {
  neighbor.entry.time < window.opens and is_authentic(neighbor, head)
}

pub spec fn follows(neighbor: Inclusion, head: Head, window: Window) -> Bool {
  neighbor.entry.time > window.closes and is_authentic(neighbor, head)
}

pub spec fn is_authentic(neighbor: Inclusion, head: Head) -> Bool {
  item = model.located(neighbor)
  model.is_under(item, head) and model.is_in_order(item, head)
}
