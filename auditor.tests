import json
import ./absence { Entry }
import ./samples { AnyLog, between, clock, day, event, failure_text, log_with }
import ./signer { sign }
import ./vectors { key_of, signing_key }

fn signed_at(size: Size) -> SignedHead { sign(log_with(day()).head_at(size)) }

fn auditor_at(size: Size) -> Auditor { Auditor.new(key_of(signing_key), signed_at(size)) }

// The log signs these entries, and offers its proof from the size that the auditor holds.
fn Auditor.offer(edit self, entries: [Entry]) {
  log = AnyLog.new(entries)
  @follow(sign(log.head()), log.growth_from(@signed.head.size))
}

// An auditor that started at the first of these sizes, and moved to each of the others.
fn auditor_through(sizes: [Size]) -> Auditor {
  var auditor = auditor_at(sizes[0])
  for size in sizes[1..] { auditor.offer(day()[..size]) }
  auditor
}

// Checks the log's own proof for this window, made against its head of this size.
fn Auditor.ask(self, window: Window, size: Size) -> Verdict {
  @check_proof(window, log_with(day()).prove_empty_at(window, size))
}

fn noon() -> Window { between("11:30", "12:30") }

fn evening() -> Window { between("19:00", "20:00") }

// --- Starting ---

test "a new auditor starts from the saved head, unless that was changed" {
  saved = json.encode(auditor_at(4).signed)
  var auditor = Auditor.new(key_of(signing_key), json.decode<SignedHead>(saved))
  auditor.follow(signed_at(7), log_with(day()).prove_growth(4, 7))
  expect auditor.signed == signed_at(7)

  changed = json.decode<SignedHead>(saved.replace(`"size":4`, `"size":5`))
  expect Auditor.new(key_of(signing_key), changed) fails BadSignature {}
}

test "the previous head isn't saved, and doesn't count without an auditor" {
  key = key_of(signing_key)
  saved = json.decode<SignedHead>(json.encode(auditor_through([4, 7]).signed))
  restarted = Auditor.new(key, saved)
  expect restarted.ask(noon(), 4) fails :not_included
  expect restarted.ask(noon(), 7) == :empty

  proof = log_with(day()).prove_empty_at(noon(), 4)
  expect absence.check_proof(heads.check_signature(saved, key), noon(), proof) fails :not_included
}

// --- Moving to another head ---

test "an auditor follows a log from its empty head, and checks windows against the newest" {
  var auditor = auditor_at(0)
  asked = between("14:00", "14:30")
  for size in 0..=7 {
    log = log_with(day()[..size])
    auditor.offer(log.entries)
    expect auditor.signed == signed_at(size)
    expect auditor.check_proof(asked, log.prove_empty(asked))
      == if size < 5 { Verdict.empty_so_far } else { Verdict.empty }
  }
}

test "another key's head is refused for its signature, whether or not it has grown" {
  var auditor = auditor_at(4)
  log = log_with(day())
  foreign = sign(log.head_at(each(3, 4, 7)), vectors.stranger_key, vectors.stranger_exponent)
  expect Auditor.new(key_of(vectors.stranger_key), foreign).signed == foreign
  expect auditor.follow(foreign, log.prove_growth(4, 7)) fails BadSignature {}
  expect auditor.signed == signed_at(4)
}

test "an older head and a fork are refused, and the same head is accepted" {
  var auditor = auditor_at(4)
  log = log_with(day())
  forked = sign(log_with(day()[..3] + [event("z", "13:00")]).head())
  proof = log.prove_growth(each(3, 4), 4)
  expect auditor.follow(signed_at(3), proof) fails :older
  expect auditor.follow(forked, proof) fails :fork
  expect auditor.signed == signed_at(4)

  auditor.follow(signed_at(4), log.prove_growth(4, 4))
  expect auditor.signed == signed_at(4)
}

test "a refused move is shown in plain words" {
  var auditor = auditor_at(4)
  expect failure_text(() => auditor.offer(day()[..3]))
    == "the later head has fewer entries than the earlier one"
  expect failure_text(() => auditor.offer(day()[..3] + [event("z", "13:00")]))
    == "the two heads have the same size, but differ"
  expect failure_text(() => auditor.offer(day()[..4] + [event("x", "12:00")]))
    == "an added entry is stamped before an entry of the earlier head"
}

test "a log that drops an entry can't get its window called empty" {
  var auditor = auditor_at(4)
  dishonest = log_with(day()[..3] + day()[4..])
  expect auditor.follow(sign(dishonest.head()), dishonest.prove_growth(4, 6)) fails :not_linked
  expect auditor.signed == signed_at(4)

  lunch = between("12:30", "13:30")
  expect auditor.check_proof(lunch, dishonest.prove_empty(lunch)) fails :not_included

  auditor.follow(signed_at(7), log_with(day()).prove_growth(4, 7))
  expect auditor.signed == signed_at(7)
}

test "a log can't add an entry to a window that was called empty" {
  var auditor = auditor_at(5)
  five = day()[..5]
  asked = between("14:00", "14:30")
  proof = log_with(five).prove_empty(asked)
  expect auditor.check_proof(asked, proof) == :empty

  just_before = Entry { time: clock("15:00") - 1us, payload: ['x'] }
  expect auditor.offer(five + [event("x", "14:15")]) fails :out_of_order
  expect auditor.offer(day() + [event("x", "14:15")]) fails :out_of_order
  expect auditor.offer(five + [just_before]) fails :out_of_order
  expect auditor.signed == signed_at(5)
  expect auditor.check_proof(asked, proof) == :empty

  auditor.offer(five + [event("x", "15:00")])
  expect auditor.signed.head.size == 6
}

test "an unsorted first head is followed, and refused only by a proof that shows the disorder" {
  entries = [event("a", "10:00"), event("e", "15:00"), event("d", "13:00")]
  var auditor = auditor_at(0)
  auditor.offer(entries)

  log = AnyLog.new(entries)
  (before_a, around_d) = (log.proof(-1, 0), log.proof(0, 1))
  expect failure_text(() => { _ = auditor.check_proof(between("11:00", "14:00"), around_d) })
    == "the head covers entries that aren't in timestamp order"
  expect auditor.check_proof(between("08:00", "09:00"), before_a) == :empty
}

// --- Which heads a window proof may be for ---

test "a proof against the head that the auditor moved to is accepted" {
  auditor = auditor_through([4, 7])
  expect auditor.ask(noon(), 7) == :empty
  expect auditor.ask(between("19:00", "20:00"), 7) == :empty_so_far
}

test "a proof against the previous head is accepted" {
  auditor = auditor_through([4, 7])
  expect auditor.ask(noon(), 4) == :empty
  expect auditor.ask(between("08:00", "09:00"), 4) == :empty
  expect auditor.signed == signed_at(7)
}

test "only one previous head counts" {
  auditor = auditor_through([4, 5, 7])
  expect auditor.ask(noon(), 5) == :empty
  expect auditor.ask(noon(), each(4, 6)) fails :not_included
}

test "neither the same head nor a refusal changes the previous head" {
  var auditor = auditor_through([4, 7])
  auditor.offer(day())
  expect auditor.offer(day()[..5]) fails :older

  longer = log_with(day() + [event("h", "19:00")])
  foreign = sign(longer.head(), vectors.stranger_key, vectors.stranger_exponent)
  expect auditor.follow(foreign, longer.prove_growth(7, 8)) fails BadSignature {}
  expect auditor.offer(day() + [event("x", "12:00")]) fails :out_of_order

  expect auditor.ask(noon(), 4) == :empty
  expect auditor.ask(noon(), 5) fails :not_included
}

test "a proof against the previous head is refused if it's damaged, or for another window" {
  auditor = auditor_through([4, 7])
  proof = log_with(day()).prove_empty_at(noon(), 4)
  :neighbor(earlier) = proof.earlier else panic("no earlier neighbor")
  :neighbor(later) = proof.later else panic("no later neighbor")
  var neighbors = [earlier, later]
  edit path = neighbors[each(0, 1)].path
  path[each(0..path.size)].hash[each(0, 31)] ^= 1
  damaged = Proof { earlier: :neighbor(neighbors[0]), later: :neighbor(neighbors[1]) }
  expect auditor.check_proof(noon(), damaged) fails :not_included
  expect auditor.check_proof(between("10:15", "10:45"), proof) fails :not_before
}

test "a refusal has the held head's reason, where the previous head's differs" {
  proof = log_with(day()).prove_empty_at(noon(), 4)
  too_long = between("11:30", "13:30")
  expect auditor_at(4).check_proof(too_long, proof) fails :not_after
  expect auditor_through([4, 7]).check_proof(too_long, proof) fails :not_included
}

// --- Proofs that a move has put out of date ---

expect "{Refusal.out_of_date}" == "the proof is out of date, so ask again under the head held now"

test "the previous head's end marker can't hide an entry that the move added" {
  var auditor = auditor_at(each(0, 4))
  size = auditor.signed.head.size
  around_e = between("14:00", "15:30")
  expect auditor.ask(around_e, size) == :empty_so_far

  auditor.offer(day())
  expect auditor.ask(around_e, size) fails :out_of_date
}

test "the previous head's end marker is out of date even if its window is still empty" {
  asked = each(between("14:00", "14:30"), evening())
  var auditor = auditor_at(4)
  expect auditor.ask(asked, 4) == :empty_so_far

  auditor.offer(day())
  expect auditor.ask(asked, 4) fails :out_of_date
}

test "a window whose proof is out of date gets a verdict under the held head" {
  auditor = auditor_through([4, 7])
  expect auditor.ask(between("14:00", "14:30"), 7) == :empty
  expect auditor.ask(evening(), 7) == :empty_so_far
}

test "only a proof against the previous head is out of date" {
  expect auditor_through([4, 5, 7]).ask(evening(), 5) fails :out_of_date
  expect auditor_through([4, 5, 7]).ask(evening(), 4) fails :not_adjacent
  expect auditor_through([0, 7]).ask(between("09:00", "19:00"), 0) fails :out_of_date
  expect auditor_at(7).ask(evening(), 4) fails :not_adjacent

  alone = heads.check_signature(signed_at(7), key_of(signing_key))
  proof = log_with(day()).prove_empty_at(evening(), 4)
  expect absence.check_proof(alone, evening(), proof) fails :not_adjacent
}

test "an end marker isn't out of date if its proof is damaged, or for another window" {
  auditor = auditor_through([4, 7])
  proof = log_with(day()).prove_empty_at(evening(), 4)
  :neighbor(last) = proof.earlier else panic("no earlier neighbor")
  var damaged = last
  damaged.path[each(0..last.path.size)].hash[each(0, 31)] ^= 1
  expect auditor.check_proof(evening(), Proof {
    ..proof,
    earlier: :neighbor(damaged),
  }) fails :not_adjacent

  expect auditor.check_proof(between("12:30", "13:30"), proof) fails :not_adjacent
}

test "a proof that skips an entry is refused as not adjacent, and not as out of date" {
  auditor = auditor_through([4, 7])
  log = log_with(day())
  skipping = each(
    Proof { earlier: :neighbor(log.inclusion(2, 4)), later: :log_end },
    Proof { earlier: :neighbor(log.inclusion(2, 7)), later: :neighbor(log.inclusion(4, 7)) },
  )

  expect auditor.check_proof(between("12:30", "13:30"), skipping) fails :not_adjacent
}
