// Times a log of a million entries: its appends, heads, window proofs and growth proofs. It fails
// if an answer is wrong, or if a call is much slower than in a log of a thousand, on the same
// machine.
import absence
import json
import random
import sha256 { sha256 }
import absence/audit_log { AuditLog }
import absence/growth
import absence/heads
import /test/support/long_log { gap_before, long_log }

const size = 1_000_000
const pairs = 10_000

// A million entries make a tree twice as tall as a thousand do, so expect about twice the time.
const max_slowdown = 5

fn draw_sizes(edit rng: random.Rng, log: AuditLog) -> (Size, Size) {
  (a, b) = (rng.below(log.entries.size + 1), rng.below(log.entries.size + 1))
  (min(a, b), max(a, b))
}

// Returns the size of the proof's JSON.
fn send_and_check(log: AuditLog, from: Size, to: Size) -> Size {
  earlier = heads.skip_signature_check(log.head_at(from))
  later = heads.skip_signature_check(log.head_at(to))
  sent = json.encode(log.prove_growth(from, to))
  growth.check_growth(earlier, later, json.decode<growth.GrowthProof>(sent))
  sent.size
}

// Each of the log's calls is timed alone, so that other work can't hide a slowdown in it.
table Job          | label: Str {
  growth_to_newest | "building a growth proof to the newest head"
  growth_to_past   | "building a growth proof to an earlier head"
  past_head        | "getting an earlier head"
  window           | "building a window proof"
  exchange         | "building, sending and checking a growth proof"
}

// Returns some number that takes the job's work to find.
fn Job.run(self, log: AuditLog, from: Size, to: Size) -> Size {
  match self {
    :growth_to_newest => log.prove_growth(from, log.entries.size).nodes.size
    :growth_to_past => log.prove_growth(from, to).nodes.size
    :past_head => log.head_at(to).root?.hash[0] else 0
    :exchange => send_and_check(log, from, to)
    :window => {
      proof = log.prove_empty_at(gap_before(from), to)
      if proof.earlier is :neighbor(earlier) { earlier.path.size } else { 0 }
    }
  }
}

// A batch repeats a few pairs of sizes, so that the cache serves a large log as well as a small
// one.
fn time_batch(job: Job, log: AuditLog) -> Duration {
  var rng = random.new(1), total = 0
  drawn = List.filled_by(20, _ => draw_sizes(edit rng, log))
  started = Clock.monotonic()
  for _ in 0..10 {
    for (from, to) in drawn { total += job.run(log, from, to) }
  }

  if total == 0 { panic("the job did nothing") }  // This also keeps it from being optimized out.
  Clock.monotonic() - started
}

// The logs take turns, and each one's best batch counts, since a busy machine can only add time.
fn compare(job: Job, small: AuditLog, large: AuditLog) {
  times = List.filled_by(200, _ => (time_batch(job, small), time_batch(job, large)))
  small_time = times.map(time => time.0).min() else panic("no batches")
  large_time = times.map(time => time.1).min() else panic("no batches")
  Console.print("{job.label}, a batch: {small_time} in the small log, {large_time} in the large")
  if large_time > small_time * max_slowdown { panic("proofs in the large log are too slow") }
}

// The appends and the growth proofs get ten seconds, or on a slower machine the time of a hundred
// million hashes.
fn time_limit() -> Duration {
  started = Clock.monotonic()
  var block = [u8(0); 96]
  for _ in 0..1_000_000 { block[0] = sha256(block)[0] }
  max(10s, (Clock.monotonic() - started) * 100)
}

fn time_growth_proofs(log: AuditLog) {
  started = Clock.monotonic()
  var rng = random.new(1), longest = 0
  for _ in 0..pairs {
    (from, to) = draw_sizes(edit rng, log)
    longest = max(longest, send_and_check(log, from, to))
  }

  Console.print("{pairs} growth proofs built, sent and checked: {Clock.monotonic() - started}")
  Console.print("the longest: {longest} bytes of JSON")
  if longest >= 8000 { panic("a proof is too long") }
}

fn time_window_proofs(log: AuditLog) {
  started = Clock.monotonic()
  head = heads.skip_signature_check(log.head())
  for gap in 0..=size by 10 {
    window = gap_before(gap)
    proof = log.prove_empty(window)
    if proof.later is :neighbor(later) and later.path.size > 20 { panic("a path is too long") }
    verdict = absence.check_proof(head, window, proof)
    if (verdict is :empty_so_far) != (gap == size) { panic("wrong verdict at gap {gap}") }
  }

  Console.print("{size / 10 + 1} window proofs built and checked: {Clock.monotonic() - started}")
}

fn time_past_window_proofs(log: AuditLog) {
  started = Clock.monotonic()
  for past in 1..=size by 100 {
    window = gap_before(past / 2)
    head = heads.skip_signature_check(log.head_at(past))
    verdict = absence.check_proof(head, window, log.prove_empty_at(window, past))
    if verdict is not :empty { panic("wrong verdict at size {past}") }
  }

  Console.print("{size / 100} more, at earlier sizes: {Clock.monotonic() - started}")
}

fn main() {
  started = Clock.monotonic()
  log = long_log(size)
  Console.print("{size} appends: {Clock.monotonic() - started}")
  time_growth_proofs(log)

  taken = Clock.monotonic() - started
  limit = time_limit()
  Console.print("the appends and the growth proofs: {taken}, of {limit} allowed")
  if taken >= limit { panic("the run is over its time limit") }

  time_window_proofs(log)
  time_past_window_proofs(log)

  small = long_log(1000)
  for job in Job.all { compare(job, small, log) }
}
