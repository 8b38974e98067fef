// Checks growth between drawn sizes of a log of a million entries, and prints how long that took.
// It fails if proofs there are much slower than in a log of a thousand, on the same machine.
import absence { Entry, Window }
import json
import random
import sha256 { sha256 }
import absence/audit_log { AuditLog }
import absence/growth
import absence/heads

const size = 1_000_000
const pairs = 10_000

// A million entries make a tree twice as tall as a thousand do, so expect about twice the time.
const max_slowdown = 5

fn log_of(count: Size) -> AuditLog {
  var log = AuditLog.new()
  for i in 0..count {
    time = Moment.from_seconds(2 * i) + 1us  // A stamp with microseconds is the longest in JSON.
    log.append(Entry { time, payload: "event {i}".into_bytes() })
  }

  log
}

fn draw_sizes(edit rng: random.Rng, log: AuditLog) -> (Size, Size) {
  (a, b) = (rng.below(log.entries.size + 1), rng.below(log.entries.size + 1))
  (min(a, b), max(a, b))
}

// Returns the size of the proof's JSON.
fn send_and_check(log: AuditLog, from: Size, to: Size) -> Size {
  earlier = heads.skip_signature_check(log.head_at(from))
  later = heads.skip_signature_check(log.head_at(to))
  sent = json.encode(log.prove_growth(from, to))
  growth.check_growth(earlier, later, json.decode<growth.GrowthProof>(sent))
  sent.size
}

// Each of the log's calls is timed alone, so that other work can't hide a slowdown in it.
table Job          | label: Str {
  growth_to_newest | "building a growth proof to the newest head"
  growth_to_past   | "building a growth proof to an earlier head"
  past_head        | "getting an earlier head"
  window           | "building a window proof"
  exchange         | "building, sending and checking a growth proof"
}

// Returns some number that takes the job's work to find.
fn Job.run(self, log: AuditLog, from: Size, to: Size) -> Size {
  match self {
    :growth_to_newest => log.prove_growth(from, log.entries.size).nodes.size
    :growth_to_past => log.prove_growth(from, to).nodes.size
    :past_head => log.head_at(to).root?.hash[0] else 0
    :exchange => send_and_check(log, from, to)
    :window => {
      gap = Moment.from_seconds(2 * from)
      proof = log.prove_empty_at(Window.new(gap, gap), to)
      if proof.earlier is :neighbor(earlier) { earlier.path.size } else { 0 }
    }
  }
}

// A batch repeats a few pairs of sizes, so that the cache serves a large log as well as a small
// one.
fn time_batch(job: Job, log: AuditLog) -> Duration {
  var rng = random.new(1), total = 0
  drawn = List.filled_by(20, _ => draw_sizes(edit rng, log))
  started = Clock.monotonic()
  for _ in 0..10 {
    for (from, to) in drawn { total += job.run(log, from, to) }
  }

  if total == 0 { panic("the job did nothing") }  // This also keeps it from being optimized out.
  Clock.monotonic() - started
}

// The logs take turns, and each one's best batch counts, since a busy machine can only add time.
fn compare(job: Job, small: AuditLog, large: AuditLog) {
  times = List.filled_by(200, _ => (time_batch(job, small), time_batch(job, large)))
  small_time = times.map(time => time.0).min() else panic("no batches")
  large_time = times.map(time => time.1).min() else panic("no batches")
  Console.print("{job.label}, a batch: {small_time} in the small log, {large_time} in the large")
  if large_time > small_time * max_slowdown { panic("proofs in the large log are too slow") }
}

// The whole run gets ten seconds, or on a slower machine the time of a hundred million hashes.
fn time_limit() -> Duration {
  started = Clock.monotonic()
  var block = [u8(0); 96]
  for _ in 0..1_000_000 { block[0] = sha256(block)[0] }
  max(10s, (Clock.monotonic() - started) * 100)
}

fn main() {
  started = Clock.monotonic()
  log = log_of(size)

  built = Clock.monotonic()
  var rng = random.new(1), longest = 0
  for _ in 0..pairs {
    (from, to) = draw_sizes(edit rng, log)
    longest = max(longest, send_and_check(log, from, to))
  }

  finished = Clock.monotonic()
  Console.print("{pairs} growth proofs built, sent and checked: {finished - built}")
  Console.print("the longest: {longest} bytes of JSON")
  if longest >= 8000 { panic("a proof is too long") }

  limit = time_limit()
  Console.print("the whole run: {finished - started}, of {limit} allowed")
  if finished - started >= limit { panic("the run is over its time limit") }

  small = log_of(1000)
  for job in Job.all { compare(job, small, log) }
}
