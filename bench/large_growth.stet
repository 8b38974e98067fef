// Checks growth between drawn sizes of a log of a million entries, and prints how long that took.
import absence { Entry }
import json
import random
import absence/audit_log { AuditLog }
import absence/growth
import absence/heads

const size = 1_000_000
const pairs = 10_000

fn main() {
  started = Clock.monotonic()
  var log = AuditLog.new()
  for i in 0..size {
    time = Moment.from_seconds(2 * i) + 1us  // A stamp with microseconds is the longest in JSON.
    log.append(Entry { time, payload: "event {i}".into_bytes() })
  }

  built = Clock.monotonic()
  var rng = random.new(1), longest = 0
  for _ in 0..pairs {
    (a, b) = (rng.below(size + 1), rng.below(size + 1))
    (from, to) = (min(a, b), max(a, b))
    earlier = heads.skip_signature_check(log.head_at(from))
    later = heads.skip_signature_check(log.head_at(to))
    sent = json.encode(log.prove_growth(from, to))
    longest = max(longest, sent.size)
    growth.check_growth(earlier, later, json.decode<growth.GrowthProof>(sent))
  }

  finished = Clock.monotonic()
  Console.print("{pairs} growth proofs built, sent and checked: {finished - built}")
  Console.print("the longest: {longest} bytes of JSON")
  if longest >= 8000 { panic("a proof is too long") }
  if finished - started >= 10s { panic("the run is too slow") }
}
