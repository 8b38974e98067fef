// Audits a log of a million entries, and prints how long that took.
import absence { Entry, Window }
import absence/audit_log { AuditLog }
import absence/heads

const size = 1_000_000

fn main() {
  started = Clock.monotonic()
  var log = AuditLog.new()
  for i in 0..size {
    log.append(Entry { time: Moment.from_seconds(2 * i + 1), payload: "event {i}".into_bytes() })
  }

  built = Clock.monotonic()
  head = heads.skip_signature_check(log.head())
  for gap in 0..=size by 10 {
    window = Window.new(Moment.from_seconds(2 * gap), Moment.from_seconds(2 * gap))
    proof = log.prove_empty(window)
    if proof.later is :neighbor(later) and later.path.size > 20 { panic("a path is too long") }
    verdict = absence.check_proof(head, window, proof)
    if (verdict is :empty_so_far) != (gap == size) { panic("wrong verdict at gap {gap}") }
  }

  Console.print("{size} appends: {built - started}")
  Console.print("{size / 10 + 1} proofs built and checked: {Clock.monotonic() - built}")

  checked = Clock.monotonic()
  for past in 1..=size by 100 {
    moment = Moment.from_seconds(2 * (past / 2))
    window = Window.new(moment, moment)
    old_head = heads.skip_signature_check(log.head_at(past))
    verdict = absence.check_proof(old_head, window, log.prove_empty_at(window, past))
    if verdict is not :empty { panic("wrong verdict at size {past}") }
  }

  Console.print("{size / 100} more, at earlier sizes: {Clock.monotonic() - checked}")
}
