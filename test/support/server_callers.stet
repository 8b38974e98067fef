// The callers for test/server_example.sh, whose server starts from `long_log(SIZE)`. Two append at
// once, while a third audits. This prints an append's mean time in microseconds, and panics if
// anything's wrong.
import absence { Entry, Proof, Window }
import json { Json }
import keys { Keys }
import tasks
import web
import absence/auditor { Auditor }
import absence/growth { GrowthProof }
import absence/heads { Head, PublicKey, SignedHead }
import ./long_log { long_log }

const appends_each = 10_000

data Receipt is Json { index: Size, time: Moment }
data Answer is Json { signed: SignedHead, proof: Proof }
data Update is Json { signed: SignedHead, proof: GrowthProof }

// Returns each entry with its index, and the time that the calls took.
fn append_all(server: web.Client, caller: Str) -> (List<(Size, Entry)>, Duration) {
  started = Clock.monotonic()
  var appended = List<(Size, Entry)>()
  for i in 0..appends_each {
    payload = "{caller} {i}".into_bytes()
    receipt = server.post("/entries", :bytes("text/plain", payload)).parse_json<Receipt>()
    appended.push((receipt.index, Entry { time: receipt.time, payload }))
  }

  (appended, Clock.monotonic() - started)
}

// Follows the log to its final size, and returns that head. The proof for tomorrow ends in the end
// marker, so it only passes against the very head that it was made for.
fn audit(server: web.Client, key: PublicKey, final_size: Size) -> Head {
  var follower = Auditor.new(key, server.get_json<Update>("/update/0").signed)
  var moves = 0
  while follower.signed.head.size < final_size {
    for (moment, verdict) in [
      (Moment.from_seconds(1), absence.Verdict.empty),
      (Clock.now() + 24h, absence.Verdict.empty_so_far),
    ] {
      answer = server.get_json<Answer>("/answer?opens={moment}&closes={moment}")
      checked = heads.check_signature(answer.signed, key)
      window = Window.new(moment, moment)
      if absence.check_proof(checked, window, answer.proof) != verdict { panic("wrong verdict") }
    }

    update = server.get_json<Update>("/update/{follower.signed.head.size}")
    if update.signed.head.size > follower.signed.head.size { moves += 1 }
    follower.follow(update.signed, update.proof)
  }

  if moves < 2 { panic("the audit didn't overlap the appends") }
  follower.signed.head
}

// The script supplies a `main`, since `stet test` would take a file here with one for a script.
pub fn call_server() {
  size = Size.of(Env.get("SIZE")?.to_int() else -1) else panic("set SIZE")
  server = web.from_env(url: "URL", bearer: "TOKEN")
  private_key = Keys.get_private_key("LOG_KEY") else panic("set LOG_KEY")
  :ok(der, _) = Keys.public_parts(private_key) else panic("no public key")
  key = PublicKey.from_der(der) else panic("not an RSA key")

  (head, (first, first_time), (second, second_time)) = tasks.all(
    () => audit(server, key, size + 2 * appends_each),
    () => append_all(server, "first"),
    () => append_all(server, "second"),
  )

  // The log has every entry, at its receipt's index, if a log of just those has the same head.
  var expected = long_log(size)
  for (index, entry) in (first + second).sorted_by(appended => appended.0) {
    if index != expected.entries.size { panic("index {index} is given twice, or follows a gap") }
    expected.append(entry)
  }

  if expected.head() != head { panic("the log doesn't have the entries that were appended") }
  Console.print("{(first_time + second_time).micros() / (2 * appends_each)}")
}
