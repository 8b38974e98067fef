# Reviews

## 2027-01-07, at 38ecba0

No bug found.

### What was tried
All of it went through a separate program that added the package with `stet add`.

- About 218,000 calls, compared with a model written in Python from README.md's "The hashes". Every
  head, proof, verdict and refusal agreed. The logs had many ties, the first and last moments, and
  payloads that look like nodes. Auditors met dropped, changed, inserted and unsorted entries, the
  same head twice, restarts, and proofs against held, previous and other heads. No accepted proof
  hid an entry, and no `:empty` window later gained one.
- Hostile JSON: cut short, sent twice, with a repeated or missing field, nested 5 million deep, with
  2 million unknown fields, with numbers and stamps of 10 million digits, and with a path of 500,000
  nodes. Each was refused or read rightly in under a second.
- A million entries with one stamp, a 50 MB payload, and a signed head of size 2^56. README.md's
  times and memory are about right.
- OpenSSL's keys and signatures from 2,048 to 4,096 bits, and with the exponent 3.
- Getting around the ban by a function value, a closure, a constant, a default, JSON, another
  package, `--dev`, `stet run` and a release, and changing a log's entries or a window from outside.
  None builds.

### For the owner to decide
README.md or NOTES.md names each of these gaps. Each was seen, and could hurt a user. L is the log
in TICKET.md's cases.

1. **An honest `:empty_so_far` answer still looks like cheating after a move.** An auditor holds L's
   size 4 and moves to 7. L's proof for 19:00 to 20:00 against size 4 was `:empty_so_far` before the
   move, and is now refused: "the proof's two sides aren't next to each other in the log". The
   ticket asks for the earlier verdict, and an auditor that polls for recent windows will meet this
   often. Accepting every such proof would be wrong, since the same one would pass 14:00 to 15:30,
   which holds e. But NOTES.md's question leaves out a middle way. This window opens after the held
   head's latest stamp, 18:00, so accepting it would hide nothing. Rule 2 would have to allow that.
2. **One bad stamp stops the log, and the outage audits as `:empty`.** After entries at 10:00 and a
   century later, one at 12:00 is refused, and 11:00 to 13:00 is `:empty`. With README.md's `record`,
   a clock that's set back by any amount also turns events away until it catches up.
3. **A dropped entry is only caught by an auditor that holds a head with it.** L drops d, at 13:00,
   and signs again. An auditor at size 4 refuses that head. But `check_proof` alone calls 12:30 to
   13:30 `:empty`, and so does an auditor that restarts from size 3 and follows it.
4. **An old head never expires.** L's signed empty head gives `:empty_so_far` for 09:00 to 19:00,
   which holds all seven entries. A new auditor can't tell that it's stale.
5. **A weak or huge key is read.** With a prime modulus of 2,048 bits, a head signed from the public
   key alone starts an auditor. README.md's `openssl` command does refuse that key. With 32,768 bits
   and an exponent as long, checking one head took 9 s.

## 2027-01-07, at 321da3e

No bug found. This review looked where the one above didn't, and the code hasn't changed since.

### What was tried
All of it went through separate programs that added the package with `stet add`.

- Signed logs of up to 2^56 entries, made from runs of equal entries, both sorted and not. Their
  sizes lay around 2^31, 2^32 and 2^53. An auditor's 3,000 starts, moves and verdicts, against held
  and previous heads, all agreed with a Python model.
- Payloads of every length below 1,100 bytes, and of 512 MB, 2 GB and 4 GB. Their hashes were right.
- 426 keys, of every size from 2,047 to 2,179 bits and others up to 16,384, with moduli at both ends
  of their size and exponents up to the modulus. The 2,047-bit keys were refused. The rest accepted
  the right signature, and refused near misses such as the signature plus the modulus.
- The same logs and keys in a development build, and from JavaScript, Wasm and Python. Every answer
  was the same.
- JSON as another program might write it: time zones, leap seconds, nanoseconds, nulls, escaped
  names and other kinds of base64. Each was read rightly, or refused with its place.
- Two cores appending 500,000 entries by README.md's `record`, while two auditors moved with answers
  on their way. No event was refused, and no `:empty` window held an entry. The only refusals were
  those of gap 1 above.
- The ban in a web page, in a task, and in libraries for six targets. Getting a `Checked<Head>` or
  an `Auditor` from a host, a port or another format, and editing part of an auditor's head. None
  builds. A harness's tests still run under the ban.

### For the owner to decide
These follow on from the five above. Each was seen, and could hurt a user. README.md names 7 to 10,
but not 6 or 11.

6. **The ban covers only the program whose block it's in.** `stet new` writes `limits src/main.stet`,
   and README.md says to put the line in a block that's already there. A second command in that
   project then calls `skip_signature_check`, and `stet release` ships it, with just a line in its
   report. A full-stack app's page builds with the call too. Each program's block needs the line.
   The ban also misses a second copy of the package that's added under another name, though
   `nobody may use other opt-outs` catches that.
7. **Whoever may ask for window proofs can read the log.** Seven windows, each just after the last
   answer's later neighbor, gave all seven of L's payloads. Only the middle of a run of tied or
   consecutive stamps would stay unseen. A growth proof gave up the payload "code 482913" to a
   search of six-digit codes in under a second.
8. **Two auditors can follow two histories.** Both start at L's size 3. One moves to L's size 7, and
   the other to a head without d, and is told that 12:30 to 13:30 is `:empty`. Neither sees a
   refusal. When they compare heads, the answer is `:not_linked`, which accuses nobody. It takes
   two signed heads of one size to get `:fork`, and the log needn't sign those.
9. **One key for two logs lets either answer for the other.** A second log with L's key has entries
   at 01:00 and 23:00. Its head starts an auditor that was meant for L, and 09:00 to 19:00 is then
   `:empty`, though it holds all of L's entries. L's own head of size 2 is refused as a `:fork`.
10. **An auditor follows a head whose added entries don't exist.** From L's size 4, it moves to a
    signed head of size 7 whose right half is a random hash, with the span 15:00 to 18:00.
11. **In `shared_state`, each append copies the whole log.** That's where Stet's guide puts a
    server's state. An append there took 7 ms at 100,000 entries and 75 ms at a million, against
    2 µs behind a `locked port`. README.md doesn't say how a server should hold its log.
