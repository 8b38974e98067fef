# Reviews

## 2027-01-07, at 38ecba0

No bug found.

### What was tried
All of it went through a separate program that added the package with `stet add`.

- About 218,000 calls, compared with a model written in Python from README.md's "The hashes". Every
  head, proof, verdict and refusal agreed. The logs had many ties, the first and last moments, and
  payloads that look like nodes. Auditors met dropped, changed, inserted and unsorted entries, the
  same head twice, restarts, and proofs against held, previous and other heads. No accepted proof
  hid an entry, and no `:empty` window later gained one.
- Hostile JSON: cut short, sent twice, with a repeated or missing field, nested 5 million deep, with
  2 million unknown fields, with numbers and stamps of 10 million digits, and with a path of 500,000
  nodes. Each was refused or read rightly in under a second.
- A million entries with one stamp, a 50 MB payload, and a signed head of size 2^56. README.md's
  times and memory are about right.
- OpenSSL's keys and signatures from 2,048 to 4,096 bits, and with the exponent 3.
- Getting around the ban by a function value, a closure, a constant, a default, JSON, another
  package, `--dev`, `stet run` and a release, and changing a log's entries or a window from outside.
  None builds.

### For the owner to decide
README.md or NOTES.md names each of these gaps. Each was seen, and could hurt a user. L is the log
in TICKET.md's cases.

1. **An honest `:empty_so_far` answer still looks like cheating after a move.** An auditor holds L's
   size 4 and moves to 7. L's proof for 19:00 to 20:00 against size 4 was `:empty_so_far` before the
   move, and is now refused: "the proof's two sides aren't next to each other in the log". The
   ticket asks for the earlier verdict, and an auditor that polls for recent windows will meet this
   often. Accepting every such proof would be wrong, since the same one would pass 14:00 to 15:30,
   which holds e. But NOTES.md's question leaves out a middle way. This window opens after the held
   head's latest stamp, 18:00, so accepting it would hide nothing. Rule 2 would have to allow that.
2. **One bad stamp stops the log, and the outage audits as `:empty`.** After entries at 10:00 and a
   century later, one at 12:00 is refused, and 11:00 to 13:00 is `:empty`. With README.md's `record`,
   a clock that's set back by any amount also turns events away until it catches up.
3. **A dropped entry is only caught by an auditor that holds a head with it.** L drops d, at 13:00,
   and signs again. An auditor at size 4 refuses that head. But `check_proof` alone calls 12:30 to
   13:30 `:empty`, and so does an auditor that restarts from size 3 and follows it.
4. **An old head never expires.** L's signed empty head gives `:empty_so_far` for 09:00 to 19:00,
   which holds all seven entries. A new auditor can't tell that it's stale.
5. **A weak or huge key is read.** With a prime modulus of 2,048 bits, a head signed from the public
   key alone starts an auditor. README.md's `openssl` command does refuse that key. With 32,768 bits
   and an exponent as long, checking one head took 9 s.
