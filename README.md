# absence

This Stet package proves that an append-only audit log has no entry inside a time window, so that an
auditor needn't take the log's word for it. The log keeps its entries in timestamp order, and signs
a *head*, which commits to all of them. Its proof is the window's two *neighbors*, the entries just
before and just after it, each with a path of hashes up to that head. At either end of the log, a
marker stands in for the missing neighbor.

**Whoever may ask for window proofs can read most of the log.** Each proof shows its neighbors'
payloads, and the asker chooses the windows, so four proofs can show a whole log of seven entries.

## A first audit

Make a project, and add the package to it. The package needs no grants.

```sh
stet new door tool empty
cd door
stet add PATH/TO/THIS/FOLDER audit/absence
```

Put this in src/main.stet. It plays both the log and its auditor.

```stet
import error
import keys { Key, Keys }
import time
import audit/absence { Entry, Proof, Verdict, Window }
import audit/absence/audit_log { AuditLog }
import audit/absence/heads { Head, PublicKey, SignedHead }

// The log's side. The package never sees the private key.
fn sign(head: Head, private_key: Key) -> SignedHead {
  :ok(signature) = Keys.sign_with(private_key, :rsa_sha256, head.bytes_to_sign())
    else fail error.other("can't sign")
  SignedHead { head, signature }
}

// The auditor's side. It fails with the reason if the signature or the proof is wrong.
fn audit_once(key: PublicKey, window: Window, signed: SignedHead, proof: Proof) -> Verdict {
  absence.check_proof(heads.check_signature(signed, key), window, proof)
}

fn at(clock: Str) -> Moment {
  time.parse("2027-01-07T{clock}:00Z") else panic("not a time")
}

fn main() {
  private_key = Keys.get_private_key("LOG_KEY") else fail error.other("set LOG_KEY")
  :ok(der, _) = Keys.public_parts(private_key) else fail error.other("no public key")
  key = PublicKey.from_der(der) else fail error.other("not an RSA key of at least 2,048 bits")

  var log = AuditLog.new()  // `append` fails if an entry is stamped before the last one.
  for (clock, event) in [("09:00", "unlocked"), ("12:30", "opened"), ("17:00", "locked")] {
    log.append(Entry { time: at(clock), payload: copy event.bytes })
  }

  signed = sign(log.head(), private_key)
  for (opens, closes) in [("10:00", "12:00"), ("12:00", "13:00"), ("18:00", "23:00")] {
    window = Window.new(at(opens), at(closes))
    proof = log.prove_empty(window) catch e {
      Console.print("{opens} to {closes}: {e}")
      continue
    }

    Console.print("{opens} to {closes}: {audit_once(key, window, signed, proof).name}")
  }
}
```

Run it with a new key for the log:

```sh
LOG_KEY="$(openssl genpkey -quiet -algorithm rsa)" stet run
```

```text
10:00 to 12:00: empty
12:00 to 13:00: entry 1 is inside the window
18:00 to 23:00: empty_so_far
```

- A window includes both of its ends.
- The verdict is `:empty_so_far` if the head has no entry after the window. The log may then append
  one inside it, or may have already if the head is old, so ask again under a later head.
- This package doesn't store the log. To load one, append its entries again.
- A `Proof` and a `SignedHead` can be sent as JSON.

## Following a log

One head alone can't show that the log has dropped an entry and signed again, and that entry's
window is then `:empty`. To catch that, use an `Auditor`. It holds a head, and only moves to another
on a `GrowthProof`, which shows that the log did nothing but grow. These lines add to the program
above:

```stet
import json
import audit/absence/auditor { Auditor }
import audit/absence/growth { GrowthProof }

// The log's side. This gives its newest head to an auditor that holds the one of size `held`.
fn update(log: AuditLog, private_key: Key, held: Size) -> (SignedHead, GrowthProof) {
  (sign(log.head(), private_key), log.prove_growth(held, log.entries.size))
}

// The auditor starts from the head that it saved, or the first time from one that the log sends.
fn start(key: PublicKey, saved: Str) -> Auditor { Auditor.new(key, json.decode<SignedHead>(saved)) }

// Returns what to save. A refusal leaves the auditor at the head that it held.
fn catch_up(edit follower: Auditor, signed: SignedHead, proof: GrowthProof) -> Text {
  follower.follow(signed, proof)
  json.encode(follower.signed)
}

// The log makes this proof by `prove_empty_at(window, size)`, with the size of the auditor's head.
fn audit(follower: Auditor, window: Window, proof: Proof) -> Verdict {
  follower.check_proof(window, proof)
}
```

- `head_at(size)` and `prove_empty_at(window, size)` answer as the log did at an earlier size. They
  and `prove_growth(from, to)` fail with `BeyondLog` if asked for more than the log's size.
  Otherwise growth to a smaller size fails with `Shrinks`.
- A `GrowthProof` can be sent as JSON too. It shows only stamps and hashes, though a hash can
  confirm a guessed payload.

`follow` checks the signature, and then calls `growth.check_growth(earlier, later, proof)`, which
takes any two heads that were checked with one log's key. It refuses with the first that applies:

| Refusal | When | It accuses |
|-|-|-|
| `:older` | The later head has fewer entries | Nobody |
| `:fork` | The heads have the same size, and differ | Whoever signed them |
| `:not_linked` | The proof doesn't show that the later head begins with exactly the earlier one's entries | Nobody |
| `:out_of_order` | An added entry is stamped before the earlier head's latest stamp | Whoever signed them |

demo/main.stet tries three ways to cheat, and says at its top how to run it.

### After a move

An `Auditor` may move while a window proof is on its way. So it also takes a proof against its
*previous head*, the one that it held before its last move to a larger head. Being offered the same
head again doesn't change that one, and nor does a refusal. It isn't saved, so an auditor that has
just started has none.

| The proof was made against | The auditor's `check_proof` |
|-|-|
| The head that it holds | Accepts it, as `:empty` or `:empty_so_far` |
| Its previous head, where it's `:empty` | Accepts it, as `:empty` |
| Its previous head, where it's `:empty_so_far` | Refuses it as `:out_of_date`, whatever the window, since the move may have added an entry there |
| Any other head | Refuses it |

`:out_of_date` accuses nobody, and says nothing of whether the window is empty. Ask again under the
held head. Any other refusal gives the reason that applies against that head. An honest log's answer
can still get one of those if the auditor moved twice while it was on its way, or restarted from a
later head.

## In a server

Hold the log behind a `locked port`, which changes it in place. Several callers can then append and
ask for proofs at once, and an append takes about 2 µs, at a thousand entries or a million.

**Don't keep it in `shared_state`,** where a server's state usually goes. Each change there copies
the whole log, so an append takes 2 to 10 ms at 100,000 entries, and 20 to 90 ms at a million,
depending on the machine. That stays slow, since only its own tables and queues escape the copy.

```stet
import cores
import error
import json { Json }
import keys { Key, Keys }
import settings
import audit/absence { Entry, Proof, Window }
import audit/absence/audit_log { AuditLog, Backdated, BeyondLog, NotEmpty, Shrinks }
import audit/absence/growth { GrowthProof }
import audit/absence/heads { Head, SignedHead }
import server/auth
import server/config
import server/http { SignedIn }
import server/verbs { Verbs }

// Each of these methods holds the lock from start to finish.
locked port Audit = HeldLog { record, answer, update }

type HeldLog { log: AuditLog }

data Receipt is Json { index: Size, time: Moment }

// Read the clock in here. Otherwise another caller could get in first with a later stamp, and this
// entry would be refused.
fn HeldLog.record(edit self, take payload: List<u8>) -> Receipt fails Backdated {
  receipt = Receipt { index: @log.entries.size, time: Clock.now() }
  @log.append(Entry { time: receipt.time, payload })
  receipt
}

// Get a head and its proof in one call, since the log can grow between two.
fn HeldLog.answer(self, window: Window) -> (Head, Proof) fails NotEmpty {
  (@log.head(), @log.prove_empty(window))
}

fn HeldLog.update(self, held: Size) -> (Head, GrowthProof) fails BeyondLog | Shrinks {
  (@log.head(), @log.prove_growth(held, @log.entries.size))
}

// Signing is slow, so it comes after the lock is released.
fn sign(head: Head) -> SignedHead {
  :ok(signature) = Keys.sign_with(settings.Given<Key>.get(), :rsa_sha256, head.bytes_to_sign())
    else fail error.other("can't sign")
  SignedHead { head, signature }
}

data Asked is http.Query { opens: Moment, closes: Moment }
data Answer is Json { signed: SignedHead, proof: Proof }
data Update is Json { signed: SignedHead, proof: GrowthProof }

fn post_entry(_: SignedIn<Text>, body: http.Body) -> Receipt {
  Audit.record(copy body.bytes) catch _ { fail error.conflict(code: "backdated") }
}

fn get_answer(_: SignedIn<Text>, asked: Asked) -> Answer {
  window = Window.new(asked.opens, asked.closes) catch _ { fail error.bad_request("reversed") }
  (head, proof) = Audit.answer(window) catch _ { fail error.conflict(code: "not_empty") }
  Answer { signed: sign(head), proof }
}

fn get_update(_: SignedIn<Text>, held: Size) -> Update {
  (head, proof) = Audit.update(held) catch _ { fail error.conflict(code: "beyond_log") }
  Update { signed: sign(head), proof }
}

// Your `main` loads the log, and calls this.
fn serve(take log: AuditLog) {
  port = settings.port("PORT") else 8080
  tokens = config.tokens_from_env("TOKENS")
  private_key = Keys.get_private_key("LOG_KEY") else fail settings.invalid("LOG_KEY", "is required")

  // This goes around `cores.each`. Inside it, each core would have a log of its own.
  with Audit = HeldLog { log }, settings.Given = settings.give(private_key) {
    cores.each(config.core_count(port), _ => {
      http.serve(
        "127.0.0.1",
        port,
        http.Config {},
        request => auth.by_token(request.bearer(), tokens),
        http.json_errors,
        router => {
          router.write("POST /entries", post_entry)
          router.read_with_access("GET /answer", get_answer)
          router.read_with_access("GET /update/:held", get_update)
        },
      )
    })
  }
}
```

- This goes in the src/main.stet of `stet new DIR server empty`. TOKENS holds `name:token` pairs,
  and LOG_KEY the private key in PEM. Anyone with a token may append, and can read entries by asking
  for proofs, so give it your own rules on who may call.
- Nothing here saves the log, so it's lost when the server stops.
- Nothing is rolled back under the lock, and a panic in `record` would end the server. `append`
  never panics, and changes nothing if it fails, so do any other work outside that method.

## Skipping the signature check

`check_proof` and `check_growth` take each head as a `Checked<Head>`, which only `heads` can make. A
test harness that has no keys gets one from `heads.skip_signature_check(head)`. An `Auditor` always
checks signatures.

A production auditor bans the marked call in its package.stet, and then doesn't build if it's used.
Tests may still use it. **The ban covers only the programs of the `limits` block that it's in,** and
each command, server, web page and library that you ship counts as a program.

1. Add the line `nobody may use other opt-outs` to every `limits` block. It covers each copy of the
   package that you add, under any name. A line that names the call would cover only one.
2. Give each program that has no block a new one, with that line. `stet new` writes none for a
   second command. A block names a command's main file, or a page's or a library's folder. So with
   two commands and a page, and leaving out the blocks' other lines, you'd have:

       limits src/main.stet
         nobody may use other opt-outs

       limits src/report/main.stet
         nobody may use other opt-outs

       limits site
         nobody may use other opt-outs

3. Build each program. The line bans other packages' opt-outs too, so if the build refuses one that
   you need, allow just that one, by the `only` line that the error gives. Never do that for
   `skip_signature_check`. A new full-stack app with accounts needs this in its server's block:

       only src/account_mail may use Transport.implement

The ban can't reach these by itself:

- **A program that you add later.** Nothing warns you that it isn't banned, so repeat the steps.
- **The package's files, if you copy them** among your own or into a `trusted` folder. Use
  `stet add` instead, or also name that copy's call in every block, as in
  `nobody may use src/vendor/heads.skip_signature_check`.

`stet needs FILE` lists the opt-outs that a program uses, whether or not it's banned. Before you
ship, check that it doesn't list `skip_signature_check` for any main file, or for a page's folder.

## What's left to you

- **Compare heads with other auditors.** A log can show each auditor a different history, and keep
  each one growing. Two heads of one size that differ are a `:fork`. If their sizes differ, ask the
  log for a growth proof, and don't take them to agree until `check_growth` accepts it.
- **Follow the log closely, and save each head.** Whoever has the log's key can leave an entry out
  from the start, or drop one before the auditor has a head that covers it. An auditor that restarts
  from an old head forgets those that came after it. A head carries no time, so nothing in it shows
  how old it is.
- **Get the stamps right.** After a stamp that's far in the future, the log refuses every entry
  until that time, and the period in between audits as `:empty`, though events were turned away in
  it. An auditor that has followed the log that far won't let it take the entry back. A clock that's
  set back also turns events away, until it catches up.
- **Give each log its own key,** since a head doesn't name its log. Get the public key from
  somewhere other than the log's answer.
- **Vet that key.** `PublicKey.from_der` reads a modulus that's prime or easy to factor, and anyone
  can then sign heads. `openssl pkey -pubin -inform DER -in KEY -pubcheck -text -noout` refuses one
  that's prime or has a small factor, and prints the key's numbers. Expect 2,048 to 4,096 bits and
  the exponent 65537, since 32,768 bits with an exponent as long take about 30 s for each head. No
  check finds every weak key, so also ask how it was made.
- **Limit the size of an answer** before you decode it. The package has no cap.

## What's proved

An entry is *under* a head if it has a path to that head's root. The rules marked † hold unless
someone has found a SHA-256 collision: a case that broke one would contain a collision. A name in
parentheses is a law, in the file that its heading gives. Each other rule is claimed on the call or
the type that it's about.

**`check_proof`, against one head** (laws/one_head.stet)

- In an accepted proof, the two neighbors are under the head, and next to each other. A marker is
  accepted only at its own end of the log.
- The earlier neighbor is stamped before the window opens, and the later one after it closes.
- No proof is accepted for a window that has an entry under the head, even if a dishonest log signs
  unsorted entries. † (`no_entry_is_hidden`)
- No proof is refused as `:out_of_date`.

**An honest log, kept in an `AuditLog`** (laws/honest_log.stet)

- `append` adds to the end, and refuses only a backdated entry, which changes nothing. The log stays
  in timestamp order, and none of its methods changes or removes an entry.
- Each of its entries is under its head.
- No proof is accepted against its head for a window that holds one of them. †
  (`no_logged_entry_is_hidden`)
- A neighbor that's accepted against its head is the entry that it has at that index. †
  (`neighbor_is_genuine`)
- It makes a proof exactly when the window is empty, and that proof is accepted against its head.
  It's `:empty` exactly when the log has an entry after the window. (`empty_window_is_accepted`)
- After `:empty`, all that it appends is stamped after the window. † (`empty_verdict_is_final`)
- `head_at` and `prove_empty_at` give exactly what `head` and `prove_empty` gave at that size.
  (`past_is_unchanged`)
- It makes a growth proof from any of its sizes to an equal or larger one, and that proof is
  accepted. (`honest_growth_is_accepted`)
- No forged proof gets it accused. A window proof is never `:log_unordered`. A growth proof other
  than its own is `:not_linked`, or `:older` if the smaller head is given second. †
  (`honest_log_is_not_blamed`, `honest_growth_is_not_blamed`)
- Its proof against an auditor's held or previous head is accepted, or else is `:out_of_date`.
  (`honest_answer_is_not_blamed`)
- `BeyondLog` is given exactly when a call asks for more than the log's size, and holds that size.
  `Backdated` holds the last entry's time, and `NotEmpty` the index of the window's first entry.

**An `Auditor`, even if the log is dishonest** (laws/following.stet)

- It keeps its key, and only holds a head whose signature passes with that key. It starts exactly
  when the signature passes, and moves exactly when the growth proof does too. A refusal changes
  nothing.
- `check_growth` gives the first refusal that applies, in the order of the table in "Following a
  log". For `:out_of_order`, it goes by the earliest and latest stamps that the two heads commit to.
- An entry under a head that it has held is under every head that it moves to, at the same index,
  and no other entry is at that index. † (`followed_entry_is_kept`)
- It starts with no previous head. On a move to a larger head, the one that it left becomes its
  previous head, and nothing else changes that.
- It accepts exactly the window proofs that `check_proof` accepts against the head that it holds, or
  calls `:empty` against its previous head, and gives the same verdict.
- It refuses a proof as `:out_of_date` exactly when `check_proof` calls it `:empty_so_far` against
  its previous head. Any other refusal has `check_proof`'s reason against the head that it holds.
- It accepts no proof, against either head, for a window that has an entry under the head that it
  holds. † (`answer_hides_nothing`)
- Once it has called a window `:empty`, no head that it moves to has an entry in that window. †
  (`followed_window_stays_empty`)

**Signatures and keys** (laws/signatures.stet)

- `check_signature` accepts a head exactly when its signature is valid by RFC 8017 (PKCS #1 v1.5,
  with SHA-256) for the bytes in "The hashes", and returns that same head.
- No two heads have the same bytes to sign, so one signature can't pass for two under one key. †
  (`heads_are_signed_apart`, `signature_serves_one_head`)
- `PublicKey.from_der` returns a key exactly when the bytes have the form of an RSA key, with an odd
  modulus of 2,048 to 2^46 bits, and an odd exponent that's at least 3 and less than the modulus.
  The key has those two numbers.

**Any input** (laws/messages.stet)

- A `Proof`, a `GrowthProof` and a `SignedHead` read back from their JSON unchanged. Decoding one
  from any bytes ends, and never panics. (`answer_survives_json`, `any_json_can_be_read`)
- These calls also end, and never panic, whatever they're given: `check_signature`, `check_proof`,
  `check_growth`, `PublicKey.from_der`, an `Auditor`'s calls, and the log's `append` and its calls
  that give heads and proofs.

The proofs are about the heads that one auditor accepted, and cover none of what's left to you
above. They show what a head commits to, and not that the log still stores those entries or will
hand them over. They don't show that a signature is hard to forge, or a collision hard to find. They
take the claims of Stet's SHA-256, big integers and JSON as given, and assume that memory and time
don't run out.

No cryptographer has reviewed this package, or the SHA-256 and big integers that it uses.

## What's only tested

- The claims' definitions, in terms/, say what the standards do. The code is tried on other
  implementations' keys, signatures and hashes, and compared with RFC 9162's definition of the tree.
- The ban stops a build. test/ban.sh follows the steps above in new projects, with commands, a
  library, a server and a page.
- `check_signature` and the marked call are the only ways to get a `Checked<Head>`, and no other
  package can change or decode an `Auditor`. test/forged_heads.sh tries the other ways.
- The JSON keeps its layout, and the failures keep their words. Which reason `check_proof` gives is
  also only tested, apart from the rules on `:log_unordered` and `:out_of_date` above.
- A dishonest log that hashes correctly gets the refusal that reading its entries would give.
- The three examples above build under the ban, and run. The server is called by two writers and an
  auditor at once. Their scripts and the demo's need `openssl`, and the server's also `python3`.
- Speed is measured. A million short entries took 2 s to append and 150 MB, and building and
  checking a proof took 8 µs. Getting two of its heads, and building, sending and checking their
  growth proof, took 12 µs, and the longest such proof was under 3 KB of JSON. test/speed.sh fails
  if getting a head, building a proof, or a growth proof's whole trip takes over five times as long
  at a million entries as at a thousand.

## The hashes

The tree has RFC 9162's shape, but a node is `earliest || latest || hash`, with the span of the
stamps below it. That lets a path show that the entries beside it are in order. Numbers are 8 bytes,
big-endian, and a time is its signed microseconds since 1970.

| | Bytes |
|-|-|
| A leaf's hash | SHA-256 of `0x00 \|\| time \|\| payload` |
| Any other node's hash | SHA-256 of `0x01 \|\| left node \|\| right node` |
| What's signed | `"absence tree head v1\n" \|\| size \|\| root node`, with no root for an empty log |

A growth proof isn't RFC 9162's consistency proof. It's the leaf of the earlier head's last entry,
and then that leaf's path under the later head. The siblings on its left rebuild the earlier root,
and those on its right span the added entries.
