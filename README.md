# absence

Proves that an append-only audit log has no entry inside a time window. The log gives the two
entries that bracket the window, each with its inclusion path, or one entry and a boundary marker at
either end of the log. The auditor checks them against a signed tree head, and can follow the log
from one head to the next, with proofs that it only grew.

Add it to a program with `stet add PATH/TO/THIS/FOLDER audit/absence`. It needs no grants.

## Using it

```stet
import audit/absence { Entry, Proof, Verdict, Window }
import audit/absence/audit_log { AuditLog }
import audit/absence/auditor { Auditor }
import audit/absence/growth { GrowthProof }
import audit/absence/heads { Head, PublicKey, SignedHead }
import json
import keys { Key, Keys }

data CannotSign {}

// The log's side. `append` fails if the time is before the last entry's.
fn record(edit log: AuditLog, event: Str) {
  log.append(Entry { time: Clock.now(), payload: copy event.bytes })
}

fn sign(head: Head, private_key: Key) -> SignedHead {
  :ok(signature) = Keys.sign_with(private_key, :rsa_sha256, head.bytes_to_sign())
    else fail CannotSign {}
  SignedHead { head, signature }
}

// `prove_empty` fails if the window holds an entry.
fn answer(log: AuditLog, private_key: Key, window: Window) -> (SignedHead, Proof) {
  (sign(log.head(), private_key), log.prove_empty(window))
}

// The newest head, for an auditor that holds the one of size `held`.
fn update(log: AuditLog, private_key: Key, held: Size) -> (SignedHead, GrowthProof) {
  (sign(log.head(), private_key), log.prove_growth(held, log.entries.size))
}

// The auditor's side. Each call fails with its reason if the server's answer is wrong.
// It starts from the head that it saved, or the first time from one that the log sends.
fn start(key: PublicKey, saved: Str) -> Auditor { Auditor.new(key, json.decode<SignedHead>(saved)) }

// Returns what to save. A refusal leaves the auditor at the head that it held.
fn catch_up(edit follower: Auditor, signed: SignedHead, proof: GrowthProof) -> Text {
  follower.follow(signed, proof)
  json.encode(follower.signed)
}

// The log makes this proof by `prove_empty_at(window, size)`, with the size of the auditor's head.
// The auditor may have moved while the proof was on its way, as "After a move" says below.
fn audit(follower: Auditor, window: Window, proof: Proof) -> Verdict {
  follower.check_proof(window, proof)
}

// This checks one head alone, so it can't tell if the log has dropped an entry.
fn audit_once(key: PublicKey, window: Window, signed: SignedHead, proof: Proof) -> Verdict {
  absence.check_proof(heads.check_signature(signed, key), window, proof)
}
```

- `Window.new(opens, closes)` makes a window, which includes both of its ends.
- `PublicKey.from_der(bytes)` reads the log's RSA key, of at least 2,048 bits. Get it from somewhere
  other than the server's answer, and give each log its own.
- `Proof`, `GrowthProof` and `SignedHead` can be sent as JSON. A `Proof` shows its neighbors'
  payloads. A `GrowthProof` shows only stamps and hashes, though a hash can confirm a guessed
  payload.
- The verdict is `:empty`, or `:empty_so_far` if the head has no entry after the window. The log may
  then append one inside it, or may have already if the head is old, so ask again under a later
  head.
- `head_at(size)` and `prove_empty_at(window, size)` answer as the log did at an earlier size. They
  and `prove_growth(from, to)` fail with `BeyondLog`, which gives the log's size, if asked for more.
  Otherwise growth to a smaller size fails with `Shrinks`.
- Storing the log isn't part of this package. To load one, append its entries again.

`follow` checks the signature, and then calls `growth.check_growth(earlier, later, proof)`, which
takes any two heads that were checked with one log's key. It refuses with the first that applies:

| Refusal | When | It accuses |
|-|-|-|
| `:older` | The later head has fewer entries | Nobody |
| `:fork` | The heads have the same size, and differ | Whoever signed them |
| `:not_linked` | The proof doesn't show that the later head begins with exactly the earlier one's entries | Nobody |
| `:out_of_order` | An added entry is stamped before the earlier head's latest stamp | Whoever signed them |

demo/main.stet plays both sides, and tries three ways to cheat. The last is to drop an entry, which
only an auditor that follows the log catches:

    stet build demo/main.stet -o tmp/demo
    LOG_KEY="$(openssl genpkey -quiet -algorithm rsa)" tmp/demo

## After a move

An `Auditor` may move while a proof that it asked for is on its way. So it also accepts a proof
against its *previous head*, the one that it held before its last move to a larger head. The call is
the same, and you don't say which head the proof is for.

| The proof was made against | The auditor |
|-|-|
| The head that it holds | Accepts it, as `:empty` or `:empty_so_far` |
| Its previous head, where it's `:empty` | Accepts it, as `:empty` |
| Its previous head, where it's `:empty_so_far` | Refuses it, since the move may have added an entry in the window |
| Any other head | Refuses it |

A refusal gives the reason that applies against the head held now. For the third row that's
`:not_adjacent`, which an honest log can get, so ask again under the held head. Being offered the
same head again doesn't change the previous head, and nor does a refusal. It isn't saved, so an
auditor that has just started has none.

## What's left to you

- **Compare heads with other auditors.** A log can show each auditor a different history, and keep
  each one growing. They only find out by comparing heads. Two of one size that differ are a
  `:fork`. If their sizes differ, ask the log for a growth proof, and don't take them to agree until
  `check_growth` accepts it.
- **Get the stamps right.** `append` has no limit on how far ahead a stamp is. After one that's far
  in the future, the log refuses every entry until that time, and the period in between audits as
  `:empty`, though events were turned away in it. An auditor that has followed the log that far
  won't let it take the entry back.
- **Vet the log's key.** `from_der` reads a modulus that's prime or easy to factor, and anyone can
  then sign heads. `openssl pkey -pubin -inform DER -in KEY -pubcheck -text -noout` refuses one
  that's prime or has a small factor, and prints the key's numbers. Expect 2,048 to 4,096 bits and
  the exponent 65537, since 32,768 bits with an exponent as long take about 30 s for each head. No
  check finds every weak key, so also ask how it was made.
- **Limit the size of an answer** before you decode it. The package has no cap.

## Skipping the signature check

`check_proof` and `check_growth` take each head as a `Checked<Head>`, which only `heads` can make. A
test harness that has no keys gets one from `heads.skip_signature_check(head)`. An `Auditor` always
checks signatures. A production auditor bans the marked call in its package.stet, and then doesn't
build if it's used:

    limits
      nobody may use audit/absence/heads.skip_signature_check

`nobody may use other opt-outs` bans it too.

## What's proved

- In an accepted proof, both neighbors have paths to the root of the head that it's for, at adjacent
  positions. A marker is accepted only beside the first or the last position, or for an empty log.
- The earlier neighbor is stamped before the window opens, and the later one after it closes.
- A window that contains an entry gets no accepted proof against that head, and a neighbor can't
  differ from the log's own entry, unless the paths involved hold a SHA-256 collision. The first
  holds even if a dishonest log signs unsorted entries: no entry that has a path to the root can be
  hidden.
- The builder makes a proof exactly when the window is empty, and the checker accepts it against the
  log's head. The verdict is `:empty` exactly when the log has an entry after the window.
- After the verdict `:empty`, all that an `AuditLog` appends is stamped after the window, short of
  such a collision.
- No proof gets the refusal `:log_unordered` against an `AuditLog`'s head, again short of a
  collision.
- `head_at` and `prove_empty_at` give exactly what `head` and `prove_empty` gave at that size. They
  and `prove_growth` fail with `BeyondLog` exactly when a size is more than the log's, and give its
  size.
- Whatever heads an `Auditor` moves to, an entry that has a path under one that it held has a path
  under them too, at the same index, and no other entry has one there. After the verdict `:empty`,
  no entry in that window has a path under any of them. Both hold even if the log is dishonest,
  unless the paths and proofs involved hold a collision.
- An `AuditLog` makes a growth proof from any of its sizes to an equal or larger one, and the
  checker accepts it. Any other proof between those heads is `:not_linked`, short of a collision,
  and with the smaller head second, every proof is `:older`. So no forged proof gets an honest log
  accused.
- `check_growth` gives the first refusal that applies. For `:out_of_order`, that's in terms of the
  spans in the proof.
- An `Auditor` keeps its key, and only ever holds a head that the key signed. It starts exactly when
  the signature passes, and moves exactly when the signature and the growth do. A refusal changes
  nothing. It starts with no previous head, and only a move to a larger head changes that, to the
  head that it left.
- An `Auditor` accepts exactly the window proofs that `check_proof` accepts against the head that it
  holds, or calls `:empty` against its previous head, and gives the same verdict. It refuses any
  other for `check_proof`'s reason against the head that it holds.
- Whichever of the two heads a proof is for, an `Auditor` doesn't accept it for a window that has an
  entry with a path under the head that it holds. That holds even if the log is dishonest, unless
  the paths and proofs involved hold a collision.
- `check_signature` gives a checked head exactly when the signature is valid by RFC 8017 (PKCS #1
  v1.5, with SHA-256) for the bytes in the table below, and it's the head that was signed. One
  signature can't pass for two heads under one key, unless their bytes are a SHA-256 collision.
- `PublicKey.from_der` returns a key exactly when the bytes have the form of an RSA key, and it has
  their two numbers. That means an odd modulus of 2,048 to 2^46 bits, and an odd exponent that's at
  least 3 and less than the modulus.
- `append` adds to the end, and refuses just a backdated entry, which changes nothing. A log stays
  in timestamp order, and none of its methods changes or removes an entry.
- `Backdated` gives the last entry's time, and `NotEmpty` the index of the first entry in the
  window.
- A `Proof`, a `GrowthProof` and a `SignedHead` read back from their JSON unchanged.
- `check_signature`, `check_proof`, `check_growth`, `PublicKey.from_der` and an `Auditor`'s calls
  end, and never panic, whatever they're given. The same goes for the log's `append` and the calls
  that give its heads and proofs, and for `json.decode` of those three types.

The laws that span both sides are in proved.stet. The claims use the terms that model.stet and
rsa_model.stet define, and those about following also use history.stet's and growth_lemmas.stet's.

## Where the proofs stop

- They're about the heads that one auditor accepted. Whoever has the log's key can leave an entry
  out from the start, drop one before the auditor has a head that covers it, or show another auditor
  another history. An auditor that restarts from an old head forgets those that came after it. With
  `check_proof` alone, even an entry that an earlier head had can be dropped, and its window is then
  `:empty`.
- They don't show that a signature is hard to forge, or a collision hard to find. A modulus that's
  prime or easy to factor is still read as a key, and anyone can then sign heads.
- They take the claims of Stet's SHA-256, big integers and JSON as given.
- They assume that memory and time don't run out. The package doesn't limit the size of a server's
  answer, and a longer key takes longer to check.

## What's only tested

- That the models say what the standards do. Keys, signatures and hashes from other implementations
  are tried, and the tree is compared with RFC 9162's definition.
- That the ban stops a build, and that `check_signature` and the marked call are the only ways to
  get a `Checked<Head>`. That no other package can change or decode an `Auditor`.
- The JSON's layout, and which reason `check_proof` gives, apart from the rule on `:log_unordered`
  above.
- That a dishonest log which hashes correctly gets the refusal that reading its entries would give.
- That the example above builds under the ban, and runs. Its script and the demo's need `openssl`.
- Speed. A log of a million short entries took 2 s to build and 150 MB, and building and checking a
  proof took 8 µs. Getting two of its heads, and building, sending and checking their growth proof,
  took 12 µs, and the longest such proof was under 3 KB of JSON.

No cryptographer has reviewed this package, or the SHA-256 and big integers that it uses.

## The hashes

The tree has RFC 9162's shape, but a node is `earliest || latest || hash`, with the span of the
stamps below it. That lets a path show that the entries beside it are in order. Numbers are 8 bytes,
big-endian, and a time is its signed microseconds since 1970.

| | Bytes |
|-|-|
| A leaf's hash | SHA-256 of `0x00 \|\| time \|\| payload` |
| Any other node's hash | SHA-256 of `0x01 \|\| left node \|\| right node` |
| What's signed | `"absence tree head v1\n" \|\| size \|\| root node`, with no root for an empty log |

A growth proof isn't RFC 9162's consistency proof. It's the leaf of the earlier head's last entry,
and then that leaf's path under the later head. The siblings on its left rebuild the earlier root,
and those on its right span the added entries.
