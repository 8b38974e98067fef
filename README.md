# absence

Proves that an append-only audit log has no entry inside a time window. The log gives the two
entries that bracket the window, each with its inclusion path, or one entry and a boundary marker at
either end of the log. The auditor checks them against a signed tree head.

Add it to a program with `stet add PATH/TO/THIS/FOLDER audit/absence`. It needs no grants.

## Using it

```stet
import audit/absence { Entry, Proof, Verdict, Window }
import audit/absence/audit_log { AuditLog }
import audit/absence/heads { PublicKey, SignedHead }
import keys { Key, Keys }

data CannotSign {}

// The log's side. `append` fails if the time is before the last entry's.
fn record(edit log: AuditLog, event: Str) {
  log.append(Entry { time: Clock.now(), payload: copy event.bytes })
}

// `prove_empty` fails if the window holds an entry.
fn answer(log: AuditLog, private_key: Key, window: Window) -> (SignedHead, Proof) {
  proof = log.prove_empty(window)
  head = log.head()
  :ok(signature) = Keys.sign_with(private_key, :rsa_sha256, head.bytes_to_sign())
    else fail CannotSign {}
  (SignedHead { head, signature }, proof)
}

// The auditor's side. Each call fails with its reason if the server's answer is wrong.
fn audit(key: PublicKey, window: Window, signed: SignedHead, proof: Proof) -> Verdict {
  absence.check_proof(heads.check_signature(signed, key), window, proof)
}
```

- `Window.new(opens, closes)` makes a window, which includes both of its ends.
- `PublicKey.from_der(bytes)` reads the log's RSA key, of at least 2,048 bits. Get it from somewhere
  other than the server's answer, and give each log its own.
- `Proof` and `SignedHead` can be sent as JSON. A proof shows its neighbors' payloads.
- The verdict is `:empty`, or `:empty_so_far` if the head has no entry after the window. The log may
  then append one inside it, or may have already if the head is old, so ask again under a later head.
- A proof is about one head. Checking that a later head extends it isn't part of this package, and
  nor is storing the log. To load one, append its entries again.

demo/main.stet plays both sides, and tries three ways to cheat. The last is to drop an entry, which
only an auditor that follows the log catches:

    stet build demo/main.stet -o tmp/demo
    LOG_KEY="$(openssl genpkey -quiet -algorithm rsa)" tmp/demo

## Skipping the signature check

`check_proof` takes a `Checked<Head>`, which only `heads` can make. A test harness that has no keys
gets one from `heads.skip_signature_check(head)`. A production auditor bans that call in its
package.stet, and then doesn't build if it's used:

    limits
      nobody may use audit/absence/heads.skip_signature_check

`nobody may use other opt-outs` bans it too.

## What's proved

- In an accepted proof, both neighbors have paths to the head's root, at adjacent positions. A marker
  is accepted only beside the first or the last position, or for an empty log.
- The earlier neighbor is stamped before the window opens, and the later one after it closes.
- A window that contains an entry gets no accepted proof against that head, and a neighbor can't
  differ from the log's own entry, unless the paths involved hold a SHA-256 collision. The first holds
  even if a dishonest log signs unsorted entries: no entry that has a path to the root can be hidden.
- The builder makes a proof exactly when the window is empty, and the checker accepts it against the
  log's head. The verdict is `:empty` exactly when the log has an entry after the window.
- After the verdict `:empty`, all that an `AuditLog` appends is stamped after the window, short of
  such a collision.
- No proof gets the refusal `:log_unordered` against an `AuditLog`'s head, again short of a collision.
- `check_signature` gives a checked head exactly when the signature is valid by RFC 8017 (PKCS #1
  v1.5, with SHA-256) for the bytes in the table below, and it's the head that was signed. One
  signature can't pass for two heads under one key, unless their bytes are a SHA-256 collision.
- `PublicKey.from_der` returns a key exactly when the bytes have the form of an RSA key, and it has
  their two numbers. That means an odd modulus of 2,048 to 2^46 bits, and an odd exponent that's at
  least 3 and less than the modulus.
- `append` adds to the end, and refuses just a backdated entry, which changes nothing. A log stays in
  timestamp order, and none of its methods changes or removes an entry.
- `Backdated` gives the last entry's time, and `NotEmpty` the index of the first entry in the window.
- A `Proof` and a `SignedHead` read back from their JSON unchanged.
- `check_signature`, `check_proof` and `PublicKey.from_der` end, and never panic, whatever they're
  given. The same goes for the log's `append`, `head` and `prove_empty`, and for `json.decode` of a
  `Proof` or a `SignedHead`.

The laws that span both sides are in proved.stet. The claims use the terms that model.stet and
rsa_model.stet define.

## Where the proofs stop

- They're about the head that was signed. Whoever has the log's key can sign one that leaves an entry
  out, even an entry that an earlier head had, and its window is then `:empty`.
- They don't show that a signature is hard to forge, or a collision hard to find. A modulus that's
  prime or easy to factor is still read as a key, and anyone can then sign heads.
- They take the claims of Stet's SHA-256, big integers and JSON as given.
- They assume that memory and time don't run out. The package doesn't limit the size of a server's
  answer, and a longer key takes longer to check.

## What's only tested

- That the models say what the standards do. Keys, signatures and hashes from other implementations
  are tried, and the tree is compared with RFC 9162's definition.
- That the ban stops a build, and that `check_signature` and the marked call are the only ways to get
  a `Checked<Head>`.
- The JSON's layout, and which reason a refusal gives, apart from the rule on `:log_unordered` above.
- That the example above builds under the ban, and runs. Its script and the demo's need `openssl`.
- Speed. A log of a million short entries took 2 s to build and 150 MB, and building and checking a
  proof took 8 µs.

No cryptographer has reviewed this package, or the SHA-256 and big integers that it uses.

## The hashes

The tree has RFC 9162's shape, but a node is `earliest || latest || hash`, with the span of the
stamps below it. That lets a path show that the entries beside it are in order. Numbers are 8 bytes,
big-endian, and a time is its signed microseconds since 1970.

| | Bytes |
|-|-|
| A leaf's hash | SHA-256 of `0x00 \|\| time \|\| payload` |
| Any other node's hash | SHA-256 of `0x01 \|\| left node \|\| right node` |
| What's signed | `"absence tree head v1\n" \|\| size \|\| root node`, with no root for an empty log |
