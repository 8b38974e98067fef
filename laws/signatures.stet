// What's promised of a head's signature.

import ../heads { Head, PublicKey, SignedHead }
import ../lemmas/rsa_lemmas
import ../terms/collisions { collide }

// No two heads have the same bytes to sign.
pub proof fn heads_are_signed_apart(a: Head, b: Head) {
  claim if a.bytes_to_sign() == b.bytes_to_sign() { a == b }
}

// A server can't move a signature to another head, and no signature is good for every head.
pub proof fn signature_serves_one_head(a: SignedHead, b: SignedHead, key: PublicKey) {
  require a.signature == b.signature, a.head != b.head
  claim if heads.check_signature(a, key) returns _ and heads.check_signature(b, key) returns _ {
    collide([a.head.bytes_to_sign()], [b.head.bytes_to_sign()])
  }

  rsa_lemmas.block_fixes_digest(a.head.bytes_to_sign(), b.head.bytes_to_sign(), a.signature.size)
}
