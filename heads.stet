// Tree heads and their signatures. The checker only takes a `Checked<Head>`, and only this module
// can make one.

pub module

must only panic explicitly

import json { Json }
import verify
import ./tree

pub type Node = tree.Node

// Commits to a log's first `size` entries. An empty log has no root.
pub data Head { size: Size, root: Node? } where (size == 0) == (root is none)

// The signature is Ed25519's, over `head.bytes_to_sign()`.
pub data SignedHead { head: Head, signature: List<u8> }
pub SignedHead is Json

// Keeps a signature that the log's key made for another purpose from passing as a head's.
const signing_context = "absence tree head v1\n"

pub fn Head.bytes_to_sign(self) -> List<u8> uses nothing {
  var message = concat([signing_context, u64(@size).be_bytes()])
  if @root is some(root) { message.extend(tree.node_bytes(root)) }
  message
}

// A log's Ed25519 public key. A head doesn't name its log, so each log needs a key of its own.
pub type PublicKey { pub readonly bytes: List<u8> }

// What comes before the key in an Ed25519 SubjectPublicKeyInfo (RFC 8410).
const der_prefix: [u8] = [0x30, 0x2a, 0x30, 0x05, 0x06, 0x03, 0x2b, 0x65, 0x70, 0x03, 0x21, 0x00]

// Takes the key's 32 bytes, either bare or in the DER that `Keys.public_parts` returns.
pub fn PublicKey.from_bytes(encoded: [u8]) -> PublicKey? uses nothing {
  bytes = if encoded.size == 32 { encoded } else { try encoded.strip_prefix(der_prefix) }
  if bytes.size == 32 { PublicKey { bytes } } else { none }
}

// Marks a head that proofs may be checked against.
pub sealed Checked

pub data BadSignature {}

BadSignature is Shown {
  fn text(self) -> Text { "the tree head isn't signed by the log's key" }
}

pub fn check_signature(signed: SignedHead, key: PublicKey) -> Checked<Head> fails BadSignature
    uses nothing {
  claim succeeds == verify.ed25519(key.bytes, signed.head.bytes_to_sign(), signed.signature)
  claim if succeeds { head_of(result) == signed.head }

  if not verify.ed25519(key.bytes, signed.head.bytes_to_sign(), signed.signature) {
    fail BadSignature {}
  }

  Checked(signed.head)
}

// For test harnesses that replay old logs without their keys. An auditor should ban this in
// package.stet, as README.md shows.
pub restricted fn skip_signature_check(head: Head) -> Checked<Head> uses nothing {
  weakens "Whoever supplies the head can make any window look empty."
  claim head_of(result) == head

  Checked(head)
}

pub fn head_of(checked: Checked<Head>) -> Head uses nothing { reveal checked }
