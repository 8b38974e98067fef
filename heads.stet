// Tree heads and their signatures. The checker only takes a `Checked<Head>`, and only this module
// can make one.

pub module

must only panic explicitly

import json { Json }
import ./terms/model
import ./rsa
import ./tree

pub type Node = tree.Node

// Commits to a log's first `size` entries. An empty log has no root.
pub data Head { size: Size, root: Node? } where (size == 0) == (root is none)

// The signature is RSA's with SHA-256 (`:rsa_sha256`), over `head.bytes_to_sign()`.
pub data SignedHead { head: Head, signature: List<u8> }
pub SignedHead is Json

// Keeps a signature that the log's key made for another purpose from passing as a head's.
const signing_context = "absence tree head v1\n"

pub fn Head.bytes_to_sign(self) -> List<u8> uses nothing {
  claim result == model.head_bytes(@size, @root)

  var message = concat([signing_context, u64(@size).be_bytes()])
  if @root is some(root) { message.extend(tree.node_bytes(root)) }
  message
}

// A head doesn't name its log, so each log needs a key of its own.
pub type PublicKey = rsa.PublicKey

// Marks a head that proofs may be checked against.
pub sealed Checked

pub data BadSignature {}

BadSignature is Shown {
  fn text(self) -> Text { "the tree head isn't signed by the log's key" }
}

pub fn check_signature(signed: SignedHead, key: PublicKey) -> Checked<Head> fails BadSignature
    uses nothing {
  claim never panics
  claim terminates
  claim succeeds == key.verifies(signed.head.bytes_to_sign(), signed.signature)
  claim if succeeds { head_of(result) == signed.head }

  if not rsa.is_signed(key, signed.head.bytes_to_sign(), signed.signature) { fail BadSignature {} }

  Checked(signed.head)
}

// For test harnesses that replay old logs without their keys. An auditor should ban this in
// package.stet, as README.md shows.
pub restricted fn skip_signature_check(head: Head) -> Checked<Head> uses nothing {
  weakens "Whoever supplies the head can make any window look empty."
  claim head_of(result) == head

  Checked(head)
}

pub fn head_of(checked: Checked<Head>) -> Head uses nothing { reveal checked }
