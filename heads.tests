import codec
import ./tree { Entry, Tree }

// The key is RFC 8032's second test key. The signatures were made with Python's cryptography.
const key_hex = "3d4017c3e843895a92b70aa74d1b7ebc9c982ccf2ec4968cc0cd55f12af4660c"

const signature_of_three = "807691139b644f96d3ec0d551f96c6ad3366cd4c9fc266387565b978e833b983"
  + "0e28a88b93923f8b1a3f67a8c20082a9d033d908bf7d85d5ccb83efb87799f00"

const signature_of_empty = "2fe009cae58372e73d79559c50a4b2bad110d10b13aa4d255a1a7c4c660979d2"
  + "1055f58a5bad335ec304dc4bcfbab6d62d3e4596d641291526d683d71621ff01"

fn unhex(text: Str) -> List<u8> { codec.from_hex(text) else panic("not hex") }

fn key_of(text: Str) -> PublicKey { PublicKey.from_bytes(unhex(text)) else panic("not a key") }

fn signed_head_of_three() -> SignedHead {
  var three = Tree.new()
  for seconds in [10, 20, 30] {
    payload = "at {seconds}".into_bytes()
    three.push(tree.leaf(Entry { time: Moment.from_seconds(seconds), payload }))
  }

  SignedHead { head: Head { size: 3, root: three.root() }, signature: unhex(signature_of_three) }
}

test "a head that the log signed is accepted" {
  empty = SignedHead { head: Head { size: 0, root: none }, signature: unhex(signature_of_empty) }
  signed = each(empty, signed_head_of_three())
  expect head_of(check_signature(signed, key_of(key_hex))) == signed.head
}

test "the signature covers every part of the head" {
  signed = signed_head_of_three()
  root = signed.head.root else panic("it has entries")
  head = each(
    Head { size: 0, root: none },
    Head { size: 2, root },
    Head { size: 3, root: Node { ..root, earliest: root.earliest + 1us } },
    Head { size: 3, root: Node { ..root, latest: root.latest - 1us } },
    Head { size: 3, root: Node { ..root, hash: [0; 32] } },
  )

  expect check_signature(SignedHead { ..signed, head }, key_of(key_hex)) fails BadSignature {}
}

test "a signature with a changed byte is refused" {
  var signed = signed_head_of_three()
  signed.signature[each(0..64)] ^= 1
  expect check_signature(signed, key_of(key_hex)) fails BadSignature {}
}

test "a signature of the wrong length is refused" {
  var signed = signed_head_of_three()
  signed.signature.push(0)
  signed.signature.truncate(each(0, 63, 65))
  expect check_signature(signed, key_of(key_hex)) fails BadSignature {}
}

test "another log's key is refused" {
  other = key_of("d75a980182b10ab7d54bfed3c964073a0ee172f3daa62325af021a68f707511a")
  expect check_signature(signed_head_of_three(), other) fails BadSignature {}
}

// By the bare equation, the neutral point as a key accepts this signature of any message.
test "a key that would accept anything is refused" {
  neutral = "01" + "00".repeat(31)
  signed = SignedHead { ..signed_head_of_three(), signature: unhex(neutral + "00".repeat(32)) }
  expect check_signature(signed, key_of(neutral)) fails BadSignature {}
}

test "a key is 32 bytes, bare or in Ed25519's DER" {
  expect key_of("302a300506032b6570032100" + key_hex).bytes == unhex(key_hex)

  x25519 = "302a300506032b656e032100" + key_hex
  too_long = "302a300506032b6570032100" + key_hex + "00"
  for text in ["", key_hex + "00", x25519, too_long] {
    expect PublicKey.from_bytes(unhex(text)) is none
  }
}

test "the marked call takes a head with no signature" {
  head = signed_head_of_three().head
  expect head_of(skip_signature_check(head)) == head
}

test "a signed head reads back from JSON" {
  signed = signed_head_of_three()
  expect json.decode<SignedHead>(json.encode(signed)) == signed
}

test "a head whose size contradicts its root isn't read" {
  expect json.try_decode<SignedHead>(`{"head":{"size":0},"signature":""}`) is not none
  expect json.try_decode<SignedHead>(`{"head":{"size":3},"signature":""}`) is none
  rooted = json.encode(signed_head_of_three()).replace(`"size":3`, `"size":0`)
  expect json.try_decode<SignedHead>(rooted) is none
}
