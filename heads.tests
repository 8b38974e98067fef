import ./samples { day, log_of, log_with }
import ./vectors { decoded, key_of, log_key, other_key, signature_of_empty, signature_of_three }

fn signed_head_of_three() -> SignedHead {
  SignedHead { head: log_of([10, 20, 30]).head(), signature: decoded(signature_of_three) }
}

test "a head that the log signed is accepted" {
  empty = SignedHead { head: Head { size: 0, root: none }, signature: decoded(signature_of_empty) }
  signed = each(empty, signed_head_of_three())
  expect head_of(check_signature(signed, key_of(log_key))) == signed.head
}

test "the signature covers every part of the head" {
  signed = signed_head_of_three()
  root = signed.head.root else panic("it has entries")
  head = each(
    Head { size: 0, root: none },
    Head { size: 2, root },
    Head { size: 3, root: Node { ..root, earliest: root.earliest + 1us } },
    Head { size: 3, root: Node { ..root, latest: root.latest - 1us } },
    Head { size: 3, root: Node { ..root, hash: [0; 32] } },
  )

  expect check_signature(SignedHead { ..signed, head }, key_of(log_key)) fails BadSignature {}
}

test "a signature with a changed byte is refused" {
  var signed = signed_head_of_three()
  signed.signature[each(0..256)] ^= 1
  expect check_signature(signed, key_of(log_key)) fails BadSignature {}
}

test "a signature of the wrong length is refused" {
  var signed = signed_head_of_three()
  signed.signature.push(0)
  signed.signature.truncate(each(0, 255, 257))
  expect check_signature(signed, key_of(log_key)) fails BadSignature {}
}

test "another log's key is refused" {
  expect check_signature(signed_head_of_three(), key_of(other_key)) fails BadSignature {}
}

test "the marked call takes a head with no signature" {
  head = signed_head_of_three().head
  expect head_of(skip_signature_check(head)) == head
}

test "a signed head reads back from JSON" {
  signed = signed_head_of_three()
  expect json.decode<SignedHead>(json.encode(signed)) == signed
}

test "a signed head's JSON keeps its layout" {
  expect json.encode(SignedHead { head: log_with(day()).head(), signature: [] })
    == `{"head":{"size":7,"root":{"earliest":"2027-01-07T10:00:00.000Z",`
      + `"latest":"2027-01-07T18:00:00.000Z",`
      + `"hash":"eAe+PCWaDAJdpDoUY7pL/GydSbrpwgIES1dB/DO7SN0="}},"signature":""}`
}

test "a head has 77 bytes to sign, or 29 if it's empty" {
  expect log_with(day()).head().bytes_to_sign().size == 77
  expect Head { size: 0, root: none }.bytes_to_sign().size == 29
}

test "a head whose size contradicts its root isn't read" {
  expect json.try_decode<SignedHead>(`{"head":{"size":0},"signature":""}`) is not none
  expect json.try_decode<SignedHead>(`{"head":{"size":3},"signature":""}`) is none
  rooted = json.encode(signed_head_of_three()).replace(`"size":3`, `"size":0`)
  expect json.try_decode<SignedHead>(rooted) is none
}
