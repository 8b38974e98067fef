// The terms that the claims use for RSA, taken from the standards. None of this is compiled, and it
// shares no code or constants with rsa.stet.

import big { bit_size, power }
import sha256 { sha256_of }

// What RFC 8017 asks of a public key (section 3.1), as far as one can tell without its factors. RFC
// 6962 sets the least size. The greatest is the most that `big` works with, and is 8 TiB.
pub spec fn is_key(modulus: Int, exponent: Int) -> Bool {
  2048 <= bit_size(modulus) <= 1 << 46
    and modulus % 2 == 1
    and 3 <= exponent < modulus
    and exponent % 2 == 1
}

// RFC 8017, section 8.2.2: the signature is as long as the modulus, and its power is the block.
pub spec fn verifies(modulus: Int, exponent: Int, message: [u8], signature: [u8]) -> Bool {
  pow256(signature.size - 1) <= modulus < pow256(signature.size)
    and big_endian(signature) < modulus
    and power(big_endian(signature), exponent) % modulus
      == big_endian(block(message, signature.size))
}

// RFC 8017, section 9.2, for SHA-256.
pub spec fn block(message: [u8], size: Int) -> [u8] {
  header: [u8] = [
    0x30, 0x31, 0x30, 0x0d, 0x06, 0x09, 0x60, 0x86, 0x48, 0x01, 0x65, 0x03, 0x04, 0x02, 0x01, 0x05,
    0x00, 0x04, 0x20,
  ]

  [0x00, 0x01] + repeated_byte(0xff, size - 54) + [0x00] + header + sha256_of(message)
}

pub spec data Numbers { modulus: Int, exponent: Int }

// The two numbers in a SubjectPublicKeyInfo for rsaEncryption (RFC 3279, section 2.3.1), or none if
// the bytes are anything else:
//
//     SEQUENCE { SEQUENCE { 1.2.840.113549.1.1.1, NULL }, BIT STRING { SEQUENCE { n, e } } }
pub spec fn numbers_in(der: [u8]) -> Numbers? {
  rsa_encryption: [u8] = [
    0x06, 0x09, 0x2a, 0x86, 0x48, 0x86, 0xf7, 0x0d, 0x01, 0x01, 0x01, 0x05, 0x00,
  ]

  info = try first_element(der)
  algorithm = try first_element(info.contents)
  bits = try first_element(algorithm.rest)

  // A BIT STRING's first byte counts the bits that its last one doesn't use.
  if bits.contents.size == 0 or bits.contents[0] != 0 { return none }
  pair = try first_element(bits.contents[1..])
  n = try first_element(pair.contents)
  e = try first_element(n.rest)

  if (info.tag, algorithm.tag, bits.tag) != (0x30, 0x30, 0x03) { return none }
  if (pair.tag, n.tag, e.tag) != (0x30, 0x02, 0x02) { return none }
  if info.rest.size + bits.rest.size + pair.rest.size + e.rest.size > 0 { return none }
  if algorithm.contents != rsa_encryption { return none }
  Numbers { modulus: twos_complement(n.contents), exponent: twos_complement(e.contents) }
}

pub spec data Element { tag: u8, contents: List<u8>, rest: List<u8> }

// An element is a tag, a length and that many bytes (X.690, section 8.1). A length is one byte
// below 128, or else 128 plus a count, and then that many bytes. The count may be from 1 to 7.
pub spec fn first_element(bytes: [u8]) -> Element? {
  if bytes.size < 2 { return none }
  is_short = bytes[1] < 128
  start = if is_short { 2 } else { 2 + (Int(bytes[1]) - 128) }
  if not is_short and not (3 <= start <= min(9, bytes.size)) { return none }
  end = start + if is_short { Int(bytes[1]) } else { big_endian(bytes[2..start]) }
  if end > bytes.size { return none }
  Element { tag: bytes[0], contents: bytes[start..end], rest: bytes[end..] }
}

pub spec fn twos_complement(bytes: [u8]) -> Int {
  big_endian(bytes) - if bytes.size > 0 and bytes[0] >= 128 { pow256(bytes.size) } else { 0 }
}
