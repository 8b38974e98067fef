// Verifies RSA signatures with SHA-256 and PKCS #1 v1.5 padding (RFC 8017, section 8.2.2). It only
// handles public values, so it needn't take constant time.

import big { Nat }
import cursor
import sha256 { sha256 }
import ./lemmas/rsa_lemmas
import ./terms/rsa_model

// RFC 6962 asks this of a log's key, since a shorter one may be factored.
const min_modulus_bits = 2048

// `big.pow_mod` has no answer for a longer one.
const max_modulus_bits = 1 << 46

const integer_tag: u8 = 0x02
const bit_string_tag: u8 = 0x03
const sequence_tag: u8 = 0x30

// The DER for rsaEncryption, and the DER that comes before a SHA-256 digest.
const rsa_algorithm: [u8] = [
  0x06, 0x09, 0x2a, 0x86, 0x48, 0x86, 0xf7, 0x0d, 0x01, 0x01, 0x01, 0x05, 0x00,
]

const sha256_header: [u8] = [
  0x30, 0x31, 0x30, 0x0d, 0x06, 0x09, 0x60, 0x86, 0x48, 0x01, 0x65, 0x03, 0x04, 0x02, 0x01, 0x05,
  0x00, 0x04, 0x20,
]

pub type PublicKey { modulus: Nat, exponent: Nat } where modulus.bit_length() >= min_modulus_bits
  claim rsa_model.is_key(@modulus.value(), @exponent.value())

pub spec fn PublicKey.verifies(self, message: [u8], signature: [u8]) -> Bool {
  rsa_model.verifies(@modulus.value(), @exponent.value(), message, signature)
}

// Reads a SubjectPublicKeyInfo, as `Keys.public_parts` returns it. Returns none unless it's an RSA
// key (RFC 8017, section 3.1) of at least 2,048 bits. It doesn't try to factor the modulus.
pub fn PublicKey.from_der(der: [u8]) -> PublicKey? uses nothing {
  claim never panics
  claim terminates
  claim if rsa_model.numbers_in(der) is some(numbers)
      and rsa_model.is_key(numbers.modulus, numbers.exponent) {
    result is some(key)
      and key.modulus.value() == numbers.modulus
      and key.exponent.value() == numbers.exponent
  } else {
    result is none
  }

  info = try only_element(der, sequence_tag)
  (algorithm, after_algorithm) = try element(info, sequence_tag)
  if algorithm != rsa_algorithm { return none }
  bits = try only_element(after_algorithm, bit_string_tag)
  numbers = try only_element(try bits.strip_prefix([0]), sequence_tag)
  (modulus_bytes, after_modulus) = try element(numbers, integer_tag)
  modulus = try natural(modulus_bytes)
  exponent = try natural(try only_element(after_modulus, integer_tag))

  // An even modulus gives away a factor, and anyone can sign for a power of two.
  if not modulus.is_odd() { return none }
  if not (min_modulus_bits <= modulus.bit_length() <= max_modulus_bits) { return none }

  // With an exponent of 1, a padded message would be its own signature.
  if not exponent.is_odd() or exponent.bit_length() < 2 { return none }
  if exponent.compare(modulus) >= 0 { return none }
  PublicKey { modulus, exponent }
}

// Reads the contents of a DER INTEGER, unless its top bit makes it negative.
fn natural(contents: [u8]) -> Nat? {
  if (try contents.first()) >= 0x80 { return none }
  Nat.from_bytes(contents)
}

// Returns the contents of the DER element that the input starts with, and what follows it.
fn element(input: [u8], tag: u8) -> ([u8], [u8])? {
  claim if rsa_model.first_element(input) is some(first) and first.tag == tag {
    result is some((contents, rest)) and contents == first.contents and rest == first.rest
  } else {
    result is none
  }

  var reader = cursor.new(input)
  {
    if reader.u8() != tag { return none }
    first = Int(reader.u8())
    if first == 0x80 or first > 0x87 { return none }
    contents = reader.bytes(if first < 0x80 { first } else { reader.be_uint(first - 0x80) })
    (contents, reader.rest)
  } catch cursor.Error(_) {
    none
  }
}

fn only_element(input: [u8], tag: u8) -> [u8]? {
  (contents, rest) = try element(input, tag)
  if rest.is_empty() { contents } else { none }
}

// This builds the one block that a valid signature can hold and compares with it, since parsing the
// padding is how verifiers have let forgeries in.
pub fn is_signed(key: PublicKey, message: [u8], signature: [u8]) -> Bool {
  claim result == key.verifies(message, signature)

  proof rsa_lemmas.size_in_bytes(key.modulus.value(), signature.size)
  proof big.bit_size_is_monotonic(key.exponent.value(), key.modulus.value())
  size = key.modulus.bit_length().ceil_div(8)
  if signature.size != size { return false }
  number = Nat.from_bytes(signature)
  if number.compare(key.modulus) >= 0 { return false }

  expected = Nat.from_bytes(block(message, size))
  found = big.pow_mod(number, key.exponent, key.modulus)
    else panic("a key's numbers are within pow_mod's limits")
  proof found.equals_by_value(expected)
  found == expected
}

fn block(message: [u8], size: Int) -> List<u8> {
  require min_modulus_bits <= 8 * size <= max_modulus_bits
  claim result == rsa_model.block(message, size)

  digest = sha256(message)
  padding = List.filled(size - 3 - sha256_header.size - digest.size, u8(0xff))
  concat([[0, 1], padding, [0], sha256_header, digest])
}
