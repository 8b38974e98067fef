// Signs as RFC 8017 says, for the other tests to share. It uses none of rsa.stet's code, nor
// rsa_model.stet's, so that it can check them.
import big { Nat }
import codec
import sha256 { sha256 }
import ./heads { Head, SignedHead }
import ./vectors { decoded, signing_exponent, signing_key }

// The block of `size` bytes that's signed for this message, from section 9.2.
pub fn block_for(message: [u8], size: Size) -> List<u8> {
  header = "3031300d060960864801650304020105000420"
  hex = "0001{"ff".repeat(size - 54)}00{header}{codec.hex(sha256(message))}"
  codec.from_hex(hex) else panic("not hex")
}

pub fn padded(number: Nat, size: Size) -> List<u8> {
  number.padded_bytes(size) else panic("too large")
}

// The key has to have 2,048 bits, since its modulus is then always at this place in its DER.
pub fn sign(head: Head, key: Str = signing_key, exponent: Str = signing_exponent) -> SignedHead {
  modulus = Nat.from_bytes(decoded(key)[33..289])
  block = Nat.from_bytes(block_for(head.bytes_to_sign(), 256))
  number = big.pow_mod(block, Nat.from_bytes(decoded(exponent)), modulus) else panic("no modulus")
  SignedHead { head, signature: padded(number, 256) }
}
