// The terms that the claims use for RSA, taken from RFC 8017. None of this is compiled, and it
// shares no code or constants with rsa.stet.

import big { bit_size, power }
import sha256 { sha256_of }

// What section 3.1 asks of a public key, as far as one can tell without its factors. RFC 6962 sets
// the least size. The greatest is the most that `big` works with, and takes 8 TiB to write.
pub spec fn is_key(modulus: Int, exponent: Int) -> Bool {
  2048 <= bit_size(modulus) <= 1 << 46
    and modulus % 2 == 1
    and 3 <= exponent < modulus
    and exponent % 2 == 1
}

// Section 8.2.2: the signature is as long as the modulus, and its power is the message's block.
pub spec fn verifies(modulus: Int, exponent: Int, message: [u8], signature: [u8]) -> Bool {
  pow256(signature.size - 1) <= modulus < pow256(signature.size)
    and big_endian(signature) < modulus
    and power(big_endian(signature), exponent) % modulus
      == big_endian(block(message, signature.size))
}

// Section 9.2, for SHA-256.
pub spec fn block(message: [u8], size: Int) -> [u8] {
  header: [u8] = [
    0x30, 0x31, 0x30, 0x0d, 0x06, 0x09, 0x60, 0x86, 0x48, 0x01, 0x65, 0x03, 0x04, 0x02, 0x01, 0x05,
    0x00, 0x04, 0x20,
  ]

  [0x00, 0x01] + repeated_byte(0xff, size - 54) + [0x00] + header + sha256_of(message)
}
