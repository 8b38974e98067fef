// Facts about RFC 8017's numbers and blocks.

import big { bit_size }
import sha256 { sha256_of }
import ../terms/rsa_model { block }

// A number takes `size` bytes exactly when its bits round up to that many.
pub proof fn size_in_bytes(n: Int, size: Int) {
  require n > 0, size >= 0
  claim (pow256(size - 1) <= n < pow256(size)) == (size == bit_size(n).ceil_div(8))

  fits_in_bytes(n, size)  // It fits in `size` bytes.
  if size > 0 {
    fits_in_bytes(n, size - 1)  // It doesn't fit in one fewer.
  }
}

proof fn fits_in_bytes(n: Int, size: Int) {
  require n > 0, size >= 0
  claim (n < pow256(size)) == (bit_size(n) <= 8 * size)

  big.pow256_is_power_of_two(size)
  if n < pow256(size) { big.bit_size_at_most(n, 8 * size) } else { big.bit_size_upper_bound(n) }
}

// Two messages have the same block only if they have the same digest.
pub proof fn block_fixes_digest(a: [u8], b: [u8], size: Int) {
  claim if big_endian(block(a, size)) == big_endian(block(b, size)) { sha256_of(a) == sha256_of(b) }

  big_endian_order(block(a, size), block(b, size))
}
