// Why rsa.stet, which counts bits, agrees with RFC 8017, which compares numbers.

import big { bit_size }

// A number takes `size` bytes exactly when its bits round up to that many.
pub proof fn size_in_bytes(n: Int, size: Int) {
  require n > 0, size >= 0
  claim (pow256(size - 1) <= n < pow256(size)) == (size == bit_size(n).ceil_div(8))

  fits_in_bytes(n, size)
  if size > 0 { fits_in_bytes(n, size - 1) }
}

proof fn fits_in_bytes(n: Int, size: Int) {
  require n > 0, size >= 0
  claim (n < pow256(size)) == (bit_size(n) <= 8 * size)

  big.pow256_is_power_of_two(size)
  if n < pow256(size) {
    big.bit_size_at_most(n, 8 * size)
  } else {
    big.bit_size_upper_bound(n)
    big.power_of_two_is_monotonic(min(bit_size(n), 8 * size), 8 * size)
  }
}
