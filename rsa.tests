import ./vectors { decoded, key_of }

test "signatures from another implementation are accepted" {
  expect is_signed(key_of(vectors.log_key), "hello", decoded(vectors.hello))
  expect is_signed(key_of(vectors.other_key), "hello", decoded(vectors.other_hello))
}

expect not is_signed(key_of(vectors.log_key), "hellO", decoded(vectors.hello))
expect not is_signed(key_of(vectors.log_key), "hello", decoded(vectors.hello_unreduced))
expect not is_signed(key_of(vectors.log_key), "hello", decoded(vectors.hello_badly_padded))
expect not is_signed(key_of(vectors.log_key), "hello", [0] + decoded(vectors.hello))
expect not is_signed(key_of(vectors.log_key), "hello", List.filled(256, u8(0)))

expect PublicKey.from_der(decoded(vectors.log_key))?.exponent == Nat.from_u64(65537)
expect PublicKey.from_der(decoded(vectors.short_key)) is none
expect PublicKey.from_der(decoded(vectors.ed25519_key)) is none

test "a key that's cut short or has bytes after it is refused" {
  der = decoded(vectors.log_key)
  for size in 0..der.size { expect PublicKey.from_der(der[..size]) is none }
  expect PublicKey.from_der(der + [0]) is none
}

test "a key that would accept anything is refused, as is an even exponent" {
  var der = decoded(vectors.other_key)
  der[der.size - 1] = each(0, 1, 2, 4)
  expect PublicKey.from_der(der) is none
}
