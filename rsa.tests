import ./signer { block_for, padded }
import ./vectors { decoded, key_of }

test "signatures from another implementation are accepted" {
  expect is_signed(key_of(vectors.log_key), "hello", decoded(vectors.hello))
  expect is_signed(key_of(vectors.other_key), "hello", decoded(vectors.other_hello))
  expect is_signed(key_of(vectors.uneven_key), "hello", decoded(vectors.uneven_hello))
}

test "a signature can't leave out its leading zero" {
  signature = decoded(vectors.uneven_hello)
  expect signature[0] == 0
  expect not is_signed(key_of(vectors.uneven_key), "hello", signature[1..])
}

test "the numbers that are their own powers sign nothing" (message: List<u8>) {
  key = key_of(each(vectors.log_key, vectors.other_key))
  minus_one = key.modulus.to_integer().sub_int(1).magnitude
  number = each(Nat.zero(), Nat.from_u64(1), minus_one)
  expect not is_signed(key, message, padded(number, key.modulus.bytes().size))
}

expect not is_signed(key_of(vectors.log_key), "hellO", decoded(vectors.hello))
expect not is_signed(key_of(vectors.log_key), "hello", decoded(vectors.hello_unreduced))
expect not is_signed(key_of(vectors.log_key), "hello", decoded(vectors.hello_badly_padded))
expect not is_signed(key_of(vectors.log_key), "hello", [0] + decoded(vectors.hello))
expect not is_signed(key_of(vectors.log_key), "hello", List.filled(256, u8(0)))

expect PublicKey.from_der(decoded(vectors.log_key))?.exponent == Nat.from_u64(65537)
expect PublicKey.from_der(decoded(vectors.short_key)) is none
expect PublicKey.from_der(decoded(vectors.ed25519_key)) is none

test "a key that's cut short or has bytes after it is refused" {
  der = decoded(vectors.log_key)
  for size in 0..der.size { expect PublicKey.from_der(der[..size]) is none }
  expect PublicKey.from_der(der + [0]) is none
}

test "a key that would accept anything is refused, as is an even exponent" {
  var der = decoded(vectors.other_key)
  der[der.size - 1] = each(0, 1, 2, 4)
  expect PublicKey.from_der(der) is none
}

// Writes a DER element, with its length in the fewest bytes.
fn tagged(tag: u8, contents: [u8]) -> List<u8> {
  if contents.size < 0x80 { return concat([[tag, u8(contents.size)], contents]) }
  length = Nat.from_u64(u64(contents.size)).bytes()
  concat([[tag, u8(0x80 + length.size)], length, contents])
}

// Takes the contents of the key's two INTEGERs, so that a test can write them wrongly.
fn key_der(modulus: [u8], exponent: [u8]) -> List<u8> {
  numbers = tagged(0x30, tagged(0x02, modulus) + tagged(0x02, exponent))
  tagged(0x30, tagged(0x30, rsa_algorithm) + tagged(0x03, [0] + numbers))
}

fn integer(number: Nat) -> List<u8> { number.to_integer().signed_bytes() }

fn power_of_two(bits: Size, plus: Int) -> Nat {
  Nat.from_u64(1).shl(bits).to_integer().add_int(plus).magnitude
}

test "these tests write a key as another implementation does" {
  text = each(vectors.log_key, vectors.other_key)
  key = key_of(text)
  expect key_der(integer(key.modulus), integer(key.exponent)) == decoded(text)
}

test "the modulus has to be odd, and of at least 2,048 bits" {
  expect PublicKey.from_der(key_der(integer(power_of_two(2047, 1)), [3])) is not none
  expect PublicKey.from_der(key_der(integer(power_of_two(2047, each(-1, 0, 2))), [3])) is none
}

test "the exponent has to be less than the modulus" {
  modulus = integer(power_of_two(2047, 3))
  expect PublicKey.from_der(key_der(modulus, integer(power_of_two(2047, 1)))) is not none
  exponent = each(power_of_two(2047, 3), power_of_two(2047, 5), power_of_two(4000, 1))
  expect PublicKey.from_der(key_der(modulus, integer(exponent))) is none
}

test "a negative or empty number is refused" {
  modulus = power_of_two(2047, 1).bytes()
  expect PublicKey.from_der(key_der([0] + modulus, [0, 0x81]))?.exponent == Nat.from_u64(0x81)
  expect PublicKey.from_der(key_der(modulus, [0, 0x81])) is none
  expect PublicKey.from_der(key_der([0] + modulus, [0x81])) is none
  expect PublicKey.from_der(key_der([], [3])) is none
  expect PublicKey.from_der(key_der([0] + modulus, [])) is none
}

test "a key is refused if any byte of its tags, lengths or algorithm is changed" {
  good = decoded(vectors.log_key)

  // Bytes 32 to 288 are the modulus, and those from 291 on are the exponent.
  for at in 0..291 {
    if at is 32..=288 { continue }
    var der = copy good
    for byte in 0..256 {
      der[at] = u8(byte)
      expect (PublicKey.from_der(der) is none) == (der != good)
    }
  }
}

test "nothing may follow the last part of any element" {
  (modulus, exponent) = (tagged(0x02, integer(power_of_two(2047, 1))), tagged(0x02, [3]))
  var extra = List.filled(4, List<u8>())
  spoiled = each(0..=4)
  if spoiled < 4 { extra[spoiled] = tagged(0x05, []) }
  numbers = tagged(0x30, concat([modulus, exponent, extra[0]]))
  bits = tagged(0x03, concat([[0], numbers, extra[1]]))
  der = tagged(0x30, concat([tagged(0x30, rsa_algorithm + extra[2]), bits, extra[3]]))
  expect (PublicKey.from_der(der) is none) == (spoiled < 4)
}

test "an element is read back at each size where its length grows" {
  contents = List.filled(each(0, 1, 127, 128, 255, 256, 65535, 65536), u8(7))
  expect element(tagged(0x02, contents) + [9], 0x02) is some((found, rest))
    and found == contents
    and rest == [9]
}

// 0x80 means that an end marker follows the contents, and not that there are none.
expect element([0x30, 0x80, 0, 0], 0x30) is none

// A length may take up to seven bytes, even if it needs fewer.
expect element([0x02, 0x87, 0, 0, 0, 0, 0, 0, 1, 5], 0x02) is some((found, _)) and found == [5]
expect element([0x02, 0x88, 0, 0, 0, 0, 0, 0, 0, 1, 5], 0x02) is none
expect element([0x02, 0x87, 0xff, 0xff, 0xff, 0xff, 0xff, 0xff, 0xff, 5], 0x02) is none

// Returns a key of this many bits, and a signature that it turns into this block. That takes no
// private key, since a number's cube is the block if the modulus is the difference between them.
fn rigged(block: [u8], bits: Size) -> (PublicKey, List<u8>) {
  (low, shift) = ((bits - 1) % 3, (bits - 1) / 3)
  target = Nat.from_bytes(block)

  // The cubes of 9/8, 11/8 and 14/8 are well inside 1..2, 2..4 and 4..8.
  root = Nat.from_u64([u64(9), 11, 14][low]).shl(shift - 3)
  number = if target.is_odd() { root } else { root.add(Nat.from_u64(1)) }
  modulus = number.pow(3).checked_sub(target) else panic("the block is too large")
  if modulus.bit_length() != bits { panic("the modulus has the wrong size") }
  key = PublicKey.from_der(key_der(integer(modulus), [3])) else panic("not a key")
  (key, padded(number, block.size))
}

test "a key of any size accepts just the signed message, at just one length" (message: List<u8>) {
  (bits, size) = each((2048, 256), (2049, 257), (2055, 257), (2056, 257), (2057, 258), (4096, 512))
  (key, signature) = rigged(block_for(message, size), bits)
  expect is_signed(key, message, signature)
  expect not is_signed(key, message + [0], signature)
  expect not is_signed(key, message, signature[1..])
  expect not is_signed(key, message, [0] + signature)
}

test "every byte of the signed block matters" {
  var block = block_for("hello", 256)
  block[each(0..256)] ^= each(0x01, 0x02)
  (key, signature) = rigged(block, 2048)
  expect not is_signed(key, "hello", signature)
}
