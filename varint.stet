// Encodes numbers as LEB128 varints without allocating.
import leb128
import ./words { is_word_of }

// `to_word` takes numbers of up to five bytes, which covers every u32.
pub const word_limit: u64 = 1 << 35
pub const max_size = 10

// For each size, the bits that say that another byte follows.
const more_flags: [u64; 6] = [0, 0, 0x80, 0x8080, 0x80_8080, 0x8080_8080]

// Returns the encoding as a little-endian word, padded with zeros, and its size in bytes. It has no
// branch on the size, which would be hard to predict.
pub inline fn to_word(n: u64) -> (u64, Int) {
  require n < word_limit

  claim 1 <= result.1 <= 5
  claim result.1 == leb128.encoding(n).size and is_word_of(result.0, leb128.encoding(n))

  // This divides by 7, rounding up, for any width to 35.
  size = ((n | 1).bit_width() * 37 + 222) >> 8

  // Adding a word's upper bits to it shifts them by one, which makes room for a flag.
  var word = n
  word += word & ~u64(0x7f)
  word += word & ~u64(0x7fff)
  word += word & ~u64(0x7f_ffff)
  word += word & ~u64(0x7fff_ffff)
  prove every k in 0..8 { byte_of(word | more_flags[size], k) == short_byte(n, k) } by bits
  proof short_encoding(n)
  (word | more_flags[size], size)
}

// Returns the encoding of any number, and its size.
pub fn to_bytes(n: u64) -> ([u8; max_size], Int) {
  claim 1 <= result.1 <= max_size and result.0[..result.1] == leb128.encoding(n)

  var bytes = [u8(0); max_size], last = 0, rest = n
  while rest >= 0x80 {
    invariant 0 <= last < max_size and rest == n >> (7 * last)
    invariant bytes[..last] + leb128.encoding(rest) == leb128.encoding(n)

    bytes[last] = u8.wrap(rest) | 0x80
    last += 1
    rest >>= 7
  }

  bytes[last] = u8(rest)
  (bytes, last + 1)
}

// The size and the bytes of a short number's encoding, in a form that a proof by bits can follow.
spec fn short_size(n: u64) -> Int {
  1 + Int(n >= 1 << 7) + Int(n >= 1 << 14) + Int(n >= 1 << 21) + Int(n >= 1 << 28)
}

spec fn short_byte(n: u64, k: Int) -> u8 {
  require 0 <= k < 8

  rest = n >> (7 * k)
  if rest < 0x80 { u8.wrap(rest) } else { u8.wrap(rest) | 0x80 }
}

proof fn short_encoding(n: u64) {
  require n < word_limit

  claim leb128.encoding(n).size == short_size(n)
  claim every k in 0..8 { (leb128.encoding(n).get(k) else 0) == short_byte(n, k) } by { cases k }

  unfold leb128.encoding(n) 5
}
