// Encodes numbers as LEB128 varints without allocating.

// `to_word` takes numbers of up to five bytes, which covers every u32.
pub const word_limit: u64 = 1 << 35
pub const max_size = 10

// For each size, the bits that say that another byte follows.
const more_flags: [u64; 6] = [0, 0, 0x80, 0x8080, 0x80_8080, 0x8080_8080]

// Returns the encoding as a little-endian word, padded with zeros, and its size in bytes. It has no
// branch on the size, which would be hard to predict.
pub inline fn to_word(n: u64) -> (u64, Int) {
  require n < word_limit

  // This divides by 7, rounding up, for any width to 35.
  size = ((n | 1).bit_width() * 37 + 222) >> 8

  // Adding a word's upper bits to it shifts them by one, which opens a gap for a flag.
  var word = n
  word += word & ~u64(0x7f)
  word += word & ~u64(0x7fff)
  word += word & ~u64(0x7f_ffff)
  word += word & ~u64(0x7fff_ffff)
  (word | more_flags[size], size)
}

// Returns the encoding of any number, and its size.
pub fn to_bytes(n: u64) -> ([u8; max_size], Int) {
  var bytes = [u8(0); max_size], last = 0, rest = n
  while rest >= 0x80 {
    bytes[last] = u8.wrap(rest) | 0x80
    last += 1
    rest >>= 7
  }

  bytes[last] = u8(rest)
  (bytes, last + 1)
}
