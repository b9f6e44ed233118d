// Encodes a number as a LEB128 varint in a register, with no branch on its length.

// Eight bytes hold seven bits each.
pub const word_limit: u64 = 1 << 56
pub const max_size = 10

const more_flags: u64 = 0x0080_8080_8080_8080

// Returns the encoding as a little-endian word, padded with zeros, and its size in bytes.
pub inline fn to_word(n: u64) -> (u64, Int) {
  require n < word_limit

  size = ((n | 1).bit_width() + 6) / 7
  (spread(n) | (more_flags >> (8 * (8 - size))), size)
}

// Returns the encoding of a number that's too large for a word, and its size.
pub fn to_long(n: u64) -> ([u8; max_size], Int) {
  require n >= word_limit

  var bytes = [u8(0); max_size]
  bytes.store_le64(0, spread(n % word_limit) | 0x8080_8080_8080_8080)

  // The top bit is both the ninth byte's flag and all of the tenth.
  bytes[8] = u8(n >> 56)
  bytes[9] = u8(n >> 63)
  (bytes, 9 + Int(n >> 63))
}

// Moves each group of seven bits to a byte of its own.
inline fn spread(n: u64) -> u64 {
  halves = (n & 0xfff_ffff) | ((n & 0x00ff_ffff_f000_0000) << 4)
  quarters = (halves & 0x0000_3fff_0000_3fff) | ((halves & 0x0fff_c000_0fff_c000) << 2)
  (quarters & 0x007f_007f_007f_007f) | ((quarters & 0x3f80_3f80_3f80_3f80) << 1)
}
