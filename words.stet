// What it means to handle a few bytes as one little-endian word.

pub const word_size = 8

// The word has these bytes, and then zeros.
pub spec fn is_word_of(word: u64, bytes: [u8]) -> Bool {
  bytes.size <= word_size and every k in 0..word_size { byte_of(word, k) == (bytes.get(k) else 0) }
}
