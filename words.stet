// What it means to handle a few bytes as one little-endian word. This is only for proofs.

// The word has these bytes, and then zeros.
pub spec fn is_word_of(word: u64, bytes: [u8]) -> Bool {
  bytes.size <= 8 and every k in 0..8 { byte_of(word, k) == (bytes.get(k) else 0) }
}
