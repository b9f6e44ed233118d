// Handles a few bytes as one little-endian word.

pub const word_size = 8

// A mask for each number of low bytes in a word.
pub const low_bytes: [u64; word_size + 1] = [
  0, 0xff, 0xffff, 0xff_ffff, 0xffff_ffff, 0xff_ffff_ffff, 0xffff_ffff_ffff, 0xff_ffff_ffff_ffff,
  0xffff_ffff_ffff_ffff,
]

// Writes a word's first `count` bytes over zeros, with one store. `ahead` is the word that's there
// now. The bytes beyond them may be another stream's, and are stored back as they were.
pub inline fn write(edit memory: [u8], at: Int, ahead: u64, word: u64, count: Int) {
  proved require 0 <= at <= memory.size - word_size and ahead == memory.load_le64(at)
  proved require has_only(word, count) and are_zeros(memory, at, at + count)

  claim is_written(old memory, memory, at, bytes_of(word, count))

  proof {
    loaded_word_has_bytes(memory, at)
    merged(ahead, word)
  }

  memory.store_le64(at, ahead | word)
}

// The little-endian number in the four bytes at `at`.
pub spec fn le32_at(memory: [u8], at: Int) -> Int {
  require 0 <= at <= memory.size - 4

  Int(memory[at])
    + 0x100 * Int(memory[at + 1])
    + 0x1_0000 * Int(memory[at + 2])
    + 0x100_0000 * Int(memory[at + 3])
}

// `after` is `before` with `part` written at `start`.
pub spec fn is_written(before: [u8], after: [u8], start: Int, part: [u8]) -> Bool {
  after.size == before.size and every at in 0..after.size {
    after[at] == if start <= at < start + part.size { part[at - start] } else { before[at] }
  }
}

pub spec fn is_changed_within(before: [u8], after: [u8], start: Int, end: Int) -> Bool {
  after.size == before.size
    and every at in 0..after.size { start <= at < end or after[at] == before[at] }
}

pub spec fn are_zeros(memory: [u8], start: Int, end: Int) -> Bool {
  0 <= start <= end <= memory.size and every at in start..end { memory[at] == 0 }
}

// The word's bytes are zeros after the first `count`.
pub spec fn has_only(word: u64, count: Int) -> Bool {
  0 <= count <= word_size and every k in count..word_size { byte_of(word, k) == 0 }
}

// The word has these bytes, and then zeros.
pub spec fn is_word_of(word: u64, bytes: [u8]) -> Bool {
  bytes.size <= word_size and every k in 0..word_size { byte_of(word, k) == (bytes.get(k) else 0) }
}

// A word's first `count` bytes.
pub spec fn bytes_of(word: u64, count: Int) -> List<u8> {
  opaque

  require 0 <= count <= word_size

  claim result.size == count and every k in 0..count { result[k] == byte_of(word, k) }

  range_list(0, count).map(k => byte_of(word, k))
}

pub proof fn masked(word: u64, count: Int) {
  require 0 <= count <= word_size

  spec low = word & low_bytes[count]
  claim every k in 0..word_size {
    byte_of(low, k) == if k < count { byte_of(word, k) } else { 0 }
  } by {
    cases count
  }

  claim (low == 0) == every k in 0..count { byte_of(word, k) == 0 }
}

proof fn merged(a: u64, b: u64) {
  claim every k in 0..word_size {
    if byte_of(a, k) == 0 { byte_of(a | b, k) == byte_of(b, k) }
  }

  claim every k in 0..word_size {
    if byte_of(b, k) == 0 { byte_of(a | b, k) == byte_of(a, k) }
  }
}

// A mask and a shift cut a word's bytes in two.
pub proof fn split(word: u64, count: Int, at: Int) {
  require has_only(word, count), 0 <= at < count

  spec low = word & low_bytes[at]
  spec high = word >> (8 * at)
  claim has_only(low, at) and bytes_of(low, at) == bytes_of(word, count)[..at]
  claim has_only(high, count - at) and bytes_of(high, count - at) == bytes_of(word, count)[at..]

  masked(word, at)
  prove every k in 0..word_size {
    byte_of(word >> (8 * at), k) == if k + at < word_size { byte_of(word, k + at) } else { 0 }
  }
}

// Counting trailing zeros finds the first byte that isn't zero.
pub proof fn first_byte(word: u64) {
  spec count = word.trailing_zeros() / 8
  claim every k in 0..count { byte_of(word, k) == 0 }
  claim if word == 0 { count == word_size } else { count < word_size and byte_of(word, count) != 0 }
}
