// Hashes a pool's keys, in the manner of wyhash. Each pool has secrets of its own, so keys can't
// easily be picked to collide. With std's xxh or siphash, a lookup took longer than in a Map.
import splitmix

const block_size = 16

pub type Hasher { first_secret: u64, second_secret: u64 }

pub fn Hasher.new(seed: u64) -> Hasher {
  var state = seed
  Hasher { first_secret: splitmix.next(edit state), second_secret: splitmix.next(edit state) }
}

pub inline fn Hasher.hash(self, key: [u8]) -> u64 {
  claim result == @hash_of(key)
  claim terminates

  var state = @first_secret, rest = key
  while rest.size > block_size {
    invariant @absorbed(state, rest) == @absorbed(@first_secret, key)

    state = @with_block(state, rest[..block_size])
    rest = rest[block_size..]
  }

  finished(@with_last_block(state, rest), u64(key.size))
}

// The hash without its loop, for proofs. They only need to know that a key always has the same one.
pub spec fn Hasher.hash_of(self, key: [u8]) -> u64 {
  opaque

  finished(@absorbed(@first_secret, key), u64.wrap(key.size))
}

spec fn Hasher.absorbed(self, state: u64, rest: [u8]) -> u64 {
  decreases rest.size

  if rest.size <= block_size { return @with_last_block(state, rest) }
  @absorbed(@with_block(state, rest[..block_size]), rest[block_size..])
}

inline fn Hasher.with_block(self, state: u64, block: [u8]) -> u64 {
  proved require block.size == block_size

  fold(block.load_le64(0) ^ state, block.load_le64(8) ^ @second_secret)
}

inline fn Hasher.with_last_block(self, state: u64, block: [u8]) -> u64 {
  proved require block.size <= block_size

  (front, back) = last_words(block)
  fold(front ^ state, back ^ @second_secret)
}

inline fn finished(state: u64, size: u64) -> u64 { fold(state ^ size, splitmix.increment) }

// Returns two words that have all of a block's bytes between them, and may have some twice. From
// 4 bytes up it has no branch on the size, which would be hard to predict.
inline fn last_words(block: [u8]) -> (u64, u64) {
  proved require block.size <= block_size

  if block.size < 4 { return (block.load_le64_padded(), 0) }
  last = block.size - 4
  stride = (block.size >> 3) << 2
  (pair_at(block, 0, stride), pair_at(block, last, last - stride))
}

inline fn pair_at(block: [u8], high: Int, low: Int) -> u64 {
  proved require 0 <= high <= block.size - 4 and 0 <= low <= block.size - 4

  (u64(block.load_le32(high)) << 32) | u64(block.load_le32(low))
}

inline fn fold(a: u64, b: u64) -> u64 { (a *% b) ^ a.mul_high(b) }
