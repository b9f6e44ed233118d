// No result depends on the hash, so only these tests would notice a bad one.

test "each byte of a key changes its hash, and so does its size" (seed: u64) {
  hasher = Hasher.new(seed)
  var hashes = Set<u64>()
  for size in 0..3 * block_size + 2 {
    var key = List.filled(size, u8(0))
    expect hashes.add(hasher.hash(key))

    for at in 0..size {
      key[at] = 1
      expect hashes.add(hasher.hash(key))
      key[at] = 0
    }
  }
}

test "keys that differ only in a counter spread over the high bits and the low" {
  hasher = Hasher.new(each(0, 1, (1 << 62) - 1))
  (before, after) = each((0, 0), (2, 0), (12, 0), (200, 0), (0, 200))
  var key = List.filled(before + 2 + after, u8(0)), high = [0; 64], low = [0; 64]
  for counter in 0..64 * 100 {
    key.store_be16(before, u16(counter))
    hash = hasher.hash(key)
    high[hash >> 58] += 1
    low[hash % 64] += 1
  }

  expect high.all(count => 50 < count < 150) and low.all(count => 50 < count < 150)
}

test "another seed gives another hash" (key: List<u8>) {
  expect Hasher.new(0).hash(key) != Hasher.new(1).hash(key)
}
