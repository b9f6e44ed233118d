import leb128

fn expect_standard_encoding(n: u64) {
  var expected = List<u8>()
  leb128.put(edit expected, n)
  (bytes, size) = to_bytes(n)
  expect bytes[..size] == expected
  if n < word_limit {
    expect to_word(n) == (expected.load_le64_padded(), expected.size)
  }
}

test "numbers at each power of two are encoded as std encodes them" {
  power = u64(1) << each(0..64)
  for n in [power - 1, power, power + 1, power + (power - 1)] { expect_standard_encoding(n) }
}

test "numbers of every length are encoded as std encodes them" (n: u64) {
  for shift in 0..64 { expect_standard_encoding(n >> shift) }
}
