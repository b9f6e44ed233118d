import leb128
import sim
import tasks

// Makes a pool that never asks for a flush, so that a test can fill it.
fn pool_of(capacity: Int, sizes: [Int] = default_schedule) -> Pool {
  Pool.new(capacity, RecordSize { streams: 0, bytes: 0 }, sizes)
}

test "a marker becomes a link when a byte doesn't fit, and no sooner" {
  var pool = pool_of(24, [6, 9])
  stream = pool.open()
  expect pool.memory[18..24] == [0, 0, 0, 0, 0, 1]

  for byte in "abcde".bytes { pool.append_byte(stream, byte) }
  expect pool.memory[18..24] == ['a', 'b', 'c', 'd', 'e', 1] and pool.used == 10

  pool.append_byte(stream, 'f')
  expect pool.memory[18..24] == ['a', 'b', 0, 0, 0, 0]
  expect pool.memory[..9] == ['c', 'd', 'e', 'f', 0, 0, 0, 0, 2] and pool.used == 19
  expect pool.chunks(stream).map(chunk => chunk.utf8_lossy()) == ["ab", "cdef"]
}

test "an empty stream has no chunks" {
  var pool = pool_of(100)
  stream = pool.open()
  expect pool.chunks(stream).count() == 0 and pool.read(stream).is_empty()
}

test "zeros, and bytes that look like markers, read back" {
  byte: u8 = each(0, 1, 2, 255)
  var pool = pool_of(10_000, [5, 6, 20])
  streams = [pool.open(), pool.open()]
  for _ in 0..300 {
    for stream in streams { pool.append_byte(stream, byte) }
  }

  expect streams.all(stream => pool.read(stream) == List.filled(300, byte))
}

test "a stream can reach the last of 255 levels" {
  var pool = pool_of(10_000, List.filled(254, 5) + [50])
  stream = pool.open()
  bytes = List.filled_by(254 + 46 * 2 + 10, i => u8.wrap(i))
  for byte in bytes { pool.append_byte(stream, byte) }
  expect pool.read(stream) == bytes
  expect pool.chunks(stream).map(chunk => chunk.size) == List.filled(254, 1) + [46, 46, 10]
}

test "streams read back whether or not their last group is whole" {
  count = each(read_group - 1, read_group, read_group + 1, 2 * read_group + 9)
  sizes: List<Int> = each([5], [5, 6, 70], [8, 16, 2000])
  var pool = pool_of(1 << 20, sizes)
  contents = List.filled_by(count, number => List.filled(number * 7 % 110, u8.wrap(number)))
  for bytes in contents { pool.append(pool.open(), bytes) }
  for number, bytes in contents { expect pool.read(pool.stream(number)) == bytes }
}

test "a pool can be filled to its last byte" {
  var pool = pool_of(4 + 5 + 7, [5, 7])
  stream = pool.open()
  for byte in "abcdefg".bytes { pool.append_byte(stream, byte) }
  expect pool.room() == 0
  expect pool.append_byte(stream, 'h') fails Full {}
  expect pool.open() fails Full {}
  expect pool.read(stream) == "abcdefg".bytes
}

test "a capacity that links can't cover is refused" {
  capacity = each(-1, (1 << 32) + 1)
  expect pool_of(capacity) fails BadCapacity { .. }
}

test "a run of any length can be appended at any place in a slice" {
  bytes = List.filled_by(90, i => u8(i % 3))
  before = each(0..45)
  for count in 0..45 {
    var pool = pool_of(1000, [5, 12, 30])
    streams = [pool.open(), pool.open()]
    for part in [bytes[..before], bytes[before..before + count]] {
      for stream in streams { pool.append(stream, part) }
    }

    expect streams.all(stream => pool.read(stream) == bytes[..before + count])
  }
}

test "a run that only partly fits leaves no trace" {
  var pool = pool_of(4 + 5 + 7 + 7, [5, 7])
  stream = pool.open()
  pool.append(stream, "ab")
  before = copy pool.memory
  expect pool.append(stream, "cdefghijk") fails Full {}
  expect pool.memory == before and pool.used == 9

  pool.append(stream, "cdefghij")
  pool.append(stream, "")
  expect pool.read(stream) == "abcdefghij".bytes and pool.room() == 0
}

test "a word can be split at any byte, if the next slice fits in the pool" {
  next = each(11, 12)
  for before in 0..8 {
    for spare in [-1, 0] {
      var pool = pool_of(4 + 8 + next + spare, [8, next])
      stream = pool.open()
      pool.append(stream, "1234567".bytes[..before])
      word = "abcdefgh".bytes[..min(8, next + 3 - before)]
      memory = copy pool.memory
      if spare < 0 {
        expect pool.append(stream, word) fails Full {}
        expect pool.memory == memory
      } else {
        pool.append(stream, word)
        expect pool.read(stream) == concat(["1234567".bytes[..before], word])
        expect pool.memory[next - 1] == marker_for(1)
      }
    }
  }
}

test "a varint of any length can be appended at any place in a slice" {
  n = u64(1) << (7 * each(0..10))
  var pool = pool_of(10_000, [5, 13]), expected = List<u8>()
  stream = pool.open()
  for padding in 0..18 {
    zeros = List.filled(padding, u8(0))
    pool.append(stream, zeros)
    pool.append_varint(stream, n)
    expected.extend(zeros)
    leb128.put(edit expected, n)
  }

  expect pool.read(stream) == expected
}

test "a release leaves the memory as it was when new" {
  var pool = pool_of(500, [5, 9, 20])
  for _ in 0..3 {
    streams = [pool.open(), pool.open(), pool.open(), pool.find_or_open("Mill").stream]
    while pool.room() >= 20 {
      for stream in streams.first_items(pool.room() / 20) { pool.append_byte(stream, 255) }
    }

    pool.release()
    expect pool.room() == 500 and pool.stream_count() == 0 and pool.memory.all(byte => byte == 0)
  }
}

// Makes a pool that has opened all but one of the streams that README.md promises. The claims say
// nothing about a call that panics, so they'd allow any `max_serial`.
fn worn_pool(origin: Origin) -> Pool {
  var pool = pool_of(100)
  (pool.origin, pool.first_id) = (origin, origin + (1 << 56) - 1)
  pool
}

test "a pool can use its last serial, and then panics so that none is used twice" {
  origin = each(0, 1, origin_count - 1)
  var pool = worn_pool(origin)
  stream = pool.open()
  pool.append(stream, "last")
  expect pool.read(stream) == "last".bytes

  pool.release()
  expect not pool.has(stream)

  sim.allow_panics(1)
  expect tasks.isolated(() => {
    var worn = worn_pool(origin)
    _ = worn.open()
    worn.release()
    _ = worn.open()
  }) fails tasks.StopReport { .. }
}

fn refusal(capacity: Int, sizes: [Int]) -> Text {
  _ = Pool.new(capacity, RecordSize { streams: 1, bytes: 1 }, sizes) catch e { return "{e}" }
  "accepted"
}

test "a refusal says what was wrong" {
  expect refusal(-1, [8]) == "a pool has from 0 to 4294967296 bytes, and not -1"
  expect refusal(12, [8]) == "the largest record may need 21 bytes, but the pool's capacity is 12"
  expect refusal(99, []) == "the schedule has no sizes"
  expect refusal(99, List.filled(256, 8)) == "the schedule has more than 255 sizes"
  expect refusal(99, [4]) == "a slice has from 5 to 4294967296 bytes, and not 4"
  expect refusal(99, [9, 8]) == "the schedule shrinks to 8 bytes"
  expect "{Full {}}" == "the pool is full"
}
