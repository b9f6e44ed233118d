// A key finds its stream, until its batch is released.
import codec
import slices { Found, Full, Pool, RecordSize, Stream }

fn pool_of(capacity: Int = 1 << 20, sizes: [Int] = slices.default_schedule) -> Pool {
  Pool.new(capacity, RecordSize { streams: 0, bytes: 0 }, sizes)
}

fn open_new(edit pool: Pool, key: [u8]) -> Stream {
  Found { stream, is_new } = pool.find_or_open(key)
  expect is_new
  stream
}

test "a key gives the same stream until a release, and then a new one" {
  var pool = pool_of()
  mill = open_new(edit pool, "Mill")
  expect pool.number_of(mill) == 0 and pool.used == 32
  plain = pool.open()
  expect pool.number_of(plain) == 1 and pool.used == 44
  lane = open_new(edit pool, "Lane")
  expect pool.number_of(lane) == 2 and pool.used == 76

  pool.append(mill, "12")
  expect pool.find_or_open("Mill") == Found { stream: pool.stream(0), is_new: false }
  expect pool.chunks(mill).map(chunk => chunk.utf8_lossy()) == ["12"]
  expect pool.find("Mill") == mill
  for key in ["mill", "Mil", "Mills"] { expect pool.find(key) is none }
  expect pool.stream_count() == 3 and pool.used == 76
  expect pool.key_of(lane) == "Lane".bytes and pool.key_of(plain) is none

  pool.release()
  expect pool.used == 0 and pool.streams_by_key().is_empty() and pool.find("Mill") is none
  again = open_new(edit pool, "Mill")
  expect pool.number_of(again) == 0 and pool.read(again).is_empty() and again != mill
}

test "a key that doesn't fit leaves nothing, and a full pool still finds its keys" {
  var pool = pool_of(100, [8])
  mill = open_new(edit pool, "Mill")
  _ = open_new(edit pool, "Lane")
  expect pool.used == 64

  expect pool.find_or_open("Churchway") fails Full {}
  expect pool.find("Churchway") is none and pool.stream_count() == 2 and pool.used == 64

  row = open_new(edit pool, "Mill Row")
  expect pool.number_of(row) == 2 and pool.room() == 0
  expect pool.find_or_open("Mill") == Found { stream: mill, is_new: false }
  expect pool.find_or_open("") fails Full {}
}

test "keys are still found as the table grows, among streams that have none" {
  var pool = pool_of()
  for count in [3000, 5, 200] {
    for i in 0..count {
      pool.append(open_new(edit pool, "key {i}"), "bytes of {i}")
      _ = pool.open()
    }

    for i in 0..count {
      stream = pool.stream(2 * i)
      expect pool.find("key {i}") == stream and pool.key_of(stream) == "key {i}".bytes
      expect pool.read(stream) == "bytes of {i}".bytes
      expect pool.key_of(pool.stream(2 * i + 1)) is none and pool.find("key {count + i}") is none
    }

    pool.release()
  }
}

fn listed(pool: Pool) -> List<Int> { pool.streams_by_key().map(stream => pool.number_of(stream)) }

fn bytes_of(hex: Str) -> List<u8> { codec.from_hex(hex) else panic("the test's hex is valid") }

test "keys are listed by their bytes, and a shorter one first" {
  var pool = pool_of()
  _ = pool.open()
  for hex in ["ff", "6100", "", "62", "61", "00", "80", "610000"] {
    _ = open_new(edit pool, bytes_of(hex))
  }

  expect pool.used == 246 and listed(pool) == [3, 6, 5, 2, 8, 4, 7, 1]
  expect pool.key_of(pool.stream(3)) == "".bytes and pool.key_of(pool.stream(0)) is none

  _ = open_new(edit pool, bytes_of("6101"))
  expect listed(pool) == [3, 6, 5, 2, 8, 9, 4, 7, 1]
}
