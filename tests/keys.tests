// A key finds its stream, until its batch is released.
import codec
import slices { Found, Full, RecordSize, Stream }
import ./callers { Caller, each_caller }
import ./helpers { listed }

fn Caller.open_new(edit self, key: [u8]) -> Stream {
  Found { stream, is_new } = @find_or_open(key)
  expect is_new
  stream
}

test "a key gives the same stream until a release, and then a new one" {
  var caller = each_caller()
  mill = caller.open_new("Mill")
  expect caller.number_of(mill) == 0 and caller.pool().used == 32
  plain = caller.open()
  expect caller.number_of(plain) == 1 and caller.pool().used == 44
  lane = caller.open_new("Lane")
  expect caller.number_of(lane) == 2 and caller.pool().used == 76

  caller.append(mill, "12")
  expect caller.find_or_open("Mill") == Found { stream: mill, is_new: false }
  expect caller.pool().chunks(mill).map(chunk => chunk.utf8_lossy()) == ["12"]
  expect caller.find("Mill") == mill
  for key in ["mill", "Mil", "Mills"] { expect caller.find(key) is none }
  expect caller.pool().stream_count() == 3 and caller.pool().used == 76
  expect caller.pool().key_of(lane) == "Lane".bytes and caller.pool().key_of(plain) is none

  caller.pool().release()
  expect caller.pool().used == 0
    and caller.pool().streams_by_key().is_empty()
    and caller.find("Mill") is none
  again = caller.open_new("Mill")
  expect caller.number_of(again) == 0 and caller.pool().read(again).is_empty() and again != mill
}

test "a key that doesn't fit leaves nothing, and a full pool still finds its keys" {
  var caller = each_caller(100, [8])
  mill = caller.open_new("Mill")
  _ = caller.open_new("Lane")
  expect caller.pool().used == 64

  expect caller.find_or_open("Churchway") fails Full {}
  expect caller.find("Churchway") is none
    and caller.pool().stream_count() == 2
    and caller.pool().used == 64

  row = caller.open_new("Mill Row")
  expect caller.number_of(row) == 2 and caller.pool().room() == 0
  expect caller.find_or_open("Mill") == Found { stream: mill, is_new: false }
  expect caller.find_or_open("") fails Full {}
}

test "keys are still found as the table grows, among streams that have none" {
  var caller = each_caller()
  for count in [3000, 5, 200] {
    for i in 0..count {
      stream = caller.open_new("key {i}")
      caller.append(stream, "bytes of {i}")
      _ = caller.open()
    }

    edit pool = caller.pool()
    for i in 0..count {
      stream = pool.stream(2 * i)
      expect pool.find("key {i}") == stream and pool.key_of(stream) == "key {i}".bytes
      expect pool.read(stream) == "bytes of {i}".bytes
      expect pool.key_of(pool.stream(2 * i + 1)) is none and pool.find("key {count + i}") is none
    }

    pool.release()
  }
}

fn bytes_of(hex: Str) -> List<u8> { codec.from_hex(hex) else panic("the test's hex is valid") }

test "keys are listed by their bytes, and a shorter one first" {
  var caller = each_caller()
  _ = caller.open()
  for hex in ["ff", "6100", "", "62", "61", "00", "80", "610000"] {
    _ = caller.open_new(bytes_of(hex))
  }

  expect caller.pool().used == 246 and listed(caller.pool()) == [3, 6, 5, 2, 8, 4, 7, 1]
  pool = caller.pool()
  expect pool.key_of(pool.stream(3)) == "".bytes and pool.key_of(pool.stream(0)) is none

  _ = caller.open_new(bytes_of("6101"))
  expect listed(caller.pool()) == [3, 6, 5, 2, 8, 9, 4, 7, 1]
}

test "a record of the largest keys fits until a flush is requested" {
  record = RecordSize { streams: 2, bytes: 0, keys: 2, key_bytes: 100 }
  capacity = each(156..=1000)
  var caller = each_caller(capacity, record: record), count = 0
  while not caller.writer.needs_flush() {
    _ = caller.open_new(count.zero_pad(50))
    _ = caller.open_new((count + 1).zero_pad(50))
    count += 2
  }

  expect count == capacity / 156 * 2
}
