// A gap is a number less the last one that its stream was given.
import codec
import sim
import slices { Full, Pool, RecordSize, Stream }
import tasks

fn pool_of(capacity: Int = 1 << 20, sizes: [Int] = slices.default_schedule) -> Pool {
  Pool.new(capacity, RecordSize { streams: 0, bytes: 0 }, sizes)
}

fn hex_of(pool: Pool, stream: Stream) -> Text { codec.hex(pool.read(stream)) }

test "a first gap is from 0, and uses 8 bytes for the last number" {
  var pool = pool_of()
  stream = pool.open()
  expect pool.last_number(stream) is none and pool.used == 12

  for n in [5, 5, 305] { pool.append_gap(stream, u64(n)) }
  expect pool.last_number(stream) == 305
  expect hex_of(pool, stream) == "0500ac02" and pool.used == 20

  other = pool.open()
  pool.append_gap(other, 0)
  expect pool.last_number(other) == 0
  expect hex_of(pool, other) == "00" and pool.used == 40
}

test "other appends leave a last number alone, and a release forgets it" {
  var pool = pool_of()
  (mill, lane) = (pool.find_or_open("Mill").stream, pool.find_or_open("Lane").stream)
  pool.append_gap(mill, 7)
  pool.append_gap(lane, 7)
  pool.append_byte(mill, 0xff)
  pool.append_varint(mill, 1000)
  expect pool.last_number(mill) == 7

  pool.append_gap(mill, 9)
  pool.append_gap(lane, 200)
  expect hex_of(pool, mill) == "07ffe80702" and hex_of(pool, lane) == "07c101"
  expect pool.used == 80

  pool.release()
  again = pool.find_or_open("Lane").stream
  expect pool.last_number(again) is none
  pool.append_gap(again, 3)
  expect hex_of(pool, again) == "03" and pool.used == 40
}

test "a stream has no last number for coming before one that has" {
  var pool = pool_of()
  for _ in 0..2 {
    (early, late) = (pool.open(), pool.open())
    pool.append_gap(late, 9)
    expect pool.last_number(early) is none and pool.used == 32

    pool.append_gap(early, 0)
    pool.append_gap(early, 0)
    expect pool.last_number(early) == 0 and pool.last_number(late) == 9 and pool.used == 40
    pool.release()
  }
}

test "the largest number can be given twice" {
  var pool = pool_of()
  stream = pool.open()
  for _ in 0..2 { pool.append_gap(stream, u64.max_value()) }
  expect pool.last_number(stream) == u64.max_value()
  expect hex_of(pool, stream) == "ffffffffffffffffff0100" and pool.used == 36
}

test "a smaller number panics at its call, even in a full pool" {
  sim.allow_panics(1)
  capacity = each(1 << 20, 36)
  expect tasks.isolated(() => {
    var pool = pool_of(capacity)
    stream = pool.open()
    for _ in 0..2 { pool.append_gap(stream, u64.max_value()) }
    pool.append_gap(stream, u64.max_value() - 1)
  }) fails tasks.StopReport { .. }
}

test "a gap that doesn't fit changes nothing" {
  var pool = pool_of(39, [8])
  (first, second) = (pool.open(), pool.open())
  pool.append_gap(first, 1)
  expect pool.used == 32

  expect pool.append_gap(second, 1) fails Full {}
  expect hex_of(pool, second) == "" and pool.last_number(second) is none
  expect pool.append_gap(first, (1 << 49) + 1) fails Full {}
  pool.append_gap(first, 2)
  expect hex_of(pool, first) == "0101" and pool.used == 32
}

test "a first gap needs room for its last number and its slice together" {
  spare = each(-8..=0)
  var pool = pool_of(12 + 8 + 8 + spare, [8])
  stream = pool.open()
  if spare < 0 {
    expect pool.append_gap(stream, 1 << 49) fails Full {}
    expect pool.last_number(stream) is none and hex_of(pool, stream) == "" and pool.used == 12
  } else {
    pool.append_gap(stream, 1 << 49)
    expect hex_of(pool, stream) == "8080808080808001" and pool.room() == 0
  }
}
