// Calls at the very edge of what a pool has: no room at all, its last byte and its last stream.
import codec
import sim
import slices { Full, Pool, RecordSize }
import tasks
import ./callers { each_caller }
import ./helpers { hex_of }

test "a pool of no bytes refuses every stream, and can still be released" {
  var caller = each_caller(0)
  expect not caller.writer.needs_flush()
  expect caller.open() fails Full {}
  expect caller.find_or_open("") fails Full {}
  expect caller.find("") is none and caller.pool().streams_by_key().is_empty()

  for _ in 0..2 { caller.pool().release() }
  expect caller.pool().stream_count() == 0 and caller.pool().used == 0
}

test "a pool with no room left still takes what fits in its streams' slices" {
  var caller = each_caller(60, [8], RecordSize { streams: 1, bytes: 1 })
  mill = caller.find_or_open("Mill").stream
  caller.append_gap(mill, 5)
  expect caller.writer.needs_flush() and caller.pool().used == 40
  expect caller.find_or_open("Lane") fails Full {}

  stream = caller.open()
  caller.append_gap(stream, 1)
  expect caller.pool().room() == 0
  caller.append_gap(stream, 2)
  expect hex_of(caller.pool(), stream) == "0101"

  caller.append(mill, List.filled(6, u8(0)))
  expect caller.append_gap(mill, 5) fails Full {}
  caller.append(mill, "")
  expect hex_of(caller.pool(), mill) == "05000000000000" and caller.last_number(mill) == 5
}

test "keys and gaps work in the smallest slices, and go on after a read" {
  var caller = each_caller(sizes: [5, 6])
  mill = caller.find_or_open("Mill").stream
  caller.append_gap(mill, 300)
  expect hex_of(caller.pool(), mill) == "ac02"
  expect caller.pool().streams_by_key() == [mill] and caller.pool().used == 37

  caller.append(mill, [0, 0])
  caller.append_gap(mill, 428)
  lane = caller.find_or_open("Lane").stream
  expect caller.pool().streams_by_key() == [lane, mill]
  expect caller.pool().chunks(mill).map(chunk => codec.hex(chunk)) == ["ac", "0200008001"]
  expect caller.last_number(mill) == 428 and caller.pool().used == 72
}

fn pool_of_two_streams() -> Pool {
  var pool = Pool.new(1 << 20, RecordSize { streams: 0, bytes: 0 })
  for _ in 0..2 { _ = pool.open() }
  pool
}

test "only an open stream has a number" {
  pool = pool_of_two_streams()
  expect pool.number_of(pool.stream(1)) == 1

  sim.allow_panics(1)
  (number, is_released) = each((2, false), (-1, false), (0, true))
  expect tasks.isolated(() => {
    var other = pool_of_two_streams()
    if is_released { other.release() }
    _ = other.stream(number)
  }) fails tasks.StopReport { reason: :panic, .. }
}
