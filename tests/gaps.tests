// A gap is a number less the last one that its stream was given.
import sim
import slices { Full }
import tasks
import ./callers { each_caller }
import ./helpers { hex_of }

test "a first gap is from 0, and uses 8 bytes for the last number" {
  var caller = each_caller()
  stream = caller.open()
  expect caller.last_number(stream) is none and caller.pool().used == 12

  for n in [5, 5, 305] { caller.append_gap(stream, u64(n)) }
  expect caller.last_number(stream) == 305
  expect hex_of(caller.pool(), stream) == "0500ac02" and caller.pool().used == 20

  other = caller.open()
  caller.append_gap(other, 0)
  expect caller.last_number(other) == 0
  expect hex_of(caller.pool(), other) == "00" and caller.pool().used == 40
}

test "other appends leave a last number alone, and a release forgets it" {
  var caller = each_caller()
  (mill, lane) = (caller.find_or_open("Mill").stream, caller.find_or_open("Lane").stream)
  caller.append_gap(mill, 7)
  caller.append_gap(lane, 7)
  caller.append_byte(mill, 0xff)
  caller.append_varint(mill, 1000)
  expect caller.last_number(mill) == 7

  caller.append_gap(mill, 9)
  caller.append_gap(lane, 200)
  expect hex_of(caller.pool(), mill) == "07ffe80702" and hex_of(caller.pool(), lane) == "07c101"
  expect caller.pool().used == 80

  caller.pool().release()
  again = caller.find_or_open("Lane").stream
  expect caller.last_number(again) is none
  caller.append_gap(again, 3)
  expect hex_of(caller.pool(), again) == "03" and caller.pool().used == 40
}

test "a stream has no last number for coming before one that has" {
  var caller = each_caller()
  for _ in 0..2 {
    (early, late) = (caller.open(), caller.open())
    caller.append_gap(late, 9)
    expect caller.last_number(early) is none and caller.pool().used == 32

    caller.append_gap(early, 0)
    caller.append_gap(early, 0)
    expect caller.last_number(early) == 0
      and caller.last_number(late) == 9
      and caller.pool().used == 40
    caller.pool().release()
  }
}

test "the largest number can be given twice" {
  var caller = each_caller()
  stream = caller.open()
  for _ in 0..2 { caller.append_gap(stream, u64.max_value()) }
  expect caller.last_number(stream) == u64.max_value()
  expect hex_of(caller.pool(), stream) == "ffffffffffffffffff0100" and caller.pool().used == 36
}

test "a smaller number panics at its call, even in a full pool" {
  sim.allow_panics(1)
  expect tasks.isolated(() => {
    var caller = each_caller(each(1 << 20, 36))
    stream = caller.open()
    for _ in 0..2 { caller.append_gap(stream, u64.max_value()) }
    caller.append_gap(stream, u64.max_value() - 1)
  }) fails tasks.StopReport { .. }
}

test "a gap that doesn't fit changes nothing" {
  var caller = each_caller(39, [8])
  (first, second) = (caller.open(), caller.open())
  caller.append_gap(first, 1)
  expect caller.pool().used == 32

  expect caller.append_gap(second, 1) fails Full {}
  expect hex_of(caller.pool(), second) == "" and caller.last_number(second) is none
  expect caller.append_gap(first, (1 << 49) + 1) fails Full {}
  caller.append_gap(first, 2)
  expect hex_of(caller.pool(), first) == "0101" and caller.pool().used == 32
}

test "a first gap needs room for its last number and its slice together" {
  spare = each(-8..=0)
  var caller = each_caller(12 + 8 + 8 + spare, [8])
  stream = caller.open()
  if spare < 0 {
    expect caller.append_gap(stream, 1 << 49) fails Full {}
    expect caller.last_number(stream) is none
      and hex_of(caller.pool(), stream) == ""
      and caller.pool().used == 12
  } else {
    caller.append_gap(stream, 1 << 49)
    expect hex_of(caller.pool(), stream) == "8080808080808001" and caller.pool().room() == 0
  }
}
