// Checks that a Writer gives the results of a pool that's called directly, and what waits in its
// queue. It's tests/model.tests that checks such a pool against plain lists.
import random
import ./slices { RecordSize }
import ./tests/helpers { hex_of, listed, succeeded }

const schedules: List<List<Int>> = [[5], [5, 6], [5, 5, 5, 40], [5, 14, 20, 30], [8, 16, 32, 1024]]

fn writer_of(capacity: Int) -> Writer {
  Writer.new(Pool.new(capacity, RecordSize { streams: 0, bytes: 0 }))
}

type Call = open | byte | varint | run | ask | gap

// A mix has each call as often as it's to be drawn.
const plain_mix = List.filled(3, Call.open)
  + List.filled(9, Call.byte)
  + List.filled(9, Call.varint)
  + List.filled(3, Call.run)

const mix_with_keys = plain_mix + List.filled(4, Call.ask)
const mix_with_gaps = mix_with_keys + List.filled(8, Call.gap)
const mixes: List<List<Call>> = [plain_mix, mix_with_keys, mix_with_gaps]

// Makes one call on both, with the same random arguments. Numbers are of any size.
fn compare_call(edit writer: Writer, edit direct: Pool, call: Call, edit rng: random.Rng) {
  if direct.stream_count() == 0 and call != :ask { return compare_open(edit writer, edit direct) }

  match call {
    :open => compare_open(edit writer, edit direct)
    :ask => {
      key = List.filled(rng.below(1 << rng.below(9)), u8(rng.below(2)))
      compare_key(edit writer, edit direct, key)
    }
    :byte => {
      (stream, twin) = twins(writer, direct, busy_number(direct, edit rng))
      byte = u8(rng.below(3))
      expect succeeded(() => writer.append_byte(stream, byte))
        == succeeded(() => direct.append_byte(twin, byte))
    }
    :varint => {
      (stream, twin) = twins(writer, direct, busy_number(direct, edit rng))
      n = rng.next() >> rng.between(0, 63)
      expect succeeded(() => writer.append_varint(stream, n))
        == succeeded(() => direct.append_varint(twin, n))
    }
    :run => {
      (stream, twin) = twins(writer, direct, busy_number(direct, edit rng))
      bytes = rng.bytes(rng.below(40))
      expect succeeded(() => writer.append(stream, bytes))
        == succeeded(() => direct.append(twin, bytes))
    }
    :gap => {
      // Any stream is as likely as another, so that many gaps are their stream's first.
      (stream, twin) = twins(writer, direct, rng.below(direct.stream_count()))
      n = (direct.last_number(twin) else 0).saturating_add(rng.next() >> rng.between(0, 63))
      expect succeeded(() => writer.append_gap(stream, n))
        == succeeded(() => direct.append_gap(twin, n))
      expect writer.last_number(stream) == direct.last_number(twin)
    }
  }
}

// Picks early streams more often, so that some grow long.
fn busy_number(pool: Pool, edit rng: random.Rng) -> Int {
  rng.below(1 + rng.below(pool.stream_count()))
}

fn twins(writer: Writer, direct: Pool, number: Int) -> (Stream, Stream) {
  (writer.target.stream(number), direct.stream(number))
}

fn compare_open(edit writer: Writer, edit direct: Pool) {
  opened = some(writer.open()) catch _ { none }
  expected = some(direct.open()) catch _ { none }
  expect opened.map(stream => writer.number_of(stream))
    == expected.map(stream => direct.number_of(stream))
}

fn compare_key(edit writer: Writer, edit direct: Pool, key: [u8]) {
  expect writer.find(key).map(stream => writer.number_of(stream))
    == direct.find(key).map(stream => direct.number_of(stream))

  found = some(writer.find_or_open(key)) catch _ { none }
  expected = some(direct.find_or_open(key)) catch _ { none }
  expect found.map(answer => (writer.number_of(answer.stream), answer.is_new))
    == expected.map(answer => (direct.number_of(answer.stream), answer.is_new))
}

fn expect_same(pool: Pool, direct: Pool) {
  expect pool.used == direct.used and pool.stream_count() == direct.stream_count()
  for number in 0..direct.stream_count() {
    expect pool.read(pool.stream(number)) == direct.read(direct.stream(number))
    expect pool.key_of(pool.stream(number)) == direct.key_of(direct.stream(number))
    expect pool.last_number(pool.stream(number)) == direct.last_number(direct.stream(number))
  }

  expect listed(pool) == listed(direct)
}

// Gives a writer and a pool the same random calls, in rounds of as many as the mix has. They ignore
// a request for a flush for a little over a round, on average, so that the pool runs out.
fn compare(capacity: Int, sizes: [Int], mix: [Call], rounds: Int, seed: u64) {
  record = RecordSize { streams: 1, bytes: 10 }
  var direct = Pool.new(capacity, record, sizes), rng = random.new(seed)
  var writer = Writer.new(Pool.new(capacity, record, sizes))
  for _ in 0..rounds * mix.size {
    call = mix[rng.below(mix.size)]
    compare_call(edit writer, edit direct, call, edit rng)
    expect writer.needs_flush() == direct.needs_flush()
    if direct.needs_flush() and rng.below(mix.size * 5 / 4) == 0 {
      expect_same(writer.pool(), direct)
      writer.pool().release()
      direct.release()
    }
  }

  expect_same(writer.into_pool(), direct)
}

test "a writer agrees with its pool as that fills and runs out" (spare: u8, seed: u64) {
  mix = mixes[each(0..mixes.size)]
  for sizes in schedules { compare(1100 + 10 * Int(spare), sizes, mix, 25, seed) }
}

test "a writer agrees with its pool when its queue fills many times" {
  set_time_limit(120s)  // It's slow with `--coverage`, which checks the claims at each call.
  (sizes, mix) = (schedules[each(0..schedules.size)], mixes[each(0..mixes.size)])
  compare(5 << 20, sizes, mix, (5 * slot_count).ceil_div(plain_mix.size), 1)
}

test "appends wait in the queue until the pool is lent" {
  var writer = writer_of(1 << 20)
  stream = writer.open()
  writer.append_varint(stream, 300)
  writer.append_byte(stream, 0)
  writer.append(stream, "")
  writer.append(stream, "ab")
  expect writer.target.read(stream).is_empty()
  expect writer.pool().read(stream) == [0xac, 2, 0, 'a', 'b']
}

test "asking, looking up and numbering leave the queue as it is" {
  var writer = writer_of(1 << 20)
  mill = writer.find_or_open("Mill").stream
  writer.append_varint(mill, 300)
  expect writer.find_or_open("Mill") == Found { stream: mill, is_new: false }
  lane = writer.find_or_open("Lane").stream
  expect writer.find("Road") is none and writer.number_of(lane) == 1
  expect writer.target.read(mill).is_empty()

  pool = writer.pool()
  expect pool.streams_by_key() == [lane, mill] and hex_of(pool, mill) == "ac02"
}

test "a long key doesn't empty a queue whose pool has room for it" {
  var writer = writer_of(2 << 20)
  stream = writer.open()
  writer.append_byte(stream, 1)
  expect writer.find_or_open(List.filled(1_000_000, u8(0))).is_new
  expect writer.target.read(stream).is_empty()
}

test "a new key takes the last slot, and an old one needs none" {
  var writer = writer_of(1 << 20)
  mill = writer.find_or_open("Mill").stream
  while writer.count < writer.limit - 1 { writer.append_byte(mill, 0) }
  expect writer.find_or_open("Lane").is_new and writer.count == writer.limit
  expect not writer.find_or_open("Mill").is_new and writer.find("Road") is none
  expect writer.target.read(mill).is_empty()
}

test "a key can't take the room that a queued append needs" {
  var writer = writer_of(10_000)
  stream = writer.open()
  writer.append(stream, "12345678")
  expect writer.target.read(stream).is_empty()

  // The stream takes 28 bytes once its append is made, and so does a key besides its own.
  expect writer.find_or_open(List.filled(10_000 - 56 + 1, u8(0))) fails Full {}
  expect writer.find_or_open(List.filled(10_000 - 56, u8(0))).is_new
  expect writer.pool().read(stream) == "12345678".bytes and writer.pool().room() == 0
}

test "gaps wait in the queue, and a writer and its pool share their last numbers" {
  var writer = writer_of(1 << 20)
  stream = writer.open()
  writer.append_gap(stream, 10)
  writer.append_gap(stream, 30)
  expect writer.last_number(stream) == 30
  expect writer.count == 2 and writer.target.read(stream).is_empty()

  writer.pool().append_gap(stream, 31)
  expect hex_of(writer.pool(), stream) == "0a1401" and writer.last_number(stream) == 31
}

test "a first gap of any size takes the last slot, and a last number needs none" {
  n: u64 = each(0, u64.max_value())
  var writer = writer_of(1 << 20)
  stream = writer.open()
  while writer.count < writer.limit - 1 { writer.append_byte(stream, 0) }
  writer.append_gap(stream, n)
  expect writer.last_number(stream) == n
  expect writer.count == writer.limit and writer.target.read(stream).is_empty()
}

test "queued first gaps bring a flush and a failure on time, when each takes two slices" {
  capacity = each(1000..1100)
  var writer = Writer.new(Pool.new(capacity, RecordSize { streams: 1, bytes: 10 }, [13]))
  streams = List.filled_by(30, _ => writer.open())
  for stream in streams { writer.append(stream, "twelve bytes") }

  var room = writer.pool().room()
  reserve = writer.pool().reserve
  for stream in streams {
    expect writer.needs_flush() == (room < reserve)
    room -= 2 * 13 + 8
    expect succeeded(() => writer.append_gap(stream, u64.max_value())) == (room >= 0)
  }
}

test "a varint of any size waits in a queue that has room for it" {
  n: u64 = each((1 << 32) - 1, 1 << 32, 100_023_336_956, 1 << 56, u64.max_value())
  var writer = writer_of(1 << 20)
  stream = writer.open()
  writer.append_byte(stream, 1)
  writer.append_varint(stream, n)
  expect writer.target.read(stream).is_empty()
}

test "large varints keep their places among bytes" {
  var writer = writer_of(1 << 20)
  stream = writer.open()
  writer.append_byte(stream, 1)
  writer.append_varint(stream, 100_023_336_956)
  writer.append_varint(stream, u64.max_value())
  writer.append_byte(stream, 0)

  pool = writer.into_pool()
  expect hex_of(pool, stream) == "01" + "fcffebcef402" + "ffffffffffffffffff01" + "00"
  expect pool.chunks(stream).map(chunk => chunk.size) == [4, 14] and pool.used == 28
}

test "a run that's too large for the queue keeps its place" {
  run = List.filled(slot_count + each(-3..2), u8(7))
  var writer = writer_of(8 << 20)
  stream = writer.open()
  writer.append_byte(stream, 1)
  writer.append(stream, run)
  writer.append_varint(stream, (1 << 32) - 1)
  writer.append_varint(stream, 1 << 32)
  expect writer.pool().read(stream)
    == concat([[1], run, [0xff, 0xff, 0xff, 0xff, 0x0f], [0x80, 0x80, 0x80, 0x80, 0x10]])
}

test "a flush is requested on time when each append takes the largest slice" {
  record = RecordSize { streams: 1, bytes: 1 }
  var writer = Writer.new(Pool.new(100_000, record, [5, 1000]))
  streams = List.filled_by(200, _ => writer.open())
  for stream in streams { writer.append(stream, "full") }

  var count = 0
  while not writer.needs_flush() {
    writer.append_byte(streams[count], 0)
    count += 1
  }

  // The opens leave 98,200 bytes, and the reserve is 1,017.
  expect count == 98 and writer.pool().room() == 200
}

test "a writer sees the room that was used while its pool was lent" {
  var writer = writer_of(10_000)
  stream = writer.open()
  edit pool = writer.pool()
  while succeeded(() => pool.append_byte(stream, 0)) {}
  expect writer.append_byte(stream, 0) fails Full {}
}

test "a writer has a stream until its pool is released" {
  var writer = writer_of(10_000)
  stream = writer.open()
  writer.append_byte(stream, 1)
  expect writer.has(stream)

  writer.pool().release()
  expect writer.has(writer.open()) and not writer.has(stream)
}
