// A record within the limits has to fit whenever the pool isn't asking for a flush.
import random
import slices { Full, Pool, RecordSize, RecordTooLarge, Stream }
import ./callers { each_caller }

const schedules: List<List<Int>> = [[5], [9], [5, 6], [5, 5, 5, 40], [5, 14, 20, 30], [8, 16, 32]]

fn zeros(count: Int) -> List<u8> { List.filled(count, u8(0)) }

test "a flush is requested once less than the reserve is left, and a release ends that" {
  // The record may need a cursor, a slice of 20, a last number and its own 3 bytes.
  var pool = Pool.new(35 + 12, RecordSize { streams: 1, bytes: 3 }, [8, 20])
  stream = pool.open()
  expect pool.reserve == 35 and pool.room() == 35 and not pool.needs_flush()

  pool.append(stream, zeros(8))
  expect pool.needs_flush()

  pool.release()
  expect not pool.needs_flush()
}

test "a pool is refused if it couldn't promise room for even one record" {
  record = RecordSize { streams: 1, bytes: 3 }
  expect not Pool.new(35, record, [8, 20]).needs_flush()
  expect Pool.new(34, record, [8, 20]) fails RecordTooLarge { needed: 35, capacity: 34 }

  huge = RecordSize { streams: 1 << 56, bytes: 1 << 56 }
  expect Pool.new(1 << 32, huge, [5, 1 << 32]) fails RecordTooLarge { .. }
}

test "a pool of just its reserve is made, and asks for a flush once anything is used" {
  record = RecordSize { streams: 50, bytes: 1000 }
  refusal = {
    _ = Pool.new(53_331, record)
    "accepted"
  } catch e {
    "{e}"
  }

  expect refusal == "the largest record may need 53332 bytes, but the pool's capacity is 53331"

  var pool = Pool.new(53_332, record)
  expect not pool.needs_flush()
  _ = pool.open()
  expect pool.needs_flush()
}

test "a record beyond the limits is accepted while it fits" {
  var pool = Pool.new(100, RecordSize { streams: 1, bytes: 1 }, [8])
  stream = pool.open()
  pool.append(stream, zeros(30))
  expect pool.append(stream, zeros(30)) fails Full {}
  expect pool.read(stream) == zeros(30)
}

test "the reserve covers a record on a stream of any length, and on a new one" {
  sizes = schedules[each(0..schedules.size)]
  for count in 0..60 {
    var pool = Pool.new(1000, RecordSize { streams: 1, bytes: count }, sizes)
    pool.append(pool.open(), zeros(count))
    expect pool.used <= pool.reserve

    for length in 0..100 {
      pool.release()
      stream = pool.open()
      pool.append(stream, zeros(length))
      before = pool.used
      pool.append(stream, zeros(count))
      expect pool.used - before <= pool.reserve
    }
  }
}

test "the worst record needs nearly all of the reserve" {
  var pool = Pool.new(1 << 20, RecordSize { streams: 50, bytes: 50 })
  streams = List.filled_by(50, _ => pool.open())

  // This fills a slice of every size in the default schedule, up to the last one's marker.
  for stream in streams { pool.append(stream, zeros(2040 - 8 * 4 + 3)) }

  before = pool.used
  for stream in streams { pool.append_byte(stream, 0) }
  expect pool.used - before == 50 * 1024
  expect pool.reserve == 50 * (4 + 1024 + 8) + 50 + 12 * 4
}

test "writing the last size out again doesn't bring the flush forward" {
  record = RecordSize { streams: 50, bytes: 50 }
  expect Pool.new(1 << 20, record, List.filled(255, 8)).reserve
    == Pool.new(1 << 20, record, [8]).reserve
}

test "a pool isn't refused over large slices that a record has no bytes for" {
  // Ten slices of 1,024 and 990 new streams take 22,120 bytes.
  expect not Pool.new(1 << 20, RecordSize { streams: 1000, bytes: 10 }).needs_flush()
}

type StreamLimit = u8 where 1 <= it <= 6

// Writes a record of exactly the largest size, a few bytes at a time, to old and new streams.
fn write_record(edit pool: Pool, record: RecordSize, has_gaps: Bool, edit rng: random.Rng) {
  var streams = List<Stream>(), key_bytes_left = record.key_bytes
  for keys_left in reverse 0..min(record.keys, record.streams) {
    size = if keys_left == 0 { key_bytes_left } else { rng.below(key_bytes_left + 1) }
    streams.push(pool.find_or_open(rng.bytes(size)).stream)
    key_bytes_left -= size
  }

  while streams.size < record.streams {
    number = rng.below(pool.stream_count() + 1)
    streams.push(if number < pool.stream_count() { pool.stream(number) } else { pool.open() })
  }

  var left = record.bytes
  while left > 0 {
    count = 1 + rng.below(left)
    stream = streams[rng.below(streams.size)]
    if has_gaps {
      pool.append_gap(stream, (pool.last_number(stream) else 0) + 1)
      pool.append(stream, zeros(count - 1))
    } else {
      pool.append(stream, zeros(count))
    }

    left -= count
  }
}

test "a pool that's released whenever it asks for a flush is never full" (
  streams: StreamLimit,
  bytes: u8,
  keys: StreamLimit,
  key_bytes: u8,
  spare: u8,
  seed: u64,
) {
  for has_gaps in [false, true] {
    flush_on_request(RecordSize { streams, bytes }, has_gaps, spare, seed)
    flush_on_request(RecordSize { streams, bytes, keys, key_bytes }, has_gaps, spare, seed)
  }
}

fn flush_on_request(record: RecordSize, has_gaps: Bool, spare: u8, seed: u64) {
  var rng = random.new(seed)
  for sizes in schedules {
    reserve = Pool.new(10_000, record, sizes).reserve
    var pool = Pool.new(reserve + 4 * Int(spare), record, sizes)
    for _ in 0..30 {
      if pool.needs_flush() { pool.release() }
      before = pool.used
      write_record(edit pool, record, has_gaps, edit rng)
      expect pool.used - before <= reserve
    }
  }
}

test "a record of first gaps fits until a flush is requested" {
  capacity = each(100..=300)
  var pool = Pool.new(capacity, RecordSize { streams: 3, bytes: 3 }, [8])
  while not pool.needs_flush() {
    for _ in 0..3 { pool.append_gap(pool.open(), 1) }
  }

  expect pool.used >= 3 * 20
}

test "the largest varints bring a flush and a failure on time, with or without a writer" {
  var caller = each_caller(100_000, [5, 1000], RecordSize { streams: 1, bytes: 10 })
  streams = List.filled_by(200, _ => caller.open())
  for stream in streams { caller.append(stream, "full") }

  for stream in streams[..98] {
    expect not caller.writer.needs_flush()
    caller.append_varint(stream, u64.max_value())
  }

  expect caller.writer.needs_flush() and caller.pool().room() == 200
  expect caller.append_varint(streams[98], u64.max_value()) fails Full {}
  expect caller.pool().read(streams[98]) == "full".bytes
}

test "the reserve has room for a record's keys" {
  expect Pool.new(1 << 20, RecordSize { streams: 2, bytes: 0 }).reserve == 24

  record = RecordSize { streams: 2, bytes: 0, keys: 2, key_bytes: 100 }
  expect Pool.new(1 << 20, record).reserve == 156
  expect Pool.new(155, record) fails RecordTooLarge { needed: 156, capacity: 155 }
}

fn reserve_for(streams: Size, keys: Size, key_bytes: Size) -> Int {
  Pool.new(1 << 20, RecordSize { streams, bytes: 0, keys, key_bytes }).reserve
}

// Keys that a record can't add take no reserve.
expect reserve_for(streams: 0, keys: 9, key_bytes: 1000) == 0
expect reserve_for(streams: 1, keys: 0, key_bytes: 1000) == 12
expect reserve_for(streams: 1, keys: 1 << 56, key_bytes: 1000) == 12 + 16 + 1000
expect reserve_for(streams: 9, keys: 9, key_bytes: 0) == 9 * 12 + 16
expect reserve_for(streams: 1 << 56, keys: 1 << 56, key_bytes: 1 << 56) fails RecordTooLarge { .. }

// The most room that one stream can take for each number of bytes up to `max_added`: if it's new,
// and if it's new or of any length. It's measured on a real stream.
fn worst_growths(sizes: [Int], max_added: Int, has_gaps: Bool) -> (List<Int>, List<Int>) {
  var pool = Pool.new(1 << 16, RecordSize { streams: 0, bytes: 0 }, sizes)
  stream = pool.open()

  // Past this length, a stream only repeats its last size.
  max_length = sizes.sum()
  var used_at = List<Int>()
  for _ in 0..=max_length + max_added {
    used_at.push(pool.used)
    pool.append_byte(stream, 0)
  }

  of_any = List.filled_by(max_added + 1, added => {
    var worst = used_at[added]
    for length in 0..=max_length {
      worst = max(worst, used_at[length + added] - used_at[length])
    }

    worst
  })

  of_new = used_at[..=max_added]
  if has_gaps { (with_first_gap(of_new), with_first_gap(of_any)) } else { (of_new, of_any) }
}

// Any one byte can be a stream's first gap.
fn with_first_gap(growths: [Int]) -> List<Int> {
  growths[..1] + growths[1..].map(growth => growth + 8)
}

// The most room that some streams can take, over every way to share the bytes among them.
fn worst_sharing(streams: [[Int]], max_bytes: Int) -> Int {
  var worst = List.filled(max_bytes + 1, 0)
  for growths in streams {
    before = copy worst
    for bytes in 0..=max_bytes {
      for added in 0..=bytes {
        worst[bytes] = max(worst[bytes], before[bytes - added] + growths[added])
      }
    }
  }

  worst[max_bytes]
}

// The most room that a record can take, with any number of new keys. Each key's stream is new, and
// the keys differ, so only one is empty. These records are too small to run out of 1-byte keys.
fn worst_record(sizes: [Int], record: RecordSize, has_gaps: Bool) -> Int {
  (of_new, of_any) = worst_growths(sizes, record.bytes, has_gaps)
  var streams = List.filled(record.streams, of_any[..])
  var worst = worst_sharing(streams, record.bytes)
  for keys in 1..=record.keys {
    if keys > record.streams or keys - 1 > record.key_bytes { break }
    streams[keys - 1] = of_new
    worst = max(worst, worst_sharing(streams, record.bytes) + 16 * keys + record.key_bytes)
  }

  worst
}

type Small = u8 where it <= 40

// A stretch of a schedule, which is `growth` larger than the one before and has `repeats` more
// slices after its first.
data Stretch { growth: Small, repeats: Small }
type Stretches = List<Stretch> where 1 <= it.size <= 4

test "the reserve covers the worst record, and is at most three times that" (
  stretches: Stretches,
  streams: Small,
  bytes: Small,
  keys: Small,
  key_bytes: u8,
) {
  var sizes = List<Int>(), size = 5
  for stretch in stretches {
    size += stretch.growth
    sizes.grow_by(1 + stretch.repeats, size)
  }

  for record in [RecordSize { streams, bytes }, RecordSize { streams, bytes, keys, key_bytes }] {
    reserve = Pool.new(1 << 16, record, sizes).reserve
    expect reserve >= worst_record(sizes, record, has_gaps: true)
    expect reserve <= 3 * worst_record(sizes, record, has_gaps: false)
  }
}
