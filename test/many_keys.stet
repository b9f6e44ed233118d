// Keys with long beginnings in common have to be found and listed in order, and quickly.
import slices { Pool, RecordSize }

const key_count = 1_000_000
const common_size = 200

// Each batch takes about a second, and would take hours if its keys crawled.
const time_limit = 30s

data Mismatch { what: Text }

fn check(is_true: Bool, what: Str) {
  if not is_true { fail Mismatch { what } }
}

fn check_list(pool: Pool, expected: [Int]) {
  check(pool.streams_by_key().map(stream => pool.number_of(stream)) == expected, "the list")
}

fn ask_for_new(edit pool: Pool, key: [u8]) { check(pool.find_or_open(key).is_new, "a new key") }

fn numbered_key(number: Int) -> List<u8> {
  concat([List.filled(common_size, u8(0)), u32(number).be_bytes()[1..]])
}

fn descending_keys(edit pool: Pool) {
  for number in reverse 0..key_count { ask_for_new(edit pool, numbered_key(number)) }
  check(pool.used == 231_000_000, "the bytes used")
  var expected = List.filled_by(key_count, i => key_count - 1 - i)
  check_list(pool, expected)

  long_key = List.filled(1_000_000, u8(0))
  ask_for_new(edit pool, long_key)
  check(not pool.find_or_open(long_key).is_new, "the long key, the second time")
  check(pool.used == 232_000_028, "the bytes used with the long key")
  expected.insert(1, key_count)
  check_list(pool, expected)
}

// These have one of four beginnings, and come in no order.
fn scattered_keys(edit pool: Pool) {
  var expected = List.filled(key_count, 0)
  for number in 0..key_count {
    rank = number * 700_001 % key_count
    var key = numbered_key(rank)
    key[0] = u8(rank * 4 / key_count)
    ask_for_new(edit pool, key)
    expected[rank] = number
  }

  check_list(pool, expected)
}

// Each of these is the beginning of all the longer ones.
fn nested_keys(edit pool: Pool) {
  count = 20_000
  longest = List.filled(count, u8(0))
  var expected = List.filled(count, 0)
  for number in 0..count {
    size = number * 7919 % count
    ask_for_new(edit pool, longest[..size])
    expected[size] = number
  }

  check_list(pool, expected)
}

fn time_batch<E>(edit pool: Pool, name: Str, fill: fn(edit Pool) fails E) {
  start = Clock.monotonic()
  fill(edit pool)
  taken = Clock.monotonic() - start
  check(taken < time_limit, "the time for the {name} keys")
  Console.print("{pool.stream_count()} {name} keys are in order, after {taken.ms()} ms")
  pool.release()
}

fn main() {
  var pool = Pool.new(256 << 20, RecordSize { streams: 0, bytes: 0 })
  time_batch(edit pool, "descending", descending_keys)
  time_batch(edit pool, "scattered", scattered_keys)
  time_batch(edit pool, "nested", nested_keys)
}
