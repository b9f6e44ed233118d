// Times a pool against a List for each stream, with a million streams whose sizes follow Zipf's
// law, as words do. Each time is the best of a few batches, and includes opening the streams.
import leb128
import random
import slices { Pool, RecordSize, Stream }

const stream_count = 1_000_000
const append_count = 30_000_000
const rounds = 3

// Returns the stream that each append goes to.
fn zipf_picks() -> List<u32> {
  var rng = random.new(1), by_rank = List.filled_by(stream_count, number => u32(number))
  rng.shuffle(edit by_rank)
  List.filled_by(append_count, _ => {
    rank = F64(stream_count).pow(rng.float()).to_int_clamped(1, stream_count)
    by_rank[rank - 1]
  })
}

data Times { append: Duration = 1h, read: Duration = 1h, release: Duration = 1h, bytes: Int = 0 }

inline fn keep_best(edit best: Duration, work: fn() fails slices.Full) {
  start = Clock.monotonic()
  work()
  best = min(best, Clock.monotonic() - start)
}

inline fn time_pool(
  picks: [u32],
  prefetches: Bool,
  append: fn(edit Pool, Stream, Int) fails slices.Full,
) -> Times {
  var pool = Pool.new(1 << 30, RecordSize { streams: 1, bytes: 32 })
  var times = Times {}, out = List<u8>()
  for _ in 0..rounds {
    keep_best(edit times.append, () => {
      for _ in 0..stream_count { _ = pool.open() }
      for turn, pick in picks {
        if prefetches and picks.get(turn + 16) is some(later) { pool.prefetch(pool.stream(later)) }
        append(edit pool, pool.stream(pick), turn)
      }
    })

    out.clear()
    keep_best(edit times.read, () => {
      for number in 0..stream_count {
        for chunk in pool.chunks(pool.stream(number)) { out.extend(chunk) }
      }
    })

    keep_best(edit times.release, () => pool.release())
  }

  Times { ..times, bytes: out.size }
}

inline fn time_lists(picks: [u32], append: fn(edit List<u8>, Int)) -> Times {
  var lists = List<List<u8>>(), times = Times {}, out = List<u8>()
  for _ in 0..rounds {
    keep_best(edit times.append, () => {
      for _ in 0..stream_count { lists.push([]) }
      for turn, pick in picks { append(edit lists[pick], turn) }
    })

    out.clear()
    keep_best(edit times.read, () => {
      for list in lists { out.extend(list) }
    })

    keep_best(edit times.release, () => lists.clear())
  }

  Times { ..times, bytes: out.size }
}

fn report(name: Str, times: Times) {
  nanos = times.append.float_seconds() * 1e9 / F64(append_count)
  Console.print(
    "{name.pad_end(22)}{nanos.to_fixed(1).pad_start(5)} ns an append, "
      + "{times.bytes / 1_000_000} MB read in {times.read.ms()} ms, "
      + "released in {times.release.ms()} ms"
  )
}

// A number whose varint has 1 to 3 bytes, as most in a posting list do.
fn short_number(turn: Int) -> u64 { (u64(turn) *% 0x9e37_79b9_7f4a_7c15) >> (44 + turn % 16) }

// From 1 to 24 bytes.
fn run(turn: Int) -> [u8] { "12 Mill Lane, Ashby 4711".bytes[..1 + turn % 24] }

inline fn compare(
  name: Str,
  picks: [u32],
  to_pool: fn(edit Pool, Stream, Int) fails slices.Full,
  to_list: fn(edit List<u8>, Int),
) {
  report("{name}, pool", time_pool(picks, false, to_pool))
  report("{name}, prefetching", time_pool(picks, true, to_pool))
  report("{name}, lists", time_lists(picks, to_list))
}

fn main() {
  picks = zipf_picks()
  compare(
    "bytes",
    picks,
    (edit pool, stream, turn) => pool.append_byte(stream, u8.wrap(turn)),
    (edit list, turn) => list.push(u8.wrap(turn)),
  )

  compare(
    "varints",
    picks,
    (edit pool, stream, turn) => pool.append_varint(stream, short_number(turn)),
    (edit list, turn) => leb128.put(edit list, short_number(turn)),
  )

  compare(
    "runs",
    picks,
    (edit pool, stream, turn) => pool.append(stream, run(turn)),
    (edit list, turn) => list.extend(run(turn)),
  )
}
