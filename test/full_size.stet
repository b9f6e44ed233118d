// Fills the largest pool there can be with a million streams, a few of them enormous, until it asks
// for a flush. Then it checks every byte, and does it all again in the same memory.
import random
import slices { Pool, RecordSize }

const stream_count = 1_000_000
const enormous_count = 3
const small_streams_in_record = 4
const max_small_run = 12
const max_large_run = 4000
const period = 65_521

data Mismatch { stream: Int, position: Int }

// Each stream repeats the same random bytes from a starting point of its own, so any part of it can
// be checked without keeping a copy.
fn expected(pattern: [u8], stream: Int, position: Int, count: Int) -> [u8] {
  from pattern

  pattern[(stream * 7919 + position) % period..][..count]
}

fn append_next(edit pool: Pool, edit lengths: [Int], pattern: [u8], number: Int, count: Int) {
  pool.append(pool.stream(number), expected(pattern, number, lengths[number], count))
  lengths[number] += count
}

// Returns how many bytes each stream was given.
fn fill(edit pool: Pool, pattern: [u8], edit rng: random.Rng) -> List<Int> {
  var lengths = List.filled(stream_count, 0)
  for _ in 0..stream_count { _ = pool.open() }
  while not pool.needs_flush() {
    append_next(
      edit pool,
      edit lengths,
      pattern,
      rng.below(enormous_count),
      rng.below(max_large_run + 1),
    )
    for _ in 0..small_streams_in_record {
      append_next(
        edit pool,
        edit lengths,
        pattern,
        rng.below(stream_count),
        rng.below(max_small_run + 1),
      )
    }
  }

  lengths
}

fn check(pool: Pool, lengths: [Int], pattern: [u8]) {
  for stream, length in lengths {
    var position = 0
    for chunk in pool.chunks(pool.stream(stream)) {
      if chunk != expected(pattern, stream, position, chunk.size) {
        fail Mismatch { stream, position }
      }

      position += chunk.size
    }

    if position != length { fail Mismatch { stream, position } }
  }
}

fn main() {
  var rng = random.new(1)
  pattern = List.filled_by(period, _ => u8(rng.below(2) * rng.below(256))).repeat(2)
  largest_record = RecordSize {
    streams: 1 + small_streams_in_record,
    bytes: max_large_run + small_streams_in_record * max_small_run,
  }

  var pool = Pool.new(slices.max_capacity, largest_record)
  for _ in 0..2 {
    lengths = fill(edit pool, pattern, edit rng)
    check(pool, lengths, pattern)
    Console.print("{lengths.sum()} bytes read back from a batch of {pool.used}")
    pool.release()
  }
}
