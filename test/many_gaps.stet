// Gives a million streams gaps through a Writer until it asks for a flush, and adds them all up
// again. Then it does the same in the released pool, whose streams have to start from 0.
import leb128
import random
import slices { Pool, RecordSize, Writer }
import ../bench/addresses { pick_term }

const pool_size = 64 << 20
const stream_count = 1_000_000

// This far apart, the numbers pass 2^63 and their gaps have 6 to 10 bytes.
const spacing: u64 = 1 << 41

data Mismatch { stream: Int }

// Returns the numbers that each stream was given.
fn fill(edit writer: Writer, edit rng: random.Rng) -> List<List<u64>> {
  streams = List.filled_by(stream_count, _ => writer.open())
  var given = List.filled(stream_count, List<u64>()), n: u64 = 0
  while not writer.needs_flush() {
    pick = pick_term(edit rng, stream_count)
    writer.append_gap(streams[pick], n)
    given[pick].push(n)
    n += spacing
  }

  given
}

fn added_up(bytes: [u8]) -> List<u64> {
  var numbers = List<u64>(), at = 0
  while leb128.read(bytes, edit at) is some(gap) { numbers.push((numbers.last() else 0) + gap) }
  numbers
}

fn main() {
  var writer = Writer.new(Pool.new(pool_size, RecordSize { streams: 1, bytes: leb128.max_size }))
  var rng = random.new(1)
  for _ in 0..2 {
    given = fill(edit writer, edit rng)
    edit pool = writer.pool()
    for number, numbers in given {
      stream = pool.stream(number)
      if added_up(pool.read(stream)) != numbers or pool.last_number(stream) != numbers.last() {
        fail Mismatch { stream: number }
      }
    }

    Console.print("{given.sum(numbers => numbers.size)} gaps add up, in {pool.used} bytes")
    pool.release()
  }
}
