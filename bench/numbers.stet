// Times 16 million postings, each a varint and a byte, for a million streams that are picked by
// Zipf's law. The varints are near NUMBER, which has 12 digits if you leave it out. They go through
// a Writer, or with `direct` straight to the pool.
//
//     numbers [NUMBER] [direct]
import random
import slices { Pool, RecordSize, Writer }
import xxh
import ./addresses { pick_term }

const stream_count = 1_000_000
const posting_count = 16_000_000
const spread = 100_000

fn main() {
  lowest = Env.args().filter_map(arg => arg.to_u64()).first() else 100_023_336_956
  is_direct = Env.args().any(arg => arg == "direct")

  var rng = random.new(1)
  picks = List.filled_by(posting_count, _ => pick_term(edit rng, stream_count))
  var writer = Writer.new(Pool.new(512 << 20, RecordSize { streams: 1, bytes: 11 }))
  streams = List.filled_by(stream_count, _ => writer.open())

  start = Clock.monotonic()
  if is_direct {
    edit pool = writer.pool()
    for turn, pick in picks {
      pool.append_varint(streams[pick], lowest + u64(turn % spread))
      pool.append_byte(streams[pick], u8.wrap(turn))
    }
  } else {
    for turn, pick in picks {
      writer.append_varint(streams[pick], lowest + u64(turn % spread))
      writer.append_byte(streams[pick], u8.wrap(turn))
    }
  }

  pool = writer.into_pool()
  Log.line("{(Clock.monotonic() - start).ms()} ms to append")

  var hash: u64 = 0
  for stream in streams { hash = xxh.xxh64(pool.read(stream), hash) }
  Console.print("{pool.used} bytes used, with hash {hash.hex(16)}")
}
