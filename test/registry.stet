// Indexes two batches of the benchmark's registry, through a Writer and with plain lists. The two
// have to ask for a flush at the same address, and read back the same bytes.
import leb128
import random
import slices { Pool, Writer, default_schedule }
import ../bench/addresses { Block, Posting, largest_address, letters }

const pool_size = 128 << 20
const term_count = 1_000_000
const block_size = 4096
const block_count = 1000

data Mismatch { what: Text }

// `limit` is how many bytes the stream's slices can hold.
type PlainStream {
  bytes: List<u8> = [],
  slice_count: Int = 1,
  limit: Int = default_schedule[0] - 1,
}

type Plain { streams: List<PlainStream> = [], used: Int = 0 }

fn Plain.open(edit self) {
  @streams.push(PlainStream {})
  @used += 4 + default_schedule[0]
}

fn Plain.add(edit self, number: Int, gap: u64, posting: Posting) {
  edit stream = @streams[number]
  leb128.put(edit stream.bytes, gap)
  stream.bytes.push(posting.field)
  stream.bytes.extend(letters.bytes[..posting.run])
  while stream.bytes.size > stream.limit {
    size = default_schedule[min(stream.slice_count, default_schedule.size - 1)]
    stream.slice_count += 1
    stream.limit += size - 4
    @used += size
  }
}

fn check(pool: Pool, plain: Plain) {
  if pool.used != plain.used { fail Mismatch { what: "the bytes used" } }
  if pool.stream_count() != plain.streams.size { fail Mismatch { what: "the number of streams" } }
  for number, stream in plain.streams {
    if pool.read(pool.stream(number)) != stream.bytes { fail Mismatch { what: "stream {number}" } }
  }

  Console.print("{pool.stream_count()} streams agree, in {pool.used} bytes")
}

data Term { stream: slices.Stream, number: Int, last_address: Int = 0 }

fn main() {
  var writer = Writer.new(Pool.new(pool_size, largest_address)), plain = Plain {}
  var terms = Map<u32, Term>(), rng = random.new(1), block = Block {}, address = 0
  reserve = writer.pool().reserve
  for _ in 0..block_count {
    block.refill(edit rng, block_size, term_count)
    var start = 0
    for size in block.sizes {
      if writer.needs_flush() != (pool_size - plain.used < reserve) {
        fail Mismatch { what: "the flush at address {address}" }
      }

      if writer.needs_flush() {
        check(writer.pool(), plain)
        writer.pool().release()
        plain = Plain {}
        terms.clear()
      }

      for posting in block.postings[start..start + size] {
        edit term = terms.get_or_insert_by(posting.term, () => {
          plain.open()
          Term { stream: writer.open(), number: plain.streams.size - 1 }
        })

        gap = u64(address - term.last_address)
        term.last_address = address
        plain.add(term.number, gap, posting)
        writer.append_varint(term.stream, gap)
        writer.append_byte(term.stream, posting.field)
        if posting.run > 0 { writer.append(term.stream, letters.bytes[..posting.run]) }
      }

      start += size
      address += 1
    }
  }

  check(writer.pool(), plain)
}
