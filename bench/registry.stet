// Times the indexing of an address registry in one pool of 128 MiB. The addresses are made up a
// block at a time, as a parser would supply them, and that isn't timed. They go through a Writer,
// or with `direct` straight to the pool.
//
//     registry [ADDRESSES [TERMS]] [direct]
import random
import slices { Pool, Stream, Writer }
import ./addresses { Block, largest_address, letters }
import ./output { Output }

const pool_size = 128 << 20
const block_size = 4096

data Term { stream: Stream? = none, last_address: Int = 0 }

type Index {
  terms: List<Term>,
  address: Int = 0,
  output: Output = Output.new(),
  batches: Int = 0,
  reading: Duration = 0s,
  releasing: Duration = 0s,
}

// This and `add_directly` have to stay alike, line for line, for their times to compare. They're
// two because a Writer and a Pool are different types, and a choice between them at each append
// would be timed too.
fn Index.add_by_writer(edit self, edit writer: Writer, block: Block) {
  var start = 0
  for size in block.sizes {
    if writer.needs_flush() { @flush(edit writer.pool()) }
    for posting in block.postings[start..start + size] {
      edit term = @terms[posting.term]
      stream = term.stream else writer.open()
      writer.append_varint(stream, u64(@address - term.last_address))
      writer.append_byte(stream, posting.field)
      if posting.run > 0 { writer.append(stream, letters.bytes[..posting.run]) }
      term = Term { stream, last_address: @address }
    }

    start += size
    @address += 1
  }
}

fn Index.add_directly(edit self, edit pool: Pool, block: Block) {
  var start = 0
  for size in block.sizes {
    if pool.needs_flush() { @flush(edit pool) }
    for posting in block.postings[start..start + size] {
      edit term = @terms[posting.term]
      stream = term.stream else pool.open()
      pool.append_varint(stream, u64(@address - term.last_address))
      pool.append_byte(stream, posting.field)
      if posting.run > 0 { pool.append(stream, letters.bytes[..posting.run]) }
      term = Term { stream, last_address: @address }
    }

    start += size
    @address += 1
  }
}

fn Index.flush(edit self, edit pool: Pool) {
  start = Clock.monotonic()
  for number in 0..pool.stream_count() { @output.write_stream(pool, pool.stream(number)) }
  @output.drain()
  read_at = Clock.monotonic()
  @reading += read_at - start

  pool.release()
  for edit term in @terms { term.stream = none }
  @batches += 1
  @releasing += Clock.monotonic() - read_at
}

fn main() {
  numbers = Env.args().filter_map(arg => arg.to_int())
  address_count = numbers.get(0) else 20_000_000
  term_count = numbers.get(1) else 1_000_000
  is_direct = Env.args().any(arg => arg == "direct")

  var start = Clock.monotonic()
  var writer = Writer.new(Pool.new(pool_size, largest_address))
  var index = Index { terms: List.filled(term_count, Term {}) }
  var total = Clock.monotonic() - start, rng = random.new(1), block = Block {}
  while index.address < address_count {
    block.refill(edit rng, min(block_size, address_count - index.address), term_count)
    start = Clock.monotonic()
    if is_direct {
      index.add_directly(edit writer.pool(), block)
    } else {
      index.add_by_writer(edit writer, block)
    }

    if index.address == address_count { index.flush(edit writer.pool()) }
    total += Clock.monotonic() - start
  }

  output = index.output
  Console.print("{output.size} bytes in {index.batches} batches, with hash {output.hash.hex(16)}")
  (reading, releasing) = (index.reading.ms(), index.releasing.ms())
  appending = total.ms() - reading - releasing
  Log.line("{total.ms()} ms: {appending} to append, {reading} to read, {releasing} to release")
}
