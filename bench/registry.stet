// Times the indexing of an address registry in one pool of 128 MiB. The addresses are made up a
// block at a time, as a parser would supply them, and that isn't timed.
//
//     registry [ADDRESSES [TERMS]] [prefetch]
import leb128
import random
import slices { Pool, RecordSize, Stream }
import xxh

const pool_size = 128 << 20
const min_terms = 5
const max_terms = 12
const letters = "12 Mill Lane, Ashby 4711"
const block_size = 4096
const output_size = 64 << 10

// One term of an address. Its run is that many of `letters`, and is usually empty.
data Posting { term: u32, field: u8, run: u8 }

// The postings of some addresses, and how many of them each address has.
type Block { postings: List<Posting> = [], sizes: List<u8> = [] }

// Picks a rank from 1 to `count` by Zipf's law. The first k ranks weigh about ln(k + 0.5) + gamma.
fn zipf(edit rng: random.Rng, count: Int) -> Int {
  gamma = 0.5772156649
  weight = rng.float() * ((F64(count) + 0.5).ln() + gamma)
  ((weight - gamma).exp() + 0.5).to_int_clamped(1, count)
}

fn Block.refill(edit self, edit rng: random.Rng, addresses: Int, terms: Int) {
  @postings.clear()
  @sizes.clear()
  for _ in 0..addresses {
    size = rng.between(min_terms, max_terms)
    @sizes.push(u8(size))
    for _ in 0..size {
      @postings.push(Posting {
        // Multiplying by a prime scatters the common terms among the rare ones.
        term: u32(zipf(edit rng, terms) * 2_654_435_761 % terms),
        field: u8(max(rng.below(8) - 3, 0)),
        run: u8(if rng.below(10) == 0 { rng.between(1, letters.size) } else { 0 }),
      })
    }
  }
}

data Term { stream: Stream? = none, last_address: Int = 0 }

type Index {
  pool: Pool,
  terms: List<Term>,
  address: Int = 0,
  output: List<u8> = [],
  hash: u64 = 0,  // Of all that's been read back, in place of a file.
  bytes: Int = 0,
  batches: Int = 0,
  reading: Duration = 0s,
  releasing: Duration = 0s,
}

fn Index.add_block(edit self, block: Block, prefetches: Bool) {
  var start = 0
  for size in block.sizes {
    postings = block.postings[start..start + size]
    start += size
    if @pool.needs_flush() { @flush() }
    if prefetches {
      for posting in postings {
        if @terms[posting.term].stream is some(stream) { @pool.prefetch(stream) }
      }
    }

    for posting in postings {
      edit term = @terms[posting.term]
      stream = term.stream else @pool.open()
      @pool.append_varint(stream, u64(@address - term.last_address))
      @pool.append_byte(stream, posting.field)
      if posting.run > 0 { @pool.append(stream, letters.bytes[..posting.run]) }
      term = Term { stream, last_address: @address }
    }

    @address += 1
  }
}

fn Index.flush(edit self) {
  start = Clock.monotonic()
  for number in 0..@pool.stream_count() {
    for chunk in @pool.chunks(@pool.stream(number)) {
      @output.extend(chunk)
      if @output.size >= output_size {
        @hash = xxh.xxh64(@output, @hash)
        @bytes += @output.size
        @output.clear()
      }
    }
  }

  @hash = xxh.xxh64(@output, @hash)
  @bytes += @output.size
  @output.clear()
  read_at = Clock.monotonic()
  @reading += read_at - start

  @pool.release()
  for edit term in @terms { term.stream = none }
  @batches += 1
  @releasing += Clock.monotonic() - read_at
}

fn main() {
  numbers = Env.args().filter_map(arg => arg.to_int())
  addresses = numbers.get(0) else 20_000_000
  terms = numbers.get(1) else 1_000_000
  prefetches = Env.args().any(arg => arg == "prefetch")

  var start = Clock.monotonic()
  largest_address = RecordSize {
    streams: max_terms,
    bytes: max_terms * (leb128.max_size + 1 + letters.size),
  }

  var index = Index {
    pool: Pool.new(pool_size, largest_address),
    terms: List.filled(terms, Term {}),
  }

  var total = Clock.monotonic() - start, rng = random.new(1), block = Block {}
  while index.address < addresses {
    block.refill(edit rng, min(block_size, addresses - index.address), terms)
    start = Clock.monotonic()
    index.add_block(block, prefetches)
    if index.address == addresses { index.flush() }
    total += Clock.monotonic() - start
  }

  Console.print("{index.bytes} bytes in {index.batches} batches, with hash {index.hash.hex(16)}")
  (reading, releasing) = (index.reading.ms(), index.releasing.ms())
  appending = total.ms() - reading - releasing
  Log.line("{total.ms()} ms: {appending} to append, {reading} to read, {releasing} to release")
}
