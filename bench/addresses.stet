// Makes up the addresses of a registry, whose terms follow Zipf's law.
import leb128
import random
import slices { RecordSize }

const min_terms = 5
const max_terms = 12
pub const letters = "12 Mill Lane, Ashby 4711"

// A term has a varint, a byte and perhaps a run.
pub const largest_address = RecordSize {
  streams: max_terms,
  bytes: max_terms * (leb128.max_size + 1 + letters.size),
}

// One term of an address. Its run is that many of `letters`, and is usually empty.
pub data Posting { term: u32, field: u8, run: u8 }

// The postings of some addresses, and how many of them each address has.
pub data Block { postings: List<Posting> = [], sizes: List<u8> = [] }

// Picks a rank from 1 to `count` by Zipf's law. The first k ranks weigh about ln(k + 0.5) + gamma.
fn zipf(edit rng: random.Rng, count: Int) -> Int {
  gamma = 0.5772156649
  weight = rng.float() * ((F64(count) + 0.5).ln() + gamma)
  ((weight - gamma).exp() + 0.5).to_int_clamped(1, count)
}

// Multiplying by a prime scatters the common terms among the rare ones.
pub fn pick_term(edit rng: random.Rng, terms: Int) -> u32 {
  u32(zipf(edit rng, terms) * 2_654_435_761 % terms)
}

pub fn Block.refill(edit self, edit rng: random.Rng, addresses: Int, terms: Int) {
  @postings.clear()
  @sizes.clear()
  for _ in 0..addresses {
    size = rng.between(min_terms, max_terms)
    @sizes.push(u8(size))
    for _ in 0..size {
      @postings.push(Posting {
        term: pick_term(edit rng, terms),
        field: u8(max(rng.below(8) - 3, 0)),
        run: u8(if rng.below(10) == 0 { rng.between(1, letters.size) } else { 0 }),
      })
    }
  }
}
