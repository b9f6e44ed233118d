// Times the indexing of words in one pool of 64 MiB, through a Writer. Each address has 8 words,
// picked by Zipf's law from a million, and each batch is read in its words' order. Making the words
// up isn't timed. The mode is `keys` if you leave it out.
//
//     words [ADDRESSES] [keys | table | gaps]
import leb128
import random
import slices { Pool, RecordSize, Stream, Writer }
import splitmix
import ./addresses { pick_term }
import ./output { Output }

const pool_size = 64 << 20
const word_count = 1_000_000
const words_in_address = 8
const min_letters = 4
const max_letters = 14
const block_size = 4096

// A word has a varint and a byte.
const largest_address = RecordSize {
  streams: words_in_address,
  bytes: words_in_address * (leb128.max_size + 1),
  keys: words_in_address,
  key_bytes: words_in_address * max_letters,
}

// No two terms have the same word, since those of one length differ in their first four letters.
fn add_word(edit text: Text, term: Int) {
  lengths = max_letters - min_letters + 1
  var letters = u64(term / lengths * 300_007)
  for i in 0..min_letters + term % lengths {
    if i == min_letters { letters = splitmix.mix(u64(term)) }
    text.push('a' + u8(letters % 26))
    letters /= 26
  }
}

// Who keeps the words, and each word's last address.
type Mode =
  | table  // The caller keeps both, in a Map.
  | gaps   // The pool keeps both.
  | keys   // The pool keeps the words, and the caller has a list of last addresses.

data Term { stream: Stream, last_address: Int = 0 }

type Index {
  mode: Mode,
  table: Map<Text, Term> = Map(),  // For the mode `table`.
  last_addresses: List<Int> = [],  // For the mode `keys`, by stream number.
  address: Int = 0,
  output: Output = Output.new(),
  batches: Int = 0,
  flushing: Duration = 0s,
}

fn Index.add_by_keys(edit self, edit writer: Writer, words: [Str]) {
  for position, word in words {
    found = writer.find_or_open(word)
    if found.is_new { @last_addresses.push(0) }
    edit last_address = @last_addresses[writer.number_of(found.stream)]
    writer.append_varint(found.stream, u64(@address - last_address))
    writer.append_byte(found.stream, u8(position))
    last_address = @address
  }
}

fn Index.add_by_gaps(self, edit writer: Writer, words: [Str]) {
  for position, word in words {
    stream = writer.find_or_open(word).stream
    writer.append_gap(stream, u64(@address))
    writer.append_byte(stream, u8(position))
  }
}

fn Index.add_by_table(edit self, edit writer: Writer, words: [Str]) {
  for position, word in words {
    edit term = @table.get_or_insert_by(word, () => Term { stream: writer.open() })
    writer.append_varint(term.stream, u64(@address - term.last_address))
    writer.append_byte(term.stream, u8(position))
    term.last_address = @address
  }
}

fn Index.flush(edit self, edit pool: Pool) {
  start = Clock.monotonic()
  match @mode {
    :table => {
      var order = List.filled_by(@table.size, i => u32(i))
      order.sort_by(i => @table.key_at(i))
      for i in order {
        @output.write_word(@table.key_at(i))
        @output.write_stream(pool, @table.value_at(i).stream)
      }

      @table.clear()
    }
    :gaps | :keys => {
      for stream in pool.streams_by_key() {
        @output.write_word(pool.key_of(stream) else panic("a listed stream has a key"))
        @output.write_stream(pool, stream)
      }

      @last_addresses.clear()
    }
  }

  @output.drain()
  pool.release()
  @batches += 1
  @flushing += Clock.monotonic() - start
}

fn main() {
  address_count = Env.args().filter_map(arg => arg.to_int()).first() else 5_000_000
  mode = Mode.all.first_where(named => Env.args().any(arg => arg == named.name)) else :keys

  var start = Clock.monotonic()
  var writer = Writer.new(Pool.new(pool_size, largest_address))
  var index = Index { mode }
  var total = Clock.monotonic() - start, rng = random.new(1)
  while index.address < address_count {
    var text = ""
    for _ in 0..words_in_address * min(block_size, address_count - index.address) {
      add_word(edit text, pick_term(edit rng, word_count))
      text.push(' ')
    }

    words = text.words().list()
    start = Clock.monotonic()
    for address in words.chunks(words_in_address) {
      if writer.needs_flush() { index.flush(edit writer.pool()) }
      match index.mode {
        :table => index.add_by_table(edit writer, address)
        :gaps => index.add_by_gaps(edit writer, address)
        :keys => index.add_by_keys(edit writer, address)
      }

      index.address += 1
    }

    if index.address == address_count { index.flush(edit writer.pool()) }
    total += Clock.monotonic() - start
  }

  Console.print("{index.batches} batches, with hash {index.output.hash.hex(16)}")
  Log.line("{total.ms()} ms, of which {index.flushing.ms()} to sort, read and release")
}
