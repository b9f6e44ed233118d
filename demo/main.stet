// Indexes a few addresses. Each word has a stream of the numbers of the addresses that it's in.
// The pool is far smaller than a real one, so that you can see it flush.
import leb128
import slices { Pool, RecordSize, Stream }

const addresses: List<Text> = [
  "12 Mill Lane Ashby",
  "14 Mill Lane Ashby",
  "3 Church Lane Ashby",
  "12 Church Road Barton",
  "7 Mill Road Barton",
  "9 Mill Road Barton",
]

const max_words = 4

fn add_address(edit pool: Pool, edit postings: Map<Text, Stream>, number: u64, address: Str) {
  for word in address.words() {
    stream = postings.get_or_insert_by(word, () => pool.open())
    pool.append_varint(stream, number)
  }
}

fn write_batch(edit pool: Pool, edit postings: Map<Text, Stream>) {
  Console.print("A batch of {pool.stream_count()} words, in {pool.used} bytes:")
  for word, stream in postings { Console.print("  {word}: {decode(pool.read(stream))}") }

  // The streams end with their batch, so the words have to be forgotten too.
  pool.release()
  postings.clear()
}

fn decode(bytes: [u8]) -> List<u64> {
  var numbers = List<u64>(), at = 0
  while leb128.read(bytes, edit at) is some(number) { numbers.push(number) }
  numbers
}

fn main() {
  largest_address = RecordSize { streams: max_words, bytes: max_words * leb128.max_size }
  var pool = Pool.new(262, largest_address, [8, 16]), postings = Map<Text, Stream>()
  for number, address in addresses {
    if pool.needs_flush() { write_batch(edit pool, edit postings) }
    add_address(edit pool, edit postings, u64(number), address)
  }

  write_batch(edit pool, edit postings)
}
