// Indexes a few addresses. Each word has a stream of the numbers of the addresses that it's in.
//
// It shows the least that a program needs: a pool that's called directly, with no keys or gaps. So
// it keeps its own table of words, which also lists them in the order that they came. README.md's
// example leaves that job to the pool.
import leb128
import slices { Pool, RecordSize, Stream }

const addresses: List<Text> = [
  "12 Mill Lane Ashby",
  "14 Mill Lane Ashby",
  "3 Church Lane Ashby",
  "12 Church Road Barton",
  "7 Mill Road Barton",
  "9 Mill Road Barton",
]

const max_words = 4

// This is far smaller than a real pool, so that you can see it flush. The reserve takes 180 bytes,
// and each word here takes 12, so the other 82 hold six words and the seventh brings a flush.
const capacity = 262

fn add_address(edit pool: Pool, edit postings: Map<Text, Stream>, number: u64, address: Str) {
  for word in address.words() {
    stream = postings.get_or_insert_by(word, () => pool.open())
    pool.append_varint(stream, number)
  }
}

fn write_batch(edit pool: Pool, edit postings: Map<Text, Stream>) {
  Console.print("A batch of {pool.stream_count()} words, in {pool.used} bytes:")
  for word, stream in postings { Console.print("  {word}: {decode(pool.read(stream))}") }

  // The streams end with their batch, so the words have to be forgotten too.
  pool.release()
  postings.clear()
}

fn decode(bytes: [u8]) -> List<u64> {
  var numbers = List<u64>(), at = 0
  while leb128.read(bytes, edit at) is some(number) { numbers.push(number) }
  numbers
}

fn main() {
  largest_address = RecordSize { streams: max_words, bytes: max_words * leb128.max_size }
  var pool = Pool.new(capacity, largest_address, [8, 16]), postings = Map<Text, Stream>()
  for number, address in addresses {
    if pool.needs_flush() { write_batch(edit pool, edit postings) }
    add_address(edit pool, edit postings, u64(number), address)
  }

  write_batch(edit pool, edit postings)
}
