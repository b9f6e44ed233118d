# slices
A bump allocator for very many append-only byte streams, such as the posting lists of a search index
that's being built. Each stream starts in a slice of a few bytes, and chains larger ones as it
grows. A marker at a slice's end gives its level, and becomes a link when the slice fills, so a
stream's only state is one 32-bit offset. Streams are read back in order, and released together. A
stream can have a key, such as its word, and the pool can find it by that and list the keys in
order. It can also remember a stream's last number, and append the next as its gap from that.

Add it to your program with `stet add PATH/TO/THIS/FOLDER index/slices`. `Pool.new` draws a random
number to tell pools apart, so add this grant below the package's entry in your package.stet. It
needs no other.

```
package index/slices sha384:…
  may use Random
```

```stet
import codec
import index/slices { Pool, RecordSize, Writer }

fn write_batch(edit pool: Pool) {
  for number in 0..pool.stream_count() {
    Console.print("{number}: {codec.hex(pool.read(pool.stream(number)))}")
  }

  pool.release()
}

fn main() {
  // 64 MiB, for records that write at most 1,000 bytes in all to at most 50 streams.
  var writer = Writer.new(Pool.new(64 << 20, RecordSize { streams: 50, bytes: 1000 }))
  for record in ["Mill", "Lane"] {
    if writer.needs_flush() { write_batch(edit writer.pool()) }
    stream = writer.open()
    writer.append(stream, record)
    writer.append_byte(stream, 0)
    writer.append_varint(stream, 300)
  }

  write_batch(edit writer.pool())
}
```

A `Writer` queues appends so that it can prefetch for them, which saves a third to a half of the
time when there are very many streams. You can also call the pool directly, as demo/main.stet does
to build a small address index. The results are the same.

| Call | What it does |
|-|-|
| `Pool.new(capacity, largest_record, sizes)` | Makes a pool of up to 4 GiB. `sizes` is the schedule, and is `[8, 16, 32, …, 1024]` if you leave it out. |
| `open()` | Starts an empty stream. |
| `find_or_open(key)` | Gives a key's `stream`, and opens one if the batch doesn't have that key. `is_new` says which. |
| `find(key)` | Gives a key's stream, or none. |
| `append(stream, bytes)`, `append_byte`, `append_varint` | Append. A varint is LEB128, which std's `leb128.read` decodes. |
| `append_gap(stream, n)` | Appends `n` less the stream's last number as a varint, and makes `n` the last. |
| `last_number(stream)` | Gives a stream's last number, or none if it has had no gap. |
| `prefetch(stream)` | Hints that you'll append to a stream soon. A Writer has no need of it. |
| `needs_flush()` | Ask between records. While it's false, the largest record fits. |
| `chunks(stream)`, `read(stream)` | Give a stream's bytes, as borrowed pieces or as a copy. You can go on appending afterward. |
| `stream_count()`, `stream(number)` | List the batch's streams in the order they were opened. |
| `streams_by_key()` | Lists the streams that have keys, in their keys' order. You can go on writing afterward. |
| `number_of(stream)`, `key_of(stream)` | Give a stream's number, and its key if it has one. |
| `release()` | Ends all the streams, forgets their keys and last numbers, and keeps the memory for the next batch. |
| `has(stream)` | Says whether a stream is in this pool's current batch. |
| `capacity`, `used`, `room()`, `reserve` | Count bytes. A flush is requested when the room is less than the reserve. |
| `Writer.new(pool)` | Takes over a pool, and has its appends, `last_number`, `open`, `find_or_open`, `find`, `number_of`, `has` and `needs_flush`. |
| `writer.pool()`, `writer.into_pool()` | Make the queued appends, and lend the pool or give it back. Do that for each batch: for each record, it would lose the gain. |

- A schedule has 1 to 255 sizes, each at least 5 and no smaller than the one before. The last
  repeats. A size includes the 4 bytes of a link, and each stream takes 4 more for its offset.
- `open`, `find_or_open` and the appends fail with `Full` if they don't fit. That can only happen if
  you ignore `needs_flush`, or write a larger record than you declared.
- A record is all that you write between two checks of `needs_flush`. A pool whose capacity is less
  than its reserve is refused. A Writer's queue isn't counted in the capacity.
- A `Stream` is 8 bytes, and belongs to the pool that opened it. It stays valid when that pool goes
  into a Writer, is lent or comes back out. Using it after its release always panics.
- Using a stream with any other pool panics too, even one that was made alike or replaces its own,
  and streams of different pools aren't equal. That rests on chance. At any one call, the chance
  that a pool accepts a foreign stream is at most one in a billion, however many streams it holds.
- The capacity limits a batch's slices, offsets, keys and last numbers. The offsets are in a list of
  their own, which a release keeps, so allow memory for the capacity and 4 bytes for each stream of
  your largest batch. Keys and gaps need more, as below.

## Keys
This writes an index in its words' order, with no table of words or list of last addresses of its
own:

```stet
import codec
import index/slices { Pool, RecordSize, Writer }

fn write_batch(edit pool: Pool) {
  for stream in pool.streams_by_key() {
    word = pool.key_of(stream) else panic("a listed stream has a key")
    Console.print("{word.utf8_lossy()}: {codec.hex(pool.read(stream))}")
  }

  pool.release()
}

fn main() {
  // An address has at most 8 words, of 200 bytes in all, and appends a gap for each.
  largest = RecordSize { streams: 8, bytes: 80, keys: 8, key_bytes: 200 }
  var writer = Writer.new(Pool.new(64 << 20, largest))
  for address, text in ["12 Mill Lane", "3 Church Lane", "7 Mill Road"] {
    if writer.needs_flush() { write_batch(edit writer.pool()) }
    for word in text.words() {
      stream = writer.find_or_open(word).stream
      writer.append_gap(stream, u64(address))
    }
  }

  write_batch(edit writer.pool())
}
```

- A key is any bytes, or none, and the pool keeps its own copy. Bytes compare as 0 to 255, and a key
  comes before any longer one that begins with it.
- Streams with and without keys share one numbering, and work alike in every call.
- A new key uses its length plus 16 bytes of the capacity, besides what its stream uses. If they
  don't both fit, the call leaves neither. A key that the batch has is found even in a full pool.
- A `RecordSize`'s `keys` and `key_bytes` are 0 if you leave them out. A stream that a key opens is
  one of the record's `streams`, but the key's bytes aren't among its `bytes`.
- A Writer finds and opens keys without emptying its queue, unless that has no room for a new key.
  List and get keys from the pool that it lends.
- **Memory.** The keys' bytes are in the pool's own block, and their table is beside it. So with
  keys, allow for the capacity, and for 8 bytes a stream and up to 22 a key in your largest batch.
  `streams_by_key` takes about 52 bytes more for each key while it sorts, and its list keeps 8 of
  them. A pool that's never given a key allocates none of this. The example's gaps add 9 bytes a
  stream, as below.

## Gaps
- A number is from 0 to 2^64 − 1, and a stream's first gap is from 0. An equal number appends a gap
  of 0, and a smaller one panics.
- Other appends may come between gaps, and leave the last number alone.
- A stream's first gap uses 8 bytes of the capacity, besides any slices that its varint needs. If
  they don't both fit, the call leaves neither.
- Only the varint counts toward a `RecordSize`'s `bytes`. The reserve has the other 8 for each
  stream that a record has a byte for, whether or not you append gaps.
- A Writer queues a gap as it does a varint, and has the new last number at once.
- **Memory.** Last numbers are in lists beside the pool's block, which a release keeps. So with
  gaps, allow 9 more bytes for each stream of your largest batch, even one that has no gap. Unlike
  other appends, a stream's first gap may allocate, to grow those lists. A pool that's never given a
  gap allocates none of this.

## Speed
bench/registry.stet indexes 20 million addresses of 5 to 12 terms, picked by Zipf's law, in a pool
of 128 MiB. Each term appends a varint and a byte, and one in ten a short run. Build it with `stet
build bench/registry.stet`. These are medians of seven runs, on a virtual 2.1 GHz Xeon whose times
vary by a tenth or more:

| Terms | Calls go to | Appending | Reading | Releasing | In all |
|-:|-|-:|-:|-:|-:|
| 1,000,000 | A Writer | 8.9 s | 0.61 s | 0.16 s | 9.7 s |
| 1,000,000 | The pool | 14.4 s | 0.60 s | 0.15 s | 15.2 s |
| 1,000 | A Writer | 4.2 s | 0.17 s | 0.09 s | 4.5 s |
| 1,000 | The pool | 2.7 s | 0.17 s | 0.08 s | 2.9 s |

With a million terms, that's mostly waiting for memory. Through a Writer, nearly half of it is the
caller's own lookup of each term, so prefetch that too if you can. With few streams there's nothing
to wait for, and the queue only adds work. The peak is 145 MiB, which is the pool and the caller's
table of terms. A Writer adds 68 KiB.

bench/numbers.stet appends 16 million postings, each a varint and a byte, to a million streams:

| Numbers near | A Writer | The pool |
|-:|-:|-:|
| 1,000,000,000 | 0.53 s | 1.07 s |
| 100,023,336,956 | 0.66 s | 1.53 s |
| 2^64 | 0.88 s | 1.79 s |

bench/words.stet indexes 5 million addresses of 8 words, picked by Zipf's law from a million words
of 4 to 14 letters, in a pool of 64 MiB. Each word appends a varint and a byte through a Writer, and
each batch is read in its words' order. These are medians of nine runs, taken in turn:

| The words are in | Batches | Time | Peak memory |
|-|-:|-:|-:|
| The pool, as keys | 4 | 2.7 s | 120 MiB |
| The caller's own Map | 3 | 3.5 s | 177 MiB |

With `gaps`, the pool keeps each word's last address too. On a slower and noisier machine, that took
8.2 s and 114 MiB in 5 batches, against 8.0 s and 120 MiB with keys and the caller's own list.

Keys take some of the capacity, so there are more batches. A million keys that share their first 200
bytes are opened and listed in about a second (test/many_keys.stet). Each pool seeds its hash at
random, which can change its speed and no result. It isn't a cryptographic hash.

Reading is quickest in the order that the streams were opened, since every 128th one prefetches
those that follow. That takes a few microseconds each time it's read.

bench/pool_vs_lists.stet compares direct calls with a `List<u8>` for each of a million streams. With
`prefetch`, appends take about as long as a List's, and without it up to twice as long. The 61 MB
of varints take 83 MB in the pool and 114 MB in Lists, and about twice as long to read back.

## What's proved
The claims compare a pool with a plain list for each stream (batch.stet). They cover every schedule,
every capacity and any order of calls. proved.stet has the rules about more than one call. The
proofs assume that std's code, such as its sort, works as its authors say.

- **A stream reads back exactly what was appended,** by `read` or by `chunks`. An append adds its
  bytes to the end of one stream, and changes no other. A varint's bytes are std's LEB128.
- **Adding up a stream's gaps in turn gives back the numbers that it was given,** whatever other
  streams are given between them. If you mix in other appends, each gap is still the new number less
  the last, but your reader has to know which bytes are gaps. A stream starts with no last number,
  and only its own gaps change it.
- **A key always gives the same stream in its batch, and different keys never share one,** whatever
  their hashes are. `find_or_open` opens a stream just when the key is new, says so, and changes no
  other stream's bytes or key. `find` finds just the batch's keys, and `key_of` gives each back.
- **`streams_by_key` lists each of the batch's keys once, in order.**
- **Slices follow the schedule.** `used` is always just the offsets and slices that the streams'
  lengths call for, and the charges for keys and last numbers, and is within the capacity. Chunks
  are cut where those slices end.
- **An `open`, a new key or an append fails only when it doesn't fit,** and then changes no stream,
  key or last number and uses no room. `Pool.new` fails only for a bad capacity or schedule, or a
  reserve that's over the capacity, and its failure's type says which.
- **A permitted record always fits.** If `needs_flush` is false, no call fails in a record that
  keeps within the streams, bytes, keys and keys' bytes that you declared, even if all its appends
  are first gaps. `needs_flush` is true just when the room is less than the reserve.
- **Nothing from a released batch turns up in the next.** All the room is back, no key is found or
  listed, and the pool never again takes a released stream for a current one. The block that held
  the streams and keys is zeros. But a release doesn't wipe last numbers or a Writer's queue, so
  those can stay in the process's memory, where no call reads them.
- **A Writer gives its pool's results:** the same stream numbers, keys, bytes, last numbers,
  failures and requests for a flush, at the same calls. A queued append can't fail.
- **A Writer queues an append whenever its queue has room,** including a varint or a gap of any
  size. A run of bytes needs room for each byte, so one of 4,096 or more is never queued. Asking for
  a key leaves the queued appends waiting, if the batch has that key or the queue has room for it.
  That the queue gets any room is only tested.
- **A pool is unlikely to take another's stream.** Each pool draws a random number when it's made,
  and at most one draw in a billion would make it take a given stream, however many it holds. That
  std's `clock.random_id` draws evenly and independently is assumed.
- **With its own streams, chance changes no result.** The other rules hold whichever number a pool
  draws. A stream keeps its bytes as its pool goes through a Writer and back.
- **No offset or sum in the package goes out of range,** even in the prefetching. Most of those
  guards are still in the built code, but they can't fail.
- `append`, `append_byte` and `append_varint` never allocate from the heap, even if they empty a
  queue that has gaps in it. All appends, `find` and `read` always end.

A program that imports the package proves some of this again, which adds about ten seconds to its
first `stet prove`, or half a minute if it uses keys.

## What's checked at run time
- Using a released stream or another pool's panics, and so does `stream(number)` for a number that
  isn't open, and `append_gap` for one that's less than the stream's last. A Writer checks at the
  call, before it queues anything.
- A pool panics if it's asked to open more than 2^56 streams in its life.

The proofs don't cover running out of heap in `Pool.new`, `open`, `find_or_open`, `streams_by_key`,
`read` or a stream's first gap.

## What's only tested
- The reserve is at most three times what the worst record could take, with or without keys
  (tests/flush.tests). The proofs would allow a larger one, and so an earlier flush or a refusal.
- A key's charge is 16 bytes besides its own, and a last number's is 8. The claims take those
  numbers from the code.
- The hash spreads keys that are alike (hashing.tests). Only the speed depends on that.
- Each call refuses another pool's stream, and pools that take turns or replace each other have only
  their own (tests/pools.tests).
- A Writer's queue does get room when its pool has plenty (writer.tests). Whether prefetching helps
  is only measured.
- The details and the message in a refusal from `Pool.new`.
- The built code, at full size. A pool of 4 GiB with a million streams is filled and checked byte
  for byte, twice (test/full_size.stet, which needs that much memory). Two batches of the registry
  go through a Writer, and are compared with plain lists (test/registry.stet). A million long keys
  are listed in order, within a time limit (test/many_keys.stet). Five million gaps in a million
  streams are added up again, twice (test/many_gaps.stet).

Generated steps are also compared with a second plain version (tests/model.tests). It shares only
std's LEB128 with the claims, so it can catch a mistake that's in both them and the code.
