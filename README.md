# slices
This package holds very many lists of bytes while they grow, such as the list of addresses for each
word in a search index that's being built. It suits a million lists at once, most of them tiny and a
few enormous.

Each list is a *stream*, which you can append to and read back in order. The streams share one block
of memory, called a *pool*. A stream starts in a slice of a few bytes, and is given larger slices as
it grows.

## Building an index
A pool has a fixed capacity, so you build a large index a part at a time. Four words describe that:

- A *record* is all that you write for one item, such as an address. When you make a pool, you
  declare how large a record can be.
- A *batch* is all the streams that the pool holds at one time.
- A *flush* is when you read a batch out and then release it, which empties the pool for the next
  one. The pool asks for a flush, and you do it.
- The *reserve* is enough room for the largest record. The pool asks for a flush once it has less
  room than that. So if you check before each record, you never run out in the middle of one.

Add the package to your program with `stet add PATH/TO/THIS/FOLDER index/slices`. A new pool draws a
random number, so that it can tell its streams from another pool's. Allow that by adding `may use
Random` below the package's entry in your package.stet. It needs no other grant.

```
package index/slices sha384:…
  may use Random
```

This program lists the addresses that each word is in. The word is its stream's *key*, so the pool
can find the stream by it. Each address's number is stored as its *gap* from the stream's last
number, which usually takes fewer bytes. The calls go through a `Writer`, which makes a pool faster
when it has very many streams.

```stet
import index/slices { Pool, RecordSize, Writer }
import leb128

// Adds up a stream's gaps, which gives back its numbers.
fn numbers_in(bytes: [u8]) -> List<u64> {
  var numbers = List<u64>(), at = 0
  while leb128.read(bytes, edit at) is some(gap) { numbers.push((numbers.last() else 0) + gap) }
  numbers
}

fn flush(edit pool: Pool) {
  for stream in pool.streams_by_key() {
    word = pool.key_of(stream) else panic("a listed stream has a key")
    Console.print("{word.utf8_lossy()}: {numbers_in(pool.read(stream))}")
  }

  pool.release()
}

fn main() {
  // An address has at most 8 words, of 200 bytes in all. Each word's gap takes at most 10 bytes.
  largest = RecordSize { streams: 8, bytes: 80, keys: 8, key_bytes: 200 }
  var writer = Writer.new(Pool.new(64 << 20, largest))
  for number, address in ["12 Mill Lane", "3 Church Lane", "7 Mill Road"] {
    if writer.needs_flush() { flush(edit writer.pool()) }
    for word in address.words() {
      stream = writer.find_or_open(word).stream
      writer.append_gap(stream, u64(number))
    }
  }

  flush(edit writer.pool())
}
```

These addresses fit in one batch, so it prints each word once:

```
12: [0]
3: [1]
7: [2]
Church: [1]
Lane: [0, 1]
Mill: [0, 2]
Road: [2]
```

Keys, gaps and the Writer are each optional. demo/main.stet builds an index without them, in a pool
that's small enough to need two batches.

## The calls
| Call | What it does |
|-|-|
| `Pool.new(capacity, largest_record, sizes)` | Makes a pool of up to 4 GiB. `sizes` is the schedule of slices' sizes, and is `[8, 16, 32, …, 1024]` if you leave it out. |
| `open()` | Starts an empty stream that has no key. |
| `find_or_open(key)` | Gives a key's `stream`, and opens one if the batch doesn't have that key. `is_new` says which. |
| `find(key)` | Gives a key's stream, or none. |
| `append(stream, bytes)`, `append_byte`, `append_varint` | Append to a stream. A varint is a number in 1 to 10 bytes of LEB128, which std's `leb128.read` decodes. |
| `append_gap(stream, n)` | Appends `n` less the stream's last number as a varint, and makes `n` the last. |
| `last_number(stream)` | Gives a stream's last number, or none if it has had no gap. |
| `prefetch(stream)` | Hints that you'll append to a stream soon. A Writer has no need of it. |
| `needs_flush()` | Says whether the pool is asking for a flush. While it's false, the largest record fits. |
| `chunks(stream)`, `read(stream)` | Give a stream's bytes, as borrowed pieces or as a copy. You can go on appending afterward. |
| `stream_count()`, `stream(number)` | List the batch's streams in the order they were opened. |
| `streams_by_key()` | Lists the streams that have keys, in their keys' order. You can go on writing afterward. |
| `number_of(stream)`, `key_of(stream)` | Give a stream's number, and its key if it has one. |
| `release()` | Ends all the streams, forgets their keys and last numbers, and keeps the memory for the next batch. |
| `has(stream)` | Says whether a stream is in this pool's current batch. |
| `capacity`, `used`, `room()`, `reserve` | Count bytes. The room is the capacity less what's used. |
| `Writer.new(pool)` | Takes over a pool, and has its appends, `last_number`, `open`, `find_or_open`, `find`, `number_of`, `has` and `needs_flush`. |
| `writer.pool()`, `writer.into_pool()` | Make the Writer's queued appends, and lend the pool or give it back. |

### Streams
- A `Stream` is 8 bytes, and belongs to the pool that opened it. It stays valid when that pool goes
  into a Writer, is lent or comes back out. Using it after its release always panics.
- Using a stream with any other pool panics too, even one that was made alike or replaces its own,
  and streams of different pools aren't equal. That rests on chance. At any one call, the chance
  that a pool accepts a foreign stream is at most one in a billion, however many streams it holds.
- A schedule has 1 to 255 sizes, each at least 5 and no smaller than the one before. The last size
  repeats. A size includes 4 bytes for the link to the next slice.
- A release fills the pool's block with zeros, but doesn't wipe last numbers or a Writer's queue. No
  call can read those again, but they can stay in the process's memory.

### Keys
- A key is any bytes, and may be empty. The pool keeps its own copy. Bytes compare as 0 to 255, and
  a key comes before any longer one that begins with it.
- Streams with and without keys share one numbering, and work alike in every call.
- A key that the batch already has is found even in a full pool.

### Gaps
- A number is from 0 to 2^64 − 1, and a stream's first gap is from 0. An equal number appends a gap
  of 0, and a smaller one panics.
- Other appends may come between gaps, and leave the last number alone.

### Records and the reserve
- To the pool, a record is all that you write between two checks of `needs_flush`.
- A `RecordSize` gives the most `streams` that a record opens or appends to, and the most `bytes`
  that it appends in all. It also gives the most `keys` that a record adds, and their `key_bytes` in
  all. Those two are 0 if you leave them out.
- A stream that a key opens is one of the record's `streams`, but the key's bytes aren't among its
  `bytes`. Of a gap, only the varint counts toward `bytes`.
- The reserve has 8 bytes for the last number of each stream that a record has a byte for, even if
  you never append a gap. The pool can't tell that you won't, and the record has to fit either way.
- `Pool.new` refuses a capacity that's less than the reserve.
- `open`, `find_or_open` and the appends fail with `Full` if they don't fit, and then change
  nothing. That can only happen if you ignore `needs_flush`, or write a larger record than you
  declared.

### A Writer
- A Writer queues appends, so that it can fetch their memory ahead of time. It gives the same
  results as calling the pool directly.
- To read, list keys or release, use the pool that `writer.pool()` lends. That empties the queue, so
  do it once for each batch. Doing it for each record would lose the gain.
- A Writer finds and opens keys without emptying its queue, unless that has no room for a new key.
  It queues a gap as it does a varint, and has the new last number at once.

## How much memory to allow
The capacity limits what a batch is charged, and not the process's memory. A pool allocates a block
of its capacity for slices and keys' bytes, and keeps some lists beside that, which a release
doesn't shrink. So allow for the capacity, and add the last column for your largest batch.

| For each | The capacity is charged | Allow besides the capacity |
|-|-|-|
| Stream | Its slices and 4 bytes | 4 bytes |
| Key | Its length and 16 bytes | Up to 22 bytes |
| Stream, if you use keys | Nothing more | 4 more bytes, even if it has no key |
| Stream, if you use gaps | 8 bytes, at its first gap | 9 more bytes, even if it has no gap |
| Key, while `streams_by_key` sorts | Nothing | About 52 more bytes, of which its list keeps 8 |
| Writer | Nothing | 68 KiB |

A pool allocates nothing for keys until it's given one, and the same goes for gaps. Unlike other
appends, a stream's first gap may allocate, to grow the lists of last numbers.

## What's proved
The claims compare a pool with a plain list for each stream (batch.stet). They cover every schedule,
every capacity and any order of calls. proved.stet has the rules about more than one call. The
proofs assume that std's code, such as its sort, works as its authors say.

- **A stream reads back exactly what was appended,** by `read` or by `chunks`. An append adds its
  bytes to the end of one stream, and changes no other. A varint's bytes are std's LEB128.
- **Adding up a stream's gaps in turn gives back the numbers that it was given,** whatever other
  streams are given between them. If you mix in other appends, each gap is still the new number less
  the last, but your reader has to know which bytes are gaps. A stream starts with no last number,
  and only its own gaps change it.
- **A key always gives the same stream in its batch, and different keys never share one,** whatever
  their hashes are. `find_or_open` opens a stream just when the key is new, says so, and changes no
  other stream's bytes or key. `find` finds just the batch's keys, and `key_of` gives each back.
- **`streams_by_key` lists each of the batch's keys once, in order.**
- **Slices follow the schedule.** `used` is always just the slices that the streams' lengths call
  for, and the charges for streams, keys and last numbers, and is within the capacity. Chunks are
  cut where those slices end.
- **An `open`, a new key or an append fails only when it doesn't fit,** and then changes no stream,
  key or last number and uses no room. `Pool.new` fails only for a bad capacity or schedule, or a
  reserve that's over the capacity, and its failure's type says which.
- **A permitted record always fits.** If `needs_flush` is false, no call fails in a record that
  keeps within the streams, bytes, keys and keys' bytes that you declared, even if all its appends
  are first gaps. `needs_flush` is true just when the room is less than the reserve.
- **Nothing from a released batch turns up in the next.** All the room is back, no key is found or
  listed, and the pool never again takes a released stream for a current one. The block that held
  the streams and keys is zeros.
- **A Writer gives its pool's results:** the same stream numbers, keys, bytes, last numbers,
  failures and requests for a flush, at the same calls. A queued append can't fail.
- **A Writer queues an append whenever its queue has room,** including a varint or a gap of any
  size. A run of bytes needs room for each byte, so one of 4,096 or more is never queued. Asking for
  a key leaves the queued appends waiting, if the batch has that key or the queue has room for it.
  That the queue gets any room is only tested.
- **A pool is unlikely to take another's stream.** Each pool draws a random number when it's made,
  and at most one draw in a billion would make it take a given stream, however many it holds. That
  std's `clock.random_id` draws evenly and independently is assumed.
- **With its own streams, chance changes no result.** The other rules hold whichever number a pool
  draws. A stream keeps its bytes as its pool goes through a Writer and back.
- **No offset or sum in the package goes out of range,** even in the prefetching. Most of those
  guards are still in the built code, but they can't fail.
- `append`, `append_byte` and `append_varint` never allocate from the heap, even if they empty a
  queue that has gaps in it. All appends, `find` and `read` always end.

A program that imports the package proves some of this again, which adds about ten seconds to its
first `stet prove`, or half a minute if it uses keys.

## What's checked at run time
- Using a released stream or another pool's panics, and so does `stream(number)` for a number that
  isn't open, and `append_gap` for one that's less than the stream's last. A Writer checks at the
  call, before it queues anything.
- A pool panics if it's asked to open more than 2^56 streams in its life.

The proofs don't cover running out of heap in `Pool.new`, `open`, `find_or_open`, `streams_by_key`,
`read` or a stream's first gap.

## What's only tested
- The reserve is at most three times what the worst record could take, with or without keys
  (tests/flush.tests). The proofs would allow a larger one, and so an earlier flush or a refusal.
- A stream's charge is 4 bytes besides its slices, a key's is 16 besides its own, and a last
  number's is 8. The claims take those numbers from the code.
- The hash spreads keys that are alike (hashing.tests). Only the speed depends on that.
- Each call refuses a released stream or another pool's (tests/misuse.tests), and pools that take
  turns, replace each other or are swapped have only their own (tests/pools.tests).
- A Writer's queue does get room when its pool has plenty (writer.tests). Whether prefetching helps
  is only measured.
- The details and the message in a refusal from `Pool.new`.
- The built code, at full size. A pool of 4 GiB with a million streams is filled and checked byte
  for byte, twice (test/full_size.stet, which needs that much memory). Two batches of the registry
  go through a Writer, and are compared with plain lists (test/registry.stet). A million long keys
  are listed in order, within a time limit (test/many_keys.stet). Five million gaps in a million
  streams are added up again, twice (test/many_gaps.stet).

Generated steps are also compared with a second plain version (tests/model.tests). It shares only
std's LEB128 with the claims, so it can catch a mistake that's in both them and the code.

## Speed
With very many streams, a Writer saves a third to a half of the time.

bench/registry.stet indexes 20 million addresses of 5 to 12 terms, picked by Zipf's law, in a pool
of 128 MiB. Each term appends a varint and a byte, and one in ten a short run. Build it with `stet
build bench/registry.stet`. These are medians of seven runs, on a virtual 2.1 GHz Xeon whose times
vary by a tenth or more:

| Terms | Calls go to | Appending | Reading | Releasing | In all |
|-:|-|-:|-:|-:|-:|
| 1,000,000 | A Writer | 8.9 s | 0.61 s | 0.16 s | 9.7 s |
| 1,000,000 | The pool | 14.4 s | 0.60 s | 0.15 s | 15.2 s |
| 1,000 | A Writer | 4.2 s | 0.17 s | 0.09 s | 4.5 s |
| 1,000 | The pool | 2.7 s | 0.17 s | 0.08 s | 2.9 s |

With a million terms, that's mostly waiting for memory. Through a Writer, nearly half of it is the
caller's own lookup of each term, so prefetch that too if you can. With few streams there's nothing
to wait for, and the queue only adds work. The peak is 145 MiB, which is the pool and the caller's
table of terms.

bench/numbers.stet appends 16 million postings, each a varint and a byte, to a million streams:

| Numbers near | A Writer | The pool |
|-:|-:|-:|
| 1,000,000,000 | 0.53 s | 1.07 s |
| 100,023,336,956 | 0.66 s | 1.53 s |
| 2^64 | 0.88 s | 1.79 s |

bench/words.stet indexes 5 million addresses of 8 words, picked by Zipf's law from a million words
of 4 to 14 letters, in a pool of 64 MiB. Each word appends a varint and a byte through a Writer, and
each batch is read in its words' order. These are medians of nine runs, taken in turn:

| The words are in | Batches | Time | Peak memory |
|-|-:|-:|-:|
| The pool, as keys | 4 | 2.7 s | 120 MiB |
| The caller's own Map | 3 | 3.5 s | 177 MiB |

With `gaps`, the pool keeps each word's last address too. On a slower and noisier machine, that took
8.2 s and 114 MiB in 5 batches, against 8.0 s and 120 MiB with keys and the caller's own list.

Keys take some of the capacity, so there are more batches. A million keys that share their first 200
bytes are opened and listed in about a second (test/many_keys.stet). Each pool seeds its hash at
random, which can change its speed and no result. It isn't a cryptographic hash.

Reading is quickest in the order that the streams were opened, since every 128th one prefetches
those that follow. That takes a few microseconds each time it's read.

bench/pool_vs_lists.stet compares direct calls with a `List<u8>` for each of a million streams. With
`prefetch`, appends take about as long as a List's, and without it up to twice as long. The 61 MB
of varints take 83 MB in the pool and 114 MB in Lists, and about twice as long to read back.

## Working on the package
| Where | What's there |
|-|-|
| slices.stet | A pool's public calls. Its parts are appending.stet, chunks.stet and prefetching.stet. |
| writer.stet | A Writer and its queue. |
| schedule.stet, room.stet | The sizes of slices, and the arithmetic of charges, the reserve and a queue's room. |
| keys.stet, hashing.stet, lasts.stet | The table of keys, its hash, and the last numbers. |
| varint.stet, words.stet | Varints, and a few bytes as one machine word. |
| batch.stet, layout.stet, room_proofs.stet, proved.stet | The plain version and the proofs. A program that imports the package runs none of this. |
| NAME.tests | Tests that can see inside the module of that name. |
| tests/ | Tests that use only the public calls, and the helpers that tests share. |
| test/ | Programs that try the built code at full size. Only `stet test --scripts` runs them. |

NOTES.md has the rules that a change has to keep, and .ci/run has the commands that check it.
