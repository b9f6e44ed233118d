# slices
A bump allocator for very many append-only byte streams, such as the posting lists of a search index
that's being built. Each stream starts in a slice of a few bytes, and chains larger ones as it grows.
A marker at a slice's end gives its level, and becomes a link when the slice fills, so a stream's
only state is one 32-bit offset. Streams are read back in order, and released together.

Add it to your program with `stet add PATH/TO/THIS/FOLDER index/slices`.

```stet
import codec
import index/slices { Pool, RecordSize, Writer }

fn write_batch(edit pool: Pool) {
  for number in 0..pool.stream_count() {
    Console.print("{number}: {codec.hex(pool.read(pool.stream(number)))}")
  }

  pool.release()
}

fn main() {
  // 64 MiB, for records that write at most 1,000 bytes in all to at most 50 streams.
  var writer = Writer.new(Pool.new(64 << 20, RecordSize { streams: 50, bytes: 1000 }))
  for record in ["Mill", "Lane"] {
    if writer.needs_flush() { write_batch(edit writer.pool()) }
    stream = writer.open()
    writer.append(stream, record)
    writer.append_byte(stream, 0)
    writer.append_varint(stream, 300)
  }

  write_batch(edit writer.pool())
}
```

A `Writer` queues appends so that it can prefetch for them, which halves the time when there are
very many streams. You can also call the pool directly, as demo/main.stet does to build a small
address index. The results are the same.

| Call | What it does |
|-|-|
| `Pool.new(capacity, largest_record, sizes)` | Makes a pool of up to 4 GiB. `sizes` is the schedule, and is `[8, 16, 32, …, 1024]` if you leave it out. |
| `open()` | Starts an empty stream. |
| `append(stream, bytes)`, `append_byte`, `append_varint` | Append. A varint is LEB128, which std's `leb128.read` decodes. |
| `prefetch(stream)` | Hints that you'll append to a stream soon. A Writer has no need of it. |
| `needs_flush()` | Ask between records. While it's false, the largest record fits. |
| `chunks(stream)`, `read(stream)` | Give a stream's bytes, as borrowed pieces or as a copy. You can go on appending afterward. |
| `stream_count()`, `stream(number)` | List the batch's streams in the order they were opened. |
| `release()` | Ends all the streams, and keeps the memory for the next batch. |
| `has(stream)` | Says whether a stream is in the current batch. |
| `capacity`, `used`, `room()`, `reserve` | Count bytes. A flush is requested when the room is less than the reserve. |
| `Writer.new(pool)` | Takes over a pool, and has its `open`, its appends and its `needs_flush`. |
| `writer.pool()`, `writer.into_pool()` | Make the queued appends, and lend the pool or give it back. Do that for each batch: for each record, it would lose the gain. |

- A schedule has 1 to 255 sizes, each at least 5 and no smaller than the one before. The last
  repeats. A size includes the 4 bytes of a link, and each stream takes 4 more for its offset.
- `open` and the appends fail with `Full` if they don't fit. That can only happen if you ignore
  `needs_flush`, or write a larger record than you declared.
- Using a stream after its release panics. Nothing ties a stream to its pool, so in another pool it
  may name some other stream.

## Speed
bench/registry.stet indexes 20 million addresses of 5 to 12 terms, picked by Zipf's law, in a pool of
128 MiB. Each term appends a varint and a byte, and one in ten a short run. Build it with
`stet build bench/registry.stet`. These are medians, on a virtual EPYC whose times vary by a fifth:

| Terms | Calls go to | Appending | Reading | Releasing | In all |
|-:|-|-:|-:|-:|-:|
| 1,000,000 | A Writer | 7.0 s | 0.36 s | 0.04 s | 7.4 s |
| 1,000,000 | The pool | 13.1 s | 0.37 s | 0.04 s | 13.5 s |
| 1,000 | A Writer | 2.8 s | 0.20 s | 0.03 s | 3.0 s |
| 1,000 | The pool | 2.3 s | 0.19 s | 0.02 s | 2.5 s |

With a million terms, that's mostly waiting for memory. Through a Writer, over half of it is the
caller's own lookup of each term, so prefetch that too if you can. With few streams there's nothing
to wait for, and the queue only adds work. The peak is 145 MiB, which is the pool and the caller's
table of terms. A Writer adds 40 KiB.

Reading is quickest in the order that the streams were opened, since it prefetches those that follow.

bench/main.stet compares direct calls with a `List<u8>` for each of a million streams. With
`prefetch`, appends take about as long as a List's, and without it up to 1.8 times as long. The 61 MB
of varints take 83 MB in the pool and 114 MB in Lists, and about twice as long to read back.

## What's proved
- By the schedule's arithmetic, the reserve covers all the slices and offsets that a record within
  the limits can add, whatever levels its streams have reached (proved.stet). That the pool takes
  just those slices, and asks for a flush when the reserve is reached, is only tested.
- By the same arithmetic, the steps that a Writer is allowed to queue fit in the room that they were
  counted from. That it keeps to that allowance is only tested.
- A pool's `open` or append that fails leaves the pool as it was.
- An append never allocates from the heap, whether it's a pool's or a Writer's.
- A new pool, and one that's just been released, report all of their capacity as room.

## What's only tested
- Streams read back exactly, slices follow the schedule, a call fails only when it doesn't fit, and
  a release leaves nothing behind. Generated steps are compared with plain lists (tests/model.tests).
- A caller that flushes on request never gets `Full` (tests/flush.tests).
- A Writer gives the same bytes, failures and requests for a flush as its pool would (writer.tests).
  Two batches of the registry are also compared with plain lists (test/registry.stet).
- A pool of 4 GiB with a million streams is filled and checked byte for byte, twice
  (test/full_size.stet, which needs that much memory).

Offsets, and whether a stream has been released, are checked at run time.
