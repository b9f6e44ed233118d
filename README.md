# slices
A bump allocator for very many append-only byte streams, such as the posting lists of a search index
that's being built. Each stream starts in a slice of a few bytes, and chains larger ones as it grows.
A marker at a slice's end gives its level, and becomes a link when the slice fills, so a stream's
only state is one 32-bit offset. Streams are read back in order, and released together.

Add it to your program with `stet add PATH/TO/THIS/FOLDER index/slices`.

```stet
import codec
import index/slices { Pool, RecordSize }

fn write_batch(edit pool: Pool) {
  for number in 0..pool.stream_count() {
    Console.print("{number}: {codec.hex(pool.read(pool.stream(number)))}")
  }

  pool.release()
}

fn main() {
  // 64 MiB, for records that write at most 1,000 bytes in all to at most 50 streams.
  var pool = Pool.new(64 << 20, RecordSize { streams: 50, bytes: 1000 })
  for record in ["Mill", "Lane"] {
    if pool.needs_flush() { write_batch(edit pool) }
    stream = pool.open()
    pool.append(stream, record)
    pool.append_byte(stream, 0)
    pool.append_varint(stream, 300)
  }

  write_batch(edit pool)
}
```

demo/main.stet builds a small address index, with a stream for each word.

| Call | What it does |
|-|-|
| `Pool.new(capacity, largest_record, sizes)` | Makes a pool of up to 4 GiB. `sizes` is the schedule, and is `[8, 16, 32, …, 1024]` if you leave it out. |
| `open()` | Starts an empty stream. |
| `append(stream, bytes)`, `append_byte`, `append_varint` | Append. A varint is LEB128, which std's `leb128.read` decodes. |
| `prefetch(stream)` | Hints that you'll append to a stream soon. |
| `needs_flush()` | Ask between records. While it's false, the largest record fits. |
| `chunks(stream)`, `read(stream)` | Give a stream's bytes, as borrowed pieces or as a copy. You can go on appending afterward. |
| `stream_count()`, `stream(number)` | List the batch's streams in the order they were opened. |
| `release()` | Ends all the streams, and keeps the memory for the next batch. |
| `has(stream)` | Says whether a stream is in the current batch. |
| `capacity`, `used`, `room()`, `reserve` | Count bytes. A flush is requested when the room is less than the reserve. |

- A schedule has 1 to 255 sizes, each at least 5 and no smaller than the one before. The last
  repeats. A size includes the 4 bytes of a link, and each stream takes 4 more for its offset.
- `open` and the appends fail with `Full` if they don't fit. That can only happen if you ignore
  `needs_flush`, or write a larger record than you declared.
- Using a stream after its release panics. Nothing ties a stream to its pool, so in another pool it
  may name some other stream.

## Speed
bench/main.stet makes 30 million appends to a million streams, picked by Zipf's law. Build it with
`stet build bench/main.stet`. These are rough times for one append, on a noisy virtual Xeon:

| Append | Pool | Pool, prefetching 16 ahead | A `List<u8>` for each stream |
|-|-:|-:|-:|
| A byte | 15 ns | 12 ns | 16 ns |
| A varint of 1 to 3 bytes | 50 ns | 33 ns | 34 ns |
| 1 to 24 bytes | 75 ns | 41 ns | 50 ns |

That's mostly waiting for memory: with a thousand streams, the pool takes 3, 7 and 17 ns. It has to
load a slice to look for the marker, which a List doesn't, so use `prefetch` when there are many
streams. The 61 MB of varints take 83 MB in the pool and 114 MB in Lists. Reading them all back
takes 120 ms, against 40 ms.

## What's proved
- By the schedule's arithmetic, the reserve covers all the slices and offsets that a record within
  the limits can add, whatever levels its streams have reached (proved.stet). That the pool takes
  just those slices, and asks for a flush when the reserve is reached, is only tested.
- An `open` or an append that fails leaves the pool as it was.
- An append never allocates from the heap.
- A new pool, and one that's just been released, report all of their capacity as room.

## What's only tested
- Streams read back exactly, slices follow the schedule, a call fails only when it doesn't fit, and
  a release leaves nothing behind. Generated steps are compared with plain lists (tests/model.tests).
- A writer that flushes on request never gets `Full` (tests/flush.tests).
- A pool of 4 GiB with a million streams is filled and checked byte for byte, twice
  (test/full_size.stet, which needs that much memory).

Offsets, and whether a stream has been released, are checked at run time.
