// A stream belongs to the pool that opened it, and any other pool has to refuse it.
import sim
import slices { Pool, RecordSize, Stream, Writer }
import tasks

fn new_pool() -> Pool { Pool.new(100_000, RecordSize { streams: 1, bytes: 10 }) }

fn open_batch(edit pool: Pool) -> List<Stream> { List.filled_by(1000, _ => pool.open()) }

test "two pools that are made alike don't share a stream" {
  var first = new_pool(), second = new_pool()
  (own, foreign) = (first.open(), second.open())
  expect own != foreign
  expect first.has(own) and not first.has(foreign)
  expect second.has(foreign) and not second.has(own)

  writer = Writer.new(first)
  expect writer.has(own) and not writer.has(foreign)
}

type PoolUse = append | append_byte | append_varint | prefetch | chunks | read

test "a pool panics at another pool's stream" {
  sim.allow_panics(1)
  use = each(PoolUse.all)
  expect tasks.isolated(() => {
    var first = new_pool(), second = new_pool()
    first.append(first.open(), "Mill")
    foreign = second.open()
    match use {
      :append => first.append(foreign, "Ashby")
      :append_byte => first.append_byte(foreign, 0)
      :append_varint => first.append_varint(foreign, 300)
      :prefetch => first.prefetch(foreign)
      :chunks => _ = first.chunks(foreign)
      :read => _ = first.read(foreign)
    }
  }) fails tasks.StopReport { .. }
}

type WriterUse = bytes(Text) | byte(u8) | varint(u64)

test "a writer panics at another pool's stream, without waiting for its queue to be made" {
  sim.allow_panics(1)
  use: WriterUse = each(:bytes("Ashby"), :bytes(""), :byte(0), :varint(300), :varint(1 << 40))
  has_queue = each(false, true)
  expect tasks.isolated(() => {
    var first = new_pool(), second = new_pool()
    (own, foreign) = (first.open(), second.open())
    var writer = Writer.new(first)
    if has_queue { writer.append(own, "Mill") }
    match use {
      :bytes(text) => writer.append(foreign, text)
      :byte(byte) => writer.append_byte(foreign, byte)
      :varint(n) => writer.append_varint(foreign, n)
    }
  }) fails tasks.StopReport { .. }
}

test "a new pool has none of the streams of the one that it replaces" {
  var pool = new_pool()
  dropped = open_batch(edit pool)
  pool = new_pool()
  _ = open_batch(edit pool)
  expect dropped.count(stream => pool.has(stream)) == 0
}

test "two pools that take turns have only their own current batches" {
  var pools = [new_pool(), new_pool()], earlier = List<Stream>()
  for turn in 0..20 {
    edit pool = pools[turn % 2]
    batch = open_batch(edit pool)
    expect batch.all(stream => pool.has(stream))
    expect earlier.count(stream => pool.has(stream)) == 0
    pool.release()
    earlier.append(batch)
  }
}

test "a stream stays valid as its pool goes into a writer, is lent and comes back" {
  var pool = new_pool()
  stream = pool.open()
  var writer = Writer.new(pool)
  writer.append(stream, "Mill")
  expect writer.pool().has(stream)

  var returned = writer.into_pool()
  returned.append(stream, "Lane")
  expect returned.read(stream) == "MillLane".bytes and stream == returned.stream(0)
}
