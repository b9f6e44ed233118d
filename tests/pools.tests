// A stream belongs to the pool that opened it, and no other pool has it.
import slices { Pool, RecordSize, Stream, Writer }
import ./helpers { hex_of }

fn new_pool() -> Pool { Pool.new(100_000, RecordSize { streams: 1, bytes: 10 }) }

fn open_batch(edit pool: Pool) -> List<Stream> { List.filled_by(1000, _ => pool.open()) }

test "two pools that are made alike don't share a stream" {
  var first = new_pool(), second = new_pool()
  (own, foreign) = (first.open(), second.open())
  expect own != foreign
  expect first.has(own) and not first.has(foreign)
  expect second.has(foreign) and not second.has(own)

  writer = Writer.new(first)
  expect writer.has(own) and not writer.has(foreign)
}

test "a new pool has none of the streams of the one that it replaces" {
  var pool = new_pool()
  dropped = open_batch(edit pool)
  pool = new_pool()
  _ = open_batch(edit pool)
  expect dropped.count(stream => pool.has(stream)) == 0
}

test "two pools that take turns have only their own current batches" {
  var pools = [new_pool(), new_pool()], earlier = List<Stream>()
  for turn in 0..20 {
    edit pool = pools[turn % 2]
    batch = open_batch(edit pool)
    expect batch.all(stream => pool.has(stream))
    expect earlier.count(stream => pool.has(stream)) == 0
    pool.release()
    earlier.append(batch)
  }
}

test "a stream stays valid as its pool goes into a writer, is lent and comes back" {
  var pool = new_pool()
  stream = pool.open()
  var writer = Writer.new(pool)
  writer.append(stream, "Mill")
  expect writer.pool().has(stream)

  var returned = writer.into_pool()
  returned.append(stream, "Lane")
  expect returned.read(stream) == "MillLane".bytes and stream == returned.stream(0)
}

test "two writers that swap their pools swap their streams, with what was queued for them" {
  record = RecordSize { streams: 0, bytes: 0 }
  var left = Writer.new(Pool.new(1 << 20, record)), right = Writer.new(Pool.new(1 << 20, record))
  (first, second) = (left.open(), right.open())
  left.append_gap(first, 7)
  right.append_gap(second, 300)

  swap(edit left.pool(), edit right.pool())
  expect left.has(second) and not left.has(first)
  expect right.has(first) and not right.has(second)

  right.append_gap(first, 9)
  left.append_gap(second, 301)
  expect hex_of(right.pool(), first) == "0702" and hex_of(left.pool(), second) == "ac0201"
}

// Which of three pools a step is for.
type Slot = u8 where it < 3

// `replace` drops a pool for a new one, and `rewrap` moves one to a new Writer.
type Step = open(Slot) | append(u8, u8) | release(Slot) | replace(Slot) | rewrap(Slot)

// A stream that was opened at some time. It has no owner once it's released or its pool is dropped.
data Opened { stream: Stream, owner: Slot?, bytes: List<u8> = [] }

fn disown(edit history: [Opened], slot: Slot) {
  for edit opened in history {
    if opened.owner == slot { opened.owner = none }
  }
}

test "of all the streams ever opened, a pool has just its own current ones" (steps: List<Step>) {
  var writers = List.filled_by(3, _ => Writer.new(new_pool())), history = List<Opened>()
  for step in [Step.open(0)] + steps {
    match step {
      :open(slot) => {
        stream = writers[slot].open()
        expect history.all(opened => opened.stream != stream)
        history.push(Opened { stream, owner: slot })
      }
      :append(pick, byte) => {
        edit opened = history[Int(pick) % history.size]
        if opened.owner is some(slot) {
          writers[slot].append_byte(opened.stream, byte)
          opened.bytes.push(byte)
        }
      }
      :release(slot) => {
        writers[slot].pool().release()
        disown(edit history, slot)
      }
      :replace(slot) => {
        writers[slot] = Writer.new(new_pool())
        disown(edit history, slot)
      }
      :rewrap(slot) => writers.insert(slot, Writer.new(writers.remove(slot).into_pool()))
    }

    for slot, writer in writers {
      for opened in history {
        expect writer.has(opened.stream) == (opened.owner == u8(slot))
      }
    }
  }

  for slot in 0..writers.size {
    edit pool = writers[slot].pool()
    for opened in history {
      expect pool.has(opened.stream) == (opened.owner == u8(slot))
      if pool.has(opened.stream) { expect pool.read(opened.stream) == opened.bytes }
    }
  }
}
