// Queues a pool's appends, and makes a few thousand at a time.
//
// With many streams, an append waits for memory twice: for its stream's cursor, and then for the
// bytes there. A queue shows which appends are coming, so both can be prefetched.
//
// The queue never holds more than the pool is sure to take without asking for a flush. So a queued
// append can't fail, and `needs_flush` has the answer that it would have without a queue. As the
// pool fills, the queue gets shorter, and the last appends go straight to the pool.
import ./slices { Full, Pool, Stream }

const slot_count = 4096

// The most bytes that a slot stands for, which is the size of a u32's varint.
const slot_size = 5

// A stream's bytes are prefetched this many appends ahead.
const lead = 64

type Slots = u16 where it <= slot_count

// A run has its start and size in `runs`.
type Payload = byte(u8) | varint(u32) | run(Slots, Slots)

data Append { number: u32 = 0, payload: Payload = :byte(0) }

// Appends take slots from the bottom. Opens and the bytes of runs take them from the top, by
// lowering `limit`.
pub unique type Writer {
  target: Pool,
  count: Size = 0,
  limit: Size = 0,
  appends: [Append; slot_count] = [Append {}; slot_count],
  runs: [u8; slot_count] = [0; slot_count],
} where count <= limit <= slot_count

// Takes over a pool. Each of the writer's calls gives the result that the pool's would.
pub fn Writer.new(take pool: Pool) -> Writer { Writer { target: pool } }

// Lends the pool, with every append made, to read or release it. That empties the queue, so call it
// for each batch and not for each record.
pub fn Writer.pool(edit self) -> edit Pool {
  @drain()
  @target
}

// Gives the pool back, with every append made.
pub fn Writer.into_pool(take self) -> Pool {
  @drain()
  take @target
}

pub fn Writer.needs_flush(self) -> Bool { @target.needs_flush() }

pub inline fn Writer.open(edit self) -> Stream fails Full {
  if @count == @limit { return @directly((edit pool) => pool.open()) }

  @limit -= 1
  @target.open()
}

pub inline fn Writer.append_byte(edit self, stream: Stream, byte: u8) fails Full {
  claim never allocates

  if @count == @limit {
    return @directly((edit pool) => pool.append_byte(stream, byte))
  }

  @push(stream, :byte(byte))
}

pub inline fn Writer.append_varint(edit self, stream: Stream, n: u64) fails Full {
  claim never allocates

  if @count == @limit or n > u32.max_value() {
    return @directly((edit pool) => pool.append_varint(stream, n))
  }

  @push(stream, :varint(u32(n)))
}

pub inline fn Writer.append(edit self, stream: Stream, bytes: [u8]) fails Full {
  claim never allocates

  if bytes.size >= @limit - @count { return @directly((edit pool) => pool.append(stream, bytes)) }

  start = @limit - bytes.size
  @runs[start..@limit].copy_from(bytes)
  @limit = start
  @push(stream, :run(u16(start), u16(bytes.size)))
}

inline fn Writer.push(edit self, stream: Stream, payload: Payload) {
  require @count < @limit

  @appends[@count] = Append { number: u32(@target.number_of(stream)), payload }
  @count += 1
}

// Makes a call that can't be queued, after those that were, and then starts a new queue.
fn Writer.directly<T>(edit self, call: fn(edit Pool) -> T fails Full) -> T fails Full {
  @drain()
  answer = call(edit @target)
  @limit = min(@target.steps_before_flush(slot_size), slot_count)
  answer
}

// Makes the queued appends, and leaves no slots, since the pool's room is about to change.
fn Writer.drain(edit self) {
  if @count > 0 {
    make_appends(edit @target, @appends[..@count], @runs) catch _ {
      panic("the pool has room for all that's queued")
    }
  }

  (@count, @limit) = (0, 0)
}

simd fn make_appends(edit pool: Pool, appends: [Append], runs: [u8]) fails Full {
  for append in appends { pool.prefetch_cursor(append.number) }
  for append in appends.first_items(lead) { pool.prefetch_tail(append.number) }
  for i, append in appends {
    if appends.get(i + lead) is some(later) { pool.prefetch_tail(later.number) }
    match append.payload {
      :byte(byte) => pool.put_byte(append.number, byte)
      :varint(n) => pool.put_varint(append.number, n)
      :run(start, size) => pool.put_bytes(append.number, runs[start..][..size])
    }
  }
}
