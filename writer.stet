// Queues a pool's appends, and makes a few thousand at a time.
//
// With many streams, an append waits for memory twice: for its stream's cursor, and then for the
// bytes there. A queue shows which appends are coming, so both can be prefetched.
//
// The queue never holds more than the pool is sure to take without asking for a flush. So a queued
// append can't fail, and `needs_flush` has the answer that it would have without a queue. As the
// pool fills, the queue gets shorter, and the last appends go straight to the pool.
import leb128
import ./batch { Batch, Step }
import ./room {
  reserve_for, room_for_new_key, slot_charge, slot_size, slots_for_new_key, slots_within,
}
import ./room_proofs
import ./slices { Found, Full, Pool, Stream }

const slot_count = 4096

// A stream's bytes are prefetched this many appends ahead.
const lead = 64

type Slots = u16 where it <= slot_count

// A run has its start and size in `runs`.
type Payload = byte(u8) | varint(u64) | run(Slots, Slots)

data Append { number: u32 = 0, payload: Payload = :byte(0) }

// Appends take slots from the bottom. Opens, new keys and the bytes of runs take them from the top,
// by lowering `limit`.
pub unique type Writer {
  internal readonly target: Pool,
  count: Size = 0,
  limit: Size = 0,
  appends: [Append; slot_count] = [Append {}; slot_count],
  runs: [u8; slot_count] = [0; slot_count],
} where count <= limit <= slot_count
  claim are_queued(@appends[..@count], @target.stream_count(), @limit)
  claim @batch().streams.size == @target.stream_count() and @batch().keys == @target.batch().keys
  claim @batch().last_numbers == @target.batch().last_numbers
  claim if @count == 0 { @batch() == @target.batch() }

  // There's room for what's queued, and for whatever takes each free slot, without a flush.
  claim @limit == 0 or has_room_for_slots(@batch(), @limit - @count)

  // It keeps its pool's streams, unless it lends that pool to a caller who replaces it.
  claim every pub method except [pool] { @target.origin == (old @target).origin }

// The pool as it will be once the queued appends are made.
pub spec fn Writer.batch(self) -> Batch {
  @target.batch().with_steps(steps_of(@appends[..@count], @runs))
}

// Whether a stream is in its pool's current batch. Each call that takes a stream requires this.
pub fn Writer.has(self, stream: Stream) -> Bool { @target.has(stream) }

pub inline fn Writer.number_of(self, stream: Stream) -> Int {
  require @has(stream)

  claim 0 <= result < @target.stream_count() and @target.stream(result) == stream

  @target.number_of(stream)
}

// What the batch would be with these bytes appended, whether or not they fit.
pub spec fn Writer.with_bytes(self, stream: Stream, bytes: [u8]) -> Batch {
  require @has(stream)

  @batch().appended(@target.number_of(stream), bytes)
}

// Takes over a pool. Each of the writer's calls gives the result that the pool's would.
pub fn Writer.new(take pool: Pool) -> Writer {
  claim result.batch() == pool.batch() and result.target.origin == pool.origin

  Writer { target: pool }
}

// Lends the pool, with every append made, to read or release it. That empties the queue, so call it
// for each batch and not for each record.
pub fn Writer.pool(edit self) -> edit Pool {
  @drain()
  @target
}

// Gives the pool back, with every append made.
pub fn Writer.into_pool(take self) -> Pool {
  claim result.batch() == @batch() and result.origin == @target.origin

  @drain()
  take @target
}

pub fn Writer.needs_flush(self) -> Bool {
  claim result == @batch().needs_flush()

  @target.needs_flush()
}

pub inline fn Writer.open(edit self) -> Stream fails Full {
  spec wanted = (old self).batch().opened()
  claim fails == not wanted.fits()
  claim @batch() == if succeeds { wanted } else { (old self).batch() }
  claim if succeeds { result == @target.stream(wanted.streams.size - 1) }

  if @count == @limit { return @directly((edit pool) => pool.open()) }

  proof @target.batch().open_first(:open, steps_of(@appends[..@count], @runs))
  @limit -= 1
  @target.open()
}

// Keys are never queued, so the pool already has them all.
pub inline fn Writer.find(self, key: [u8]) -> Stream? {
  claim (result is not none) == @batch().has_key(key)
  claim if result is some(stream) { @target.is_stream_for(stream, key) }

  @target.find(key)
}

pub inline fn Writer.find_or_open(edit self, key: [u8]) -> Found fails Full {
  spec wanted = (old self).batch().asked(key)
  claim fails == not wanted.fits()
  claim @batch() == if succeeds { wanted } else { (old self).batch() }
  claim if succeeds { @target.is_stream_for(result.stream, key) }
  claim if succeeds { result.is_new == not (old self).batch().has_key(key) }
  claim if (old self).batch().has_key(key) { identical(self, old self) }
  claim keeps_queue_if_room(old self, self, key)

  if @find(key) is some(stream) { return Found { stream, is_new: false } }
  Found { stream: @open_with_key(key), is_new: true }
}

fn Writer.open_with_key(edit self, key: [u8]) -> Stream fails Full {
  proved require not @batch().has_key(key)

  spec wanted = (old self).batch().asked(key)
  claim fails == not wanted.fits()
  claim @batch() == if succeeds { wanted } else { (old self).batch() }
  claim if succeeds { @target.is_stream_for(result, key) }
  claim keeps_queue_if_room(old self, self, key)
  claim @target.origin == (old @target).origin

  slots = slots_for_new_key(@target.schedule, key)
  proof @has_room_for_key(key, slots)
  if slots > @limit - @count { return @directly((edit pool) => pool.open_with_key(key)) }

  proof @target.batch().open_first(:ask(key), steps_of(@appends[..@count], @runs))
  @limit -= slots
  @target.open_with_key(key)
}

pub inline fn Writer.append_byte(edit self, stream: Stream, byte: u8) fails Full {
  require @has(stream)

  spec wanted = (old self).with_bytes(stream, [byte])
  claim fails == not wanted.fits()
  claim @batch() == if succeeds { wanted } else { (old self).batch() }
  claim is_queued_if_room(old self, self, 1)
  claim never allocates
  claim terminates

  if @count == @limit {
    return @directly((edit pool) => pool.append_byte(stream, byte))
  }

  proof @has_room(stream, [byte], 1)
  @push(stream, :byte(byte))
}

pub inline fn Writer.append_varint(edit self, stream: Stream, n: u64) fails Full {
  require @has(stream)

  spec wanted = (old self).with_bytes(stream, leb128.encoding(n))
  claim fails == not wanted.fits()
  claim @batch() == if succeeds { wanted } else { (old self).batch() }
  claim is_queued_if_room(old self, self, 1)
  claim never allocates
  claim terminates

  if @count == @limit {
    return @directly((edit pool) => pool.append_varint(stream, n))
  }

  proof @has_room(stream, leb128.encoding(n), 1)
  @push(stream, :varint(n))
}

// Last numbers are never queued, so the pool already has them all.
pub inline fn Writer.last_number(self, stream: Stream) -> u64? {
  require @has(stream)

  claim result == @batch().last_of(@number_of(stream))

  @target.last_number(stream)
}

// Only the varint waits in the queue. Its slot has room for a new last number too.
pub inline fn Writer.append_gap(edit self, stream: Stream, n: u64) fails Full {
  require @has(stream)
  require n >= (@last_number(stream) else 0), "the number is less than the stream's last"

  spec wanted = (old self).batch().with_gap((old self).number_of(stream), n)
  claim fails == not wanted.fits()
  claim @batch() == if succeeds { wanted } else { (old self).batch() }
  claim is_gap_queued_if_room(old self, self)
  claim terminates

  if @count == @limit { return @directly((edit pool) => pool.append_gap(stream, n)) }

  gap = n - (@last_number(stream) else 0)
  proof @has_room(stream, leb128.encoding(gap), 1)
  @push(stream, :varint(gap))
  proof @target.batch().set_last_first(@number_of(stream), n, steps_of(@appends[..@count], @runs))
  @target.set_last_number(@number_of(stream), n)
}

pub inline fn Writer.append(edit self, stream: Stream, bytes: [u8]) fails Full {
  require @has(stream)

  spec wanted = (old self).with_bytes(stream, bytes)
  claim fails == not wanted.fits()
  claim @batch() == if succeeds { wanted } else { (old self).batch() }
  claim is_queued_if_room(old self, self, 1 + bytes.size)
  claim never allocates
  claim terminates

  if bytes.size >= @limit - @count { return @directly((edit pool) => pool.append(stream, bytes)) }

  spec steps = steps_of(@appends[..@count], @runs)
  proof @has_room(stream, bytes, bytes.size + 1)
  start = @limit - bytes.size
  @runs[start..@limit].copy_from(bytes)
  @limit = start
  prove steps_of(@appends[..@count], @runs) == steps
  @push(stream, :run(u16(start), u16(bytes.size)))
}

// Whether there's room for this many slots besides the reserve.
spec fn has_room_for_slots(batch: Batch, slots: Int) -> Bool {
  batch.used() + slots * slot_charge(batch.schedule)
    <= batch.capacity - reserve_for(batch.schedule, batch.largest_record)
}

// If the queue has the slots for an append, that joins it, and the pool isn't touched.
spec fn is_queued_if_room(before: Writer, after: Writer, slots: Int) -> Bool {
  slots > before.limit - before.count
    or (after.count == before.count + 1 and identical(after.target, before.target))
}

// A gap takes one slot likewise. But its last number goes to the pool at once, since the next gap
// is measured from that, so it's only the pool's streams that aren't touched.
spec fn is_gap_queued_if_room(before: Writer, after: Writer) -> Bool {
  before.count == before.limit
    or (after.count == before.count + 1
      and after.target.batch().streams == before.target.batch().streams)
}

// If the room that's set aside for the free slots would hold a key, no queued append is made.
spec fn keeps_queue_if_room(before: Writer, after: Writer, key: [u8]) -> Bool {
  batch = before.batch()
  batch.asked(key).used() - batch.used()
      > (before.limit - before.count) * slot_charge(batch.schedule)
    or after.count == before.count
}

inline fn Writer.push(edit self, stream: Stream, payload: Payload) {
  require @count < @limit, @has(stream)

  spec bytes = payload.bytes(old @runs)
  proved require payload.is_above(@limit)
  proved require has_room_for_slots(@with_bytes(stream, bytes), @limit - @count - 1)

  claim @batch() == (old self).with_bytes(stream, bytes) and @batch().fits()

  @appends[@count] = Append { number: u32(@target.number_of(stream)), payload }
  @count += 1
}

// Makes a call that can't be queued, after those that were, and then starts a new queue.
fn Writer.directly<T>(edit self, call: fn(edit Pool) -> T fails Full) -> T fails Full {
  @drain()
  answer = call(edit @target)
  @limit = min(slots_before_flush(@target), slot_count)
  answer
}

// Returns how many slots are sure to bring no request for a flush.
fn slots_before_flush(pool: Pool) -> Size {
  claim result == 0 or has_room_for_slots(pool.batch(), result)

  slots_within(pool.schedule, max(pool.room() - pool.reserve, 0))
}

// Makes the queued appends, and leaves no slots, since the pool's room is about to change.
fn Writer.drain(edit self) {
  claim @count == 0 and @limit == 0 and @target.batch() == (old self).batch()
  claim @target.stream_count() == (old @target).stream_count()
  claim @target.origin == (old @target).origin

  if @count > 0 {
    make_appends(edit @target, @appends[..@count], @runs) catch _ { never }
  }

  (@count, @limit) = (0, 0)
}

simd fn make_appends(edit pool: Pool, appends: [Append], runs: [u8]) fails Full {
  spec wanted = (old pool).batch().with_steps(steps_of(appends, runs))
  proved require are_queued(appends, pool.stream_count(), 0) and runs.size == slot_count
  proved require wanted.fits()

  claim succeeds and pool.batch() == wanted

  spec first = pool.batch()
  for append in appends { pool.prefetch_cursor(append.number) }
  for append in appends.first_items(lead) { pool.prefetch_tail(append.number) }
  for i, append in appends {
    invariant pool.batch() == first.with_steps(steps_of(appends, runs)[..i])

    proof first.first_steps(steps_of(appends, runs), i)
    if appends.get(i + lead) is some(later) { pool.prefetch_tail(later.number) }
    match append.payload {
      :byte(byte) => pool.put_byte(append.number, byte)
      :varint(n) => pool.put_varint(append.number, n)
      :run(start, size) => pool.put_bytes(append.number, runs[start..][..size])
    }
  }
}

spec fn Payload.bytes(self, runs: [u8]) -> List<u8> {
  match self {
    :byte(byte) => [byte]
    :varint(n) => leb128.encoding(n)
    :run(start, size) => if start + size <= runs.size { runs[start..start + size] } else { [] }
  }
}

// A run's bytes are in slots that have been taken from the top, where nothing else will be put.
spec fn Payload.is_above(self, limit: Int) -> Bool {
  if self is :run(start, size) { limit <= start and start + size <= slot_count } else { true }
}

spec fn are_queued(appends: [Append], stream_count: Int, limit: Int) -> Bool {
  every append in appends {
    append.number < stream_count and append.payload.is_above(limit)
  }
}

spec fn steps_of(appends: [Append], runs: [u8]) -> List<Step> {
  opaque

  claim result.size == appends.size
  claim every i, append in appends {
    result[i] == :append(append.number, append.payload.bytes(runs))
  }

  appends.map(append => Step.append(append.number, append.payload.bytes(runs)))
}

// An append that takes this many slots leaves room for the others, even if it brings
// a new last number.
proof fn Writer.has_room(self, stream: Stream, bytes: [u8], slots: Int) {
  require @has(stream), 0 < slots <= @limit - @count, bytes.size <= slots * slot_size

  spec after = @with_bytes(stream, bytes)
  spec left = @limit - @count - slots
  claim has_room_for_slots(after, left)
  claim every n: u64 {
    has_room_for_slots(after.with_last_number(@number_of(stream), n), left)
  }

  length = @batch().length(@target.number_of(stream))
  room_proofs.bound_on_append(@batch().schedule, length, bytes.size, slots)
}

// A new key that takes this many slots leaves room for the others. If it needs more than are free,
// the room that's set aside for those wouldn't hold it. A long search can do without this, but a
// program that imports the package proves a Writer again with a shorter one.
proof fn Writer.has_room_for_key(self, key: [u8], slots: Int) {
  spec charge = slot_charge(@target.schedule)

  require not @batch().has_key(key), slots > 0
  require (slots - 1) * charge < room_for_new_key(@target.schedule, key) <= slots * charge

  spec after = @batch().asked(key)
  spec free = @limit - @count
  claim if slots <= free {
    has_room_for_slots(after, free - slots) and after.fits()
  } else {
    after.used() - @batch().used() > free * charge
  }
}
