// A bump allocator for very many append-only byte streams, most of them tiny and a few enormous.
//
// A stream is a chain of slices in one block of memory, which starts as zeros. The last byte of a
// slice is a marker, its level plus one. So a writer needs only its cursor: the bytes from there to
// the first one that isn't zero are free. A stream's own zeros are behind the cursor, and can't be
// mistaken for room.
//
// When a byte doesn't fit, the marker and the three bytes before it become a link to a new slice,
// and those three bytes move there:
//
//     a b c d e f g 1
//     a b c d [link ]  ->  e f g h 0 0 0 0 0 0 0 0 0 0 0 2
//
// First slices all have one size, so they're laid out from the far end of the block, where a
// stream's number says where it starts. Later slices are taken from the near end, and so are keys
// (keys.stet).
//
// The claims say that a pool does what a list for each stream would (batch.stet). To prove that,
// each write to memory is followed by its change to `@layout` (layout.stet), which isn't built.
//
// This file has a pool's public calls. Its parts write and link slices (appending.stet), follow
// them to read a stream (chunks.stet), and prefetch for both (prefetching.stet).

pub module

must only panic explicitly

part appending, chunks, prefetching

import clock
import leb128
import ./batch { is_before, last_count, pieces }
import ./keys { Keys }
import ./lasts { LastNumbers }
import ./layout { Layout, Place, is_linked, level_at }
import ./room { cursor_size, key_overhead, last_number_size, reserve_for, room_for_new_key }
import ./schedule { Level, Schedule, SliceSize, link_size, moved_size }
import ./varint
import ./words { are_zeros, bytes_of, has_only, low_bytes, word_size }
import ./writer

pub const default_schedule: [Int; _] = [8, 16, 32, 64, 128, 256, 512, 1024]
pub const max_capacity = schedule.max_capacity

// At a billion opens a second, a pool would take two years to get here.
const max_serial = 1 << 56

// A pool's ids count up from a random origin, which is one of this many. A batch has fewer than
// 2^29 streams, so fewer than one origin in 2^33 would give it any one id from another pool.
const origin_count = 1 << 62

type Origin = Int where 0 <= it < origin_count
type Id = Int where 0 <= it < origin_count + max_serial

pub type RecordSize = room.RecordSize
pub type Batch = batch.Batch
pub type Writer = writer.Writer

pub type BadSchedule = schedule.BadSchedule
pub data BadCapacity { capacity: Int }
pub data RecordTooLarge { needed: i128, capacity: Int }
pub data Full {}

BadCapacity is Shown {
  fn text(self) -> Text {
    "a pool has from 0 to {max_capacity} bytes, and not {@capacity}"
  }
}

RecordTooLarge is Shown {
  fn text(self) -> Text {
    "the largest record may need {@needed} bytes, but the pool's capacity is {@capacity}"
  }
}

Full is Shown {
  fn text(self) -> Text { "the pool is full" }
}

// Names a stream in the pool that opened it, until that pool is released. Its id is the pool's
// origin plus a serial. Serials go on counting from one batch to the next, so a released stream is
// never taken for a new one.
pub type Stream { id: Id }

Stream is Equal

// A key's stream, and whether it was opened just now.
pub data Found { stream: Stream, is_new: Bool }

// It's unique so that gigabytes are never copied by accident.
pub unique type Pool {
  internal readonly schedule: Schedule,
  pub readonly capacity: Size,
  pub readonly reserve: Size,  // Enough room for the largest record.
  memory: List<u8>,
  cursors: List<u32> = [],  // Where each stream's next byte goes.
  keys: Keys,
  lasts: LastNumbers,
  internal readonly origin: Origin,
  first_id: Id,  // Of the current batch.
  next_slice: Size = 0,
  pub readonly used: Size = 0,  // The bytes in all the slices, cursors, keys and last numbers.
  layout: ProofOnly<Layout>,
}
  // A pool uses just what its streams' lengths and its schedule call for, within its capacity.
  claim @used == @layout.batch.used() and @used <= @capacity
  claim @reserve == reserve_for(@schedule, @layout.batch.largest_record) and @reserve <= @capacity

  // A stream that's been released never comes back.
  claim every pub method { @origin == old @origin and @first_id >= old @first_id }

  // Its memory has its streams' bytes.
  claim @layout.is_sound() and every number in 0..@cursors.size { @layout.is_tight(number) }
  claim @layout.memory == @memory and @layout.cursors == @cursors
  claim @layout.next_slice == @next_slice
  claim @layout.batch.schedule == @schedule and @layout.batch.capacity == @capacity
  claim @first_id == @origin + @layout.batch.first_serial
  claim 0 <= @layout.batch.first_serial <= max_serial - @cursors.size
  claim @used
    == @next_slice
      + @capacity
      - @layout.free_end()
      + cursor_size * @cursors.size
      + (key_overhead - keys.header_size) * @keys.count
      + last_number_size * last_count(@lasts.plain)

  // Its table has its keys.
  claim @keys.plain == @layout.batch.keys and @layout.key_starts == @keys.starts

  // It has its streams' last numbers, and none for a stream that isn't open yet.
  claim @lasts.plain == @layout.batch.last_numbers and @lasts.plain.size <= @cursors.size

// Only a new pool draws a random number.
claim never uses Random except [Pool.new]

// The pool as a plain list for each stream, which is what the claims below are about.
pub spec fn Pool.batch(self) -> Batch { @layout.batch }

// All the bytes that have been appended to a stream.
pub spec fn Pool.bytes(self, stream: Stream) -> List<u8> {
  require @has(stream)

  @batch().streams[stream.id - @first_id]
}

pub spec fn Pool.key(self, stream: Stream) -> List<u8>? { @batch().key_of(stream.id - @first_id) }

pub spec fn Pool.is_stream_for(self, stream: Stream, key: [u8]) -> Bool {
  @has(stream) and @key(stream) == some(key)
}

// What the batch would be with these bytes appended, whether or not they fit.
pub spec fn Pool.with_bytes(self, stream: Stream, bytes: [u8]) -> Batch {
  require @has(stream)

  @batch().appended(stream.id - @first_id, bytes)
}

// Makes a pool of `capacity` bytes, which asks for a flush while `largest_record` still fits. Each
// stream's slices have the given sizes in turn, and then the last size repeats.
pub fn Pool.new(capacity: Int, largest_record: RecordSize, sizes: [Int] = default_schedule) -> Pool
    fails BadCapacity | BadSchedule | RecordTooLarge uses Random {
  claim succeeds
    == (0 <= capacity <= max_capacity
      and Schedule.new(sizes) returns schedule
      and reserve_for(schedule, largest_record) <= capacity)
  claim if succeeds { result.room() == capacity and not result.needs_flush() }
  claim if succeeds {
    result.batch().schedule.sizes == sizes
      and result.batch() == Batch { schedule: result.batch().schedule, capacity, largest_record }
  }

  claim if succeeds { clock.random_id(origin_count) returned result.origin }

  // A refusal blames something that really is wrong.
  claim if fails BadCapacity(_) { not 0 <= capacity <= max_capacity }
  claim if fails BadSchedule(_) { not schedule.is_schedule(sizes) }
  claim if fails RecordTooLarge(_) {
    Schedule.new(sizes) returns schedule and reserve_for(schedule, largest_record) > capacity
  }

  if not 0 <= capacity <= max_capacity { fail BadCapacity { capacity } }
  checked = Schedule.new(sizes)
  needed = reserve_for(checked, largest_record)
  if needed > capacity { fail RecordTooLarge { needed, capacity } }

  // The padding lets a whole word be loaded at any cursor.
  memory = List.filled(capacity + word_size - 1, u8(0))
  origin = clock.random_id(origin_count)
  Pool {
    schedule: checked,
    capacity,
    reserve: Int(needed),
    keys: Keys.new(u64(origin)),
    lasts: LastNumbers.new(),
    origin,
    first_id: origin,
    layout: proof_only(layout.empty(Batch { schedule: checked, capacity, largest_record }, memory)),
    memory,
  }
}

pub fn Pool.room(self) -> Int { @capacity - @used }

// Ask this between records. If it's false, the next record is sure to fit, unless it's larger than
// the one given to `new`. If it's true, read the streams out and call `release`.
pub fn Pool.needs_flush(self) -> Bool {
  claim result == @batch().needs_flush()

  @room() < @reserve
}

// Starts an empty stream.
pub fn Pool.open(edit self) -> Stream fails Full {
  spec wanted = (old self).batch().opened()
  claim fails == not wanted.fits()
  claim if succeeds {
    @batch() == wanted and result == @stream(@stream_count() - 1)
  }

  claim if fails { identical(self, old self) }

  size = @schedule.sizes[0]
  if size + cursor_size > @room() { fail Full {} }

  number = @cursors.size
  if @first_id + number == @origin + max_serial { panic("the pool has opened too many streams") }
  start = @first_slice(number)
  @memory[start + size - 1] = marker_for(0)
  @cursors.push(u32(start))
  @used += size + cursor_size
  @layout = proof_only(@layout.opened(@memory))
  Stream { id: @first_id + number }
}

// Returns a key's stream, and opens one if the batch doesn't have that key. A key that it has is
// found even in a full pool.
pub inline fn Pool.find_or_open(edit self, key: [u8]) -> Found fails Full {
  spec wanted = (old self).batch().asked(key)
  claim fails == not wanted.fits()
  claim if succeeds { @batch() == wanted and @is_stream_for(result.stream, key) }
  claim if succeeds { result.is_new == not (old self).batch().has_key(key) }
  claim if fails or (old self).batch().has_key(key) { identical(self, old self) }

  if @find(key) is some(stream) { return Found { stream, is_new: false } }
  Found { stream: @open_with_key(key), is_new: true }
}

// Starts an empty stream with a key that the batch doesn't have.
internal fn Pool.open_with_key(edit self, key: [u8]) -> Stream fails Full {
  proved require not @batch().has_key(key)

  spec wanted = (old self).batch().asked(key)
  claim fails == not wanted.fits()
  claim if succeeds {
    @batch() == wanted and result == @stream(@stream_count() - 1)
  }

  claim if fails { identical(self, old self) }

  if room_for_new_key(@schedule, key) > @room() { fail Full {} }

  stream = @open() catch _ { never }
  proof @layout.read_keys()
  start = keys.store(edit @memory, @next_slice, key)
  @keys.add(@memory, @cursors.size - 1, start, key)
  @next_slice = start + key.size
  @used += key_overhead + key.size
  @layout = proof_only(@layout.keyed(key, @keys.starts, @memory))
  stream
}

// Returns a key's stream, if the batch has that key.
pub inline fn Pool.find(self, key: [u8]) -> Stream? {
  claim (result is not none) == @batch().has_key(key)
  claim if result is some(stream) { @is_stream_for(stream, key) }
  claim terminates

  proof @layout.read_keys()
  Stream { id: @first_id + try @keys.find(@memory, key) }
}

// Returns a stream's key without copying it, or none if `open` started the stream.
pub fn Pool.key_of(self, stream: Stream) -> [u8]? {
  require @has(stream)

  claim result == @key(stream)

  proof @layout.read_keys()
  @keys.key_of(@memory, @number_of(stream))
}

// Returns the streams that have keys, in their keys' order. Bytes compare as 0 to 255, and a key
// comes before any longer one that begins with it. It sorts them at each call.
pub fn Pool.streams_by_key(self) -> List<Stream> {
  claim every stream in result { @has(stream) and @key(stream) is not none }
  claim every number in 0..@stream_count() {
    @batch().key_of(number) is none or result.has(@stream(number))
  }

  claim every i in 1..result.size { is_before(@key(result[i - 1]), @key(result[i])) }

  proof @layout.read_keys()
  @keys.in_order(@memory).map(number => @stream(number))
}

pub fn Pool.stream_count(self) -> Size { @cursors.size }

// Returns a stream by its number. Each batch's streams are numbered from 0, as they're opened.
pub fn Pool.stream(self, number: Int) -> Stream {
  require 0 <= number < @stream_count()

  Stream { id: @first_id + number }
}

// Whether a stream is in this pool's current batch. It isn't if it has been released, or is another
// pool's. Each call that takes a stream requires this, so using such a stream panics at that call.
pub fn Pool.has(self, stream: Stream) -> Bool { 0 <= stream.id - @first_id < @cursors.size }

// Whatever a pool has been through, at most a billionth of the origins would make it take a stream.
pub proof fn Pool.few_origins_accept(self, stream: Stream) {
  spec highest = stream.id - @batch().first_serial
  spec count = @batch().streams.size
  claim @has(stream) == (highest - count < @origin <= highest)
  claim count * 1_000_000_000 <= origin_count
}

pub spec fn Pool.has_released(self, stream: Stream) -> Bool {
  claim if result { not @has(stream) }

  @origin <= stream.id < @first_id
}

// Returns a stream's number, which can index a list of your own.
pub inline fn Pool.number_of(self, stream: Stream) -> Int {
  require @has(stream)

  claim 0 <= result < @stream_count() and @stream(result) == stream

  stream.id - @first_id
}

// Ends all the streams at once, forgets their keys and last numbers, and keeps their memory for the
// next batch. It takes time in proportion to `used`.
pub fn Pool.release(edit self) {
  claim @room() == @capacity and @stream_count() == 0
  claim @batch() == (old self).batch().released()
  claim every byte in @memory { byte == 0 }
  claim every stream: Stream {
    if (old self).has(stream) { @has_released(stream) }
  }

  @memory[..@next_slice].fill(0)
  @memory[@capacity - @cursors.size * @schedule.sizes[0]..].fill(0)
  @first_id += @cursors.size
  @cursors.clear()
  @keys.clear()
  @lasts.clear()
  @next_slice = 0
  @used = 0
  @layout = proof_only(layout.empty(@layout.batch.released(), @memory))
}

// Says that a stream will be appended to soon, and changes no result. With many streams, most of an
// append is a wait for memory, so call this some 16 appends ahead, or for all of a record's streams
// before you write it. A Writer does that for you, and does it better.
pub inline fn Pool.prefetch(self, stream: Stream) {
  require @has(stream)

  @prefetch_tail(@number_of(stream))
}

pub inline fn Pool.append_byte(edit self, stream: Stream, byte: u8) fails Full {
  require @has(stream)

  spec wanted = (old self).with_bytes(stream, [byte])
  claim fails == not wanted.fits()
  claim if succeeds { @batch() == wanted }
  claim if fails { identical(self, old self) }
  claim never allocates
  claim terminates

  @put_byte(@number_of(stream), byte)
}

// Appends all of the bytes, or fails and appends none.
pub inline fn Pool.append(edit self, stream: Stream, bytes: [u8]) fails Full {
  require @has(stream)

  spec wanted = (old self).with_bytes(stream, bytes)
  claim fails == not wanted.fits()
  claim if succeeds { @batch() == wanted }
  claim if fails { identical(self, old self) }
  claim never allocates
  claim terminates

  @put_bytes(@number_of(stream), bytes)
}

// Appends a number as a LEB128 varint of 1 to 10 bytes, which std's `leb128.read` decodes.
pub inline fn Pool.append_varint(edit self, stream: Stream, n: u64) fails Full {
  require @has(stream)

  spec wanted = (old self).with_bytes(stream, leb128.encoding(n))
  claim fails == not wanted.fits()
  claim if succeeds { @batch() == wanted }
  claim if fails { identical(self, old self) }
  claim never allocates
  claim terminates

  @put_varint(@number_of(stream), n)
}

// Returns the number that a stream was last given by `append_gap`, or none if it has had no gap.
pub inline fn Pool.last_number(self, stream: Stream) -> u64? {
  require @has(stream)

  claim result == @batch().last_of(@number_of(stream))

  @lasts.get(@number_of(stream))
}

// Appends `n` less the stream's last number as a varint, and makes `n` the last. A stream's first
// gap is from 0, and uses 8 more bytes of the capacity.
pub inline fn Pool.append_gap(edit self, stream: Stream, n: u64) fails Full {
  require @has(stream)
  require n >= (@last_number(stream) else 0), "the number is less than the stream's last"

  spec wanted = (old self).batch().with_gap((old self).number_of(stream), n)
  claim fails == not wanted.fits()
  claim if succeeds { @batch() == wanted }
  claim if fails { identical(self, old self) }
  claim terminates

  number = @number_of(stream)
  last = @lasts.get(number) else return @put_first_gap(number, n)
  @put_varint(number, n - last)
  @set_last_number(number, n)
}

// Yields a stream's bytes in order, a slice at a time, without copying them. No chunk is empty.
pub fn Pool.chunks(self, stream: Stream) -> Chunks {
  require @has(stream)

  claim result.unread() == @bytes(stream)
  claim result.remaining() == pieces(@batch().schedule, 0, @bytes(stream))

  number = @number_of(stream)
  if (number + 1) % read_group == 0 { @prefetch_group(number + 1) }
  proof @layout.read_slice(number, 0)
  Chunks {
    pool: self,
    start: @first_slice(number),
    level: 0,
    cursor: @cursors[number],
    place: proof_only(Place { number, i: 0 }),
  }
}

// Returns a copy of a stream's bytes.
pub fn Pool.read(self, stream: Stream) -> List<u8> {
  require @has(stream)

  claim result == @bytes(stream)
  claim terminates

  var bytes = List<u8>()
  for chunk in @chunks(stream) {
    invariant bytes + _rest.unread() == @bytes(stream)
    decreases _rest.unread().size

    bytes.extend(chunk)
  }

  bytes
}

// Where a stream's first slice starts.
fn Pool.first_slice(self, number: Int) -> Int {
  proved require 0 <= number <= @cursors.size

  claim result == @layout.home(number)

  @capacity - (number + 1) * @schedule.sizes[0]
}
