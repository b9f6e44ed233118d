// A bump allocator for very many append-only byte streams, most of them tiny and a few enormous.
//
// A stream is a chain of slices in one block of memory, which starts as zeros. The last byte of a
// slice is a marker, its level plus one. So a writer needs only its cursor: the bytes from there to
// the first one that isn't zero are free. A stream's own zeros are behind the cursor, and can't be
// mistaken for room.
//
// When a byte doesn't fit, the marker and the three bytes before it become a link to a new slice,
// and those three bytes move there:
//
//     a b c d e f g 1
//     a b c d [link ]  ->  e f g h 0 0 0 0 0 0 0 0 0 0 0 2
//
// First slices all have one size, so they're laid out from the far end of the block, where a
// stream's number says where it starts. Later slices are taken from the near end.

pub module

import ./schedule { Level, Schedule, cursor_size, link_size, moved_size }
import ./varint
import ./words { word_size }
import ./writer

pub const default_schedule: [Int; _] = [8, 16, 32, 64, 128, 256, 512, 1024]
pub const max_capacity = schedule.max_capacity

const line_size = 64

// Reading prefetches this many links of this many streams at a time, and this much of each slice.
const read_depth = 7
const read_group = 128
const max_prefetch = 1024

// A mask for each number of low bytes in a word.
const low_bytes: [u64; word_size + 1] = [
  0, 0xff, 0xffff, 0xff_ffff, 0xffff_ffff, 0xff_ffff_ffff, 0xffff_ffff_ffff, 0xff_ffff_ffff_ffff,
  0xffff_ffff_ffff_ffff,
]

pub type RecordSize = schedule.RecordSize
pub type Writer = writer.Writer

pub type BadSchedule = schedule.BadSchedule
pub data BadCapacity { capacity: Int }
pub data RecordTooLarge { needed: i128, capacity: Int }
pub data Full {}

BadCapacity is Shown {
  fn text(self) -> Text {
    "a pool has from 0 to {max_capacity} bytes, and not {@capacity}"
  }
}

RecordTooLarge is Shown {
  fn text(self) -> Text {
    "the largest record may need {@needed} bytes, but the pool's capacity is {@capacity}"
  }
}

Full is Shown {
  fn text(self) -> Text { "the pool is full" }
}

// Names a stream in the pool that opened it, until that pool is released. Serials go on counting
// from one batch to the next, so a released stream is never taken for a new one.
pub type Stream { serial: Size }

Stream is Equal

// It's unique so that gigabytes are never copied by accident.
pub unique type Pool {
  schedule: Schedule,
  pub readonly capacity: Size,
  pub readonly reserve: Size,  // Enough room for the largest record.
  memory: List<u8>,
  cursors: List<u32> = [],  // Where each stream's next byte goes.
  first_serial: Size = 0,
  next_slice: Size = 0,
  pub readonly used: Size = 0,  // The bytes in all the slices and cursors.
}

// Makes a pool of `capacity` bytes, which asks for a flush while `largest_record` still fits. Each
// stream's slices have the given sizes in turn, and then the last size repeats.
pub fn Pool.new(capacity: Int, largest_record: RecordSize, sizes: [Int] = default_schedule) -> Pool
    fails BadCapacity | BadSchedule | RecordTooLarge {
  claim if succeeds { result.room() == capacity and not result.needs_flush() }

  if not 0 <= capacity <= max_capacity { fail BadCapacity { capacity } }
  checked = Schedule.new(sizes)
  needed = checked.reserve_for(largest_record)
  if needed > capacity { fail RecordTooLarge { needed, capacity } }

  // The padding lets a whole word be loaded at any cursor.
  memory = List.filled(capacity + word_size - 1, u8(0))
  Pool { schedule: checked, capacity, reserve: Int(needed), memory }
}

pub fn Pool.room(self) -> Int { @capacity - @used }

// Ask this between records. If it's false, the next record is sure to fit, unless it's larger than
// the one given to `new`. If it's true, read the streams out and call `release`.
pub fn Pool.needs_flush(self) -> Bool { @room() < @reserve }

// How many opens, and appends of up to `max_size` bytes, are sure to bring no request for a flush.
internal fn Pool.steps_before_flush(self, max_size: u8) -> Size {
  @schedule.steps_within(max(@room() - @reserve, 0), max_size)
}

// Starts an empty stream.
pub fn Pool.open(edit self) -> Stream fails Full {
  claim if fails { identical(self, old self) }

  size = @schedule.sizes[0]
  if size + cursor_size > @room() { fail Full {} }

  number = @cursors.size
  start = @first_slice(number)
  @memory[start + size - 1] = marker_for(0)
  @cursors.push(u32(start))
  @used += size + cursor_size
  Stream { serial: @first_serial + number }
}

pub fn Pool.stream_count(self) -> Size { @cursors.size }

// Returns a stream by its number. Each batch's streams are numbered from 0, as they're opened.
pub fn Pool.stream(self, number: Int) -> Stream {
  require 0 <= number < @stream_count()

  Stream { serial: @first_serial + number }
}

// Whether a stream is in the current batch. Using one that isn't is a bug, and panics.
pub fn Pool.has(self, stream: Stream) -> Bool { 0 <= stream.serial - @first_serial < @cursors.size }

internal inline fn Pool.number_of(self, stream: Stream) -> Int {
  require @has(stream), "the stream has been released, or is another pool's"

  stream.serial - @first_serial
}

// Ends all the streams at once, and keeps their memory for the next batch. It takes time in
// proportion to `used`.
pub fn Pool.release(edit self) {
  claim @room() == @capacity and @stream_count() == 0

  @memory[..@next_slice].fill(0)
  @memory[@capacity - @cursors.size * @schedule.sizes[0]..].fill(0)
  @first_serial += @cursors.size
  @cursors.clear()
  @next_slice = 0
  @used = 0
}

// Says that a stream will be appended to soon, and changes no result. With many streams, most of an
// append is a wait for memory, so call this some 16 appends ahead, or for all of a record's streams
// before you write it. A Writer does that for you, and does it better.
pub inline fn Pool.prefetch(self, stream: Stream) { @prefetch_tail(@number_of(stream)) }

internal inline fn Pool.prefetch_cursor(self, number: Int) { @cursors.prefetch(number) }

// Prefetches the word at a stream's cursor, which may lie across two cache lines.
internal inline fn Pool.prefetch_tail(self, number: Int) {
  at = Int(@cursors[number])
  @memory.prefetch(at)
  @memory.prefetch(at + word_size - 1)
}

pub inline fn Pool.append_byte(edit self, stream: Stream, byte: u8) fails Full {
  claim if fails { identical(self, old self) }
  claim never allocates

  @put_byte(@number_of(stream), byte)
}

// Appends all of the bytes, or fails and appends none.
pub inline fn Pool.append(edit self, stream: Stream, bytes: [u8]) fails Full {
  claim if fails { identical(self, old self) }
  claim never allocates

  @put_bytes(@number_of(stream), bytes)
}

// Appends a number as a LEB128 varint of 1 to 10 bytes, which std's `leb128.read` decodes.
pub inline fn Pool.append_varint(edit self, stream: Stream, n: u64) fails Full {
  claim if fails { identical(self, old self) }
  claim never allocates

  @put_varint(@number_of(stream), n)
}

// These three are the appends, for a stream that's named by its number.
internal inline fn Pool.put_byte(edit self, number: Int, byte: u8) fails Full {
  var at = Int(@cursors[number])
  if @memory[at] != 0 {
    if @schedule.sizes[@level_after(at)] > @room() { fail Full {} }
    at = @link_new_slice(at)
  }

  @memory[at] = byte
  @cursors[number] = u32(at + 1)
}

internal inline fn Pool.put_bytes(edit self, number: Int, bytes: [u8]) fails Full {
  if bytes.size > word_size { return @append_run(number, bytes) }
  @append_word(number, bytes.load_le64_padded(), bytes.size)
}

internal inline fn Pool.put_varint(edit self, number: Int, n: u64) fails Full {
  if n >= varint.word_limit { return @append_varint_as_run(number, n) }
  (word, size) = varint.to_word(n)
  @append_word(number, word, size)
}

fn Pool.append_varint_as_run(edit self, number: Int, n: u64) fails Full {
  (bytes, size) = varint.to_bytes(n)
  @append_run(number, bytes[..size])
}

// Appends the low `count` bytes of a word whose other bytes are zero. One load tests them all for
// the marker, and one store writes them. Bytes beyond them may be another stream's, and are stored
// back as they were.
inline fn Pool.append_word(edit self, number: Int, word: u64, count: Int) fails Full {
  at = Int(@cursors[number])
  ahead = @memory.load_le64(at)
  if (ahead & low_bytes[count]) != 0 { return @append_split_word(number, word, count) }

  @memory.store_le64(at, ahead | word)
  @cursors[number] = u32(at + count)
}

// Appends a word that meets its slice's marker, with a store on each side of the link.
fn Pool.append_split_word(edit self, number: Int, word: u64, count: Int) fails Full {
  at = Int(@cursors[number])
  ahead = @memory.load_le64(at)
  free = ahead.trailing_zeros() / 8
  size = @schedule.sizes[@level_after(at + free)]
  if size < link_size + word_size { return @append_run(number, word.le_bytes()[..count]) }
  if size > @room() { fail Full {} }

  @memory.store_le64(at, ahead | (word & low_bytes[free]))
  rest_at = @link_new_slice(at + free)
  @memory.store_le64(rest_at, word >> (8 * free))
  @cursors[number] = u32(rest_at + count - free)
}

fn Pool.append_run(edit self, number: Int, bytes: [u8]) fails Full {
  claim if fails { identical(self, old self) }

  var at = Int(@cursors[number])
  var count = count_zeros(@memory, at, bytes.size)
  if count < bytes.size {
    if @schedule.chain_size(@level_after(at + count), bytes.size - count) > @room() { fail Full {} }
  }

  var rest = bytes
  while count < rest.size {
    @memory[at..at + count].copy_from(rest[..count])
    rest = rest[count..]
    at = @link_new_slice(at + count)
    count = @next_slice - 1 - at
  }

  @memory[at..at + rest.size].copy_from(rest)
  @cursors[number] = u32(at + rest.size)
}

// Counts the zeros from `start` on, but no more than `limit`.
fn count_zeros(memory: [u8], start: Int, limit: Int) -> Int {
  for offset in 0..limit by word_size {
    word = memory.load_le64(start + offset)
    if word != 0 { return min(offset + word.trailing_zeros() / 8, limit) }
  }

  limit
}

// Turns a full slice's marker into a link, and returns where the stream's next byte goes. The
// caller has checked that there's room.
fn Pool.link_new_slice(edit self, marker_at: Int) -> Int {
  level = @level_after(marker_at)
  size = @schedule.sizes[level]
  start = @next_slice
  @next_slice += size
  @used += size

  link_at = marker_at - moved_size
  @memory.store_le32(start, @memory.load_le32(link_at) & 0xff_ffff)
  @memory.store_le32(link_at, u32(start))
  @memory[start + size - 1] = marker_for(level)
  start + moved_size
}

fn marker_for(level: Level) -> u8 { u8(level + 1) }

fn Pool.level_after(self, marker_at: Int) -> Level { @schedule.next(Int(@memory[marker_at]) - 1) }

fn Pool.first_slice(self, number: Int) -> Int { @capacity - (number + 1) * @schedule.sizes[0] }

// Yields a stream's bytes in order, a slice at a time, without copying them. No chunk is empty.
pub fn Pool.chunks(self, stream: Stream) -> Chunks {
  number = @number_of(stream)
  if (number + 1) % read_group == 0 { @prefetch_group(number + 1) }
  Chunks { pool: self, start: @first_slice(number), level: 0, cursor: @cursors[number] }
}

// Prefetches the early slices of a group of streams, for a caller who is reading them in turn. Each
// link in a chain is a wait for memory, and following many chains side by side overlaps the waits.
fn Pool.prefetch_group(self, first: Size) {
  cursors = @cursors[first..].first_items(read_group)
  var walks = [Walk {}; read_group], count = cursors.size, level: Level = 0
  for i, cursor in cursors {
    walks[i] = Walk { start: u32(@first_slice(first + i)), cursor }
  }

  for _ in 0..read_depth {
    size = @schedule.sizes[level]
    level = @schedule.next(level)

    // Streams end at random, so the ones that go on are picked out without a branch.
    var kept = 0
    for i in 0..count {
      Walk { start, cursor } = walks[i]
      walks[kept] = Walk { start: @memory.load_le32(start + size - link_size), cursor }
      kept += Int((cursor < start) | (cursor >= start + size))
    }

    count = kept
    for walk in walks[..count] { @prefetch_slice(walk.start, level) }
  }
}

// A place in a stream's chain of slices.
data Walk { start: u32 = 0, cursor: u32 = 0 }

inline fn Pool.prefetch_slice(self, start: Int, level: Level) {
  size = @schedule.sizes[level]
  @memory.prefetch(start + size - 1)
  for offset in 0..min(size, max_prefetch) by line_size { @memory.prefetch(start + offset) }
}

// Returns a copy of a stream's bytes.
pub fn Pool.read(self, stream: Stream) -> List<u8> {
  var bytes = List<u8>()
  for chunk in @chunks(stream) { bytes.extend(chunk) }
  bytes
}

pub type Chunks { pool: read Pool, start: Int, level: Level, cursor: Int }

pub Chunks is Iterator {
  fn next(edit self) -> [u8]? {
    start = @start
    if start == @cursor { return none }

    // Slices don't overlap, so only the last one has the cursor in it.
    end = start + @pool.schedule.sizes[@level]
    if start <= @cursor < end {
      @start = @cursor
      return @pool.memory[start..@cursor]
    }

    @start = @pool.memory.load_le32(end - link_size)
    @level = @pool.schedule.next(@level)
    @pool.prefetch_slice(@start, @level)
    @pool.memory[start..end - link_size]
  }
}
