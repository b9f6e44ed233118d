// The sizes of a stream's slices, and the arithmetic that follows from them.

// A link is a 32-bit offset, so that's how much memory a pool can reach.
pub const link_size = 4
pub const max_capacity = 1 << 32

// The bytes that a link displaces, besides the marker.
pub const moved_size = link_size - 1

// Besides its slices, a stream takes one offset for its cursor.
pub const cursor_size = 4

// Besides its bytes, a key is charged this much for its size and its share of the table.
pub const key_overhead = 16

// A stream's first gap is charged this much for its last number.
pub const last_number_size = 8

// A marker is one byte that isn't zero, and it has to tell the levels apart.
pub const max_levels = 255

// A full slice holds its link and at least one byte of the stream.
pub type SliceSize = Int where link_size < it <= max_capacity

// A slice's position in the schedule.
pub type Level = Int where 0 <= it < max_levels

pub type Schedule { pub readonly sizes: List<SliceSize> } where 1 <= sizes.size <= max_levels
  claim @sizes.is_sorted()

pub type BadSchedule = empty | too_many_levels | bad_size(Int) | shrinks_to(Int)

BadSchedule is Shown {
  fn text(self) -> Text {
    match self {
      :empty => "the schedule has no sizes"
      :too_many_levels => "the schedule has more than {max_levels} sizes"
      :bad_size(size) => "a slice has from {link_size + 1} to {max_capacity} bytes, and not {size}"
      :shrinks_to(size) => "the schedule shrinks to {size} bytes"
    }
  }
}

pub spec fn is_schedule(sizes: [Int]) -> Bool {
  1 <= sizes.size <= max_levels
    and (every size in sizes { link_size < size <= max_capacity })
    and every i in 1..sizes.size { sizes[i - 1] <= sizes[i] }
}

pub fn Schedule.new(sizes: [Int]) -> Schedule fails BadSchedule {
  claim succeeds == is_schedule(sizes)
  claim if succeeds { result.sizes == sizes }

  if sizes.is_empty() { fail :empty }
  if sizes.size > max_levels { fail :too_many_levels }

  var checked = List<SliceSize>()
  for size in sizes {
    slice_size = SliceSize.of(size) else fail :bad_size(size)
    if checked.last() is some(previous) and size < previous { fail :shrinks_to(size) }
    checked.push(slice_size)
  }

  Schedule { sizes: checked }
}

// The last level repeats for as long as a stream grows.
pub fn Schedule.next(self, level: Level) -> Level { min(level + 1, @sizes.size - 1) }

// The total size of the new slices, starting with one at `level`, that a stream needs for `count`
// more bytes. Each makes room for its size less a link.
pub fn Schedule.chain_size(self, level: Level, count: Size) -> Int {
  require level < @sizes.size

  claim result == @chain(level, count)

  var total = 0, current = level, left = count
  loop {
    invariant 0 <= left <= count and 0 <= total <= (link_size + 1) * (count - left)

    size = @sizes[current]
    total += size
    if left <= size - link_size { return total }
    left -= size - link_size
    current = @next(current)
  }
}

pub spec fn Schedule.chain(self, level: Int, count: Int) -> Int {
  require 0 <= level < @sizes.size
  decreases count

  claim result >= @sizes[level]

  held = @sizes[level] - link_size
  @sizes[level]
    + if count > held { @chain(min(level + 1, @sizes.size - 1), count - held) } else { 0 }
}

// How many different streams a record opens or appends to, and how many bytes it appends in all.
// Then how many keys it asks for, and their bytes in all. A stream that a key opens is one of the
// record's streams, but the key's bytes aren't appended.
pub data RecordSize { streams: Size, bytes: Size, keys: Size = 0, key_bytes: Size = 0 }

// Returns enough room for a record's new keys. Each of those opens a stream, and all but one have a
// byte, so there may be fewer than it declares.
pub fn room_for_keys(record: RecordSize) -> Int {
  count = min(min(record.keys, record.streams), record.key_bytes + 1)
  if count == 0 { 0 } else { count * key_overhead + record.key_bytes }
}

// Returns enough room for a record's last numbers. A record doesn't declare which of its bytes are
// gaps, so any stream that it has a byte for may get its first.
pub fn room_for_last_numbers(record: RecordSize) -> Int {
  min(record.streams, record.bytes) * last_number_size
}

// Returns enough room for a record, whatever state its streams are in.
pub fn Schedule.reserve_for(self, record: RecordSize) -> i128 {
  spec for_streams = result - room_for_keys(record) - room_for_last_numbers(record)
  claim any split in 0..@sizes.size { for_streams == @bound_for(record, split) }
  claim 0 <= for_streams <= @bound_for(record, 0)

  var least = @bound_for(record, 0)
  for split in 1..@sizes.size { least = min(least, @bound_for(record, split)) }
  least + room_for_keys(record) + room_for_last_numbers(record)
}

// Returns a bound on the room that a record's streams take. There's one for each level.
//
// A stream that the record adds no bytes to takes at most a cursor and a first slice. Any other's
// newest slice may be of the largest size, and hold just one of the record's bytes. The record
// fills every other slice that it adds, so those cost only their bytes and their links. A stream
// has at most one of those at each level below `split`, and the bytes limit how many more.
pub fn Schedule.bound_for(self, record: RecordSize, split: Level) -> i128 {
  require split < @sizes.size

  if record.streams == 0 { return 0 }
  growing = i128(min(record.streams, record.bytes))
  links = growing * split + record.bytes / (@sizes[split] - link_size)
  i128(record.streams) * (cursor_size + @sizes[0])
    + growing * (@sizes[@sizes.size - 1] - @sizes[0])
    + record.bytes
    + link_size * links
}

// Returns how many steps are sure to fit in `room`, if each opens a stream or appends at most
// `max_size` bytes to one, which may be its first gap.
pub fn Schedule.steps_within(self, room: Size, max_size: u8) -> Size {
  claim @reserve_for(RecordSize { streams: result, bytes: result * max_size }) <= room
  claim result * @step_size(max_size) <= room

  // A Writer asks this often, so it doesn't look for the least bound. The extra link is for what
  // `bound_for` rounds off.
  steps = room / (@room_for_step(max_size) + link_size)
  spec held = @sizes[0] - link_size
  prove steps * max_size / held <= steps * (Int(max_size) / held + 1)
  steps
}

// Returns how many such steps have room for `size` bytes between them.
pub fn Schedule.steps_to_cover(self, size: Int, max_size: u8) -> Int {
  require size > 0

  claim result > 0
  claim (result - 1) * @step_size(max_size) < size <= result * @step_size(max_size)

  size.ceil_div(@room_for_step(max_size))
}

fn Schedule.room_for_step(self, max_size: u8) -> Int {
  Int(@bound_for(RecordSize { streams: 1, bytes: max_size }, 0)) + last_number_size
}

// Enough room for one such step.
pub spec fn Schedule.step_size(self, max_size: u8) -> Int {
  claim result >= cursor_size + @sizes[0]

  @bound_for(RecordSize { streams: 1, bytes: max_size }, 0) + last_number_size
}
