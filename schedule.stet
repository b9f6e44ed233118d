// The sizes of a stream's slices, and the arithmetic that follows from them.

// A link is a 32-bit offset, so that's how much memory a pool can reach.
pub const link_size = 4
pub const max_capacity = 1 << 32

// The bytes that a link displaces, besides the marker.
pub const moved_size = link_size - 1

// A marker is one byte that isn't zero, and it has to tell the levels apart.
pub const max_levels = 255

// A full slice holds its link and at least one byte of the stream.
pub type SliceSize = Int where link_size < it <= max_capacity

// A slice's position in the schedule.
pub type Level = Int where 0 <= it < max_levels

pub type Schedule { pub readonly sizes: List<SliceSize> } where 1 <= sizes.size <= max_levels
  claim @sizes.is_sorted()

pub type BadSchedule = empty | too_many_levels | bad_size(Int) | shrinks_to(Int)

BadSchedule is Shown {
  fn text(self) -> Text {
    match self {
      :empty => "the schedule has no sizes"
      :too_many_levels => "the schedule has more than {max_levels} sizes"
      :bad_size(size) => "a slice has from {link_size + 1} to {max_capacity} bytes, and not {size}"
      :shrinks_to(size) => "the schedule shrinks to {size} bytes"
    }
  }
}

pub spec fn is_schedule(sizes: [Int]) -> Bool {
  1 <= sizes.size <= max_levels
    and (every size in sizes { link_size < size <= max_capacity })
    and every i in 1..sizes.size { sizes[i - 1] <= sizes[i] }
}

pub fn Schedule.new(sizes: [Int]) -> Schedule fails BadSchedule {
  claim succeeds == is_schedule(sizes)
  claim if succeeds { result.sizes == sizes }

  if sizes.is_empty() { fail :empty }
  if sizes.size > max_levels { fail :too_many_levels }

  var checked = List<SliceSize>()
  for size in sizes {
    slice_size = SliceSize.of(size) else fail :bad_size(size)
    if checked.last() is some(previous) and size < previous { fail :shrinks_to(size) }
    checked.push(slice_size)
  }

  Schedule { sizes: checked }
}

// The last level repeats for as long as a stream grows.
pub fn Schedule.next(self, level: Level) -> Level { min(level + 1, @sizes.size - 1) }

// The total size of the new slices, starting with one at `level`, that a stream needs for `count`
// more bytes. Each makes room for its size less a link.
pub fn Schedule.chain_size(self, level: Level, count: Size) -> Int {
  require level < @sizes.size

  claim result == @chain(level, count)

  var total = 0, current = level, left = count
  loop {
    invariant 0 <= left <= count and 0 <= total <= (link_size + 1) * (count - left)

    size = @sizes[current]
    total += size
    if left <= size - link_size { return total }
    left -= size - link_size
    current = @next(current)
  }
}

pub spec fn Schedule.chain(self, level: Int, count: Int) -> Int {
  require 0 <= level < @sizes.size
  decreases count

  claim result >= @sizes[level]

  held = @sizes[level] - link_size
  @sizes[level]
    + if count > held { @chain(min(level + 1, @sizes.size - 1), count - held) } else { 0 }
}
