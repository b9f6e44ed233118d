// Asks for memory before an append or a read needs it. Nothing here changes a result.

part of slices

const line_size = 64

// Reading prefetches this many links of this many streams at a time, and this much of each slice.
const read_depth = 7
const read_group = 128
const max_prefetch = 1024

internal inline fn Pool.prefetch_cursor(self, number: Int) { @cursors.prefetch(number) }

// Prefetches the word at a stream's cursor, which may lie across two cache lines.
internal inline fn Pool.prefetch_tail(self, number: Int) {
  require 0 <= number < @cursors.size

  at = Int(@cursors[number])
  @memory.prefetch(at)
  @memory.prefetch(at + word_size - 1)
}

// Prefetches the early slices of a group of streams, for a caller who is reading them in turn. Each
// link in a chain is a wait for memory, and following many chains side by side overlaps the waits.
fn Pool.prefetch_group(self, first: Size) {
  require first <= @cursors.size

  cursors = @cursors[first..].first_items(read_group)
  var walks = [Walk {}; read_group], count = cursors.size, level: Level = 0
  for i, cursor in cursors {
    walks[i] = Walk { start: u32(@first_slice(first + i)), cursor }
  }

  for depth in 0..read_depth {
    invariant 0 <= count <= read_group and level == level_at(@schedule, depth)
    invariant every i in 0..count { @layout.is_in_chain(walks[i].start, walks[i].cursor, depth) }

    size = @schedule.sizes[level]
    level = @schedule.next(level)

    // Streams end at random, so the ones that go on are picked out without a branch.
    var kept = 0
    for i in 0..count {
      invariant 0 <= kept <= i

      // The walks that are kept have moved on by a slice, and those that are left haven't.
      invariant every k in 0..kept {
        @layout.is_in_chain(walks[k].start, walks[k].cursor, depth + 1)
      }

      invariant every k in i..count { @layout.is_in_chain(walks[k].start, walks[k].cursor, depth) }

      Walk { start, cursor } = walks[i]
      proof @layout.walk_on(start, cursor, depth)
      walks[kept] = Walk { start: @memory.load_le32(start + size - link_size), cursor }
      kept += Int((cursor < start) | (cursor >= start + size))
    }

    count = kept
    for walk in walks[..count] { @prefetch_slice(walk.start, level) }
  }
}

// A place in a stream's chain of slices.
data Walk { start: u32 = 0, cursor: u32 = 0 }

inline fn Pool.prefetch_slice(self, start: Int, level: Level) {
  size = @schedule.sizes[level]
  @memory.prefetch(start + size - 1)
  for offset in 0..min(size, max_prefetch) by line_size { @memory.prefetch(start + offset) }
}
