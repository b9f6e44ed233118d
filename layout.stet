// Where a batch's bytes are in a pool's memory, and why no write disturbs another stream. This is
// only for proofs. A pool keeps a Layout beside its real fields, and makes each of its changes to
// that by a function here, which keeps it sound.
import ./batch { Batch, slices_for, with_key }
import ./keys { are_stored, header_size, is_stored }
import ./schedule { Schedule, link_size, max_capacity, moved_size }
import ./words { are_zeros, is_changed_within, is_written, le32_at, word_size }

pub spec data Layout {
  batch: Batch,
  memory: List<u8>,
  next_slice: Int = 0,
  chains: List<List<Int>> = [],  // Where each of a stream's slices starts.
  cursors: List<Int> = [],
  key_starts: List<Int> = [],
}

// A stream's number, and a position in its chain.
pub spec data Place { number: Int, i: Int }

// The level and the size of a stream's slice number `i`.
pub spec fn level_at(schedule: Schedule, i: Int) -> Int { max(0, min(i, schedule.sizes.size - 1)) }
pub spec fn size_at(schedule: Schedule, i: Int) -> Int { schedule.sizes[level_at(schedule, i)] }

// How many of a stream's bytes come before its slice number `i`.
pub spec fn offset_at(schedule: Schedule, i: Int) -> Int {
  decreases i

  claim result >= 0

  if i <= 0 {
    0
  } else {
    offset_at(schedule, i - 1) + size_at(schedule, i - 1) - link_size
  }
}

// Where the link at `at` leads.
pub spec fn link_at(memory: [u8], at: Int) -> Int {
  require 0 <= at <= memory.size - link_size

  le32_at(memory, at)
}

// Where a stream's first slice starts.
pub spec fn Layout.home(self, number: Int) -> Int {
  @batch.capacity - (number + 1) * @batch.schedule.sizes[0]
}

// The free space runs from `next_slice` to here. It's in no slice or key.
pub spec fn Layout.free_end(self) -> Int { @home(@chains.size - 1) }

pub spec fn Layout.has_slice(self, number: Int, i: Int) -> Bool {
  0 <= number < @chains.size and 0 <= i < @chains[number].size
}

pub spec fn Layout.is_sound(self) -> Bool {
  0 <= @batch.capacity <= max_capacity
    and @memory.size == @batch.capacity + word_size - 1
    and @chains.size == @cursors.size == @batch.streams.size
    and are_zeros(@memory, @next_slice, @free_end())
    and are_zeros(@memory, @batch.capacity, @memory.size)
    and @has_chains()
    and @key_starts.size == @batch.keys.size <= @chains.size
    and @has_keys()
}

pub spec fn Layout.has_keys(self) -> Bool {
  opaque

  every number in 0..@key_starts.size { @keeps_key(number) }
}

// A stream's key is on the near side of the free space, and in no slice.
spec fn Layout.keeps_key(self, number: Int) -> Bool {
  opaque

  require 0 <= number < @key_starts.size

  key = @batch.key_of(number) else return true
  start = @key_starts[number]
  is_stored(@memory, start, key)
    and start + key.size <= @next_slice
    and every other in 0..@chains.size {
      every i in 0..@chains[other].size { @misses(other, i, start - header_size, start + key.size) }
    }
}

// A slice has none of the bytes from `start` to `end`.
spec fn Layout.misses(self, number: Int, i: Int, start: Int, end: Int) -> Bool {
  require @has_slice(number, i)

  end <= @chains[number][i] or @chains[number][i] + size_at(@batch.schedule, i) <= start
}

// All that a search for a key has to know.
pub proof fn Layout.read_keys(self) {
  require @is_sound()

  claim are_stored(@memory, @key_starts, @batch.keys)
}

// Below the free space, a change writes only in this stream's last slice, and takes no new slice.
spec fn is_clear_of_keys(before: Layout, after: Layout, number: Int) -> Bool {
  last = before.last(number)
  after.batch.schedule == before.batch.schedule
    and after.memory.size == before.memory.size
    and after.next_slice >= before.next_slice
    and (every at in 0..min(before.next_slice, before.memory.size) {
      after.memory[at] == before.memory[at]
        or (before.has_slice(number, last) and not before.misses(number, last, at, at + 1))
    })
    and every other in 0..after.chains.size {
      every i in 0..after.chains[other].size {
        after.chains[other][i] >= before.next_slice
          or (before.has_slice(other, i) and after.chains[other][i] == before.chains[other][i])
      }
    }
}

proof fn still_keeps_key(before: Layout, after: Layout, written: Int, number: Int) {
  require before.has_keys(), is_clear_of_keys(before, after, written)
  require 0 <= number < before.key_starts.size, number < after.key_starts.size
  require after.key_starts[number] == before.key_starts[number]
  require after.batch.key_of(number) == before.batch.key_of(number)

  claim after.keeps_key(number)
}

proof fn still_has_keys(before: Layout, after: Layout, written: Int) {
  require before.has_keys(), is_clear_of_keys(before, after, written)
  require after.key_starts == before.key_starts, after.batch.keys == before.batch.keys

  claim after.has_keys()

  // No key's bytes were written, and no new slice is over them.
  prove every number in 0..after.key_starts.size { after.keeps_key(number) }
}

pub spec fn Layout.has_chains(self) -> Bool {
  opaque

  are_apart(@batch.schedule, @chains)
    and (every number in 0..@chains.size {
      @chains[number].size > 0 and @chains[number][0] == @home(number)
    })
    and every number in 0..@chains.size {
      every i in 0..@chains[number].size { @is_placed(number, i) and @holds(number, i) }
    }
}

// No two slices overlap.
spec fn are_apart(schedule: Schedule, chains: [List<Int>]) -> Bool {
  opaque

  every a in 0..chains.size {
    every i in 0..chains[a].size {
      every b in 0..chains.size {
        every j in 0..chains[b].size {
          (a == b and i == j)
            or chains[a][i] + size_at(schedule, i) <= chains[b][j]
            or chains[b][j] + size_at(schedule, j) <= chains[a][i]
        }
      }
    }
  }
}

// A slice is on one side of the free space or the other.
pub spec fn Layout.is_placed(self, number: Int, i: Int) -> Bool {
  require @has_slice(number, i)

  start = @chains[number][i]
  end = start + size_at(@batch.schedule, i)
  (0 <= start and end <= @next_slice) or (@free_end() <= start and end <= @batch.capacity)
}

// A slice has its share of the stream's bytes. After them, the last one has the cursor, zeros and
// a marker, and any other has a link.
pub spec fn Layout.holds(self, number: Int, i: Int) -> Bool {
  opaque

  require @has_slice(number, i)

  if number >= @cursors.size or number >= @batch.streams.size { return false }
  bytes = @batch.streams[number]
  start = @chains[number][i]
  end = start + size_at(@batch.schedule, i)
  offset = offset_at(@batch.schedule, i)
  if start < 0 or end > @memory.size { return false }
  if i < @chains[number].size - 1 {
    return is_copy(@memory, start, end - link_size, bytes, offset)
      and link_at(@memory, end - link_size) == @chains[number][i + 1]
  }

  cursor = @cursors[number]
  cursor - start == bytes.size - offset
    and is_copy(@memory, start, cursor, bytes, offset)
    and are_zeros(@memory, cursor, end - 1)
    and @memory[end - 1] == level_at(@batch.schedule, i) + 1
}

// The memory from `start` to `end` has the bytes from `offset` on.
pub spec fn is_copy(memory: [u8], start: Int, end: Int, bytes: [u8], offset: Int) -> Bool {
  0 <= start <= end <= memory.size
    and 0 <= offset <= bytes.size - (end - start)
    and every at in start..end { memory[at] == bytes[offset + at - start] }
}

pub spec fn Layout.cursor(self, number: Int) -> Int { @cursors.get(number) else 0 }

// The position of a stream's last slice in its chain, and where that slice's marker is.
pub spec fn Layout.last(self, number: Int) -> Int {
  if 0 <= number < @chains.size { @chains[number].size - 1 } else { 0 }
}

pub spec fn Layout.marker(self, number: Int) -> Int {
  last = @last(number)
  if @has_slice(number, last) {
    @chains[number][last] + size_at(@batch.schedule, last) - 1
  } else {
    0
  }
}

// All that an append has to know about a stream's last slice.
pub proof fn Layout.tail(self, number: Int) {
  require @is_sound(), @batch.has(number)

  spec last = @last(number)
  spec marker = @marker(number)
  claim last >= 0 and @is_placed(number, last)
  claim 0 <= @chains[number][last] <= @cursors[number] <= marker < @batch.capacity
  claim are_zeros(@memory, @cursors[number], marker)
  claim @memory[marker] == level_at(@batch.schedule, last) + 1
  claim @batch.streams[number].size
    == offset_at(@batch.schedule, last) + @cursors[number] - @chains[number][last]

  // It's what holds of any slice, said of the last one.
  @slice(number, @last(number))
}

pub proof fn Layout.slice(self, number: Int, i: Int) {
  require @is_sound(), @batch.has(number), i == 0 or @has_slice(number, i)

  claim @has_slice(number, i) and @is_placed(number, i) and @holds(number, i)
  claim @chains[number][0] == @home(number)
}

pub proof fn Layout.apart(self, a: Int, i: Int, b: Int, j: Int) {
  require @is_sound(), @has_slice(a, i), @has_slice(b, j)

  claim (a == b and i == j)
    or @chains[a][i] + size_at(@batch.schedule, i) <= @chains[b][j]
    or @chains[b][j] + size_at(@batch.schedule, j) <= @chains[a][i]
}

// A stream only has a second slice once it has a byte there, besides those that were moved. That's
// false for a moment, between linking a slice and writing to it.
pub spec fn Layout.is_tight(self, number: Int) -> Bool { @will_be_tight(number, 0) }

spec fn Layout.will_be_tight(self, number: Int, to_come: Int) -> Bool {
  last = @last(number)
  last == 0 or @batch.length(number) + to_come > offset_at(@batch.schedule, last) + moved_size
}

// The slices that an append links are the ones that the plain version charges for.
pub proof fn Layout.cost_of_append(self, number: Int, part: [u8]) {
  require @is_sound(), @batch.has(number), @is_tight(number)

  claim @batch.appended(number, part).used() == @batch.used() + @room_needed(number, part.size)

  last = @last(number)
  in_last = @batch.length(number) - offset_at(@batch.schedule, last)
  @tail(number)
  skip_slices(@batch.schedule, last, in_last)
  skip_slices(@batch.schedule, last, in_last + part.size)
}

proof fn skip_slices(schedule: Schedule, count: Int, rest: Int) {
  require count == 0 or (count > 0 and rest > moved_size)
  decreases count

  claim slices_for(schedule, 0, offset_at(schedule, count) + rest)
    == offset_at(schedule, count)
      + link_size * count
      + slices_for(schedule, level_at(schedule, count), rest)

  if count > 0 {
    skip_slices(schedule, count - 1, rest + size_at(schedule, count - 1) - link_size)
  }
}

// A stream's bytes, from its slice number `i` on.
pub spec fn Layout.bytes_from(self, number: Int, i: Int) -> List<u8> {
  offset = offset_at(@batch.schedule, i)
  if @batch.has(number) and offset <= @batch.length(number) {
    @batch.streams[number][offset..]
  } else {
    []
  }
}

// All that a reader has to know about a slice.
pub proof fn Layout.read_slice(self, number: Int, i: Int) {
  require @is_sound(), @has_slice(number, i), @is_tight(number)

  spec start = @chains[number][i]
  spec size = size_at(@batch.schedule, i)
  spec rest = @bytes_from(number, i)
  claim 0 <= start and start + size <= @batch.capacity
  claim (start <= @cursor(number) < start + size) == (i == @last(number))
  claim if i == @last(number) {
    rest.size < size and @memory[start..@cursor(number)] == rest
  } else {
    rest.size >= size
      and @memory[start..start + size - link_size] == rest[..size - link_size]
      and @bytes_from(number, i + 1) == rest[size - link_size..]
      and link_at(@memory, start + size - link_size) == @chains[number][i + 1]
  }

  @tail(number)
  @slice(number, i)

  // The cursor is in the last slice, which overlaps no other.
  @apart(number, i, number, @last(number))
}

// Whether some stream has this cursor, and its slice number `i` starts here.
pub spec fn Layout.is_in_chain(self, start: Int, cursor: Int, i: Int) -> Bool {
  opaque

  any number in 0..@chains.size {
    @has_slice(number, i) and @chains[number][i] == start and @cursor(number) == cursor
  }
}

// A slice that doesn't have its stream's cursor in it has a link to the next one.
pub proof fn Layout.walk_on(self, start: Int, cursor: Int, i: Int) {
  require @is_sound(), @is_in_chain(start, cursor, i)
  require every number in 0..@chains.size { @is_tight(number) }

  spec end = start + size_at(@batch.schedule, i)
  claim 0 <= start and end <= @batch.capacity
  claim start <= cursor < end or @is_in_chain(link_at(@memory, end - link_size), cursor, i + 1)

  found = range_list(0, @chains.size).first_where(
    number => @has_slice(number, i) and @chains[number][i] == start and @cursor(number) == cursor
  )
  if found is some(number) { @read_slice(number, i) }
}

// A slice still holds its bytes after a change that leaves its memory alone.
proof fn still_holds(before: Layout, after: Layout, number: Int, i: Int) {
  require before.has_slice(number, i), after.has_slice(number, i), before.holds(number, i)
  require after.batch.schedule == before.batch.schedule, after.memory.size == before.memory.size
  require before.batch.has(number), after.batch.has(number)
  require number < before.cursors.size, number < after.cursors.size
  require after.chains[number][i] == before.chains[number][i]
  require every at in 0..before.memory.size {
    if 0 <= at - before.chains[number][i] < size_at(before.batch.schedule, i) {
      after.memory[at] == before.memory[at]
    }
  }

  require if i < before.last(number) {
    i < after.last(number)
      and after.chains[number][i + 1] == before.chains[number][i + 1]
      and before.batch.streams[number].is_prefix_of(after.batch.streams[number])
  } else {
    i == after.last(number)
      and after.cursors[number] == before.cursors[number]
      and after.batch.streams[number] == before.batch.streams[number]
  }

  claim after.holds(number, i)
}

// A layout with no streams, in memory that's all zeros.
pub spec fn empty(batch: Batch, memory: [u8]) -> Layout {
  require batch.streams.size == 0, batch.keys.size == 0, 0 <= batch.capacity <= max_capacity
  require memory.size == batch.capacity + word_size - 1, are_zeros(memory, 0, memory.size)

  claim result.is_sound()

  Layout { batch, memory }
}

// An append of `bytes`, which began at `before`, has `rest` left to write.
pub spec fn Layout.is_partway(self, before: Layout, number: Int, bytes: [u8], rest: [u8]) -> Bool {
  require before.batch.has(number)

  done = bytes.size - rest.size
  @is_sound()
    and done >= 0
    and rest == bytes[done..]
    and @batch == before.batch.appended(number, bytes[..done])
    and @free_end() == before.free_end()
    and @key_starts == before.key_starts
    and @will_be_tight(number, rest.size)
    and every other in 0..@chains.size { other == number or @is_tight(other) }
}

// What it takes to link the slices for `count` more bytes.
pub spec fn Layout.room_needed(self, number: Int, count: Int) -> Int {
  beyond = @cursor(number) + count - @marker(number)
  if beyond <= 0 {
    0
  } else {
    @batch.schedule.chain(level_at(@batch.schedule, @last(number) + 1), beyond)
  }
}

// Adds a stream, whose first slice has been given its marker in `memory`.
pub spec fn Layout.opened(self, memory: [u8]) -> Layout {
  require @is_sound(), @next_slice <= @home(@chains.size)
  require is_written(@memory, memory, @free_end() - 1, [1])

  claim result.is_sound()

  start = @home(@chains.size)
  after = Layout {
    ..self,
    batch: @batch.opened(),
    memory,
    chains: @chains + [[start]],
    cursors: @cursors + [start],
  }

  prove after.free_end() == start and start + @batch.schedule.sizes[0] == @free_end()
  prove after.holds(@chains.size, 0) by { unfold after.holds(@chains.size, 0) }
  prove every number in 0..@chains.size {
    every i in 0..@chains[number].size { @is_placed(number, i) and after.holds(number, i) }
  } by {
    @slice(number, i)
    still_holds(self, after, number, i)
  }

  proof unfold @has_chains()
  prove are_apart(@batch.schedule, after.chains) by {
    unfold are_apart(@batch.schedule, @chains)
    unfold are_apart(@batch.schedule, after.chains)
  }

  proof unfold after.has_chains()
  proof still_has_keys(self, after, @chains.size)
  after
}

// Gives the newest stream a key, which has been stored at the start of the free space in `memory`.
pub spec fn Layout.keyed(self, key: [u8], key_starts: [Int], memory: [u8]) -> Layout {
  spec number = @chains.size - 1
  spec start = @next_slice + header_size

  require @is_sound(), @key_starts.size <= number, start + key.size <= @free_end()
  require is_stored(memory, start, key),
    is_changed_within(@memory, memory, @next_slice, start + key.size)
  require key_starts.size == number + 1,
    key_starts[number] == start,
    @key_starts.is_prefix_of(key_starts)

  claim result.is_sound()

  after = Layout {
    ..self,
    batch: Batch { ..@batch, keys: with_key(@batch.keys, @chains.size - 1, key) },
    memory,
    next_slice: @next_slice + header_size + key.size,
    key_starts,
  }

  prove every other in 0..@chains.size {
    every i in 0..@chains[other].size { @is_placed(other, i) and after.holds(other, i) }
  } by {
    @slice(other, i)
    still_holds(self, after, other, i)
  }

  proof unfold @has_chains()
  proof unfold after.has_chains()
  prove every other in 0..key_starts.size { after.keeps_key(other) } by {
    if other < @key_starts.size {
      still_keeps_key(self, after, @chains.size, other)
    } else {
      unfold after.keeps_key(other)
    }
  }

  proof unfold after.has_keys()
  after
}

// Sets a stream's last number, which isn't kept in the pool's memory.
pub spec fn Layout.with_last_number(self, number: Int, n: u64) -> Layout {
  require @is_sound(), number >= 0

  claim result.is_sound()

  after = Layout { ..self, batch: @batch.with_last_number(number, n) }
  prove every other in 0..@chains.size {
    every i in 0..@chains[other].size { after.holds(other, i) }
  } by {
    @slice(other, i)
    still_holds(self, after, other, i)
  }

  proof unfold @has_chains()
  proof unfold after.has_chains()
  proof still_has_keys(self, after, number)
  after
}

// Appends bytes that fit in the stream's last slice, and have been written there in `memory`.
pub spec fn Layout.written(self, number: Int, part: [u8], memory: [u8]) -> Layout {
  require @is_sound(), @batch.has(number)
  require @cursor(number) + part.size <= @marker(number)
  require is_written(@memory, memory, @cursor(number), part)

  claim result.is_sound()

  after = Layout {
    ..self,
    batch: @batch.appended(number, part),
    memory,
    cursors: @cursors.with_item_at(number, @cursors[number] + part.size),
  }

  last = @last(number)
  proof @tail(number)
  prove after.holds(number, last) by {
    @slice(number, last)
    unfold @holds(number, last)
    unfold after.holds(number, last)
  }

  prove every other in 0..@chains.size {
    every i in 0..@chains[other].size { after.holds(other, i) }
  } by {
    @slice(other, i)
    @apart(other, i, number, last)
    if other != number or i != last { still_holds(self, after, other, i) }
  }

  proof unfold @has_chains()
  proof unfold after.has_chains()
  proof still_has_keys(self, after, number)
  after
}

// In `after`, the marker at `marker` and the bytes before it have become a link to `start`, those
// bytes have moved there, and the new slice ends at `end` with a marker for `level`.
pub spec fn is_linked(
  before: [u8],
  after: [u8],
  marker: Int,
  start: Int,
  end: Int,
  level: Int,
) -> Bool {
  link = marker - moved_size
  after.size == before.size
    and 0 <= link
    and marker < after.size
    and link_at(after, link) == start
    and every at in 0..after.size {
      link <= at <= marker
        or Int(after[at])
          == if start <= at < start + moved_size {
            Int(before[link + at - start])
          } else if at == end - 1 {
            level + 1
          } else {
            Int(before[at])
          }
    }
}

// Gives a stream whose last slice is full its next slice, which has been linked in `memory`.
pub spec fn Layout.linked(self, number: Int, memory: [u8]) -> Layout {
  require @is_sound(), @batch.has(number), @cursor(number) == @marker(number)
  require @next_slice + size_at(@batch.schedule, @last(number) + 1) <= @free_end()
  require is_linked(
    @memory,
    memory,
    @marker(number),
    @next_slice,
    @next_slice + size_at(@batch.schedule, @last(number) + 1),
    level_at(@batch.schedule, @last(number) + 1),
  )

  claim result.is_sound()

  last = @last(number)
  after = Layout {
    ..self,
    memory,
    next_slice: @next_slice + size_at(@batch.schedule, last + 1),
    chains: @chains.with_item_at(number, @chains[number] + [@next_slice]),
    cursors: @cursors.with_item_at(number, @next_slice + moved_size),
  }

  proof @tail(number)
  proof @slice(number, last)
  prove after.holds(number, last) by {
    unfold @holds(number, last)
    unfold after.holds(number, last)
  }

  prove after.holds(number, last + 1) by {
    unfold @holds(number, last)
    unfold after.holds(number, last + 1)
  }

  prove every other in 0..@chains.size {
    every i in 0..@chains[other].size { @is_placed(other, i) and after.holds(other, i) }
  } by {
    @slice(other, i)
    @apart(other, i, number, last)
    if other != number or i != last { still_holds(self, after, other, i) }
  }

  proof unfold @has_chains()
  prove are_apart(@batch.schedule, after.chains) by {
    unfold are_apart(@batch.schedule, @chains)
    unfold are_apart(@batch.schedule, after.chains)
  }

  proof unfold after.has_chains()
  proof still_has_keys(self, after, number)
  after
}
