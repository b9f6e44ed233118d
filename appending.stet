// Writes bytes into a stream's slices, and links new slices as they fill. The top of slices.stet
// shows how a slice is laid out.
//
// An `append…` is a public call, which takes a Stream and checks it. A `put_…` is an inner one,
// which takes the number of a stream that's been checked.

part of slices

// What an append does: all of its bytes go in if they fit, and otherwise nothing changes.
spec fn is_append(
  before: Pool,
  after: Pool,
  number: Int,
  bytes: [u8],
  has_succeeded: Bool,
) -> Bool {
  require before.batch().has(number)

  wanted = before.batch().appended(number, bytes)
  has_succeeded == wanted.fits()
    and if has_succeeded { after.batch() == wanted } else { identical(after, before) }
}

internal inline fn Pool.put_byte(edit self, number: Int, byte: u8) fails Full {
  require 0 <= number < @cursors.size

  claim is_append(old self, self, number, [byte], succeeds)

  proof @layout.tail(number)
  proof @layout.cost_of_append(number, [byte])
  var at = Int(@cursors[number])
  if @memory[at] != 0 {
    level = level_after(@schedule, @memory[at])
    size = @schedule.sizes[level]
    if size > @room() { fail Full {} }
    @used += size
    at = link_new_slice(edit @memory, edit @next_slice, at, level, size)
    @layout = proof_only(@layout.linked(number, @memory))
  }

  @memory[at] = byte
  @cursors[number] = u32(at + 1)
  @layout = proof_only(@layout.written(number, [byte], @memory))
}

internal inline fn Pool.put_bytes(edit self, number: Int, bytes: [u8]) fails Full {
  require 0 <= number < @cursors.size

  claim is_append(old self, self, number, bytes, succeeds)

  if bytes.size > word_size { return @put_run(number, bytes) }
  @put_word(number, bytes.load_le64_padded(), bytes.size)
}

internal inline fn Pool.put_varint(edit self, number: Int, n: u64) fails Full {
  require 0 <= number < @cursors.size

  claim is_append(old self, self, number, leb128.encoding(n), succeeds)

  if n >= varint.word_limit { return @put_long_varint(number, n) }
  (word, size) = varint.to_word(n)
  @put_word(number, word, size)
}

fn Pool.put_long_varint(edit self, number: Int, n: u64) fails Full {
  proved require @batch().has(number)

  claim is_append(old self, self, number, leb128.encoding(n), succeeds)

  (bytes, size) = varint.to_bytes(n)
  @put_run(number, bytes[..size])
}

// Appends the low `count` bytes of a word whose other bytes are zero. One load tests them all for
// the marker, and one store writes them.
inline fn Pool.put_word(edit self, number: Int, word: u64, count: Int) fails Full {
  proved require @batch().has(number)
  proved require has_only(word, count)

  claim is_append(old self, self, number, bytes_of(word, count), succeeds)

  proof @layout.tail(number)
  proof @layout.cost_of_append(number, bytes_of(word, count))
  at = Int(@cursors[number])
  ahead = @memory.load_le64(at)
  proof words.masked(ahead, count)
  if (ahead & low_bytes[count]) != 0 { return @put_split_word(number, word, count) }

  words.write(edit @memory, at, ahead, word, count)
  @cursors[number] = u32(at + count)
  @layout = proof_only(@layout.written(number, bytes_of(word, count), @memory))
}

// Appends a word that meets its slice's marker, with a store on each side of the link.
fn Pool.put_split_word(edit self, number: Int, word: u64, count: Int) fails Full {
  proved require @batch().has(number)
  proved require has_only(word, count)
  proved require @cursors[number] + count > @layout.marker(number)

  claim is_append(old self, self, number, bytes_of(word, count), succeeds)

  spec bytes = bytes_of(word, count)
  spec before = @batch()
  proof @layout.tail(number)
  proof @layout.cost_of_append(number, bytes)
  at = Int(@cursors[number])
  ahead = @memory.load_le64(at)
  free = ahead.trailing_zeros() / 8
  proof words.first_byte(ahead)
  prove at + free == @layout.marker(number)
  level = level_after(@schedule, @memory[at + free])
  size = @schedule.sizes[level]
  if size < link_size + word_size { return @put_run(number, word.le_bytes()[..count]) }
  if size > @room() { fail Full {} }
  @used += size

  proof words.split(word, count, free)
  words.write(edit @memory, at, ahead, word & low_bytes[free], free)
  @layout = proof_only(@layout.written(number, bytes[..free], @memory))

  rest_at = link_new_slice(edit @memory, edit @next_slice, at + free, level, size)
  @layout = proof_only(@layout.linked(number, @memory))

  proof @layout.tail(number)
  words.write(edit @memory, rest_at, 0, word >> (8 * free), count - free)
  @cursors[number] = u32(rest_at + count - free)
  @layout = proof_only(@layout.written(number, bytes[free..], @memory))
  proof before.appends_join(number, bytes, free, count)
}

fn Pool.put_run(edit self, number: Int, bytes: [u8]) fails Full {
  proved require @batch().has(number)

  claim is_append(old self, self, number, bytes, succeeds)

  @put_run_leaving(number, bytes, 0)
}

// Appends any number of bytes, unless the pool would then have less room than `spare`. It's inline
// so that a plain run pays nothing for that.
inline fn Pool.put_run_leaving(edit self, number: Int, bytes: [u8], spare: Size) fails Full {
  proved require @batch().has(number) and @used + spare <= @capacity

  spec wanted = (old self).batch().appended(number, bytes)
  claim fails == (wanted.used() + spare > @capacity)
  claim if succeeds { @batch() == wanted }
  claim if fails { identical(self, old self) }

  proof @layout.tail(number)
  proof @layout.cost_of_append(number, bytes)
  var at = Int(@cursors[number])
  var count = count_zeros(@memory, at, bytes.size)
  if count < bytes.size {
    level = level_after(@schedule, @memory[at + count])
    if @schedule.chain_size(level, bytes.size - count) > @room() - spare { fail Full {} }
  }

  spec before = @layout
  var rest = bytes
  while count < rest.size {
    invariant @layout.is_partway(before, number, bytes, rest)
    invariant @layout.memory == @memory and @layout.next_slice == @next_slice
    invariant @layout.cursors == before.cursors.with_item_at(number, at)
    invariant 0 <= count and min(count, rest.size) == min(@layout.marker(number) - at, rest.size)
    invariant @used - @next_slice == old @used - old @next_slice
    invariant @used + @layout.room_needed(number, rest.size) == wanted.used() <= @capacity
    decreases 2 * rest.size + Int(count == 0)

    spec done = bytes.size - rest.size
    proof @layout.tail(number)
    @memory[at..at + count].copy_from(rest[..count])
    @layout = proof_only(@layout.written(number, rest[..count], @memory))
    proof before.batch.appends_join(number, bytes, done, done + count)
    rest = rest[count..]

    proof @layout.tail(number)
    level = level_after(@schedule, @memory[at + count])
    size = @schedule.sizes[level]
    prove level == level_at(@schedule, @layout.last(number) + 1)
    prove wanted.used() - @used == @schedule.chain(level, rest.size)
    prove @next_slice + size <= @layout.free_end()
    @used += size
    at = link_new_slice(edit @memory, edit @next_slice, at + count, level, size)
    @layout = proof_only(@layout.linked(number, @memory))
    count = @next_slice - 1 - at
  }

  proof @layout.tail(number)
  @memory[at..at + rest.size].copy_from(rest)
  @cursors[number] = u32(at + rest.size)
  @layout = proof_only(@layout.written(number, rest, @memory))
  proof before.batch.appends_join(number, bytes, bytes.size - rest.size, bytes.size)
}

// The varint and the last number have to fit together, so the varint has to leave room.
fn Pool.put_first_gap(edit self, number: Int, n: u64) fails Full {
  proved require @batch().has(number) and @batch().last_of(number) is none

  spec wanted = (old self).batch().with_gap(number, n)
  claim fails == not wanted.fits()
  claim if succeeds { @batch() == wanted }
  claim if fails { identical(self, old self) }

  if last_number_size > @room() { fail Full {} }
  (bytes, size) = varint.to_bytes(n)
  @put_run_leaving(number, bytes[..size], last_number_size)
  @set_last_number(number, n)
}

// The part of a gap that isn't its varint. The caller has made sure that it fits.
internal inline fn Pool.set_last_number(edit self, number: Int, n: u64) {
  proved require @batch().has(number) and @batch().with_last_number(number, n).fits()

  claim @batch() == (old self).batch().with_last_number(number, n)
  claim @origin == old @origin and @first_id == old @first_id

  if @lasts.get(number) is none {
    @lasts.add(number, n)
    @used += last_number_size
  } else {
    @lasts.replace(number, n)
  }

  @layout = proof_only(@layout.with_last_number(number, n))
}

// Counts the zeros from `start` on, but no more than `limit`.
fn count_zeros(memory: [u8], start: Int, limit: Int) -> Int {
  proved require limit >= 0 and start >= 0
  proved require any at in start..=memory.size - word_size { memory[at] != 0 }

  claim 0 <= result <= limit and are_zeros(memory, start, start + result)
  claim result == limit or (start + result < memory.size and memory[start + result] != 0)

  for offset in 0..limit by word_size {
    invariant are_zeros(memory, start, start + offset)

    word = memory.load_le64(start + offset)
    proof loaded_word_has_bytes(memory, start + offset)
    proof words.first_byte(word)
    if word != 0 { return min(offset + word.trailing_zeros() / 8, limit) }
  }

  limit
}

// Turns a full slice's marker into a link to a new slice, and returns where the stream's next byte
// goes. The caller has counted that slice as used.
fn link_new_slice(
  edit memory: [u8],
  edit next_slice: Size,
  marker_at: Int,
  level: Level,
  size: SliceSize,
) -> Int {
  spec first = old next_slice
  proved require moved_size <= marker_at < memory.size
  proved require first + size <= min(memory.size, max_capacity)
  proved require marker_at < first or first + size <= marker_at - moved_size
  proved require memory[first + moved_size] == 0

  claim next_slice == first + size and result == first + moved_size
  claim is_linked(old memory, memory, marker_at, first, first + size, level)

  start = next_slice
  next_slice += size

  link_start = marker_at - moved_size
  memory.store_le32(start, memory.load_le32(link_start) & 0xff_ffff)
  memory.store_le32(link_start, u32(start))
  memory[start + size - 1] = marker_for(level)
  start + moved_size
}

fn marker_for(level: Level) -> u8 { u8(level + 1) }

fn level_after(schedule: Schedule, marker: u8) -> Level {
  proved require marker != 0

  schedule.next(Int(marker) - 1)
}
