// The plain version of a pool, with a list for each stream. Claims are stated in its terms, and
// none of it is built.
import leb128
import ./room { RecordSize, cursor_size, key_overhead, last_number_size, reserve_for }
import ./schedule { Schedule, link_size, moved_size }

pub spec type Batch {
  internal schedule: Schedule,
  pub capacity: Int,
  pub largest_record: RecordSize,
  pub first_serial: Int = 0,  // How many streams the earlier batches had.
  pub streams: List<List<u8>> = [],
  pub keys: List<List<u8>?> = [],     // Each stream's key, as far as the last stream that has one.
  pub last_numbers: List<u64?> = [],  // Likewise.
}

// The total size of the slices, from one at `level` on, that `length` bytes are kept in. A slice
// gives up one byte for its marker if it's the last, and otherwise four for its link.
pub spec fn slices_for(schedule: Schedule, level: Int, length: Int) -> Int {
  require 0 <= level < schedule.sizes.size
  decreases length

  claim result == schedule.chain(level, length - moved_size)
  claim result >= schedule.sizes[level]

  size = schedule.sizes[level]
  if length < size { return size }
  size + slices_for(schedule, min(level + 1, schedule.sizes.size - 1), length - (size - link_size))
}

proof fn slices_grow(schedule: Schedule, level: Int, length: Int, added: Int) {
  require 0 <= level < schedule.sizes.size, added >= 0
  decreases length

  claim slices_for(schedule, level, length) <= slices_for(schedule, level, length + added)

  size = schedule.sizes[level]
  if length >= size {
    slices_grow(
      schedule,
      min(level + 1, schedule.sizes.size - 1),
      length - (size - link_size),
      added,
    )
  }
}

// The pieces that those slices cut the bytes into.
pub spec fn pieces(schedule: Schedule, level: Int, bytes: [u8]) -> List<List<u8>> {
  require 0 <= level < schedule.sizes.size
  decreases bytes.size

  claim result.flat_map(piece => piece) == bytes
  claim every piece in result { piece.size > 0 }

  size = schedule.sizes[level]
  if bytes.size == 0 { return [] }
  if bytes.size < size { return [bytes] }
  held = size - link_size
  [bytes[..held]] + pieces(schedule, min(level + 1, schedule.sizes.size - 1), bytes[held..])
}

// What a stream of `length` bytes takes from its pool.
pub spec fn footprint(schedule: Schedule, length: Int) -> Int {
  cursor_size + slices_for(schedule, 0, length)
}

pub spec fn key_count(keys: [List<u8>?]) -> Int { keys.count(key => key is not none) }

pub spec fn key_bytes(keys: [List<u8>?]) -> Int {
  keys.sum(key => if key is some(bytes) { bytes.size } else { 0 })
}

pub spec fn are_distinct(keys: [List<u8>?]) -> Bool {
  opaque

  every b in 0..keys.size {
    every a in 0..b { keys[a] is none or keys[a] != keys[b] }
  }
}

// Whether both are keys, and the first comes before the second.
pub spec fn is_before(first: List<u8>?, second: List<u8>?) -> Bool {
  first is some(a) and second is some(b) and a.less(b)
}

// Gives a key to a stream that comes after all those that have one.
pub spec fn with_key(keys: [List<u8>?], number: Int, key: [u8]) -> List<List<u8>?> {
  opaque

  decreases number - keys.size

  claim result.size == max(keys.size, number) + 1 and result[result.size - 1] == some(key)
  claim every i in 0..result.size - 1 {
    result[i] == if i < keys.size { keys[i] } else { none }
  }

  claim key_count(result) == key_count(keys) + 1 and key_bytes(result) == key_bytes(keys) + key.size

  if keys.size < number { with_key(keys + [none], number, key) } else { keys + [some(key)] }
}

pub spec fn last_count(lasts: [u64?]) -> Int { lasts.count(last => last is not none) }

pub spec fn last_at(lasts: [u64?], number: Int) -> u64? {
  if 0 <= number < lasts.size { lasts[number] } else { none }
}

// Sets one stream's last number.
pub spec fn with_last(lasts: [u64?], number: Int, n: u64) -> List<u64?> {
  opaque

  require number >= 0
  decreases number + 1 - lasts.size

  claim result.size == max(lasts.size, number + 1)
  claim every i in 0..result.size {
    result[i] == if i == number { some(n) } else { last_at(lasts, i) }
  }

  claim last_count(result) == last_count(lasts) + Int(last_at(lasts, number) is none)

  if number < lasts.size {
    lasts.with_item_at(number, some(n))
  } else {
    with_last(lasts + [none], number, n)
  }
}

pub spec fn Batch.used(self) -> Int {
  @streams.sum(bytes => footprint(@schedule, bytes.size))
    + key_overhead * key_count(@keys)
    + key_bytes(@keys)
    + last_number_size * last_count(@last_numbers)
}

pub spec fn Batch.fits(self) -> Bool { @used() <= @capacity }

pub spec fn Batch.needs_flush(self) -> Bool {
  @capacity - @used() < reserve_for(@schedule, @largest_record)
}

pub spec fn Batch.has(self, number: Int) -> Bool { 0 <= number < @streams.size }

pub spec fn Batch.opened(self) -> Batch {
  claim result.used() == @used() + cursor_size + @schedule.sizes[0]

  Batch { ..self, streams: @streams + [[]] }
}

pub spec fn Batch.key_of(self, number: Int) -> List<u8>? {
  if 0 <= number < @keys.size { @keys[number] } else { none }
}

pub spec fn Batch.has_key(self, key: [u8]) -> Bool { @keys.has(some(key)) }

// Opens a stream for a key, unless the batch has that key.
pub spec fn Batch.asked(self, key: [u8]) -> Batch {
  claim result.used()
    == @used()
      + if @has_key(key) { 0 } else { key.size + key_overhead + cursor_size + @schedule.sizes[0] }

  if @has_key(key) {
    self
  } else {
    Batch { ..@opened(), keys: with_key(@keys, @streams.size, key) }
  }
}

pub spec fn Batch.appended(self, number: Int, bytes: [u8]) -> Batch {
  require @has(number)

  spec length = @streams[number].size
  claim result.used()
    == @used() + footprint(@schedule, length + bytes.size) - footprint(@schedule, length)
  claim result.used() >= @used() by { slices_grow(@schedule, 0, length, bytes.size) }

  Batch { ..self, streams: @streams.with_item_at(number, @streams[number] + bytes) }
}

// Appending some bytes in two parts is the same as appending them at once.
internal proof fn Batch.appends_join(self, number: Int, bytes: [u8], middle: Int, end: Int) {
  require @has(number), 0 <= middle <= end <= bytes.size

  claim @appended(number, bytes[..middle]).appended(number, bytes[middle..end])
    == @appended(number, bytes[..end])
}

pub spec fn Batch.last_of(self, number: Int) -> u64? { last_at(@last_numbers, number) }

internal spec fn Batch.with_last_number(self, number: Int, n: u64) -> Batch {
  require number >= 0

  claim result.used() == @used() + if @last_of(number) is none { last_number_size } else { 0 }

  Batch { ..self, last_numbers: with_last(@last_numbers, number, n) }
}

pub spec fn Batch.allows_gap(self, number: Int, n: u64) -> Bool {
  @has(number) and n >= (@last_of(number) else 0)
}

// Appends `n` less the stream's last number as a varint, and makes `n` the last.
pub spec fn Batch.with_gap(self, number: Int, n: u64) -> Batch {
  require @allows_gap(number, n)

  @appended(number, leb128.encoding(n - (@last_of(number) else 0))).with_last_number(number, n)
}

pub spec fn Batch.released(self) -> Batch {
  Batch {
    ..self,
    first_serial: @first_serial + @streams.size,
    streams: [],
    keys: [],
    last_numbers: [],
  }
}

// An append names its stream by number.
pub spec type Step = open | ask(List<u8>) | append(Int, List<u8>) | gap(Int, u64)

internal spec fn Batch.allows(self, step: Step) -> Bool {
  match step {
    :open | :ask(_) => true
    :append(number, _) => @has(number)
    :gap(number, n) => @allows_gap(number, n)
  }
}

// What the batch would be after a step, whether or not that fits.
internal spec fn Batch.with_step(self, step: Step) -> Batch {
  match step {
    :open => @opened()
    :ask(key) => @asked(key)
    :append(number, bytes) => if @has(number) { @appended(number, bytes) } else { self }
    :gap(number, n) => if @allows_gap(number, n) { @with_gap(number, n) } else { self }
  }
}

internal spec fn Batch.with_steps(self, steps: [Step]) -> Batch {
  decreases steps.size

  claim result == Batch {
    ..self,
    streams: result.streams,
    keys: result.keys,
    last_numbers: result.last_numbers,
  }

  claim result.streams.size >= @streams.size and result.used() >= @used()

  last = steps.last() else return self
  @with_steps(steps[..steps.size - 1]).with_step(last)
}

// If some steps fit, so do the first few of them.
internal proof fn Batch.first_steps(self, steps: [Step], count: Int) {
  require 0 <= count < steps.size
  decreases steps.size

  spec next = @with_steps(steps[..count]).with_step(steps[count])
  claim @with_steps(steps[..count + 1]) == next and next.used() <= @with_steps(steps).used()

  if count + 1 < steps.size { @first_steps(steps[..steps.size - 1], count) }
}

// It makes no difference whether a stream is opened before or after appends to the others.
internal proof fn Batch.open_first(self, opening: Step, steps: [Step]) {
  require opening is :open | :ask(_)
  require every step in steps { step is :append(_, _) and @allows(step) }
  decreases steps.size

  claim @with_steps(steps).streams.size == @streams.size and @with_steps(steps).keys == @keys
  claim @with_step(opening).with_steps(steps) == @with_steps(steps).with_step(opening)

  if steps.size > 0 { @open_first(opening, steps[..steps.size - 1]) }
}

// Nor whether a last number is set before or after them.
internal proof fn Batch.set_last_first(self, number: Int, n: u64, steps: [Step]) {
  require number >= 0
  require every step in steps { step is :append(_, _) }
  decreases steps.size

  claim @with_steps(steps).last_numbers == @last_numbers
  claim @with_last_number(number, n).with_steps(steps)
    == @with_steps(steps).with_last_number(number, n)

  if steps.size > 0 { @set_last_first(number, n, steps[..steps.size - 1]) }
}

internal spec fn Batch.byte_count(self) -> Int { @streams.sum(bytes => bytes.size) }

internal spec fn Batch.length(self, number: Int) -> Int {
  if @has(number) { @streams[number].size } else { 0 }
}

// Whether some steps make a record that's within the limits: they open or append to at most that
// many different streams, and append at most that many bytes in all. Only the keys that are new
// count toward the limits on keys, and each of those opens a stream. A gap's bytes are its
// varint's.
internal spec fn Batch.permits(self, steps: [Step]) -> Bool {
  keys = @with_steps(steps).keys
  new_keys = key_count(keys) - key_count(@keys)
  steps.count(step => step is :open)
        + new_keys
        + range_list(0, @streams.size).count(number => steps.any(step => step.appends_to(number)))
      <= @largest_record.streams
    and @with_steps(steps).byte_count() - @byte_count() <= @largest_record.bytes
    and new_keys <= @largest_record.keys
    and key_bytes(keys) - key_bytes(@keys) <= @largest_record.key_bytes
}

pub spec fn Step.appends_to(self, number: Int) -> Bool {
  match self {
    :open | :ask(_) => false
    :append(to, _) | :gap(to, _) => to == number
  }
}
