// Proves that room.stet sets enough aside: the reserve covers any record within the limits, and
// the room for a Writer's slots covers any append that takes them.
import ./batch { Batch, Step, footprint, key_bytes, key_count, last_count, slices_for }
import ./room {
  RecordSize, bound_for, cursor_size, last_number_size, reserve_for, room_for_keys,
  room_for_last_numbers, slot_charge, slot_size,
}
import ./schedule { Schedule, link_size, moved_size }

pub proof fn permitted_record_fits(batch: Batch, steps: [Step]) {
  require batch.permits(steps)

  spec after = batch.with_steps(steps)
  claim after.used() - batch.used() <= reserve_for(batch.schedule, batch.largest_record)
  claim if not batch.needs_flush() { after.fits() }

  later = batch.with_steps(steps)
  effect_of_steps(batch, steps)
  effect_on_keys(batch, steps)
  bound_on_last_numbers(batch, steps)

  // A stream only grows if a step appends to it.
  prove range_list(0, batch.streams.size)
      .count(number => later.length(number) != batch.length(number))
    <= range_list(0, batch.streams.size).count(number => steps.any(step => step.appends_to(number)))
  reserve_covers_any_record(
    batch.schedule,
    batch.largest_record,
    growths_of(batch, later, later.streams.size),
  )
}

proof fn effect_of_steps(batch: Batch, steps: [Step]) {
  decreases steps.size

  spec later = batch.with_steps(steps)
  claim later.streams.size
    == batch.streams.size
      + steps.count(step => step is :open)
      + key_count(later.keys)
      - key_count(batch.keys)
  claim every number in 0..batch.streams.size {
    later.length(number) == batch.length(number)
      or (later.length(number) > batch.length(number)
        and steps.any(step => step.appends_to(number)))
  }

  if steps.size > 0 { effect_of_steps(batch, steps[..steps.size - 1]) }
}

// New keys are all different, so all but one of them have a byte.
proof fn effect_on_keys(batch: Batch, steps: [Step]) {
  decreases steps.size

  spec later = batch.with_steps(steps)
  spec count = key_count(later.keys) - key_count(batch.keys)
  spec bytes = key_bytes(later.keys) - key_bytes(batch.keys)
  claim 0 <= count <= bytes + Int(later.has_key([]))
  claim bytes >= 0 and (count > 0 or bytes == 0)

  if steps.size > 0 { effect_on_keys(batch, steps[..steps.size - 1]) }
}

// A stream only gets a last number with a byte, and gets at most one.
proof fn effect_on_last_numbers(batch: Batch, steps: [Step], end: Int) {
  require end >= batch.with_steps(steps).streams.size
  decreases steps.size

  spec later = batch.with_steps(steps)
  spec count = last_count(later.last_numbers) - last_count(batch.last_numbers)
  claim count <= later.byte_count() - batch.byte_count()
  claim count == range_list(0, end).count(number => gains_last(batch, later, number))
  claim every number in 0..end {
    later.last_of(number) == batch.last_of(number)
      or (later.last_of(number) is not none and steps.any(step => step.appends_to(number)))
  }

  if steps.size == 0 { return }
  earlier = batch.with_steps(steps[..steps.size - 1])
  effect_on_last_numbers(batch, steps[..steps.size - 1], end)
  if steps[steps.size - 1] is :gap(to, n) and earlier.allows_gap(to, n) {
    count_differs_at(
      range_list(0, end),
      to,
      number => gains_last(batch, earlier, number),
      number => gains_last(batch, batch.with_steps(steps), number),
    )
  } else {
    count_same(
      range_list(0, end),
      number => gains_last(batch, earlier, number),
      number => gains_last(batch, batch.with_steps(steps), number),
    )
  }
}

spec fn gains_last(batch: Batch, later: Batch, number: Int) -> Bool {
  batch.last_of(number) is none and later.last_of(number) is not none
}

proof fn bound_on_last_numbers(batch: Batch, steps: [Step]) {
  require batch.permits(steps)

  spec count = last_count(batch.with_steps(steps).last_numbers) - last_count(batch.last_numbers)
  claim count * last_number_size <= room_for_last_numbers(batch.largest_record)

  later = batch.with_steps(steps)
  effect_of_steps(batch, steps)
  effect_on_last_numbers(batch, steps, later.streams.size)
  range_list_join(0, batch.streams.size, later.streams.size)
  prove range_list(0, batch.streams.size).count(number => gains_last(batch, later, number))
    <= range_list(0, batch.streams.size).count(number => steps.any(step => step.appends_to(number)))
}

// An append and a last number take no more room than the slots that its bytes could be cut into.
pub proof fn bound_on_append(schedule: Schedule, length: Int, added: Int, slots: Int) {
  require slots >= 0, 0 <= added <= slots * slot_size
  decreases slots

  claim footprint(schedule, length + added) - footprint(schedule, length)
    <= slots * (slot_charge(schedule) - last_number_size)

  if slots > 0 {
    first = min(added, slot_size)
    record = RecordSize { streams: 1, bytes: slot_size }
    bound_covers_any_record(schedule, record, [growth_of(schedule, 0, length, first)], 0)
    bound_on_append(schedule, length + first, added - first, slots - 1)
  }
}

// What a record adds to each stream that it touches, among the first `count`.
spec fn growths_of(batch: Batch, later: Batch, count: Int) -> List<Growth> {
  require 0 <= count <= later.streams.size
  require every number in 0..count { later.length(number) >= batch.length(number) }
  decreases count

  spec schedule = batch.schedule
  spec old_count = min(count, batch.streams.size)
  spec before = batch.streams[..old_count]
  spec after = later.streams[..count]
  claim are_valid(schedule, result)
  claim result.size
    == count
      - old_count
      + range_list(0, old_count).count(number => later.length(number) != batch.length(number))
  claim result.sum(growth => growth.count)
    <= after.sum(bytes => bytes.size) - before.sum(bytes => bytes.size)
  claim after.sum(bytes => footprint(schedule, bytes.size))
    <= before.sum(bytes => footprint(schedule, bytes.size)) + cost(schedule, result)

  if count == 0 { return [] }
  last = count - 1
  earlier = growths_of(batch, later, last)
  added = later.length(last) - batch.length(last)
  if not batch.has(last) {
    return earlier + [Growth { level: 0, count: max(added - moved_size, 0) }]
  }

  if added == 0 { return earlier }
  earlier + [growth_of(batch.schedule, 0, batch.length(last), added)]
}

// What `added` more bytes need, after `length` of them in slices from `level` on.
spec fn growth_of(schedule: Schedule, level: Int, length: Int, added: Int) -> Growth {
  require 0 <= level < schedule.sizes.size, added >= 0
  decreases length

  claim result.is_valid(schedule) and result.count <= added
  claim slices_for(schedule, level, length + added)
    <= slices_for(schedule, level, length) + schedule.chain(result.level, result.count)

  size = schedule.sizes[level]
  next = min(level + 1, schedule.sizes.size - 1)
  if length >= size {
    return growth_of(schedule, next, length - (size - link_size), added)
  }

  if length + added < size { return Growth { level: 0, count: 0 } }
  Growth { level: next, count: length + added - (size - 1) }
}

// What a record adds to one stream, beyond the slice that the stream was already in: slices from
// `level` on, to hold `count` bytes. A stream that the record opens starts from level 0.
pub spec data Growth { level: Int, count: Int }

// It takes a byte to get a slice of a later level.
spec fn Growth.is_valid(self, schedule: Schedule) -> Bool {
  0 <= @level < schedule.sizes.size and @count >= 0 and (@count > 0 or @level == 0)
}

spec fn are_valid(schedule: Schedule, growths: [Growth]) -> Bool {
  every growth in growths { growth.is_valid(schedule) }
}

// This charges every stream for a cursor and at least one slice, whether or not it needs them.
spec fn cost(schedule: Schedule, growths: [Growth]) -> Int {
  growths.sum(growth => cursor_size + schedule.chain(growth.level, growth.count))
}

pub proof fn reserve_covers_any_record(schedule: Schedule, record: RecordSize, growths: [Growth]) {
  require growths.size <= record.streams
  require growths.sum(growth => growth.count) <= record.bytes
  require are_valid(schedule, growths)

  claim cost(schedule, growths) + room_for_keys(record) + room_for_last_numbers(record)
    <= reserve_for(schedule, record)

  prove every split in 0..schedule.sizes.size {
    cost(schedule, growths) <= bound_for(schedule, record, split)
  } by {
    bound_covers_any_record(schedule, record, growths, split)
  }
}

proof fn bound_covers_any_record(
  schedule: Schedule,
  record: RecordSize,
  growths: [Growth],
  split: Int,
) {
  require growths.size <= record.streams
  require growths.sum(growth => growth.count) <= record.bytes
  require are_valid(schedule, growths), 0 <= split < schedule.sizes.size

  claim cost(schedule, growths) <= bound_for(schedule, record, split)

  bound_on_record(schedule, growths, split)
}

// How many slices a chain fills at level `split` or above.
spec fn filled(schedule: Schedule, level: Int, count: Int, split: Int) -> Int {
  require 0 <= level < schedule.sizes.size
  decreases count

  held = schedule.sizes[level] - link_size
  if count <= held { return 0 }
  Int(level >= split)
    + filled(schedule, min(level + 1, schedule.sizes.size - 1), count - held, split)
}

spec fn all_filled(schedule: Schedule, growths: [Growth], split: Int) -> Int {
  growths.sum(growth => filled(schedule, growth.level, growth.count, split))
}

proof fn bound_on_chain(schedule: Schedule, level: Int, count: Int, split: Int) {
  require 0 <= level < schedule.sizes.size, count >= 0, 0 <= split < schedule.sizes.size
  decreases count

  spec last = schedule.sizes.size - 1
  spec links = max(split - level, 0) + filled(schedule, level, count, split)
  claim filled(schedule, level, count, split) * (schedule.sizes[split] - link_size) <= count
  claim schedule.chain(level, count) <= schedule.sizes[last] + count + link_size * links

  held = schedule.sizes[level] - link_size
  if count > held {
    bound_on_chain(schedule, min(level + 1, last), count - held, split)
  }
}

proof fn bound_on_record(schedule: Schedule, growths: [Growth], split: Int) {
  require are_valid(schedule, growths), 0 <= split < schedule.sizes.size

  spec bytes = growths.sum(growth => growth.count)
  spec growing = growths.count(growth => growth.count > 0)
  claim growing <= bytes
  claim all_filled(schedule, growths, split) * (schedule.sizes[split] - link_size) <= bytes
  claim cost(schedule, growths)
    <= growths.size * (cursor_size + schedule.sizes[0])
      + growing * (schedule.sizes[schedule.sizes.size - 1] - schedule.sizes[0] + link_size * split)
      + bytes
      + link_size * all_filled(schedule, growths, split)

  if growths.last() is some(growth) {
    bound_on_record(schedule, growths[..growths.size - 1], split)
    bound_on_chain(schedule, growth.level, growth.count, split)
  }
}
