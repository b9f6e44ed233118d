// Proves that the reserve covers any record within the limits.
import ./batch { Batch, Step, footprint, slices_for }
import ./schedule { RecordSize, Schedule, cursor_size, link_size, moved_size }

pub proof fn permitted_record_fits(batch: Batch, steps: [Step]) {
  require batch.permits(steps)

  spec after = batch.with_steps(steps)
  claim after.used() - batch.used() <= batch.plan.reserve_for(batch.largest_record)
  claim if not batch.needs_flush() { after.fits() }

  later = batch.with_steps(steps)
  effect_of_steps(batch, steps)
  reserve_covers_any_record(
    batch.plan,
    batch.largest_record,
    growths_of(batch, later, later.streams.size),
  )
}

proof fn effect_of_steps(batch: Batch, steps: [Step]) {
  decreases steps.size

  spec later = batch.with_steps(steps)
  claim later.streams.size == batch.streams.size + steps.count(step => step is :open)
  claim later.streams.sum(bytes => bytes.size)
    <= batch.streams.sum(bytes => bytes.size) + steps.sum(step => step.size())
  claim every number in 0..batch.streams.size {
    later.length(number) == batch.length(number)
      or (later.length(number) > batch.length(number)
        and steps.any(step => step.appends_to(number)))
  }

  if steps.size > 0 { effect_of_steps(batch, steps[..steps.size - 1]) }
}

// An append takes no more room than the steps that its bytes could be cut into.
pub proof fn bound_on_append(plan: Schedule, length: Int, added: Int, steps: Int, max_size: u8) {
  require steps >= 0, 0 <= added <= steps * max_size
  decreases steps

  claim footprint(plan, length + added) - footprint(plan, length)
    <= steps * plan.step_size(max_size)

  if steps > 0 {
    first = min(added, max_size)
    record = RecordSize { streams: 1, bytes: max_size }
    reserve_covers_any_record(plan, record, [growth_of(plan, 0, length, first)])
    bound_on_append(plan, length + first, added - first, steps - 1, max_size)
  }
}

// What a record adds to each stream that it touches, among the first `count`.
spec fn growths_of(batch: Batch, later: Batch, count: Int) -> List<Growth> {
  require 0 <= count <= later.streams.size
  require every number in 0..count { later.length(number) >= batch.length(number) }
  decreases count

  spec plan = batch.plan
  spec old_count = min(count, batch.streams.size)
  spec before = batch.streams[..old_count]
  spec after = later.streams[..count]
  claim are_valid(plan, result)
  claim result.size
    == count
      - old_count
      + range_list(0, old_count).count(number => later.length(number) != batch.length(number))
  claim result.sum(growth => growth.count)
    <= after.sum(bytes => bytes.size) - before.sum(bytes => bytes.size)
  claim after.sum(bytes => footprint(plan, bytes.size))
    <= before.sum(bytes => footprint(plan, bytes.size)) + cost(plan, result)

  if count == 0 { return [] }
  last = count - 1
  earlier = growths_of(batch, later, last)
  added = later.length(last) - batch.length(last)
  if not batch.has(last) {
    return earlier + [Growth { level: 0, count: max(added - moved_size, 0) }]
  }

  if added == 0 { return earlier }
  earlier + [growth_of(batch.plan, 0, batch.length(last), added)]
}

// What `added` more bytes need, after `length` of them in slices from `level` on.
spec fn growth_of(plan: Schedule, level: Int, length: Int, added: Int) -> Growth {
  require 0 <= level < plan.sizes.size, added >= 0
  decreases length

  claim 0 <= result.level < plan.sizes.size and 0 <= result.count <= added
  claim slices_for(plan, level, length + added)
    <= slices_for(plan, level, length) + plan.chain(result.level, result.count)

  size = plan.sizes[level]
  next = min(level + 1, plan.sizes.size - 1)
  if length >= size {
    return growth_of(plan, next, length - (size - link_size), added)
  }

  Growth { level: next, count: max(length + added - (size - 1), 0) }
}

// What a record adds to one stream, beyond the slice that the stream was already in: slices from
// `level` on, to hold `count` bytes. A stream that the record opens starts from level 0.
pub spec data Growth { level: Int, count: Int }

spec fn are_valid(plan: Schedule, growths: [Growth]) -> Bool {
  every growth in growths { 0 <= growth.level < plan.sizes.size and growth.count >= 0 }
}

// This charges every stream for a cursor and at least one slice, whether or not it needs them.
spec fn cost(plan: Schedule, growths: [Growth]) -> Int {
  growths.sum(growth => cursor_size + plan.chain(growth.level, growth.count))
}

pub proof fn reserve_covers_any_record(plan: Schedule, record: RecordSize, growths: [Growth]) {
  require growths.size <= record.streams
  require growths.sum(growth => growth.count) <= record.bytes
  require are_valid(plan, growths)

  claim cost(plan, growths) <= plan.reserve_for(record)

  bound_on_record(plan, growths)
}

// How many slices of the last level a chain fills.
spec fn repeats(plan: Schedule, level: Int, count: Int) -> Int {
  require 0 <= level < plan.sizes.size
  decreases count

  held = plan.sizes[level] - link_size
  if count <= held { return 0 }
  if level == plan.sizes.size - 1 {
    1 + repeats(plan, level, count - held)
  } else {
    repeats(plan, level + 1, count - held)
  }
}

spec fn all_repeats(plan: Schedule, growths: [Growth]) -> Int {
  growths.sum(growth => repeats(plan, growth.level, growth.count))
}

proof fn bound_on_chain(plan: Schedule, level: Int, count: Int) {
  require 0 <= level < plan.sizes.size, count >= 0
  decreases count

  spec last = plan.sizes.size - 1
  claim repeats(plan, level, count) * (plan.sizes[last] - link_size) <= count
  claim plan.chain(level, count)
    <= plan.sizes[last] + count + link_size * (last - level + repeats(plan, level, count))

  held = plan.sizes[level] - link_size
  if count > held { bound_on_chain(plan, min(level + 1, last), count - held) }
}

proof fn bound_on_record(plan: Schedule, growths: [Growth]) {
  require are_valid(plan, growths)

  spec last = plan.sizes.size - 1
  spec bytes = growths.sum(growth => growth.count)
  claim all_repeats(plan, growths) * (plan.sizes[last] - link_size) <= bytes
  claim cost(plan, growths)
    <= growths.size * (cursor_size + plan.sizes[last] + link_size * last)
      + bytes
      + link_size * all_repeats(plan, growths)

  if growths.last() is some(growth) {
    bound_on_record(plan, growths[..growths.size - 1])
    bound_on_chain(plan, growth.level, growth.count)
  }
}
