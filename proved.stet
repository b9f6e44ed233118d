// This file is only here for its proof that the reserve covers any record within the limits.
import ./schedule { Level, RecordSize, Schedule, cursor_size, link_size }

// What a record adds to one stream, beyond the slice that the stream was already in: slices from
// `level` on, to hold `count` bytes. A stream that the record opens starts from level 0.
pub data Growth { level: Level, count: Size }

// This charges every stream for a cursor and at least one slice, whether or not it needs them.
spec fn cost(plan: Schedule, growths: [Growth]) -> Int {
  growths.sum(growth => cursor_size + plan.chain(growth.level, growth.count))
}

pub proof fn reserve_covers_any_record(plan: Schedule, record: RecordSize, growths: [Growth]) {
  require growths.size <= record.streams
  require growths.sum(growth => growth.count) <= record.bytes
  require every growth in growths { growth.level < plan.sizes.size }

  claim cost(plan, growths) <= plan.reserve_for(record)

  bound_on_record(plan, growths)
}

// How many slices of the last level a chain fills.
spec fn repeats(plan: Schedule, level: Int, count: Int) -> Int {
  require 0 <= level < plan.sizes.size
  decreases count

  held = plan.sizes[level] - link_size
  if count <= held { return 0 }
  if level == plan.sizes.size - 1 {
    1 + repeats(plan, level, count - held)
  } else {
    repeats(plan, level + 1, count - held)
  }
}

spec fn all_repeats(plan: Schedule, growths: [Growth]) -> Int {
  growths.sum(growth => repeats(plan, growth.level, growth.count))
}

proof fn bound_on_chain(plan: Schedule, level: Int, count: Int) {
  require 0 <= level < plan.sizes.size, count >= 0
  decreases count

  spec last = plan.sizes.size - 1
  claim repeats(plan, level, count) * (plan.sizes[last] - link_size) <= count
  claim plan.chain(level, count)
    <= plan.sizes[last] + count + link_size * (last - level + repeats(plan, level, count))

  held = plan.sizes[level] - link_size
  if count > held { bound_on_chain(plan, min(level + 1, last), count - held) }
}

proof fn bound_on_record(plan: Schedule, growths: [Growth]) {
  require every growth in growths { growth.level < plan.sizes.size }

  spec last = plan.sizes.size - 1
  spec bytes = growths.sum(growth => growth.count)
  claim all_repeats(plan, growths) * (plan.sizes[last] - link_size) <= bytes
  claim cost(plan, growths)
    <= growths.size * (cursor_size + plan.sizes[last] + link_size * last)
      + bytes
      + link_size * all_repeats(plan, growths)

  if growths.last() is some(growth) {
    bound_on_record(plan, growths[..growths.size - 1])
    bound_on_chain(plan, growth.level, growth.count)
  }
}
