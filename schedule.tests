test "the last size repeats" {
  schedule = Schedule.new([5, 14, 14, 20])
  expect [0, 1, 2, 3].map(level => schedule.next(level)) == [1, 2, 3, 3]
  expect Schedule.new([9]).next(0) == 0
}

test "a schedule needs from 1 to 255 sizes" {
  expect Schedule.new([]) fails :empty
  expect Schedule.new(List.filled(255, 8)).sizes.size == 255
  expect Schedule.new(List.filled(256, 8)) fails :too_many_levels
}

test "a slice has to hold a link and a byte, and be within a link's reach" {
  expect Schedule.new([5, 1 << 32]).sizes == [5, 1 << 32]
  size = each(Int.min_value(), 0, 4, (1 << 32) + 1)
  expect Schedule.new([size]) fails :bad_size(_)
}

test "slices can't shrink" { expect Schedule.new([8, 32, 16]) fails :shrinks_to(16) }

test "a chain is just long enough for its bytes" {
  schedule = Schedule.new([5, 6, 10])
  expect [1, 2, 3, 8, 9].map(count => schedule.chain_size(1, count)) == [6, 6, 16, 16, 26]
}
