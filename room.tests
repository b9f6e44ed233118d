test "the steps that fit in some room make a record that fits in it" (room: u32, max_size: u8) {
  schedule = Schedule.new(each(List.filled(1, 5), [5, 6, 11], [8, 1024], [5, 1 << 32]))
  steps = steps_within(schedule, room, max_size)
  expect reserve_for(schedule, RecordSize { streams: steps, bytes: steps * max_size }) <= room
}

test "a step is charged a cursor, the largest slice, its bytes, their links and a last number" {
  schedule = Schedule.new([8, 20])
  expect [0, 44, 45, 90].map(room => steps_within(schedule, room, 5)) == [0, 0, 1, 2]
}
