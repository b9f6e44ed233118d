test "the slots that fit in some room each have enough for a record of their own" (room: u32) {
  schedule = Schedule.new(each(List.filled(1, 5), [8], [5, 6, 11], [8, 1024], [5, 1 << 32]))
  needed = reserve_for(schedule, RecordSize { streams: 1, bytes: slot_size })
  expect slots_within(schedule, room) * needed <= room
}

test "a slot is charged a cursor, the largest slice, its bytes, their links and a last number" {
  schedule = Schedule.new([8, 20])
  expect [0, 49, 50, 100].map(room => slots_within(schedule, room)) == [0, 0, 1, 2]
}
