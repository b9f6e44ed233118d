// The arithmetic of a pool's room: what each thing is charged, the reserve for a record, and what a
// Writer sets aside for its queue. room_proofs.stet proves that those last two are enough.
import leb128
import ./schedule { Level, Schedule, link_size }

// Besides its slices, a stream takes one offset for its cursor.
pub const cursor_size = 4

// Besides its bytes, a key is charged this much for its size and its share of the table.
pub const key_overhead = 16

// A stream's first gap is charged this much for its last number.
pub const last_number_size = 8

// The most bytes that a slot in a Writer's queue stands for. It's the size of the longest varint.
pub const slot_size = leb128.max_size

// Returns what a new key and its empty stream take.
pub fn room_for_new_key(schedule: Schedule, key: [u8]) -> Int {
  key_overhead + key.size + cursor_size + schedule.sizes[0]
}

// How many different streams a record opens or appends to, and how many bytes it appends in all.
// Then how many keys it asks for, and their bytes in all. A stream that a key opens is one of the
// record's streams, but the key's bytes aren't appended.
pub data RecordSize { streams: Size, bytes: Size, keys: Size = 0, key_bytes: Size = 0 }

// Returns enough room for a record's new keys. Each of those opens a stream, and all but one have a
// byte, so there may be fewer than it declares.
pub fn room_for_keys(record: RecordSize) -> Int {
  count = min(min(record.keys, record.streams), record.key_bytes + 1)
  if count == 0 { 0 } else { count * key_overhead + record.key_bytes }
}

// Returns enough room for a record's last numbers. A record doesn't declare which of its bytes are
// gaps, so any stream that it has a byte for may get its first.
pub fn room_for_last_numbers(record: RecordSize) -> Int {
  min(record.streams, record.bytes) * last_number_size
}

// Returns enough room for a record, whatever state its streams are in.
pub fn reserve_for(schedule: Schedule, record: RecordSize) -> i128 {
  spec for_streams = result - room_for_keys(record) - room_for_last_numbers(record)
  claim any split in 0..schedule.sizes.size { for_streams == bound_for(schedule, record, split) }
  claim 0 <= for_streams <= bound_for(schedule, record, 0)

  var least = bound_for(schedule, record, 0)
  for split in 1..schedule.sizes.size { least = min(least, bound_for(schedule, record, split)) }
  least + room_for_keys(record) + room_for_last_numbers(record)
}

// Returns a bound on the room that a record's streams take. There's one for each level.
//
// A stream that the record adds no bytes to takes at most a cursor and a first slice. Any other's
// newest slice may be of the largest size, and hold just one of the record's bytes. The record
// fills every other slice that it adds, so those cost only their bytes and their links. A stream
// has at most one of those at each level below `split`, and the bytes limit how many more.
pub fn bound_for(schedule: Schedule, record: RecordSize, split: Level) -> i128 {
  require split < schedule.sizes.size

  if record.streams == 0 { return 0 }
  growing = i128(min(record.streams, record.bytes))
  links = growing * split + record.bytes / (schedule.sizes[split] - link_size)
  i128(record.streams) * (cursor_size + schedule.sizes[0])
    + growing * (schedule.sizes[schedule.sizes.size - 1] - schedule.sizes[0])
    + record.bytes
    + link_size * links
}

// Returns how many of a Writer's slots are sure to fit in `room`.
pub fn slots_within(schedule: Schedule, room: Size) -> Size {
  claim result * slot_charge(schedule) <= room

  room / room_for_slot(schedule)
}

// Returns the fewest slots that have room for a new key between them.
pub fn slots_for_new_key(schedule: Schedule, key: [u8]) -> Int {
  spec charge = slot_charge(schedule)
  claim result > 0 and (result - 1) * charge < room_for_new_key(schedule, key) <= result * charge

  room_for_new_key(schedule, key).ceil_div(room_for_slot(schedule))
}

// Returns enough room for one slot, which opens a stream or appends at most `slot_size` bytes to
// one, and may be its first gap. A Writer asks this often, so it doesn't look for the least bound.
fn room_for_slot(schedule: Schedule) -> Int {
  Int(bound_for(schedule, RecordSize { streams: 1, bytes: slot_size }, 0)) + last_number_size
}

// What the claims take a slot's room to be. It's apart from `room_for_slot`, so that a slip in one
// doesn't change the other.
pub spec fn slot_charge(schedule: Schedule) -> Int {
  opaque

  claim result >= cursor_size + schedule.sizes[0]

  bound_for(schedule, RecordSize { streams: 1, bytes: slot_size }, 0) + last_number_size
}
