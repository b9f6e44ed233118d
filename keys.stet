// Finds a batch's streams by their keys.
//
// A key is kept in the pool's memory, among the later slices, after four bytes that give its size.
// Its start is where its own bytes begin, so no start is 0.
//
// The table has open addressing: a key is in the first slot that was free, from the one that its
// hash picks. A lookup is mostly waiting for memory, so a slot has both the key's start and its
// stream's number, and the caller can be fetching its own data while the key is compared.
import ./batch { are_distinct, is_before, key_count, with_key }
import ./hashing { Hasher }
import ./schedule { max_capacity }
import ./words { is_changed_within, le32_at }

pub const header_size = 4

const min_slots = 16

// A stream's number needs 29 bits. The other three are a tag from its key's hash, which rules out
// most other keys without reading them.
const max_streams = 1 << 29
const tag_count = 8

type Number = Int where 0 <= it < max_streams

data Slot { start: u32 = 0, number_and_tag: u32 = 0 }

fn Slot.is_free(self) -> Bool { @start == 0 }

fn Slot.number(self) -> Number { @number_and_tag / tag_count }

fn Slot.tag(self) -> Int { @number_and_tag % tag_count }

fn tag_of(hash: u64) -> Int { Int(hash % tag_count) }

fn home_of(hash: u64, slot_count: Size) -> Int {
  claim 0 <= result and (result < slot_count or slot_count == 0)

  Int(hash.mul_high(u64(slot_count)))
}

// Nothing is allocated until there's a key.
pub type Keys {
  hasher: Hasher,
  pub readonly starts: List<u32> = [],  // Of each stream's key, or 0, as far as the last key.
  pub readonly count: Size = 0,
  slots: List<Slot> = [],
  pub readonly plain: ProofOnly<List<List<u8>?>> = proof_only([]),  // As a Batch has them.
}
  claim @count == key_count(@plain) and are_distinct(@plain)
  claim are_starts_of(@starts, @plain)
  claim is_table(@slots, @hasher, @starts, @plain, @starts.size)
  claim @count == @slots.count(slot => not slot.is_free())
  claim @slots.size == 0 or @slots.size >= max(@count + 1, min_slots)

pub fn Keys.new(seed: u64) -> Keys {
  claim result.plain == [] and result.starts == [] and result.count == 0

  Keys { hasher: Hasher.new(seed) }
}

// Writes a key's size at `at` and then its bytes, and returns its start.
pub fn store(edit memory: [u8], at: Int, key: [u8]) -> u32 {
  spec end = at + header_size + key.size
  proved require 0 <= at and end <= memory.size and end < max_capacity

  claim result == at + header_size and is_stored(memory, result, key)
  claim is_changed_within(old memory, memory, at, end)

  start = at + header_size
  memory.store_le32(at, u32(key.size))
  memory[start..start + key.size].copy_from(key)
  u32(start)
}

inline fn key_at(memory: [u8], start: Int) -> [u8] {
  proved require header_size <= start <= memory.size
  proved require start + le32_at(memory, start - header_size) <= memory.size

  claim result == memory[start..start + le32_at(memory, start - header_size)]

  memory[start..start + memory.load_le32(start - header_size)]
}

// Returns the number of the stream that has this key.
pub inline fn Keys.find(self, memory: [u8], key: [u8]) -> Int? {
  proved require are_stored(memory, @starts, @plain)

  claim (result is not none) == @plain.has(some(key))
  claim if result is some(number) { 0 <= number < @plain.size and @plain[number] == some(key) }
  claim terminates

  hash = @hasher.hash(key)
  proof unfold is_table(@slots, @hasher, @starts, @plain, @starts.size)
  spec home = home_of(hash, @slots.size)
  var at = home_of(hash, @slots.size)
  for distance in 0..@slots.size {
    invariant distance == @slots.size
      or (0 <= at < @slots.size and distance_to(at, home, @slots.size) == distance)
    invariant every other in 0..@slots.size {
      if distance_to(other, home, @slots.size) < distance and not @slots[other].is_free() {
        @plain[@slots[other].number()] != some(key)
      }
    }

    slot = @slots[at]
    if slot.is_free() { break }
    if slot.tag() == tag_of(hash) and key_at(memory, slot.start) == key { return slot.number() }
    at = if at + 1 < @slots.size { at + 1 } else { 0 }
  }

  none
}

pub inline fn Keys.key_of(self, memory: [u8], number: Int) -> [u8]? {
  from memory
  proved require are_stored(memory, @starts, @plain)

  claim result == if 0 <= number < @plain.size { @plain[number] } else { none }

  start = try @starts.get(number)
  if start == 0 { none } else { key_at(memory, start) }
}

// Returns the numbers of the streams that have keys, in their keys' order.
pub fn Keys.in_order(self, memory: [u8]) -> List<u32> {
  proved require are_stored(memory, @starts, @plain)

  claim every number in result { number < @plain.size and @plain[number] is not none }
  claim every number in 0..@plain.size { @plain[number] is none or result.has(u32(number)) }
  claim every i in 1..result.size { is_before(@plain[result[i - 1]], @plain[result[i]]) }

  var numbers = List<u32>()
  numbers.reserve(@count)
  for number, start in @starts {
    invariant every listed in numbers { listed < number and @plain[listed] is not none }
    invariant numbers.all_distinct(listed => listed)

    if start != 0 { numbers.push(u32(number)) }
  }

  // Unlike a sort that compares, this doesn't read a common beginning again for each pair.
  numbers.sort_by(number => key_at(memory, @starts[number]))
  numbers
}

// Gives the newest stream a key that's new, and has been stored at `start`.
pub fn Keys.add(edit self, memory: [u8], number: Number, start: u32, key: [u8]) {
  proved require are_stored(memory, @starts, @plain)
  proved require number >= @starts.size and start != 0 and not @plain.has(some(key))

  claim @plain == with_key(old @plain, number, key) and @count == old @count + 1
  claim @starts.size == number + 1 and @starts[number] == start
  claim (old @starts).is_prefix_of(@starts)

  if 4 * @count >= 3 * @slots.size { @grow(memory) }
  spec before = @slots
  @starts.grow_to(number, 0)
  @starts.push(start)
  @count += 1
  @plain = proof_only(with_key(@plain, number, key))
  place(edit @slots, @hasher.hash(key), number, start)
  proof still_a_table(before, @slots, @hasher, @starts, @plain, number)
}

// The keys go back in the order that they came, so the early ones, which tend to be the common
// ones, keep the best slots.
fn Keys.grow(edit self, memory: [u8]) {
  proved require are_stored(memory, @starts, @plain)

  claim @slots.size == max(2 * old @slots.size, min_slots)
  claim identical(self, Keys { ..old self, slots: @slots })

  size = max(2 * @slots.size, min_slots)
  @slots.clear()
  @slots.grow_to(size, Slot {})
  for number, start in @starts {
    // The table has the keys that have gone back so far.
    invariant is_table(@slots, @hasher, @starts, @plain, number)
    invariant @slots.count(slot => not slot.is_free()) == key_count(@plain[..number])

    if start != 0 {
      place(edit @slots, @hasher.hash(key_at(memory, start)), number, start)
    }
  }
}

fn place(edit slots: [Slot], hash: u64, number: Number, start: u32) {
  proved require start != 0 and slots.count(slot => not slot.is_free()) < slots.size

  claim is_placement(old slots, slots, hash, number, start)
  claim slots.count(slot => not slot.is_free()) == (old slots).count(slot => not slot.is_free()) + 1

  home = home_of(hash, slots.size)
  at = if slots[home..].find_where(slot => slot.is_free()) is some(distance) {
    home + distance
  } else {
    slots.find_where(slot => slot.is_free()) else never
  }

  slots[at] = Slot { start, number_and_tag: u32(number * tag_count + tag_of(hash)) }
}

// Keeps the lists' memory, but the table starts small again, so a small batch stays cheap.
pub fn Keys.clear(edit self) {
  claim @plain == [] and @starts == [] and @count == 0

  @starts.clear()
  @slots.clear()
  @count = 0
  @plain = proof_only([])
}

pub spec fn is_stored(memory: [u8], start: Int, key: [u8]) -> Bool {
  header_size <= start <= memory.size - key.size
    and le32_at(memory, start - header_size) == key.size
    and memory[start..start + key.size] == key
}

pub spec fn are_stored(memory: [u8], starts: [Int], keys: [List<u8>?]) -> Bool {
  starts.size == keys.size and every number in 0..keys.size {
    if keys[number] is some(key) { is_stored(memory, starts[number], key) }
  }
}

spec fn are_starts_of(starts: [u32], keys: [List<u8>?]) -> Bool {
  starts.size == keys.size <= max_streams
    and every number in 0..keys.size { (starts[number] == 0) == (keys[number] is none) }
}

// The slots have just the keys of the streams below `end`, where a search will come to them.
spec fn is_table(
  slots: [Slot],
  hasher: Hasher,
  starts: [u32],
  keys: [List<u8>?],
  end: Int,
) -> Bool {
  opaque

  0 <= end <= starts.size == keys.size
    and (every at in 0..slots.size {
      number = slots[at].number()
      slots[at].is_free()
        or (number < end
          and slots[at].start == starts[number]
          and keys[number] is some(key)
          and is_reached(slots, at, hasher.hash_of(key)))
    })
    and every number in 0..end { keys[number] is none or has_number(slots, number) }
}

spec fn has_number(slots: [Slot], number: Int) -> Bool {
  any at in 0..slots.size { not slots[at].is_free() and slots[at].number() == number }
}

// A search for this hash meets no free slot before the one at `at`, which has its tag.
spec fn is_reached(slots: [Slot], at: Int, hash: u64) -> Bool {
  require 0 <= at < slots.size

  if slots.size > 1 << 48 { return false }
  home = home_of(hash, slots.size)
  slots[at].tag() == tag_of(hash) and every other in 0..slots.size {
    if distance_to(other, home, slots.size) < distance_to(at, home, slots.size) {
      not slots[other].is_free()
    }
  }
}

// How many slots a search from `home` passes before it comes to `at`.
spec fn distance_to(at: Int, home: Int, slot_count: Int) -> Int {
  if at >= home { at - home } else { at + slot_count - home }
}

// One free slot has been given to this stream, where a search for its hash will come to it.
spec fn is_placement(before: [Slot], after: [Slot], hash: u64, number: Int, start: u32) -> Bool {
  any at in 0..before.size { is_placement_at(before, after, at, hash, number, start) }
}

spec fn is_placement_at(
  before: [Slot],
  after: [Slot],
  at: Int,
  hash: u64,
  number: Int,
  start: u32,
) -> Bool {
  0 <= at < before.size == after.size
    and before[at].is_free()
    and (every other in 0..before.size { other == at or after[other] == before[other] })
    and after[at].start == start
    and after[at].number() == number
    and is_reached(after, at, hash)
}

proof fn still_a_table(
  before: [Slot],
  after: [Slot],
  hasher: Hasher,
  starts: [u32],
  keys: [List<u8>?],
  number: Int,
) {
  require are_starts_of(starts, keys), 0 <= number < keys.size
  require is_table(before, hasher, starts, keys, number)
  require if keys[number] is some(key) {
    is_placement(before, after, hasher.hash_of(key), number, starts[number])
  } else {
    after == before
  }

  claim is_table(after, hasher, starts, keys, number + 1)

  unfold is_table(before, hasher, starts, keys, number)
  unfold is_table(after, hasher, starts, keys, number + 1)
}
