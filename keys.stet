// Finds a batch's streams by their keys.
//
// A key is kept in the pool's memory, among the later slices, after four bytes that give its size.
// Its start is where its own bytes begin, so no start is 0.
//
// The table has open addressing: a key is in the first slot that was free, from the one that its
// hash picks. A lookup is mostly waiting for memory, so a slot has both the key's start and its
// stream's number, and the caller can be fetching its own data while the key is compared.
import ./hashing { Hasher }

pub const header_size = 4

const min_slots = 16

// A stream's number needs 29 bits. The other three are a tag from its key's hash, which rules out
// most other keys without reading them.
const tag_count = 8

type Number = Int where 0 <= it < 1 << 29

data Slot { start: u32 = 0, number_and_tag: u32 = 0 }

fn Slot.is_free(self) -> Bool { @start == 0 }

fn Slot.number(self) -> Number { @number_and_tag / tag_count }

fn Slot.tag(self) -> Int { @number_and_tag % tag_count }

fn tag_of(hash: u64) -> Int { Int(hash % tag_count) }

fn home_of(hash: u64, slot_count: Size) -> Int { Int(hash.mul_high(u64(slot_count))) }

// Nothing is allocated until there's a key.
pub type Keys {
  hasher: Hasher,
  starts: List<u32> = [],  // For each stream up to the last with a key, its key's start or 0.
  count: Size = 0,
  slots: List<Slot> = [],
}

pub fn Keys.new(seed: u64) -> Keys { Keys { hasher: Hasher.new(seed) } }

// Writes a key's size at `at` and then its bytes, and returns its start.
pub fn store(edit memory: [u8], at: Int, key: [u8]) -> u32 {
  start = at + header_size
  memory.store_le32(at, u32(key.size))
  memory[start..start + key.size].copy_from(key)
  u32(start)
}

inline fn key_at(memory: [u8], start: Int) -> [u8] {
  memory[start..start + memory.load_le32(start - header_size)]
}

// Returns the number of the stream that has this key.
pub inline fn Keys.find(self, memory: [u8], key: [u8]) -> Int? {
  hash = @hasher.hash(key)
  var at = home_of(hash, @slots.size)
  for _ in 0..@slots.size {
    slot = @slots[at]
    if slot.is_free() { break }
    if slot.tag() == tag_of(hash) and key_at(memory, slot.start) == key { return slot.number() }
    at = if at + 1 < @slots.size { at + 1 } else { 0 }
  }

  none
}

pub inline fn Keys.key_of(self, memory: [u8], number: Int) -> [u8]? {
  from memory

  start = try @starts.get(number)
  if start == 0 { none } else { key_at(memory, start) }
}

// Returns the numbers of the streams that have keys, in their keys' order.
pub fn Keys.in_order(self, memory: [u8]) -> List<u32> {
  var numbers = List<u32>()
  numbers.reserve(@count)
  for number, start in @starts {
    if start != 0 { numbers.push(u32(number)) }
  }

  // Unlike a sort that compares, this doesn't read a common beginning again for each pair.
  numbers.sort_by(number => key_at(memory, @starts[number]))
  numbers
}

// Gives the newest stream a key that's new, and has been stored at `start`.
pub fn Keys.add(edit self, memory: [u8], number: Number, start: u32) {
  if 4 * @count >= 3 * @slots.size { @grow(memory) }
  @starts.grow_to(number, 0)
  @starts.push(start)
  @count += 1
  place(edit @slots, @hasher.hash(key_at(memory, start)), number, start)
}

// The keys go back in the order that they came, so the early ones, which tend to be the common
// ones, keep the best slots.
fn Keys.grow(edit self, memory: [u8]) {
  size = max(2 * @slots.size, min_slots)
  @slots.clear()
  @slots.grow_to(size, Slot {})
  for number, start in @starts {
    if start != 0 {
      place(edit @slots, @hasher.hash(key_at(memory, start)), number, start)
    }
  }
}

fn place(edit slots: [Slot], hash: u64, number: Number, start: u32) {
  home = home_of(hash, slots.size)
  at = if slots[home..].find_where(slot => slot.is_free()) is some(steps) {
    home + steps
  } else {
    slots.find_where(slot => slot.is_free()) else panic("the table has a free slot")
  }

  slots[at] = Slot { start, number_and_tag: u32(number * tag_count + tag_of(hash)) }
}

// Keeps the lists' memory, but the table starts small again, so a small batch stays cheap.
pub fn Keys.clear(edit self) {
  @starts.clear()
  @slots.clear()
  @count = 0
}
