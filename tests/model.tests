// Compares the pool with a plain version, which keeps a list for each stream. It uses only what the
// package's users can.
import leb128
import slices { Pool, RecordSize, Stream }
import ./helpers { succeeded }

data Entry { bytes: List<u8>, number: Int }

// The keys are kept in order.
type Model {
  capacity: Int,
  sizes: List<Int>,
  streams: List<List<u8>> = [],
  keys: List<Entry> = [],
  last_numbers: Map<Int, u64> = Map(),
}

// How many of a stream's bytes each of its slices holds. A slice gives up one byte for its marker
// if it's the last, and otherwise four for its link.
fn Model.spread(self, length: Int) -> List<Int> {
  var held = List<Int>(), left = length
  while left > @slice_size(held.size) - 1 {
    count = @slice_size(held.size) - 4
    held.push(count)
    left -= count
  }

  held + [left]
}

fn Model.slice_size(self, position: Int) -> Int { @sizes[min(position, @sizes.size - 1)] }

// What a stream takes from the pool: a cursor and its slices.
fn Model.cost(self, length: Int) -> Int {
  var total = 4
  for position in 0..@spread(length).size { total += @slice_size(position) }
  total
}

fn Model.used(self) -> Int {
  @streams.sum(bytes => @cost(bytes.size))
    + @keys.sum(key => key.bytes.size + 16)
    + 8 * @last_numbers.size
}

fn Model.open(edit self) -> Bool {
  if @used() + @cost(0) > @capacity { return false }
  @streams.push([])
  true
}

fn Model.find(self, bytes: [u8]) -> Int? { @keys.first_where(key => key.bytes == bytes)?.number }

// Returns the key's number and whether it's new, or none if it doesn't fit.
fn Model.ask(edit self, bytes: [u8]) -> (Int, Bool)? {
  if @find(bytes) is some(number) { return (number, false) }
  if @used() + bytes.size + 16 + @cost(0) > @capacity { return none }
  number = @streams.size
  @streams.push([])
  @keys.insert(@keys.count(key => comes_before(key.bytes, bytes)), Entry { bytes, number })
  (number, true)
}

fn comes_before(a: [u8], b: [u8]) -> Bool {
  for i in 0..min(a.size, b.size) {
    if a[i] != b[i] { return a[i] < b[i] }
  }

  a.size < b.size
}

fn Model.append(edit self, number: Int, bytes: [u8]) -> Bool {
  length = @streams[number].size
  if @used() - @cost(length) + @cost(length + bytes.size) > @capacity { return false }
  @streams[number].extend(bytes)
  true
}

fn Model.append_gap(edit self, number: Int, n: u64) -> Bool {
  var after = copy self
  leb128.put(edit after.streams[number], n - (@last_numbers.get(number) else 0))
  after.last_numbers[number] = n
  if after.used() > @capacity { return false }
  self = after
  true
}

// A step's first number picks one of the streams that are open. `ask_alike` asks for a key
// that's much like that stream's. `gap` gives a number that's so much more than the stream's last,
// or else the largest.
type Step =
  | open
  | release
  | byte(u8, u8)
  | bytes(u8, List<u8>)
  | zeros(u8, u8)
  | varint(u8, u64)
  | gap(u8, u64)
  | ask(List<u8>)
  | ask_alike(u8, Change)

type Change = same | longer(u8) | shorter | last_byte(u8)

fn changed(take key: List<u8>, change: Change) -> List<u8> {
  if change is :shorter | :last_byte(_) { _ = key.pop() }
  if change is :longer(byte) | :last_byte(byte) { key.push(byte) }
  key
}

// Slices are small, so that most steps are near the end of one.
type Growth = u8 where it <= 12
type Growths = List<Growth> where 1 <= it.size <= 5

fn sizes_from(growths: Growths) -> List<Int> {
  List.filled_by(growths.size, level => 5 + growths[..=level].sum(growth => Int(growth)))
}

fn compare_ask(edit pool: Pool, edit model: Model, edit streams: List<Stream>, key: [u8]) {
  expect pool.find(key).map(stream => pool.number_of(stream)) == model.find(key)

  found = some(pool.find_or_open(key)) catch _ { none }
  expect found.map(answer => (pool.number_of(answer.stream), answer.is_new)) == model.ask(key)
  if found is some(answer) and answer.is_new { streams.push(answer.stream) }
}

fn compare(capacity: Int, sizes: [Int], steps: [Step]) {
  var pool = Pool.new(capacity, RecordSize { streams: 0, bytes: 0 }, sizes)
  var model = Model { capacity, sizes }, streams = List<Stream>()
  for step in steps {
    match step {
      :open => expect succeeded(() => streams.push(pool.open())) == model.open()
      :release => {
        pool.release()
        expect streams.all(stream => not pool.has(stream))
        streams = [pool.open()]
        expect model.keys.all(key => pool.find(key.bytes) is none)
        model = Model { capacity, sizes, streams: [[]] }
      }
      :byte(pick, byte) => {
        number = Int(pick) % streams.size
        expect succeeded(() => pool.append_byte(streams[number], byte))
          == model.append(number, [byte])
      }
      :bytes(pick, bytes) => {
        number = Int(pick) % streams.size
        expect succeeded(() => pool.append(streams[number], bytes)) == model.append(number, bytes)
      }
      :zeros(pick, count) => {
        number = Int(pick) % streams.size
        zeros = List.filled(count, u8(0))
        expect succeeded(() => pool.append(streams[number], zeros)) == model.append(number, zeros)
      }
      :varint(pick, n) => {
        number = Int(pick) % streams.size
        var bytes = List<u8>()
        leb128.put(edit bytes, n)
        expect succeeded(() => pool.append_varint(streams[number], n))
          == model.append(number, bytes)
      }
      :gap(pick, rise) => {
        number = Int(pick) % streams.size
        n = (model.last_numbers.get(number) else 0).saturating_add(rise)
        expect succeeded(() => pool.append_gap(streams[number], n)) == model.append_gap(number, n)
      }
      :ask(key) => compare_ask(edit pool, edit model, edit streams, key)
      :ask_alike(pick, change) => {
        key = changed(pool.key_of(streams[Int(pick) % streams.size]) else [], change)
        compare_ask(edit pool, edit model, edit streams, key)
      }
    }

    expect pool.used == model.used() and pool.stream_count() == model.streams.size
    expect pool.streams_by_key() == model.keys.map(key => streams[key.number])
    expect model.keys.all(key => pool.find(key.bytes) == streams[key.number])
    for number, bytes in model.streams {
      expect pool.key_of(streams[number])
        == model.keys.first_where(key => key.number == number).map(key => key.bytes[..])
      expect pool.stream(number) == streams[number] and pool.number_of(streams[number]) == number
      expect pool.last_number(streams[number]) == model.last_numbers.get(number)
      pool.prefetch(streams[number])
      expect pool.read(streams[number]) == bytes
      expect pool.chunks(streams[number]).map(chunk => chunk.size)
        == model.spread(bytes.size).filter(count => count > 0)
    }
  }
}

test "a roomy pool agrees with plain lists" (growths: Growths, steps: List<Step>) {
  compare(20_000, sizes_from(growths), [Step.open, :open] + steps)
}

test "a pool that runs out agrees with plain lists" (
  spare: u8,
  growths: Growths,
  steps: List<Step>,
) {
  compare(50 + Int(spare), sizes_from(growths), [Step.open, :open] + steps)
}
