// Compares the pool with a plain version, which keeps a list for each stream. It uses only what the
// package's users can.
import leb128
import slices { Pool, RecordSize, Stream }

type Model { capacity: Int, sizes: List<Int>, streams: List<List<u8>> = [] }

// How many of a stream's bytes each of its slices holds. A slice gives up one byte for its marker
// if it's the last, and otherwise four for its link.
fn Model.spread(self, length: Int) -> List<Int> {
  var held = List<Int>(), left = length
  while left > @slice_size(held.size) - 1 {
    count = @slice_size(held.size) - 4
    held.push(count)
    left -= count
  }

  held + [left]
}

fn Model.slice_size(self, position: Int) -> Int { @sizes[min(position, @sizes.size - 1)] }

// What a stream takes from the pool: a cursor and its slices.
fn Model.cost(self, length: Int) -> Int {
  var total = 4
  for position in 0..@spread(length).size { total += @slice_size(position) }
  total
}

fn Model.used(self) -> Int { @streams.sum(bytes => @cost(bytes.size)) }

fn Model.open(edit self) -> Bool {
  if @used() + @cost(0) > @capacity { return false }
  @streams.push([])
  true
}

fn Model.append(edit self, number: Int, bytes: [u8]) -> Bool {
  length = @streams[number].size
  if @used() - @cost(length) + @cost(length + bytes.size) > @capacity { return false }
  @streams[number].extend(bytes)
  true
}

// A step's first number picks one of the streams that are open.
type Step = open | release | byte(u8, u8) | bytes(u8, List<u8>) | zeros(u8, u8) | varint(u8, u64)

// Slices are small, so that most steps are near the end of one.
type Growth = u8 where it <= 12
type Growths = List<Growth> where 1 <= it.size <= 5

fn sizes_from(growths: Growths) -> List<Int> {
  List.filled_by(growths.size, level => 5 + growths[..=level].sum(growth => Int(growth)))
}

fn succeeded<E>(call: fn() fails E) -> Bool {
  call() catch _ { return false }
  true
}

fn compare(capacity: Int, sizes: [Int], steps: [Step]) {
  var pool = Pool.new(capacity, RecordSize { streams: 0, bytes: 0 }, sizes)
  var model = Model { capacity, sizes }, streams = List<Stream>()
  for step in steps {
    match step {
      :open => expect succeeded(() => streams.push(pool.open())) == model.open()
      :release => {
        pool.release()
        expect streams.all(stream => not pool.has(stream))
        streams = [pool.open()]
        model.streams = [[]]
      }
      :byte(pick, byte) => {
        number = Int(pick) % streams.size
        expect succeeded(() => pool.append_byte(streams[number], byte))
          == model.append(number, [byte])
      }
      :bytes(pick, bytes) => {
        number = Int(pick) % streams.size
        expect succeeded(() => pool.append(streams[number], bytes)) == model.append(number, bytes)
      }
      :zeros(pick, count) => {
        number = Int(pick) % streams.size
        zeros = List.filled(count, u8(0))
        expect succeeded(() => pool.append(streams[number], zeros)) == model.append(number, zeros)
      }
      :varint(pick, n) => {
        number = Int(pick) % streams.size
        var bytes = List<u8>()
        leb128.put(edit bytes, n)
        expect succeeded(() => pool.append_varint(streams[number], n))
          == model.append(number, bytes)
      }
    }

    expect pool.used == model.used() and pool.stream_count() == model.streams.size
    for number, bytes in model.streams {
      expect pool.stream(number) == streams[number] and pool.number_of(streams[number]) == number
      pool.prefetch(streams[number])
      expect pool.read(streams[number]) == bytes
      expect pool.chunks(streams[number]).map(chunk => chunk.size)
        == model.spread(bytes.size).filter(count => count > 0)
    }
  }
}

test "a roomy pool agrees with plain lists" (growths: Growths, steps: List<Step>) {
  compare(20_000, sizes_from(growths), [Step.open, :open] + steps)
}

test "a pool that runs out agrees with plain lists" (
  spare: u8,
  growths: Growths,
  steps: List<Step>,
) {
  compare(50 + Int(spare), sizes_from(growths), [Step.open, :open] + steps)
}
