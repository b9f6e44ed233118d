// Lets a test run twice, with and without a Writer.
import slices { Found, Pool, RecordSize, Stream, Writer }

// Makes its calls through a Writer, or else straight to that Writer's pool.
pub type Caller { pub writer: Writer, is_direct: Bool }

pub fn each_caller(
  capacity: Int = 1 << 20,
  sizes: [Int] = slices.default_schedule,
  record: RecordSize = RecordSize { streams: 0, bytes: 0 },
) -> Caller {
  Caller { writer: Writer.new(Pool.new(capacity, record, sizes)), is_direct: each(true, false) }
}

pub fn Caller.pool(edit self) -> edit Pool { @writer.pool() }

pub fn Caller.open(edit self) -> Stream {
  if @is_direct { @pool().open() } else { @writer.open() }
}

pub fn Caller.append(edit self, stream: Stream, bytes: [u8]) {
  if @is_direct { @pool().append(stream, bytes) } else { @writer.append(stream, bytes) }
}

pub fn Caller.find(edit self, key: [u8]) -> Stream? {
  if @is_direct { @pool().find(key) } else { @writer.find(key) }
}

pub fn Caller.find_or_open(edit self, key: [u8]) -> Found {
  if @is_direct { @pool().find_or_open(key) } else { @writer.find_or_open(key) }
}

pub fn Caller.number_of(edit self, stream: Stream) -> Int {
  if @is_direct { @pool().number_of(stream) } else { @writer.number_of(stream) }
}

pub fn Caller.append_byte(edit self, stream: Stream, byte: u8) {
  if @is_direct { @pool().append_byte(stream, byte) } else { @writer.append_byte(stream, byte) }
}

pub fn Caller.append_varint(edit self, stream: Stream, n: u64) {
  if @is_direct { @pool().append_varint(stream, n) } else { @writer.append_varint(stream, n) }
}

pub fn Caller.append_gap(edit self, stream: Stream, n: u64) {
  if @is_direct { @pool().append_gap(stream, n) } else { @writer.append_gap(stream, n) }
}

pub fn Caller.last_number(edit self, stream: Stream) -> u64? {
  if @is_direct { @pool().last_number(stream) } else { @writer.last_number(stream) }
}
