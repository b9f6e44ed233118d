// Proves the rules that are about more than one call, on functions that make the real calls.

must only panic explicitly

import leb128
import ./batch { Batch, Step }
import ./reserve
import ./slices { Full, Pool, Stream, Writer }

// A call names its stream by number, so that it can name one that an earlier call opens.
pub type Call = open | byte(Size, u8) | bytes(Size, List<u8>) | varint(Size, u64)

spec fn Call.step(self) -> Step {
  match self {
    :open => :open
    :byte(number, byte) => :append(number, [byte])
    :bytes(number, bytes) => :append(number, bytes)
    :varint(number, n) => :append(number, leb128.encoding(n))
  }
}

spec fn steps_of(calls: [Call]) -> List<Step> { calls.map(call => call.step()) }

// Each append is to a stream that's open by then.
spec fn are_allowed(start: Batch, steps: [Step]) -> Bool {
  every i in 0..steps.size { start.with_steps(steps[..i]).allows(steps[i]) }
}

// However calls to different streams are interleaved, the pool ends up as the plain lists do. And
// if it wasn't asking for a flush, no call fails in a record that's within the limits.
pub fn write_record(edit pool: Pool, calls: [Call]) fails Full {
  spec start = (old pool).batch()
  spec steps = steps_of(calls)
  proved require are_allowed(start, steps)

  claim if succeeds { pool.batch() == start.with_steps(steps) }
  claim if not (old pool).needs_flush() and start.permits(steps) { succeeds }

  spec first = pool.batch()
  proof if first.permits(steps_of(calls)) { reserve.permitted_record_fits(first, steps_of(calls)) }
  for i, call in calls {
    invariant pool.batch() == first.with_steps(steps_of(calls)[..i])

    proof first.first_steps(steps_of(calls), i)
    call_pool(edit pool, call)
  }
}

fn call_pool(edit pool: Pool, call: Call) fails Full {
  proved require pool.batch().allows(call.step())

  spec wanted = (old pool).batch().with_step(call.step())
  claim fails == not wanted.fits()
  claim pool.batch() == if succeeds { wanted } else { (old pool).batch() }

  match call {
    :open => _ = pool.open()
    :byte(number, byte) => pool.append_byte(pool.stream(number), byte)
    :bytes(number, bytes) => pool.append(pool.stream(number), bytes)
    :varint(number, n) => pool.append_varint(pool.stream(number), n)
  }
}

// A writer and a pool that start alike answer any call alike, and stay alike. Each has streams of
// its own, so those are compared by number.
pub fn writer_agrees(edit writer: Writer, edit pool: Pool, call: Call) -> Bool {
  proved require writer.batch() == pool.batch() and pool.batch().allows(call.step())

  claim result and writer.batch() == pool.batch()

  is_same = match call {
    :open => {
      opened = some(writer.open()) catch _ { none }
      expected = some(pool.open()) catch _ { none }
      opened.map(stream => writer.target.number_of(stream))
        == expected.map(stream => pool.number_of(stream))
    }
    :byte(number, byte) => {
      (stream, twin) = (writer.target.stream(number), pool.stream(number))
      succeeded(() => writer.append_byte(stream, byte))
        == succeeded(() => pool.append_byte(twin, byte))
    }
    :bytes(number, bytes) => {
      (stream, twin) = (writer.target.stream(number), pool.stream(number))
      succeeded(() => writer.append(stream, bytes)) == succeeded(() => pool.append(twin, bytes))
    }
    :varint(number, n) => {
      (stream, twin) = (writer.target.stream(number), pool.stream(number))
      succeeded(() => writer.append_varint(stream, n))
        == succeeded(() => pool.append_varint(twin, n))
    }
  }

  is_same and writer.needs_flush() == pool.needs_flush()
}

inline fn succeeded(call: fn() fails Full) -> Bool {
  call() catch _ { return false }
  true
}

// So do reading and releasing the pool that the writer lends.
pub fn lent_pool_agrees(edit writer: Writer, edit pool: Pool, number: Size) -> Bool {
  require number < pool.stream_count()
  proved require writer.batch() == pool.batch()

  claim result and writer.batch() == pool.batch()

  (stream, twin) = (writer.target.stream(number), pool.stream(number))
  is_same = writer.pool().read(stream) == pool.read(twin) and writer.pool().used == pool.used
  writer.pool().release()
  pool.release()
  is_same
}

// The rest are about the harm that must never happen. They use only what a caller can see, so they
// don't depend on the plain version being right.

// An append loses none of a stream's bytes, and changes no other stream's, even if it fails.
pub fn append_harms_nothing(
  edit pool: Pool,
  stream: Stream,
  other: Stream,
  bytes: [u8],
) -> ProofOnly<Bool> {
  require pool.has(stream), pool.has(other), other != stream

  claim result

  (before, other_before) = (pool.read(stream), pool.read(other))
  has_fit = succeeded(() => pool.append(stream, bytes))
  (after, other_after) = (pool.read(stream), pool.read(other))
  proof_only(
    after == (if has_fit { before + bytes } else { before }) and other_after == other_before
  )
}

// A stream that's opened after a release has no old bytes, and isn't taken for an old stream.
pub fn release_leaves_nothing(edit pool: Pool, released: Stream) -> Bool fails Full {
  require pool.has(released)

  claim if succeeds { result }

  pool.release()
  stream = pool.open()
  pool.read(stream).is_empty() and stream != released and not pool.has(released)
}

// A stream stays valid, with its bytes, as its pool goes into a Writer, is lent and comes back.
pub fn writer_keeps_stream(take pool: Pool, stream: Stream, bytes: [u8]) -> ProofOnly<Bool> {
  require pool.has(stream)

  claim result

  before = pool.read(stream)
  var writer = Writer.new(pool)
  has_fit = succeeded(() => writer.append(stream, bytes))
  lent = writer.pool().read(stream)
  after = writer.into_pool().read(stream)
  proof_only(lent == after and after == (if has_fit { before + bytes } else { before }))
}
