// Proves the rules that are about more than one call, on functions that make the real calls.
// They're in five groups: streams, keys, gaps, a release and a Writer.
//
// `write_record`, `writer_agrees` and `lent_pool_agrees` state their results by the plain version
// (batch.stet). The others are about harm that must never happen, and compare only what a caller
// can see. Those that take a Call still use the plain version to say which calls are allowed, and a
// proof may go through it.

must only panic explicitly

import leb128
import ./batch { Batch, Step }
import ./room_proofs
import ./slices { Found, Full, Pool, Stream, Writer }

// A call names its stream by number, so that it can name one that an earlier call opens.
pub type Call =
  | open
  | ask(List<u8>)
  | byte(Size, u8)
  | bytes(Size, List<u8>)
  | varint(Size, u64)
  | gap(Size, u64)

spec fn Call.step(self) -> Step {
  match self {
    :open => :open
    :ask(key) => :ask(key)
    :byte(number, byte) => :append(number, [byte])
    :bytes(number, bytes) => :append(number, bytes)
    :varint(number, n) => :append(number, leb128.encoding(n))
    :gap(number, n) => :gap(number, n)
  }
}

spec fn steps_of(calls: [Call]) -> List<Step> { calls.map(call => call.step()) }

// Each append is to a stream that's open by then, and no gap's number is less than the last.
spec fn are_allowed(start: Batch, steps: [Step]) -> Bool {
  every i in 0..steps.size { start.with_steps(steps[..i]).allows(steps[i]) }
}

fn call_pool(edit pool: Pool, call: Call) fails Full {
  proved require pool.batch().allows(call.step())

  spec wanted = (old pool).batch().with_step(call.step())
  claim fails == not wanted.fits()
  claim pool.batch() == if succeeds { wanted } else { (old pool).batch() }
  claim pool.origin == (old pool).origin

  match call {
    :open => _ = pool.open()
    :ask(key) => _ = pool.find_or_open(key)
    :byte(number, byte) => pool.append_byte(pool.stream(number), byte)
    :bytes(number, bytes) => pool.append(pool.stream(number), bytes)
    :varint(number, n) => pool.append_varint(pool.stream(number), n)
    :gap(number, n) => pool.append_gap(pool.stream(number), n)
  }
}

inline fn succeeded(call: fn() fails Full) -> Bool {
  call() catch _ { return false }
  true
}

// ## Streams

// However calls to different streams are interleaved, the pool ends up as the plain lists do. And
// if it wasn't asking for a flush, no call fails in a record that's within the limits.
pub fn write_record(edit pool: Pool, calls: [Call]) fails Full {
  spec start = (old pool).batch()
  spec steps = steps_of(calls)
  proved require are_allowed(start, steps)

  claim if succeeds { pool.batch() == start.with_steps(steps) }
  claim if not (old pool).needs_flush() and start.permits(steps) { succeeds }

  spec first = pool.batch()
  proof if first.permits(steps_of(calls)) {
    room_proofs.permitted_record_fits(first, steps_of(calls))
  }

  for i, call in calls {
    invariant pool.batch() == first.with_steps(steps_of(calls)[..i])

    proof first.first_steps(steps_of(calls), i)
    call_pool(edit pool, call)
  }
}

// An append loses none of a stream's bytes, and changes no other stream's, even if it fails.
pub fn append_harms_nothing(
  edit pool: Pool,
  stream: Stream,
  other: Stream,
  bytes: [u8],
) -> ProofOnly<Bool> {
  require pool.has(stream), pool.has(other), other != stream

  claim result

  (before, other_before) = (pool.read(stream), pool.read(other))
  has_fit = succeeded(() => pool.append(stream, bytes))
  (after, other_after) = (pool.read(stream), pool.read(other))
  proof_only(
    after == (if has_fit { before + bytes } else { before }) and other_after == other_before
  )
}

// ## Keys

// Whatever else a batch is given, a key still finds its stream, and no other key does.
pub fn key_keeps_its_stream(edit pool: Pool, key: [u8], other: [u8], calls: [Call]) -> Bool
    fails Full {
  proved require are_allowed(pool.batch().asked(key), steps_of(calls))

  claim if succeeds { result }

  stream = pool.find_or_open(key).stream
  spec first = pool.batch()
  for i, call in calls {
    invariant pool.batch() == first.with_steps(steps_of(calls)[..i])
    invariant pool.is_stream_for(stream, key)

    call_pool(edit pool, call)
  }

  again = pool.find_or_open(key) catch _ { return false }
  again == Found { stream, is_new: false }
    and pool.key_of(stream) == key
    and (pool.find(other) == stream) == (other == key)
}

// Asking for a key changes no stream's bytes or key, even if it fails, and a new stream is empty.
pub fn asking_harms_nothing(edit pool: Pool, key: [u8], other: Stream) -> ProofOnly<Bool> {
  require pool.has(other)

  claim result

  (bytes, other_key) = (pool.read(other), pool.key_of(other).map(borrowed => copy borrowed))
  found = some(pool.find_or_open(key)) catch _ { none }
  is_fresh = if found is some(answer) and answer.is_new {
    answer.stream != other and pool.read(answer.stream).is_empty()
  } else {
    true
  }

  (bytes_after, key_after) = (pool.read(other), pool.key_of(other))
  proof_only(is_fresh and bytes_after == bytes and key_after == other_key)
}

// ## Gaps

// If a stream is given only gaps, adding them up in turn gives back its numbers, however many there
// are and whatever other streams are given between them.
pub fn gaps_add_up(edit pool: Pool, calls: [Call]) -> ProofOnly<Bool> fails Full {
  spec start = (old pool).batch().opened()
  proved require are_allowed(start, steps_of(calls))
  proved require has_only_gaps(steps_of(calls), pool.stream_count())

  claim if succeeds { result }

  number = pool.stream_count()
  _ = pool.open()
  proof gaps_read_back(pool.batch(), steps_of(calls), number, [])
  write_record(edit pool, calls)
  bytes = pool.read(pool.stream(number))
  proof_only(added_up(bytes, 0) == numbers_given(steps_of(calls), number))
}

// Whatever a stream already holds, a gap that's read from where it ended takes the old last number
// to the new one. A gap that fails changes neither, and no gap changes another stream.
pub fn gap_harms_nothing(
  edit pool: Pool,
  stream: Stream,
  other: Stream,
  n: u64,
) -> ProofOnly<Bool> {
  require pool.has(stream), pool.has(other), other != stream
  require n >= (pool.last_number(stream) else 0)

  claim result

  (before, last) = (pool.read(stream), pool.last_number(stream))
  (other_before, other_last) = (pool.read(other), pool.last_number(other))
  has_fit = succeeded(() => pool.append_gap(stream, n))
  (after, other_after) = (pool.read(stream), pool.read(other))
  (new_last, new_other_last) = (pool.last_number(stream), pool.last_number(other))
  proof if has_fit { leb128.reads_back(after[before.size..], n - (last else 0)) }
  proof_only(
    other_after == other_before
      and new_other_last == other_last
      and if has_fit {
        before.is_prefix_of(after)
          and added_up(after[before.size..], last else 0) == [Int(n)]
          and new_last == n
      } else {
        after == before and new_last == last
      }
  )
}

// Only a gap changes a last number.
pub fn other_calls_keep_last_number(edit pool: Pool, stream: Stream, call: Call) -> Bool {
  require pool.has(stream), call is not :gap(_, _)
  proved require pool.batch().allows(call.step())

  claim result

  last = pool.last_number(stream)
  _ = succeeded(() => call_pool(edit pool, call))
  pool.last_number(stream) == last
}

// No stream starts with a last number, so none is left from an earlier batch.
pub fn new_stream_has_no_last_number(edit pool: Pool, key: [u8]) -> Bool fails Full {
  claim if succeeds { result }

  (stream, found) = (pool.open(), pool.find_or_open(key))
  pool.last_number(stream) is none and (not found.is_new or pool.last_number(found.stream) is none)
}

spec fn has_only_gaps(steps: [Step], number: Int) -> Bool {
  every step in steps { step is :gap(_, _) or not step.appends_to(number) }
}

spec fn numbers_given(steps: [Step], number: Int) -> List<Int> {
  decreases steps.size

  last = steps.last() else return []
  earlier = numbers_given(steps[..steps.size - 1], number)
  if last is :gap(to, n) and to == number { earlier + [Int(n)] } else { earlier }
}

// Reads varints as std's `leb128.read` does, and gives the total after each.
spec fn added_up(bytes: [u8], total: Int) -> List<Int> {
  decreases bytes.size

  size = leb128.end(bytes, 0)
  if size == 0 { return [] }
  next = total + leb128.first(bytes)
  [next] + added_up(bytes[size..], next)
}

proof fn gaps_read_back(start: Batch, steps: [Step], number: Int, rest: [u8]) {
  require start.has(number), start.length(number) == 0, start.last_of(number) is none
  require are_allowed(start, steps), has_only_gaps(steps, number)
  decreases steps.size

  spec after = start.with_steps(steps)
  claim added_up(after.streams[number] + rest, 0)
    == numbers_given(steps, number) + added_up(rest, after.last_of(number) else 0)

  step = steps.last() else return
  earlier = steps[..steps.size - 1]
  prove every i in 0..earlier.size { earlier[..i] == steps[..i] }
  before = start.with_steps(earlier)
  prove before.allows(step)
  if step is :gap(to, n) and to == number {
    last = before.last_of(number) else 0
    more = leb128.encoding(n - last) + rest
    gaps_read_back(start, earlier, number, more)
    leb128.reads_back(more, u64(n - last))
    prove more[leb128.end(more, 0)..] == rest
    prove added_up(more, last) == [Int(n)] + added_up(rest, n)
    prove start.with_steps(steps).streams[number] + rest == before.streams[number] + more
  } else {
    gaps_read_back(start, earlier, number, rest)
  }
}

// ## A release

// A stream that's opened after a release has no old bytes, and isn't taken for an old stream.
pub fn release_leaves_nothing(edit pool: Pool, released: Stream) -> Bool fails Full {
  require pool.has(released)

  claim if succeeds { result }

  pool.release()
  stream = pool.open()
  pool.read(stream).is_empty() and stream != released and not pool.has(released)
}

// No key is found or listed after a release.
pub fn release_forgets_keys(edit pool: Pool, key: [u8]) -> Bool {
  claim result

  pool.release()
  pool.find(key) is none and pool.streams_by_key().is_empty()
}

// ## A Writer

// A writer and a pool that start alike answer any call alike, and stay alike. Each has streams of
// its own, so those are compared by number.
pub fn writer_agrees(edit writer: Writer, edit pool: Pool, call: Call) -> Bool {
  proved require writer.batch() == pool.batch() and pool.batch().allows(call.step())

  claim result and writer.batch() == pool.batch()

  is_same = match call {
    :open => {
      opened = some(writer.open()) catch _ { none }
      expected = some(pool.open()) catch _ { none }
      opened.map(stream => writer.number_of(stream))
        == expected.map(stream => pool.number_of(stream))
    }
    :ask(key) => {
      finds_same = writer.find(key).map(stream => writer.number_of(stream))
        == pool.find(key).map(stream => pool.number_of(stream))
      found = some(writer.find_or_open(key)) catch _ { none }
      expected = some(pool.find_or_open(key)) catch _ { none }
      finds_same
        and found.map(answer => (writer.number_of(answer.stream), answer.is_new))
          == expected.map(answer => (pool.number_of(answer.stream), answer.is_new))
    }
    :byte(number, byte) => {
      (stream, twin) = (writer.target.stream(number), pool.stream(number))
      succeeded(() => writer.append_byte(stream, byte))
        == succeeded(() => pool.append_byte(twin, byte))
    }
    :bytes(number, bytes) => {
      (stream, twin) = (writer.target.stream(number), pool.stream(number))
      succeeded(() => writer.append(stream, bytes)) == succeeded(() => pool.append(twin, bytes))
    }
    :varint(number, n) => {
      (stream, twin) = (writer.target.stream(number), pool.stream(number))
      succeeded(() => writer.append_varint(stream, n))
        == succeeded(() => pool.append_varint(twin, n))
    }
    :gap(number, n) => {
      (stream, twin) = (writer.target.stream(number), pool.stream(number))
      succeeded(() => writer.append_gap(stream, n)) == succeeded(() => pool.append_gap(twin, n))
    }
  }

  is_same and writer.needs_flush() == pool.needs_flush()
}

// They also agree on a last number, and on reading and releasing the pool that the writer lends.
pub fn lent_pool_agrees(edit writer: Writer, edit pool: Pool, number: Size) -> Bool {
  require number < pool.stream_count()
  proved require writer.batch() == pool.batch()

  claim result and writer.batch() == pool.batch()

  (stream, twin) = (writer.target.stream(number), pool.stream(number))
  is_same = writer.last_number(stream) == pool.last_number(twin)
    and writer.pool().last_number(stream) == pool.last_number(twin)
    and writer.pool().read(stream) == pool.read(twin)
    and writer.pool().key_of(stream) == pool.key_of(twin)
    and writer.pool().used == pool.used
  writer.pool().release()
  pool.release()
  is_same
}

// A stream stays valid, with its bytes, as its pool goes into a Writer, is lent and comes back.
pub fn writer_keeps_stream(take pool: Pool, stream: Stream, bytes: [u8]) -> ProofOnly<Bool> {
  require pool.has(stream)

  claim result

  before = pool.read(stream)
  var writer = Writer.new(pool)
  has_fit = succeeded(() => writer.append(stream, bytes))
  lent = writer.pool().read(stream)
  after = writer.into_pool().read(stream)
  proof_only(lent == after and after == (if has_fit { before + bytes } else { before }))
}
