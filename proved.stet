// Proves the rules that are about more than one call, on functions that make the real calls.
import leb128
import ./batch { Batch, Step }
import ./reserve
import ./slices { Full, Pool }

// A call names its stream by number, so that it can name one that an earlier call opens.
pub type Call = open | byte(Size, u8) | bytes(Size, List<u8>) | varint(Size, u64)

spec fn Call.step(self) -> Step {
  match self {
    :open => :open
    :byte(number, byte) => :append(number, [byte])
    :bytes(number, bytes) => :append(number, bytes)
    :varint(number, n) => :append(number, leb128.encoding(n))
  }
}

spec fn steps_of(calls: [Call]) -> List<Step> { calls.map(call => call.step()) }

// Each append is to a stream that's open by then.
spec fn are_allowed(start: Batch, steps: [Step]) -> Bool {
  every i in 0..steps.size { start.with_steps(steps[..i]).allows(steps[i]) }
}

// However calls to different streams are interleaved, the pool ends up as the plain lists do. And
// if it wasn't asking for a flush, no call fails in a record that's within the limits.
pub fn write_record(edit pool: Pool, calls: [Call]) fails Full {
  spec start = (old pool).batch()
  spec steps = steps_of(calls)
  proved require are_allowed(start, steps)

  claim if succeeds { pool.batch() == start.with_steps(steps) }
  claim if not (old pool).needs_flush() and start.permits(start.with_steps(steps)) { succeeds }

  spec first = pool.batch()
  proof if first.permits(first.with_steps(steps_of(calls))) {
    reserve.permitted_record_fits(first, first.with_steps(steps_of(calls)))
  }

  for i, call in calls {
    invariant pool.batch() == first.with_steps(steps_of(calls)[..i])

    proof first.first_steps(steps_of(calls), i)
    call_pool(edit pool, call)
  }
}

fn call_pool(edit pool: Pool, call: Call) fails Full {
  proved require pool.batch().allows(call.step())

  spec wanted = (old pool).batch().with_step(call.step())
  claim fails == not wanted.fits()
  claim pool.batch() == if succeeds { wanted } else { (old pool).batch() }

  match call {
    :open => _ = pool.open()
    :byte(number, byte) => pool.append_byte(pool.stream(number), byte)
    :bytes(number, bytes) => pool.append(pool.stream(number), bytes)
    :varint(number, n) => pool.append_varint(pool.stream(number), n)
  }
}
