// Each call that takes a stream has to panic, at that call, if it's released or another pool's.
import runtime
import sim
import slices { Full, Pool, RecordSize, Stream }
import tasks
import ./callers { Caller, each_caller }

// A new call that takes a stream belongs here, and then each test below tries it.
type Use =
  | append
  | append_nothing
  | append_byte
  | append_varint
  | append_long_varint
  | append_gap
  | last_number
  | number_of
  | prefetch
  | chunks
  | read
  | key_of

fn Use.make(self, edit caller: Caller, stream: Stream) {
  match self {
    :append => caller.append(stream, "Ashby")
    :append_nothing => caller.append(stream, "")
    :append_byte => caller.append_byte(stream, 0)
    :append_varint => caller.append_varint(stream, 300)
    :append_long_varint => caller.append_varint(stream, 1 << 40)
    :append_gap => caller.append_gap(stream, 300)
    :last_number => _ = caller.last_number(stream)
    :number_of => _ = caller.number_of(stream)

    // A Writer doesn't have these.
    :prefetch => caller.pool().prefetch(stream)
    :chunks => _ = caller.pool().chunks(stream)
    :read => _ = caller.pool().read(stream)
    :key_of => _ = caller.pool().key_of(stream)
  }
}

// Tries each use of the stream that `prepare` returns, directly and through a Writer. Nothing
// empties the Writer's queue afterward, so it can't leave the check for later.
fn expect_each_use_refused(prepare: fn(edit Caller) -> Stream fails Full) {
  sim.allow_panics(1)
  use = each(Use.all)
  expect tasks.isolated(() => {
    var caller = each_caller()
    stream = prepare(edit caller)
    use.make(edit caller, stream)
  }) fails tasks.StopReport { .. }

  expect runtime.last_stop()?.kind == "Requires"
}

test "a released stream can't reach the one that takes its place" {
  has_key = each(false, true)
  expect_each_use_refused((edit caller) => {
    released = if has_key { caller.find_or_open("Mill").stream } else { caller.open() }
    caller.pool().release()
    _ = if has_key { caller.find_or_open("Mill").stream } else { caller.open() }
    released
  })
}

// A Writer's first append goes straight to its pool and starts a queue, and the second waits there.
test "another pool's stream is refused, whatever is in a writer's queue" {
  append_count = each(0..=2)
  var other = Pool.new(1 << 20, RecordSize { streams: 0, bytes: 0 })
  foreign = other.open()
  expect_each_use_refused((edit caller) => {
    own = caller.pool().open()
    for _ in 0..append_count { caller.append(own, "Mill") }
    foreign
  })
}
