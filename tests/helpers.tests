// Helpers that several test files share.
import codec
import slices { Pool, Stream }

pub fn succeeded<E>(call: fn() fails E) -> Bool {
  call() catch _ { return false }
  true
}

pub fn hex_of(pool: Pool, stream: Stream) -> Text { codec.hex(pool.read(stream)) }

// The numbers of the streams that have keys, in their keys' order.
pub fn listed(pool: Pool) -> List<Int> {
  pool.streams_by_key().map(stream => pool.number_of(stream))
}
