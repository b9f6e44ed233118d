// Keeps each stream's last number, which its next gap is measured from.
import ./batch { last_at, with_last }

// Both lists go by stream number, as far as the last stream that's had a gap. So nothing is
// allocated until there's one. They take 9 bytes a stream, where a list of optionals would take 16.
pub type LastNumbers {
  values: List<u64> = [],  // It's 0 for a stream that has none.
  is_set: List<Bool> = [],
  pub readonly plain: ProofOnly<List<u64?>> = proof_only([]),  // As a Batch has them.
}
  claim @values.size == @is_set.size == @plain.size
  claim every stream_number in 0..@plain.size {
    @values[stream_number] == (@plain[stream_number] else 0)
      and @is_set[stream_number] == (@plain[stream_number] is not none)
  }

pub fn LastNumbers.new() -> LastNumbers {
  claim result.plain == []

  LastNumbers {}
}

pub inline fn LastNumbers.get(self, stream_number: Int) -> u64? {
  claim result == last_at(@plain, stream_number)

  last = try @values.get(stream_number)

  // Only a 0 needs its flag, so most gaps wait for memory just once here.
  if last != 0 or @is_set[stream_number] { last } else { none }
}

// Gives a last number to a stream that has none.
pub fn LastNumbers.add(edit self, stream_number: Size, last: u64) {
  claim @plain == with_last(old @plain, stream_number, last)

  @values.grow_to(stream_number + 1, 0)
  @is_set.grow_to(stream_number + 1, false)
  @values[stream_number] = last
  @is_set[stream_number] = true
  @plain = proof_only(with_last(@plain, stream_number, last))
}

// Changes the last number of a stream that has one.
pub inline fn LastNumbers.replace(edit self, stream_number: Int, last: u64) {
  proved require last_at(@plain, stream_number) is not none

  claim @plain == with_last(old @plain, stream_number, last)

  @values[stream_number] = last
  @plain = proof_only(with_last(@plain, stream_number, last))
}

// Keeps the lists' memory.
pub fn LastNumbers.clear(edit self) {
  claim @plain == []

  @values.clear()
  @is_set.clear()
  @plain = proof_only([])
}
