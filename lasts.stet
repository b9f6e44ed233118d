// Keeps each stream's last number, which its next gap is measured from.
import ./batch { last_at, with_last }

// Both lists go by stream number, as far as the last stream that's had a gap. So nothing is
// allocated until there's one. They take 9 bytes a stream, where a list of optionals would take 16.
pub type LastNumbers {
  numbers: List<u64> = [],  // It's 0 for a stream that has none.
  is_set: List<Bool> = [],
  pub readonly plain: ProofOnly<List<u64?>> = proof_only([]),  // As a Batch has them.
}
  claim @numbers.size == @is_set.size == @plain.size
  claim every number in 0..@plain.size {
    @numbers[number] == (@plain[number] else 0) and @is_set[number] == (@plain[number] is not none)
  }

pub fn LastNumbers.new() -> LastNumbers {
  claim result.plain == []

  LastNumbers {}
}

pub inline fn LastNumbers.get(self, number: Int) -> u64? {
  claim result == last_at(@plain, number)

  last = try @numbers.get(number)

  // Only a 0 needs its flag, so most gaps wait for memory just once here.
  if last != 0 or @is_set[number] { last } else { none }
}

// Gives a last number to a stream that has none.
pub fn LastNumbers.add(edit self, number: Size, n: u64) {
  claim @plain == with_last(old @plain, number, n)

  @numbers.grow_to(number + 1, 0)
  @is_set.grow_to(number + 1, false)
  @numbers[number] = n
  @is_set[number] = true
  @plain = proof_only(with_last(@plain, number, n))
}

// Changes the last number of a stream that has one.
pub inline fn LastNumbers.replace(edit self, number: Int, n: u64) {
  proved require last_at(@plain, number) is not none

  claim @plain == with_last(old @plain, number, n)

  @numbers[number] = n
  @plain = proof_only(with_last(@plain, number, n))
}

// Keeps the lists' memory.
pub fn LastNumbers.clear(edit self) {
  claim @plain == []

  @numbers.clear()
  @is_set.clear()
  @plain = proof_only([])
}
