# Notes

## Open questions
- **Should a pool refuse another pool's stream?** SPEC.md doesn't speak of several pools, and today
  it's up to the caller. Two new pools give out equal streams, so an append to the wrong pool
  succeeds, and its bytes go to some other stream. That could happen to a program that fills one
  pool while it writes out another. Starting each pool's serials at a random number would nearly
  always make it a panic, but `Pool.new` would then use a port, and the package now uses none.

## Rules that must always hold
1. A stream reads back exactly the bytes that I appended to it, in order and including zeros,
   however my writes to different streams were interleaved.
2. My streams' slices have the sizes in my schedule, and a stream gets a new slice only when it has
   a byte that doesn't fit.
3. If the pool isn't asking for a flush, I can finish any record within the limits that I declared.
4. A batch never takes more than the pool's capacity, and a call that's refused changes nothing.
5. Once I release a batch, I have all the room back, and none of its bytes or streams can turn up in
   the next one.
6. Going through a Writer changes no result: I get the same bytes, the same failures and the same
   requests for a flush, at the same calls.

## Other rules
- A record is all that the caller writes between two checks of `needs_flush`, and the largest is
  declared as streams and bytes. A larger one is accepted while it fits, and if it then fails, its
  earlier appends stay.
- The capacity limits a batch, and not the process's memory. README.md says what to allow.
- A pool is refused when it's made if its capacity is less than its reserve.
- The reserve is fixed, and doesn't follow the streams' sizes.
- The reserve is at most three times what the worst record could take in a pool of any size. That
  record gives a slice of the largest size to each stream that it has a byte for, so a large last
  size means an earlier flush.
- A flush is only requested. The pool never releases or refuses anything because of it.
- Appending no bytes succeeds, even in a full pool.
- A Writer's queue isn't counted in the capacity.
- A Writer's queue is shorter when there's little room for slices of the largest size, so a last size
  of a megabyte or so loses much of its gain.
