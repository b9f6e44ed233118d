# Notes

## Open questions
- **What is a record, and who limits it?** SPEC.md doesn't say. Here it's all that the caller writes
  between two checks of `needs_flush`, such as one address. The caller declares the largest as a
  number of streams and a number of bytes. The pool doesn't count a record as it's written, so a
  larger one is accepted for as long as it fits. If it then fails, its earlier appends stay.
- **Should a pool refuse another pool's stream?** SPEC.md doesn't speak of several pools, and today
  it's up to the caller. Two new pools give out equal streams, so an append to the wrong pool
  succeeds, and its bytes go to some other stream. That could happen to a program that fills one
  pool while it writes out another. Starting each pool's serials at a random number would nearly
  always make it a panic, but `Pool.new` would then use a port, and the package now uses none.
- **Should the capacity limit the process's memory?** SPEC.md gives no limit. Today it limits each
  batch, and the cursors are in a list beside the pool's block. A release keeps both. So after a
  batch of only tiny streams and one of only large ones, a pool of 256 MiB holds about 340 MiB. With
  a million streams the excess is 4 MB. Putting each cursor beside its first slice would end that,
  but would spread out the cursors that every append reads, and would need tuning and proving again.
- **Should the reserve follow the streams' sizes?** Today it's fixed, so that asking costs nothing.
  With sizes that double up to 1 MiB and records of 100 streams, it's 100 MiB, and a pool of 64 MiB is
  refused, though it could never hold 100 streams that long. Counting the streams at each level would
  let it be used, and would add work to each new slice.

## Rules that must always hold
1. A stream reads back exactly the bytes that I appended to it, in order and including zeros,
   however my writes to different streams were interleaved.
2. My streams' slices have the sizes in my schedule, and a stream gets a new slice only when it has
   a byte that doesn't fit.
3. If the pool isn't asking for a flush, I can finish any record within the limits that I declared.
4. A batch never takes more than the pool's capacity, and a call that's refused changes nothing.
5. Once I release a batch, I have all the room back, and none of its bytes or streams can turn up in
   the next one.
6. Going through a Writer changes no result: I get the same bytes, the same failures and the same
   requests for a flush, at the same calls.

## Other rules
- A pool is refused when it's made if its capacity is less than its reserve.
- The reserve is fixed, and is at most three times what the worst record could take in a pool of any
  size. That record gives a slice of the largest size to each stream that it has a byte for, so a
  large last size means an earlier flush.
- A flush is only requested. The pool never releases or refuses anything because of it.
- Appending no bytes succeeds, even in a full pool.
- A Writer's queue isn't counted in the capacity.
- A Writer's queue is shorter when there's little room for slices of the largest size, so a last size
  of a megabyte or so loses much of its gain.
