# Notes

## Open questions
- **What is a record, and who limits it?** SPEC.md doesn't say. Here it's all that the caller writes
  between two checks of `needs_flush`, such as one address. The caller declares the largest as a
  number of streams and a number of bytes. The pool doesn't count a record as it's written, so a
  larger one is accepted for as long as it fits.

## Rules that must always hold
1. A stream reads back exactly the bytes that I appended to it, in order and including zeros,
   however my writes to different streams were interleaved.
2. My streams' slices have the sizes in my schedule, and a stream gets a new slice only when it has
   a byte that doesn't fit.
3. If the pool isn't asking for a flush, I can finish any record within the limits that I declared.
4. The pool never uses more than its capacity, and a call that it refuses changes nothing.
5. Once I release a batch, I have all the room back, and none of its bytes or streams can turn up in
   the next one.
6. Going through a Writer changes no result: I get the same bytes, the same failures and the same
   requests for a flush, at the same calls.

## Other rules
- A pool is refused when it's made if its capacity is less than its reserve.
- The reserve is fixed, and is at most three times what the worst record could take in a pool of any
  size. That record gives a slice of the largest size to each stream that it has a byte for, so a
  large last size means an earlier flush.
- A flush is only requested. The pool never releases or refuses anything because of it.
- Appending no bytes succeeds, even in a full pool.
- The capacity counts slices and cursors. The cursors are in a list beside the pool's block, and its
  spare room isn't counted.
- A Writer's queue isn't counted in the capacity either.
- A Writer's queue is shorter when there's little room for slices of the largest size, so a last size
  of a megabyte or so loses much of its gain.
