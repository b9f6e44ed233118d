# Notes

## Rules that must always hold
1. A stream reads back exactly the bytes that I appended to it, in order and including zeros,
   however my writes to different streams were interleaved.
2. My streams' slices have the sizes in my schedule, and a stream gets a new slice only when it has
   a byte that doesn't fit.
3. If the pool isn't asking for a flush, I can finish any record within the limits that I declared.
4. A batch never takes more than the pool's capacity, and a call that's refused changes nothing.
5. Once I release a batch, I have all the room back, and none of its bytes or streams can turn up in
   the next one.
6. Going through a Writer changes no result: I get the same bytes, the same failures and the same
   requests for a flush, at the same calls, whatever the size of my varints.
7. If I use a stream with the wrong pool, I'm stopped at that call, before any stream is read or
   changed. The chance that I'm not is at most one in a billion, however many streams the pool
   holds.
8. When I use my streams with their own pool, no byte, chunk, count, failure or request for a flush
   depends on chance.

## Other rules
- A record is all that the caller writes between two checks of `needs_flush`, and the largest is
  declared as streams and bytes. A larger one is accepted while it fits, and if it then fails, its
  earlier appends stay.
- The capacity limits a batch, and not the process's memory. README.md says what to allow.
- A pool is refused when it's made if its capacity is less than its reserve.
- The reserve is fixed, and doesn't follow the streams' sizes.
- The reserve is at most three times what the worst record could take in a pool of any size. That
  record gives a slice of the largest size to each stream that it has a byte for, so a large last
  size means an earlier flush.
- A flush is only requested. The pool never releases or refuses anything because of it.
- Appending no bytes succeeds, even in a full pool.
- A Writer queues a varint of any size.
- A Writer's queue isn't counted in the capacity.
- A Writer's queue is shorter when there's little room for slices of the largest size, so a last size
  of a megabyte or so loses much of its gain.
