# Notes

## Open question
- Is it all right that the reserve is larger, even in a program that appends no gaps? A record's
  limits don't say whether its bytes are gaps, so rule 3 needs 8 more bytes for each stream that it
  has a byte for. A flush is requested that much sooner, and a pool whose capacity was within that
  much of its reserve is now refused. The other way is to declare gaps in the largest record, but
  then a program that forgot to could find its pool full with no request for a flush.

## Rules that must always hold
1. A stream reads back exactly the bytes that I appended to it, in order and including zeros,
   however my writes to different streams were interleaved.
2. My streams' slices have the sizes in my schedule, and a stream gets a new slice only when it has
   a byte that doesn't fit.
3. If the pool isn't asking for a flush, I can finish any record within the limits that I declared,
   keys and gaps included.
4. A batch with its keys and last numbers never takes more than the pool's capacity, and a call
   that's refused changes nothing.
5. Once I release a batch, I have all the room back, and none of its bytes, streams, keys or last
   numbers can turn up in the next one.
6. Going through a Writer changes no result: I get the same streams for my keys, the same bytes, the
   same last numbers, the same failures and the same requests for a flush, at the same calls,
   whatever the size of my varints.
7. If I use a stream with the wrong pool, I'm stopped at that call, before any stream is read or
   changed. The chance that I'm not is at most one in a billion, however many streams the pool
   holds.
8. When I use my streams with their own pool, no byte, chunk, count, key, list, failure or request
   for a flush depends on chance.
9. In a batch, a key always gives me the same stream, and different keys never share one. The list
   has each of the batch's keys once, in order.
10. Adding up a stream's gaps in turn gives back exactly the numbers that I gave it.

## Other rules
- A record is all that the caller writes between two checks of `needs_flush`, and the largest is
  declared as streams, bytes, keys and the keys' bytes. A larger one is accepted while it fits, and
  if it then fails, its earlier appends and keys stay.
- Asking for a key that the batch already has counts toward none of a record's limits.
- A gap counts toward a record's bytes as its varint does. The 8 bytes for a last number count
  toward none of its limits.
- A number that's less than the stream's last panics even in a full pool.
- The capacity limits a batch, and not the process's memory. README.md says what to allow.
- A pool is refused when it's made if its capacity is less than its reserve.
- The reserve is fixed, and doesn't follow the streams' sizes.
- The reserve is at most three times what the worst record could take in a pool of any size. That
  record gives a slice of the largest size to each stream that it has a byte for, so a large last
  size means an earlier flush. It gives each of those streams a first gap too.
- The reserve has nothing for keys that a record couldn't add: more keys than it has streams, more
  than one for each of its keys' bytes and the empty key, or keys' bytes with no keys.
- A flush is only requested. The pool never releases or refuses anything because of it.
- Appending no bytes succeeds, even in a full pool.
- A Writer queues a varint of any size. A gap takes one slot as a varint does, even a stream's
  first, and getting a last number takes none.
- A new key takes one of a Writer's 4,096 slots, and about one more for each slice of the largest
  size that it would fill. If the queue hasn't that many left, it's emptied first. A key that the
  batch already has, a lookup and a stream's number take none.
- A Writer's queue isn't counted in the capacity.
- A Writer's queue is shorter when there's little room for slices of the largest size, so a last
  size of a megabyte or so loses much of its gain.
