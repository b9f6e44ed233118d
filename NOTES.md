# Notes

## Rules that must always hold
1. A stream reads back exactly the bytes that I appended to it, in order and including zeros,
   however my writes to different streams were interleaved.
2. My streams' slices have the sizes in my schedule, and a stream gets a new slice only when it has
   a byte that doesn't fit.
3. If the pool isn't asking for a flush, I can finish any record within the limits that I declared,
   keys and gaps included.
4. A batch with its keys and last numbers never takes more than the pool's capacity, and a call
   that's refused changes nothing.
5. Once I release a batch, I have all the room back, and none of its bytes, streams, keys or last
   numbers can turn up in the next one.
6. Going through a Writer changes no result: I get the same streams for my keys, the same bytes, the
   same last numbers, the same failures and the same requests for a flush, at the same calls,
   whatever the size of my varints.
7. If I use a stream with the wrong pool, I'm stopped at that call, before any stream is read or
   changed. The chance that I'm not is at most one in a billion, however many streams the pool
   holds.
8. When I use my streams with their own pool, no byte, chunk, count, key, list, failure or request
   for a flush depends on chance.
9. In a batch, a key always gives me the same stream, and different keys never share one. The list
   has each of the batch's keys once, in order.
10. Adding up a stream's gaps in turn gives back exactly the numbers that I gave it.

## Other rules
- If a record is larger than the largest that was declared, it's accepted while it fits. If it then
  fails, its earlier appends and keys stay.
- Asking for a key that the batch already has counts toward none of a record's limits.
- Even in a full pool, appending no bytes succeeds, and a number that's less than its stream's last
  panics.
- The reserve is fixed, and doesn't follow the streams' sizes. It allows for a slice of the largest
  size in each stream that a record has a byte for, so a large last size means an earlier flush. It
  has nothing for keys that a record couldn't add: more keys than it has streams, more than one for
  each of its keys' bytes and the empty key, or keys' bytes with no keys.
- A flush is only requested. The pool never releases or refuses anything because of it.
- A Writer's queue has up to 4,096 slots. It has fewer when there's little room for slices of the
  largest size, so a last size of a megabyte or so loses much of its gain.
- A varint or a gap takes one slot, even if it's a stream's first gap. A new key takes one, and
  about one more for each slice of the largest size that it would fill. If the queue hasn't that
  many left, it's emptied first. A key that the batch already has takes none, and nor does getting a
  key's stream, a stream's number or a last number.
