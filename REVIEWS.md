# Reviews

## 2027-01-07, at 7f23699
**I found no bug.**

### What I tried
All but the last were from another project that imports the package.
- 3.3 million random calls on 1,000 pools, built, directly and through a Writer, against a new model
  in Python. They mixed keys, gaps, varints at each size's edge, zeros, releases, and runs about as
  long as the queue, on schedules from `[5]` to 255 sizes. 1.3 million were refused as full. Every
  answer, chunk, key order, `used` and request for a flush matched.
- The largest inputs: one append of 4.27 GB and then gaps until the pool was full, a key of 3 GB
  with keys and gaps after it, 10 million keys in four patterns, and 3 million tiny batches after a
  large one.
- Keys that are hard to sort: runs of zeros, 40 that share 50 MB, and 60,000 that each branch off
  one long key at a different byte. All came out in order. The last were slowest: 22 s for 1.7 GiB.
- README's memory allowances, just after each list grows, in a block that an earlier batch had
  filled. The whole process peaked at most 15 MiB over them, in pools of up to 512 MiB.
- Misuse. A smaller number, a released stream and another pool's stream each panic at the call. Of
  2,000 pools, none took another's stream. Replacing a Writer's pool loses no queued append. Keeping
  a chunk, a key or a lent pool across a change doesn't compile.
- README's two examples run, and its index proves and releases.
- What a release leaves in a Writer, by a test inside the package.

### For the owner to decide
1. **A program with no gaps can now be refused its pool.** This is NOTES.md's open question.
   `Pool.new(53_000, RecordSize { streams: 50, bytes: 1000 })` made a pool before gaps were added
   (37bf18c). It now fails with "the largest record may need 53332 bytes", though the ticket says
   that such a program needs no edit. Only a pool that was barely over its reserve is refused.
2. **A release doesn't wipe everything.** Through a Writer, append "secret" and a gap for 123456,
   and release. Both are still in the queue's memory. The lists of last numbers are also emptied
   without being zeroed. No call can read any of that, so it only matters if you count on a release
   to erase private data. README said "the memory is zeros", which is true only of the pool's block.

## 2027-01-07, second review, at fedefd5
**I found no bug,** and nothing new for the owner to decide. The two points above are still open.

### What I tried
I looked where the review above didn't. All but the first were from a project that imports the
package.
- The ticket's "no slower, and takes no more memory", against 37bf18c. With no gaps,
  bench/registry.stet and the old bench/words.stet run the same number of instructions to within
  0.1%. Those and bench/numbers.stet peak within 1 MiB of before. Runs of one batch give the same
  output. Runs of two give another hash, as they would with point 1's earlier flush.
- Other builds. Keys, gaps past 2^63 and runs, over several batches, match plain lists in a
  development build, a plain build, a release and JavaScript. In a release, ten calls each stop at
  the caller's line for a released stream and for another pool's. So does a smaller number.
- Tasks and cores. The same load passes in tasks, on several cores and in `tasks.isolated`. Sixteen
  readers on several cores list and read one pool. Of 2,000 pools made on several cores, no two gave
  equal streams. Thousands of keys that branch off one long key sort in a task and in JavaScript.
- Swapping two Writers' pools, and reversing a list of 50 Writers, with appends in their queues. No
  append was lost or misplaced.
- The reserve, for 60,000 drawn schedules and records, far larger than tests/flush.tests draws: up
  to 16 million streams and keys. Against costly records worked out in Python, it was never too
  small, and at most twice their cost. NOTES.md allows three times.
- Times, with one argument changed: schedules from `[5]` to `[8, 400 << 20]`, runs of 1 to 4,095
  bytes, and lending the pool after every append. None was out of proportion to its slices and
  bytes. For each of 13 patterns of nearly equal keys, the slowest of 300 pools' seeds took at most
  2.2 times the median.
- Getting around the interface. Copying a pool, forging a stream, calling the internal appends,
  setting `used` and appending a key that's borrowed from the same pool don't compile.
