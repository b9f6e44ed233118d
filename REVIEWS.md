# Reviews

## 2027-01-07, at 7f23699
**I found no bug.**

### What I tried
All but the last were from another project that imports the package.
- 3.3 million random calls on 1,000 pools, built, directly and through a Writer, against a new model
  in Python. They mixed keys, gaps, varints at each size's edge, zeros, releases, and runs about as
  long as the queue, on schedules from `[5]` to 255 sizes. 1.3 million were refused as full. Every
  answer, chunk, key order, `used` and request for a flush matched.
- The largest inputs: one append of 4.27 GB and then gaps until the pool was full, a key of 3 GB
  with keys and gaps after it, 10 million keys in four patterns, and 3 million tiny batches after a
  large one.
- Keys that are hard to sort: runs of zeros, 40 that share 50 MB, and 60,000 that each branch off
  one long key at a different byte. All came out in order. The last were slowest: 22 s for 1.7 GiB.
- README's memory allowances, just after each list grows, in a block that an earlier batch had
  filled. The whole process peaked at most 15 MiB over them, in pools of up to 512 MiB.
- Misuse. A smaller number, a released stream and another pool's stream each panic at the call. Of
  2,000 pools, none took another's stream. Replacing a Writer's pool loses no queued append. Keeping
  a chunk, a key or a lent pool across a change doesn't compile.
- README's two examples run, and its index proves and releases.
- What a release leaves in a Writer, by a test inside the package.

### For the owner to decide
1. **A program with no gaps can now be refused its pool.** This is NOTES.md's open question.
   `Pool.new(53_000, RecordSize { streams: 50, bytes: 1000 })` made a pool before gaps were added
   (37bf18c). It now fails with "the largest record may need 53332 bytes", though the ticket says
   that such a program needs no edit. Only a pool that was barely over its reserve is refused.
2. **A release doesn't wipe everything.** Through a Writer, append "secret" and a gap for 123456,
   and release. Both are still in the queue's memory. The lists of last numbers are also emptied
   without being zeroed. No call can read any of that, so it only matters if you count on a release
   to erase private data. README said "the memory is zeros", which is true only of the pool's block.
