# Reviews

## 2027-01-07, at c43fc1f
I found one bug, in speed, and no wrong answer.

### Bug: one spare object turns a workload of seconds into minutes
**Input.** In a pool of 16,384 pages (64 MiB):
1. Add a cache of 24-byte timers. Allocate two, and mark the second as spare.
2. Add a cache of 256-byte tasks, whose reclaim callback pops one zombie and frees it, as in
   README.md's first example. Fill the other 16,383 pages with tasks, and push each as a zombie.
3. Five million times, allocate a task and push it as a zombie. With the callback's frees, that's
   ten million operations.

**Right answer.** It finishes in seconds, as SPEC.md asks of ten million operations. The mark makes
no difference to any answer: the timer is never offered, and each allocation takes one reclaim call.

**What it did.** It took four and a half minutes.

| Pages | Without the mark | With it |
|-|-|-|
| 256 | not timed | 4.7 s |
| 4,096 | 0.13 s | 64 s |
| 16,384 | 0.15 s | 269 s |
| 65,536 | 0.18 s | 15 s for the first hundredth, so about 25 minutes |

It shows in bench/busy_kernel.stet too. With two 128-byte objects of a fourth kind, marking one
takes a run in 16,384 pages from 0.6 s to 13 s, with the same checksum.

README.md and the ticket for marks let choosing a block take time in proportion to the pool's pages.
I still count this, since no block is ever chosen here, and nothing changes that could make one
qualify.

### For the owner to decide
Both follow from that same allowance, so I don't count them as bugs. Each starts with a pool full of
256-byte tasks that are all spare, and asks for 4,096-byte buffers.
- **May one allocation take minutes?** If `evict` keeps each task and marks it again, as README.md
  says that it can, refusing one buffer takes 1.2 s in 16,384 pages, 22 s in 65,536, and 8 minutes
  in 262,144 (1 GiB).
- **May clearing a pool take time in the square of its size?** If `evict` frees each task, filling
  the pool with buffers takes 1.1 s in 16,384 pages, and 25 s in 65,536.

A handle from another allocator does free the wrong object without an error, as README.md warns. The
owner has already accepted that.

### What I tried
- 4,000 random runs through a built program that imports the package, checked call by call against
  a new model in Python. They had 3 million allocations and 1.5 million offers, in pools of 1 to 600
  pages, with kinds that reset and kinds that don't. Callbacks freed, kept, marked, unmarked,
  allocated, released slabs and added caches. Every address, callback, refusal, list and statistic
  agreed, and so did the bytes that users, constructors and destructors got.
- Sizes of 1 byte, the whole pool, one byte either side of that and the largest Int, in pools of 1,
  3 and 2^20 pages, with `auto_reset`. With 24 GiB, a pool of 2^31 pages stops as out of memory.
- Stale handles, handles loaded from bytes that never held one, and 1,000 caches in 256 pages.
- What README.md calls proved. Its rules for offers said too much, since `stet prove` passed on two
  altered copies. One never called `start_offers`, so it offered nothing (tests/offers.tests catches
  that). The other offered a mark that wasn't the oldest, and gave `evict` another object's handle.
