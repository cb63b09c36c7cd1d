# Reviews

## 2027-01-07, at c43fc1f
I found one bug, in speed, and no wrong answer.

### Bug: one spare object turns a workload of seconds into minutes
**Input.** In a pool of 16,384 pages (64 MiB):
1. Add a cache of 24-byte timers. Allocate two, and mark the second as spare.
2. Add a cache of 256-byte tasks, whose reclaim callback pops one zombie and frees it, as in
   README.md's first example. Fill the other 16,383 pages with tasks, and push each as a zombie.
3. Five million times, allocate a task and push it as a zombie. With the callback's frees, that's
   ten million operations.

**Right answer.** It finishes in seconds, as SPEC.md asks of ten million operations. The mark makes
no difference to any answer: the timer is never offered, and each allocation takes one reclaim call.

**What it did.** It took four and a half minutes.

| Pages | Without the mark | With it |
|-|-|-|
| 256 | not timed | 4.7 s |
| 4,096 | 0.13 s | 64 s |
| 16,384 | 0.15 s | 269 s |
| 65,536 | 0.18 s | 15 s for the first hundredth, so about 25 minutes |

It shows in bench/busy_kernel.stet too. With two 128-byte objects of a fourth kind, marking one
takes a run in 16,384 pages from 0.6 s to 13 s, with the same checksum.

README.md and the ticket for marks let choosing a block take time in proportion to the pool's pages.
I still count this, since no block is ever chosen here, and nothing changes that could make one
qualify.

### For the owner to decide
Both follow from that same allowance, so I don't count them as bugs. Each starts with a pool full of
256-byte tasks that are all spare, and asks for 4,096-byte buffers.
- **May one allocation take minutes?** If `evict` keeps each task and marks it again, as README.md
  says that it can, refusing one buffer takes 1.2 s in 16,384 pages, 22 s in 65,536, and 8 minutes
  in 262,144 (1 GiB).
- **May clearing a pool take time in the square of its size?** If `evict` frees each task, filling
  the pool with buffers takes 1.1 s in 16,384 pages, and 25 s in 65,536.

A handle from another allocator does free the wrong object without an error, as README.md warns. The
owner has already accepted that.

### What I tried
- 4,000 random runs through a built program that imports the package, checked call by call against
  a new model in Python. They had 3 million allocations and 1.5 million offers, in pools of 1 to 600
  pages, with kinds that reset and kinds that don't. Callbacks freed, kept, marked, unmarked,
  allocated, released slabs and added caches. Every address, callback, refusal, list and statistic
  agreed, and so did the bytes that users, constructors and destructors got.
- Sizes of 1 byte, the whole pool, one byte either side of that and the largest Int, in pools of 1,
  3 and 2^20 pages, with `auto_reset`. With 24 GiB, a pool of 2^31 pages stops as out of memory.
- Stale handles, handles loaded from bytes that never held one, and 1,000 caches in 256 pages.
- What README.md calls proved. Its rules for offers said too much, since `stet prove` passed on two
  altered copies. One never called `start_offers`, so it offered nothing (tests/offers.tests catches
  that). The other offered a mark that wasn't the oldest, and gave `evict` another object's handle.

## 2027-01-07, at 2cb22b8
I looked where the review above didn't, and found no new bug. The code hasn't changed since then, so
its bug and its questions are still open.

### For the owner to decide
README.md names the first two costs, so I don't count them as bugs, but each can make one allocation
take minutes. The answers were right. Times are rough, since other runs shared the machine.

**May an offer take time in proportion to its block?** The ticket for marks only allows that for
choosing one. Allocate one 64-byte note, fill the other pages with 24-byte timers, and mark every
timer. Then ask for one object of half the pool's size. `evict` frees each timer, and in the last
column it also allocates a note and frees it, which changes no offer.

| Pages | Offers | Only frees | Also uses a note |
|-|-|-|-|
| 16,384 | 1,392,640 | 0.2 s | 20 s |
| 32,768 | 2,785,280 | not timed | 2 minutes |
| 65,536 | 5,570,560 | 1.1 s | 11 minutes |

It's slow too if `evict` frees a second spare object, as in that ticket's case 7. With 256-byte
tasks in 65,536 pages, that takes 39 s, and freeing one at a time takes 0.1 s. It needs a very large
object: for one of 8 MiB, the run with notes takes 1.3 s.

**May one mark make a single refusal take minutes?** Fill the pool with 4,096-byte buffers, whose
reclaim callback frees one each time: those on pages 3, 5, 7 and so on. Mark the buffer on page 0,
and ask for a 4,112-byte pipe. It's refused after the same calls either way, and nothing is offered.
This is like the bug above, but it all happens in one allocation, so try it when that's mended.

| Pages | Without the mark | With it |
|-|-|-|
| 16,384 | under 1 ms | 0.4 s |
| 65,536 | 3 ms | 10 s |
| 262,144 | 14 ms | 149 s |

**May caches that are never used slow a full pool?** In 256 pages, allocate five million 4,096-byte
buffers, whose reclaim callback frees one each time. That takes 0.2 s. If idle caches are added
after the buffers', it takes 0.6 s with 200 of them, 4 s with 1,000 and 47 s with 10,000. A teaching
kernel is unlikely to have so many.

### What I tried
- A project of its own that adds the whole folder, with a copy of demo/kernel.stet, as README.md
  suggests. It runs and releases, also with a callback that allocates.
- Misuse from that project. The compiler refuses to let it keep an object's bytes across a `free`,
  write through a read-only allocator, copy the allocator, or build a handle or an id with braces.
- 156 random runs in pools of 513 to 2,097,153 pages, none a power of two, with addresses up to
  8 GiB. They had 1.9 million allocations and 570,000 offers. No objects overlapped or were spoiled,
  each constructor got zeros, each object was destroyed once, and at the end every buddy was joined.
  Their callbacks had stored arguments, and added caches. One such run was clean under valgrind.
- Callbacks with a large stored argument, and two kinds that take turns with the last free page.
  Both run millions of operations in under a second.
- Memory with and without `auto_reset`, and 50 allocators made and dropped in turn. It's as
  README.md says, and doesn't grow. But in a `--dev` build, a kind that asks doubled the peak while
  it had only one page in 512. In an ordinary build it added 1 MiB.
- demo/workload.stet under `stet run`, which takes about 2 s for each pool, and slab.tests as
  JavaScript, which passes.
