# Notes

## Rules that must always hold
1. No two live objects overlap, and the allocator never changes a live object's bytes.
2. Freeing an object twice is refused and changes nothing, even if its memory has been reused.
3. Each slab is on the list that matches its occupancy, even when a callback frees objects in the
   middle of an allocation. Partial slabs are used first.
4. Each object is constructed once, when its slab is made, and destroyed once, when the slab is
   released. A slab is released only when none of its objects is in use.
5. An allocation tries these in order, and never goes on to one while an earlier one would do:
   - a free object, or a new slab of any size that holds one, releasing empty slabs if need be
   - an offer of a spare object of the cache's own, or of one in a block whose objects are all spare
   - the reclaim callbacks, for as long as any of them gives back an object that's older than the
     allocation, whatever they allocate meanwhile
   - a refusal

   An allocation inside a callback goes straight from the first to the last. Nothing but an
   allocation makes an offer.
6. Only a live object is spare, and a newly allocated one never is. An object is offered only if its
   owner marked it before the allocation began, and at most once in that allocation. It loses its
   mark first, and the allocator never frees it itself.
7. If a kind asks to be reset, each of its users and its destructor get an object with exactly the
   bytes that its own constructor call left in it. Asking changes no address, slab size or
   statistic, and takes none of the pool's pages.
8. Costs stay within these limits, and a kernel pays neither time nor memory for marks or resets
   unless it uses them:
   - An ordinary allocation, a free, a mark, an unmark, asking whether an object is spare, and an
     offer of a cache's own object take constant time. A reset may add time in proportion to the
     object's size, and making room may go through all the caches.
   - No pattern of marks and callbacks makes each allocation or offer take time in proportion to the
     pool or to a block. Over a whole run, finding what to offer takes time in proportion to the
     calls and callbacks, times at most the logarithm of the pool's pages. Each size of block may
     pay that separately, and may pay once in proportion to the pool.

## Other rules
- Under pressure, empty slabs are released one at a time, from the earliest cache that has one, and
  only until a slab of the usual size fits. Those that were released stay so if the allocation then
  falls back to a smaller slab, or fails.
- A cache's usual slab is the smallest block that holds one object. It doubles while more than an
  eighth of it would be wasted, but not past an eighth of the pool.
- A kind is too large if it doesn't fit in the pool's largest block, so a pool of three pages can't
  hold an object of more than two.
- A constructor can't fail.
- A handle that's loaded from zeroed bytes is never live.
- A cache that a callback adds during a round isn't asked until the next round.
- Offers that come before the first reclaim callback are part of no round, so what they free doesn't
  earn the owners a second one.
- Marking a spare object in a callback changes nothing, so it can still be offered. Unmarking it and
  marking it again makes a new mark, which the allocation under way ignores.
- Whether a block still qualifies is judged when a callback returns, and not while it runs.
- Pages at the end of the pool that don't make up a whole block are never cleared for one.
- A size or a page count below 1 is out of range, which is the caller's bug.
