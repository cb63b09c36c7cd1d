# Notes

## Open questions
None.

## Rules that must always hold
1. No two live objects overlap, and the allocator never changes a live object's bytes.
2. Freeing an object twice is refused and changes nothing, even if its memory has been reused.
3. Each slab is on the list that matches its occupancy, even when a callback frees objects in the
   middle of an allocation. Partial slabs are used first.
4. A slab is released only when none of its objects is in use.
5. Each object is constructed once, when its slab is made, and destroyed once, when it's released.
6. Outside a callback, an allocation fails only after the empty slabs have been released and the
   owners have been asked to give objects back. They're asked for as long as any of them gives back
   an object that's older than the allocation, whatever their callbacks allocate meanwhile.
7. No owner is asked to give objects back, and no allocation is refused, while a free block would
   hold one such object.
8. Ordinary allocation and freeing take constant time.

These hold whatever the sizes of a cache's slabs.

## Other rules
- Under pressure, empty slabs are released one at a time, from the earliest cache that has one, and
  only until a slab of the usual size fits. Those that were released stay so if the allocation then
  falls back to a smaller slab, or fails.
- A cache's usual slab is the smallest block that holds one object. It doubles while more than an
  eighth of it would be wasted, but not past an eighth of the pool.
- A kind is too large if it doesn't fit in the pool's largest block, so a pool of three pages can't
  hold an object of more than two.
- A constructor always starts from zeroed bytes, and can't fail.
- A handle that's loaded from zeroed bytes is never live.
- A cache that a reclaim callback adds isn't asked until the next round.
- A size below 1, a page count outside its range, or a cache's id that the allocator doesn't have is
  the caller's bug, and panics. So does a reclaim callback that replaces the allocator.
