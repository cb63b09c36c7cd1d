# Notes

## Open questions
- May each size of block pay the logarithm in rule 15 separately? The cheapest block of one size
  says nothing about the next size's, so each has its own ranking, and a change is replayed in it
  when that size is next asked for. I took the number of sizes to be a constant, since there are at
  most 32, and no more than there are caches.

## Rules that must always hold
1. No two live objects overlap, and the allocator never changes a live object's bytes.
2. Freeing an object twice is refused and changes nothing, even if its memory has been reused.
3. Each slab is on the list that matches its occupancy, even when a callback frees objects in the
   middle of an allocation. Partial slabs are used first.
4. A slab is released only when none of its objects is in use.
5. Each object is constructed once, when its slab is made, and destroyed once, when it's released.
6. Outside a callback, an allocation fails only after the empty slabs have been released and the
   owners have been asked to give objects back. They're asked for as long as any of them gives back
   an object that's older than the allocation, whatever their callbacks allocate meanwhile.
7. No owner is asked to give objects back, and no allocation is refused, while a free block would
   hold one such object.
8. Ordinary allocation and freeing take constant time. So do marking an object as spare, unmarking
   it, asking whether it's spare, and each offer of a cache's own spare object. A kind that asks to
   be reset may add time in proportion to its size.
9. Only a live object that its owner marked before the allocation began is offered, and at most once
   in that allocation. It loses its mark first, and the allocator never frees it itself.
10. Nothing is offered while a free object, a usual slab or a smaller slab would do, by an
    allocation inside a callback, or by releasing empty slabs.
11. No reclaim callback is called, and no allocation outside a callback is refused, while there's
    something to offer: a spare object of the cache's own, or a block whose objects are all spare.
12. A handle that isn't live is never spare, and nor is a newly allocated object.
13. A newly allocated object of a kind that asks to be reset has exactly the bytes that its own
    constructor call left in it, and nothing that an earlier user wrote.
14. Asking to be reset changes no address, slab size or statistic, and takes none of the pool's
    pages. A kernel in which no kind asks pays for it in neither time nor memory.
15. No pattern of marks and callbacks makes each allocation or offer take time in proportion to the
    pool or to a block. Over a whole run, finding what to offer takes time in proportion to the
    calls and callbacks, times at most the logarithm of the pool's pages. A cost in proportion to
    the pool is paid only once for each size of block. Making room may go through all the caches.
16. A kernel that marks nothing pays for marks and offers in neither time nor memory.

These hold whatever the sizes of a cache's slabs, with spare objects, and during eviction callbacks.

## Other rules
- Under pressure, empty slabs are released one at a time, from the earliest cache that has one, and
  only until a slab of the usual size fits. Those that were released stay so if the allocation then
  falls back to a smaller slab, or fails.
- A cache's usual slab is the smallest block that holds one object. It doubles while more than an
  eighth of it would be wasted, but not past an eighth of the pool.
- A kind is too large if it doesn't fit in the pool's largest block, so a pool of three pages can't
  hold an object of more than two.
- A constructor always starts from zeroed bytes, and can't fail.
- If a kind asks to be reset, its destructor also gets each object as its constructor left it, just
  as if every user had put it back in order.
- A handle that's loaded from zeroed bytes is never live.
- A cache that a callback adds during a round isn't asked until the next round.
- Offers that come before the first reclaim callback are part of no round, so what they free doesn't
  earn the owners a second one.
- Marking a spare object in a callback changes nothing, so it can still be offered. Unmarking it and
  marking it again makes a new mark, which the allocation under way ignores.
- Whether a block still qualifies is judged when a callback returns, and not while it runs.
- Pages at the end of the pool that don't make up a whole block are never cleared for one.
- A size below 1, a page count outside its range, or a cache's id that the allocator doesn't have is
  the caller's bug, and panics. So does a callback of either sort that replaces the allocator.
