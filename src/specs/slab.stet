// The terms that the claims in slab.stet and its parts are written in. Nothing here is compiled.

part of slab

// Whether an id is one that this allocator has given out.
pub spec fn Allocator.has_cache(self, cache: CacheId) -> Bool { @caches.has(cache) }

// Whether each free object of a kind that asks to be reset is as its constructor left it.
pub spec fn Allocator.free_objects_are_reset(self) -> Bool { @caches.free_objects_are_reset() }

// Whether every object but this one has the mark that it had, or still has none.
spec fn Allocator.keeps_other_marks(self, before: Allocator<Kernel>, handle: Handle) -> Bool {
  every spot: Spot {
    spot == spot_of(handle) or @spares.marks.keeps_mark(before.spares.marks, spot)
  }
}

// Whether the cache has an object of its own to offer, or a block could be cleared for one.
spec fn Allocator.has_offer(self, cache: CacheId) -> Bool {
  @spares.marks.has_offer_in(cache)
    or (@caches.has(cache)
      and has_block_to_clear(@caches, @spares.marks, @caches.smallest_order(cache)))
}

// Whether the last round of callbacks freed no object that's older than the allocation, or else
// there have been more rounds than there were such objects.
spec fn Allocator.has_asked_enough(self, before: Caches) -> Bool {
  Allocator.ask_round called
    and (@oldest_freed > before.last_serial or Allocator.ask_round.calls.size > before.live_count)
}
