// A slab allocator for a teaching kernel.
//
// An Allocator has a fixed pool of simulated pages, and a cache for each kind of object. A cache
// carves pages into slabs of objects, which it constructs once and then hands out again and again.
//
// This file has the public calls. What happens when pages run short is in src/making_room.stet.

pub module

part src/making_room, src/offers, src/specs/slab, src/proofs/slab

import ./src/block_costs { Block }
import ./src/caches {
  Caches, Spot, bytes_follow_the_layout, live_count_is_bounded, object_is_apart,
  object_is_in_its_block, serial_of, slots_are_apart, spot_of,
}
import ./src/clearing { has_block_to_clear }
import ./src/features { Features }
import ./src/layout { Layout }
import ./src/marks { counts_are_bounded }
import ./src/page_lists { Page, PageLists }
import ./src/page_pool
import ./src/slab_lists
import ./src/spares { Spares }

pub const page_size = layout.page_size
pub const handle_size = caches.handle_size

pub type PageCount = page_pool.PageCount
pub type ObjectSize = layout.ObjectSize
pub type CacheId = caches.CacheId
pub type Handle = caches.Handle
pub type Occupancy = slab_lists.Occupancy
pub type Stats = caches.Stats
pub type NotInUse = caches.NotInUse

// Describes a kind of object. `Kernel` is your own type, with whatever state the callbacks need.
pub data Kind<Kernel> {
  name: Text,

  // In bytes.
  size: ObjectSize,

  // Builds an object out of zeroed bytes, when its slab is made.
  construct: fn(edit Kernel, edit [u8]) = leave_as_is,

  // Undoes what `construct` did, when the object's slab is released.
  destroy: fn(edit Kernel, edit [u8]) = leave_as_is,

  // Frees objects that their owner can give up, in the middle of an allocation that would otherwise
  // fail. A few at a time will do, since it's called again as long as that helps. It may use any of
  // the allocator's methods, but mustn't replace the allocator.
  reclaim: fn(edit Kernel, edit Allocator<Kernel>) = free_nothing,

  // Is offered a spare object that would help such an allocation, before any `reclaim` is called.
  // The object has just lost its mark, and this frees it or keeps it. It may do all that `reclaim`
  // may.
  evict: fn(edit Kernel, edit Allocator<Kernel>, Handle) = keep,

  // Whether `free` puts each object back the way `construct` left it, so that callers needn't. That
  // takes time in proportion to its size, and a copy of each object outside the pool.
  auto_reset: Bool = false,
}

fn leave_as_is<Kernel>(edit _kernel: Kernel, edit _object: [u8]) {}
fn free_nothing<Kernel>(edit _kernel: Kernel, edit _allocator: Allocator<Kernel>) {}
fn keep<Kernel>(edit _kernel: Kernel, edit _allocator: Allocator<Kernel>, _handle: Handle) {}

// It's unique because a copy would have a second owner for each object, and destroy it again.
pub unique type Allocator<Kernel> {
  caches: Caches,
  spares: Spares,

  // Each cache with its kind, by the cache's index.
  owners: List<Owner<Kernel>>,

  // Whether resets, callbacks and spare objects are in play, which is all that `free` has to test.
  active: Features,

  // The lowest serial that has been freed in this round of reclaim callbacks.
  oldest_freed: u64 = u64.max_value(),
}
  claim @owners.size == @caches.count()
  claim every index, owner in @owners {
    owner.cache.index == index and owner.kind.size == @caches.object_size(owner.cache)
  }
  claim every owner in @owners { owner.kind.auto_reset == @caches.resets(owner.cache) }
  claim @spares.follows(@caches)
  claim @active.has(:resets) == @caches.resets_any()
  claim @active.has(:spares) or @spares.is_idle()

  // Each free object of a kind that asks is as its constructor left it, whoever makes the call.
  claim every pub method except [bytes, allocate] {
    if (old self).free_objects_are_reset() { @free_objects_are_reset() }
  }

  // Nothing that a callback can call adds to what the allocation under way can offer.
  claim every pub method except [bytes] {
    if (old @active).has(:callbacks) {
      @active.has(:callbacks) and @spares.marks.offers_no_more_than(old @spares.marks)
    }
  }

type Owner<Kernel> { cache: CacheId, kind: Kind<Kernel> }

// One object wouldn't fit in the pool's largest block, even with nothing else allocated.
pub data ObjectTooLarge { name: Text, size: Int }

ObjectTooLarge is Shown {
  fn text(self) -> Text { "a {@name} of {@size} bytes is too large for the pool" }
}

// The named cache has no free object, and no free block would hold one.
pub data OutOfMemory { name: Text }

OutOfMemory is Shown {
  fn text(self) -> Text { "there's no memory for another {@name}" }
}

pub fn Allocator.new(page_count: PageCount) -> Allocator<Kernel> {
  claim result.free_objects_are_reset()
  claim never panics

  Allocator {
    caches: Caches.new(page_count),
    spares: Spares.new(page_count),
    owners: [],
    active: Features.new(),
  }
}

// Adds a cache, which takes no pages until its first allocation. Use the id that it returns, and
// that cache's handles, only with this allocator.
pub fn Allocator.add_cache(edit self, take kind: Kind<Kernel>) -> CacheId fails ObjectTooLarge {
  claim if succeeds {
    @has_cache(result)
      and @caches.object_size(result) == kind.size
      and @caches.resets(result) == kind.auto_reset
  }

  // A kind is refused only if it's larger than any block that the pool could have.
  claim every order: page_pool.Order {
    if kind.size <= page_size << order <= @caches.pages.page_count * page_size { succeeds }
  }

  claim @caches.has_same_objects(old @caches)
  claim every spot: Spot { @spares.marks.keeps_mark(old @spares.marks, spot) }
  claim never panics except [PageLists.add_list]

  chosen = Layout.choose(kind.size, @caches.pages.page_count)
    else fail ObjectTooLarge { name: kind.name, size: kind.size }

  cache = @caches.add(chosen, kind.auto_reset)
  if kind.auto_reset { @active.add(:resets) }
  @spares.add_cache()
  @owners.push(Owner { cache, kind })
  cache
}

// Hands out a constructed object. If that takes a new slab and there's no room for one, it releases
// the other caches' empty slabs, then tries a smaller slab, then offers spare objects to their
// owners, and then calls the reclaim callbacks. So a callback may free any object that `kernel`
// lets it find.
pub inline fn Allocator.allocate(edit self, cache: CacheId, edit kernel: Kernel) -> Handle
    fails OutOfMemory {
  require @caches.has(cache)
  claim if succeeds { @is_live(result) and not @is_spare(result) }
  claim if succeeds { @bytes(result)?.size == @caches.object_size(cache) }
  claim if (old self).caches.has_free_object(cache) { succeeds }
  claim if fails { @caches.is_exhausted(cache) }
  claim if fails and not (old @active).has(:callbacks) { not @has_offer(cache) }

  // There's no limit on rounds of callbacks, in a pool of any size.
  claim if fails and not (old @active).has(:callbacks) { @has_asked_enough(old @caches) }

  // Only a callback could change another object, and none is called if the cache has room.
  claim if (old self).caches.has_free_object(cache) {
    succeeds
      and not (old self).is_live(result)
      and @caches.keeps_objects(old @caches)
      and identical(@spares.marks, old @spares.marks)
      and every other: Handle {
        other == result or @is_live(other) == (old self).is_live(other)
      }
  }

  // A kind that asks gets its constructor's bytes. This can't see into a callback, but each call
  // that one could make leaves the free objects reset.
  claim if (old self).free_objects_are_reset() and Allocator.run_callbacks never called {
    @free_objects_are_reset()
      and if succeeds and @caches.resets(cache) { @caches.is_original(spot_of(result)) }
  }

  // If the cache has a free object, it takes one without trying to make room.
  claim if (old self).caches.has_free_object(cache) {
    Caches.allocate.calls.size == 1 and Allocator.make_room never called
  }

  // This goes round at most twice. As a loop, it puts only one copy of the usual case in a caller.
  loop {
    invariant identical(@caches, old @caches) or not (old self).caches.has_free_object(cache)
    invariant identical(self, old self) or @caches.has_free_object(cache)
    invariant if (old self).free_objects_are_reset() and Allocator.run_callbacks never called {
      @free_objects_are_reset()
    }

    decreases Int(not @caches.has_free_object(cache))

    if @caches.allocate(cache) is some(handle) {
      @spares.note_allocation(spot_of(handle))
      proof bytes_follow_the_layout(@caches, handle)
      return handle
    }

    @make_room(cache, edit kernel)
  }
}

// Returns an object to its cache. Unless its kind has `auto_reset`, put it back in its constructed
// state first, because its next user gets it as it is. If it was spare, that ends its mark.
pub fn Allocator.free(edit self, handle: Handle) fails NotInUse {
  claim fails == not (old self).is_live(handle)
  claim if fails { identical(self, old self) } else { @caches.has_expired(handle) }
  claim every other: Handle {
    other == handle or @is_live(other) == (old self).is_live(other)
  }

  claim @keeps_other_marks(old self, handle)

  // Whatever a callback gives back counts toward another round.
  claim if succeeds and @active.has(:callbacks) {
    @oldest_freed == min(old @oldest_freed, serial_of(handle))
  }

  claim @caches.keeps_objects(old @caches)
  claim never panics
  claim never allocates

  proof counts_are_bounded(@spares.marks)
  @caches.free(handle)
  if @active.is_empty() { return }

  if @active.has(:resets) { @caches.reset(spot_of(handle)) }
  if @active.has(:callbacks) { @oldest_freed = min(@oldest_freed, serial_of(handle)) }
  if @active.has(:spares) {
    @spares.note_free(spot_of(handle))
    if @spares.is_idle() { @active.remove(:spares) }
  }
}

// Says that the owner could do without an object, so that it may be offered to its kind's `evict`
// when pages run short. It stays in use. If it's spare already, this changes nothing.
pub fn Allocator.mark_spare(edit self, handle: Handle) fails NotInUse {
  claim fails == not (old self).is_live(handle) and succeeds == @is_spare(handle)
  claim if fails or (old self).is_spare(handle) { identical(self, old self) }
  claim identical(@caches, old @caches) and @keeps_other_marks(old self, handle)
  claim never panics except [caches.count_one]

  proof counts_are_bounded(@spares.marks)
  cache = @caches.cache_of(handle) else fail NotInUse {}
  @active.add(:spares)
  @spares.mark(cache, spot_of(handle))
}

// Says that the owner needs an object after all. If it isn't spare, this changes nothing.
pub fn Allocator.unmark_spare(edit self, handle: Handle) fails NotInUse {
  claim fails == not (old self).is_live(handle) and not @is_spare(handle)
  claim (old self).is_spare(handle) or identical(self, old self)
  claim identical(@caches, old @caches) and @keeps_other_marks(old self, handle)
  claim never panics

  if not @is_live(handle) { fail NotInUse {} }
  @spares.unmark(spot_of(handle))
}

pub fn Allocator.is_spare(self, handle: Handle) -> Bool {
  claim if result { @is_live(handle) }
  claim never panics

  @is_live(handle) and @spares.marks.has(spot_of(handle))
}

// Releases every empty slab, which destroys its objects. Call this at shutdown, after the last
// `free`, because dropping an allocator destroys nothing.
pub fn Allocator.release_empty_slabs(edit self, edit kernel: Kernel) {
  claim not @caches.has_empty_slab()
  claim identical(@spares.marks, old @spares.marks)
  claim @caches.has_same_objects(old @caches)

  while @release_a_slab(edit kernel) {
    decreases @caches.pages.page_count - @caches.pages.free_count
  }
}

// Whether a handle's object is still in use.
pub fn Allocator.is_live(self, handle: Handle) -> Bool {
  claim never panics

  @caches.is_live(handle)
}

// Returns the object itself and not a copy, so `edit task = allocator.bytes(handle) else …` can
// change it. Returns none once the object has been freed.
pub fn Allocator.bytes(self, handle: Handle) -> edit [u8]? { @caches.bytes(handle) }

// Returns where an object starts, in bytes from the start of the pool, or none once it's been
// freed.
pub fn Allocator.address(self, handle: Handle) -> Size? {
  claim never panics

  @caches.address(handle)
}

// How many objects are in use, in all the caches.
pub fn Allocator.live_count(self) -> Size {
  claim never panics

  proof live_count_is_bounded(@caches)
  @caches.live_count
}

pub fn Allocator.free_pages(self) -> Size { @caches.pages.free_count }

// It takes time in proportion to the cache's slabs.
pub fn Allocator.stats(self, cache: CacheId) -> Stats {
  require @caches.has(cache)
  claim never panics

  @caches.stats(cache, page => @spares.marks.count_at(page))
}

// Returns the number of the first page of each slab on one of a cache's three lists.
pub fn Allocator.slabs(self, cache: CacheId, list: Occupancy) -> List<Int> {
  require @caches.has(cache)
  claim every page: Page {
    result.has(Int(page)) == (@caches.occupancy(cache, page) == list)
  }

  claim every j in 0..result.size {
    every i in 0..j { result[i] != result[j] }
  }

  claim never panics

  @caches.slabs_on(cache, list).map(Int)
}
