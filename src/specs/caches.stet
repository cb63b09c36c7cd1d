// The terms that the claims in caches.stet are written in, by subject. Nothing here is compiled.

part of caches

// Caches and their slabs

pub spec fn Caches.count(self) -> Int { @caches.size }

spec fn Caches.layout_of(self, id: CacheId) -> Layout? {
  cache = try @caches.get(id.index)
  cache.layout
}

pub spec fn Caches.object_size(self, id: CacheId) -> Int { @layout_of(id)?.object_size else 0 }

spec fn Caches.slab_at(self, page: Page) -> Slab? {
  if @slabs.has(page) and @slabs.record(page).slots.size > 0 { @slabs.record(page) } else { none }
}

pub spec fn Caches.starts_slab(self, page: Page) -> Bool { @slab_at(page) is not none }

// The usual layout of a slab's cache. A smaller slab has its objects in the same places.
spec fn Caches.layout_at(self, page: Page) -> Layout? {
  slab = try @slab_at(page)
  cache = try @caches.get(slab.cache)
  cache.layout
}

// Whether a layout has just the objects and pages of the slab that starts at a page.
spec fn Caches.has_layout(self, page: Page, layout: Layout) -> Bool {
  @slab_at(page) is some(slab)
    and layout.object_size == slab.object_size
    and layout.capacity == slab.slots.size
    and layout.page_count() == @pages.lent_size(page)
}

// Whether a layout is the cache's usual one if a free block allows that, or else is for the
// largest.
spec fn Caches.is_best_layout(self, id: CacheId, layout: Layout) -> Bool {
  @layout_of(id) is some(usual)
    and layout.object_size == usual.object_size
    and if @pages.has_block_of(usual.page_count()) {
      layout.order == usual.order
    } else {
      @pages.has_block_of(layout.page_count()) and not @pages.has_block_of(layout.page_count() + 1)
    }
}

// How full the slab that starts at a page is, or none if this cache has no slab there.
pub spec fn Caches.occupancy(self, id: CacheId, page: Page) -> Occupancy? {
  if @slab_at(page) is some(slab) and slab.cache == id.index { slab.occupancy() } else { none }
}

pub spec fn Caches.has_slab(self, id: CacheId, occupancy: Occupancy) -> Bool {
  any page: Page { @occupancy(id, page) == occupancy }
}

// Whether a cache has room

// Whether any of a cache's slabs has a slot that isn't in use, whatever its lists and counts say.
pub spec fn Caches.has_free_object(self, id: CacheId) -> Bool {
  @has_slab(id, :partial) or @has_slab(id, :empty)
}

pub spec fn Caches.has_empty_slab(self) -> Bool {
  any id: CacheId { id.index < @count() and @has_slab(id, :empty) }
}

// Whether the pool has a free block that would hold one of a cache's objects.
pub spec fn Caches.has_block_for(self, id: CacheId) -> Bool {
  @pages.has_block_of(@object_size(id).ceil_div(page_size))
}

// Whether a cache has no free object, and nothing short of freeing one could give it one.
pub spec fn Caches.is_exhausted(self, id: CacheId) -> Bool {
  not @has_free_object(id) and not @has_block_for(id) and not @has_empty_slab()
}

// Where objects are

// Whether there's an object at a spot, be it in use or free.
spec fn Caches.has_slot(self, spot: Spot) -> Bool {
  @slab_at(spot.page) is some(slab) and spot.slot < slab.slots.size
}

// Where an object starts and ends, going by its cache's layout.
pub spec fn Caches.start_of(self, spot: Spot) -> Int {
  spot.page * page_size
    + if @layout_at(spot.page) is some(layout) { layout.offset(spot.slot) } else { 0 }
}

pub spec fn Caches.end_of(self, spot: Spot) -> Int {
  @start_of(spot) + if @layout_at(spot.page) is some(layout) { layout.object_size } else { 0 }
}

// Whether an object is inside its slab's block. The slab's own copy of the object size has to give
// the same place as the layout does.
pub spec fn Caches.lies_in_its_block(self, spot: Spot) -> Bool {
  if @has_slot(spot) {
    @slab_at(spot.page) is some(slab)
      and @start_of(spot) == slab.address(spot.page, spot.slot)
      and @end_of(spot) == @start_of(spot) + slab.object_size
      and spot.page * page_size <= @start_of(spot) < @end_of(spot)
      and @end_of(spot) <= (spot.page + @pages.lent_size(spot.page)) * page_size
      and @end_of(spot) <= @memory.size
      and @start_of(spot) % alignment == 0
  }
}

spec fn Caches.are_apart(self, a: Spot, b: Spot) -> Bool {
  @end_of(a) <= @start_of(b) or @end_of(b) <= @start_of(a)
}

// Whether the object at a spot overlaps no other, be that in use or free.
pub spec fn Caches.is_apart(self, spot: Spot) -> Bool {
  every other: Spot {
    if @has_slot(other) and other != spot { @are_apart(spot, other) }
  }
}

pub spec fn Caches.has_bytes_at(self, start: Int, bytes: [u8]) -> Bool {
  0 <= start and start + bytes.size <= @memory.size and @memory[start..start + bytes.size] == bytes
}

// Which handles are live

spec fn serials_are_issued(slabs: PageLists<Slab>, last_serial: u64) -> Bool {
  every page: Page {
    if slabs.has(page) {
      every word in slabs.record(page).slots { word <= last_serial or word > max_serial }
    }
  }
}

// Whether a handle's serial has been handed out already, and it has no object now.
pub spec fn Caches.has_expired(self, handle: Handle) -> Bool {
  handle.serial <= @last_serial and not @is_live(handle)
}

// Whether each object that was live, and still is, has the same place and the same bytes.
pub spec fn Caches.keeps_objects(self, before: Caches) -> Bool {
  @memory.size == before.memory.size and every handle: Handle {
    if before.is_live(handle) and @is_live(handle) { @keeps_object(before, spot_of(handle)) }
  }
}

spec fn Caches.keeps_object(self, before: Caches, spot: Spot) -> Bool {
  @memory.size == before.memory.size
    and @start_of(spot) == before.start_of(spot)
    and @end_of(spot) == before.end_of(spot)
    and every at in 0..@memory.size {
      if @start_of(spot) <= at < @end_of(spot) { @memory[at] == before.memory[at] }
    }
}

pub spec fn Caches.has_same_objects(self, before: Caches) -> Bool {
  @keeps_objects(before) and every handle: Handle { @is_live(handle) == before.is_live(handle) }
}

// Resets

pub spec fn Caches.resets(self, id: CacheId) -> Bool {
  @caches.get(id.index)?.auto_reset else false
}

// Whether a slab starts at a page, and its cache resets its objects.
spec fn Caches.resets_at(self, page: Page) -> Bool {
  @slab_at(page) is some(slab) and @resets(CacheId { index: slab.cache })
}

// Whether the object at a spot has just the bytes that its constructor left in it.
pub spec fn Caches.is_original(self, spot: Spot) -> Bool {
  @originals.size == @memory.size and every at in 0..@memory.size {
    if @start_of(spot) <= at < @end_of(spot) { @memory[at] == @originals[at] }
  }
}

spec fn Caches.keeps_original(self, before: Caches, spot: Spot) -> Bool {
  @originals.size == before.originals.size and every at in 0..@originals.size {
    if @start_of(spot) <= at < @end_of(spot) { @originals[at] == before.originals[at] }
  }
}

// Whether each free object of a cache that resets them is as its constructor left it.
pub spec fn Caches.free_objects_are_reset(self) -> Bool {
  every spot: Spot {
    if @is_free(spot) and @resets_at(spot.page) { @is_original(spot) }
  }
}

spec fn Caches.free_objects_are_reset_except(self, freed: Spot) -> Bool {
  every spot: Spot {
    if @is_free(spot) and @resets_at(spot.page) and spot != freed { @is_original(spot) }
  }
}

// Which spots are in use, for the claims about marks

// The cache whose object is in use at a spot, if one is.
pub spec fn Caches.cache_at(self, spot: Spot) -> CacheId? { @cache_of(try @handle_at(spot)) }

pub spec fn Caches.has_same_spots(self, before: Caches) -> Bool {
  (every spot: Spot { @cache_at(spot) == before.cache_at(spot) })
    and every page: Page { @in_use_at(page) == before.in_use_at(page) }
}

// Whether just the same spots are in use in both, but for this one.
pub spec fn Caches.has_one_more(self, fewer: Caches, spot: Spot) -> Bool {
  fewer.cache_at(spot) is none
    and (every other: Spot { other == spot or @cache_at(other) == fewer.cache_at(other) })
    and every page: Page {
      @in_use_at(page) == fewer.in_use_at(page) + Int(page == spot.page)
    }
}

// The words of the slab that starts at a page.
pub spec fn Caches.slots_at(self, page: Page) -> [u64] {
  claim @in_use_at(page) == result.count(word => word <= max_serial)

  if @slabs.has(page) { @slabs.record(page).slots } else { [] }
}
