// The caches, their slabs, and the memory that the slabs are carved from.
//
// Each method here goes from one consistent state to another, and none of them lets a callback
// reach the allocator. That's why a reclaim callback, which runs between two of them, is free to
// call any of them.

part specs/caches, proofs/caches

import ./layout { Layout, Span, alignment, max_capacity, objects_are_apart, page_size }
import ./page_lists { Page, PageLists, no_list }
import ./page_pool { Order, PageCount, PagePool, lent_blocks_are_apart }
import ./slab_lists { Occupancy, SlabLists }
import ./mark_row { MarkCount }
import ./slabs { Serial, Slab, max_serial }

// Names one of an allocator's caches. They are numbered from 0, in the order they were added.
pub type CacheId { pub readonly index: u32 }

CacheId is Equal

// Refers to an object from its allocation until it's freed. No two allocations get the same serial,
// so an old handle can't match a later object, even in a new slab on the same page.
pub type Handle { page: Page, slot: u32, serial: u64 }

Handle is Equal

// An older object has a lower serial. As a method, this would be open to the package's users.
pub fn serial_of(handle: Handle) -> u64 { handle.serial }

// Where an object is: its slab's first page, and its slot there.
pub data Spot { page: Page, slot: u32 }

pub fn spot_of(handle: Handle) -> Spot { Spot { page: handle.page, slot: handle.slot } }

// How many bytes a handle takes when it's stored in an object.
pub const handle_size = 16

// Writes the handle at an offset, so that one object can refer to another.
pub fn Handle.store(self, edit object: [u8], at: Size) {
  require at + handle_size <= object.size
  claim Handle.load(object, at) == self
  claim every i in 0..object.size { at <= i < at + handle_size or object[i] == old object[i] }
  claim never panics

  object.store_le32(at, @page)
  object.store_le32(at + 4, @slot)
  object.store_le64(at + 8, @serial)
}

// Reads a handle that was stored. It's checked when it's used, like any other. Serials start at 1,
// so zeroed bytes give one that's never live, like a null pointer.
pub fn Handle.load(object: [u8], at: Size) -> Handle {
  require at + handle_size <= object.size
  claim never panics

  Handle {
    page: object.load_le32(at),
    slot: object.load_le32(at + 4),
    serial: object.load_le64(at + 8),
  }
}

// The handle's object has been freed already, or it never had one.
pub data NotInUse {}

NotInUse is Shown {
  fn text(self) -> Text { "the handle doesn't refer to an object that's in use" }
}

// The layout is that of a slab of the usual size.
type Cache {
  layout: Layout,
  lists: SlabLists,
  auto_reset: Bool,
  slabs_made: Int = 0,
  slabs_released: Int = 0,
}

// What a cache holds now, and how many slabs have come and gone.
pub data Stats {
  // These two are for a slab of the usual size. Some of the cache's slabs may be smaller.
  pages_per_slab: Size,
  objects_per_slab: Size,

  // In all of its slabs, including the empty ones.
  pages_held: Int,
  objects_in_use: Size,

  // How many of those in use are marked as spare.
  spare_objects: Size = 0,
  full_slabs: Size,
  partial_slabs: Size,
  empty_slabs: Size,
  slabs_made: Int,
  slabs_released: Int,
}

// A pool of up to this many bytes tends to stay in the processor's cache.
const prefetch_above = 2 << 20

pub type Caches {
  pub readonly pages: PagePool,
  pub readonly live_count: Int,
  memory: List<u8>,

  // What the constructors left in the slabs of caches that reset their objects, at the same
  // addresses as in `memory`. Each object has its own copy, since a constructor runs only once and
  // needn't build them all alike. It's empty until there's such a cache.
  originals: List<u8> = [],

  // For each page, whether it has had objects in it. The others are still all zeros.
  is_dirty: List<Bool>,
  caches: List<Cache>,

  // No cache before this one has an empty slab, so a search for one can start here.
  search_start: Size,

  // For each page, the slab that starts there, if one does. A slab is known by its first page.
  slabs: PageLists<Slab>,
  pub readonly last_serial: Serial,

  // For each page, how many objects its slab has in use.
  counts: ProofOnly<List<Int>>,
}
  claim serials_are_issued(@slabs, @last_serial)
  claim @memory.size == @pages.page_count * page_size and @is_dirty.size == @pages.page_count
  claim @originals.size == if @caches.any(cache => cache.auto_reset) { @memory.size } else { 0 }
  claim @slabs.size() == @pages.page_count + @caches.size
  claim every index, cache in @caches {
    cache.lists.head == @pages.page_count + index and cache.lists.fits(@slabs)
  }

  claim every index, cache in @caches { index >= @search_start or not cache.lists.has_empty() }

  // The count of live objects agrees with the slabs.
  claim @counts.size == @pages.page_count and @live_count == @counts.sum()
  claim every page, count in @counts { count == @slabs.record(u32(page)).in_use }

  // Each slab has as many of its cache's objects as fit in the block that the pool has lent it.
  claim every page: Page {
    if @slab_at(page) is some(slab) {
      slab.cache < @caches.size
        and slab.object_size == @caches[slab.cache].layout.object_size
        and slab.order <= @caches[slab.cache].layout.order
        and slab.slots.size == @caches[slab.cache].layout.capacity_in(slab.order)
        and @pages.lent_size(page) == slab.page_count()
    } else {
      @pages.lent_size(page) == 0
    }
  }

  // Each slab is on the list that matches its occupancy, and no other page is on any.
  claim every page: Page {
    if @slab_at(page) is some(slab) {
      slab.cache < @caches.size and @caches[slab.cache].lists.find(@slabs, page) == slab.occupancy()
    } else {
      @slabs.list_of(page)
        == if @pages.page_count <= page < @slabs.size() { Int(page) } else { no_list }
    }
  }

  // No live object is moved, or has its bytes changed.
  claim every pub method except [bytes] { @keeps_objects(old self) }

  // Making or releasing a slab doesn't change which objects are in use.
  claim every pub method except [bytes, allocate, free] { @has_same_objects(old self) }
  claim every pub method except [bytes, allocate, free] { @has_same_spots(old self) }

  // An object that's free, in a cache that resets them, stays as its constructor left it.
  claim every pub method except [bytes, free] {
    if (old self).free_objects_are_reset() { @free_objects_are_reset() }
  }

  // An original is only written when its slab is made.
  claim every pub method except [bytes, add, make_slab] { @originals == old @originals }

  // A cache stays, with the layout and the option that it was given.
  claim every pub method except [bytes, add] { @count() == (old self).count() }
  claim every pub method except [bytes] {
    every id: CacheId {
      not (old self).has(id)
        or (@layout_of(id) == (old self).layout_of(id) and @resets(id) == (old self).resets(id))
    }
  }

  // Slabs come and go only in the two methods that construct and destroy their objects.
  claim every pub method except [bytes, make_slab, release_slab] {
    every page: Page { @starts_slab(page) == (old self).starts_slab(page) }
  }

  // Nothing brings a freed handle back to life.
  claim every pub method except [bytes] {
    every handle: Handle {
      if (old self).has_expired(handle) { @has_expired(handle) }
    }
  }

pub fn Caches.new(page_count: PageCount) -> Caches {
  Caches {
    pages: PagePool.new(page_count),
    live_count: 0,
    memory: List.filled(page_count * page_size, u8(0)),
    is_dirty: List.filled(page_count, false),
    caches: [],
    search_start: 0,
    slabs: PageLists.new(page_count, Slab.blank()),
    last_serial: 0,
    counts: proof_only(range_list(0, page_count).map(_ => 0)),
  }
}

pub fn Caches.add(edit self, layout: Layout, auto_reset: Bool) -> CacheId {
  claim result.index == (old self).count() and @count() == (old self).count() + 1
  claim @layout_of(result) == layout and @resets(result) == auto_reset
  claim if (old self).resets_any() { @originals == old @originals }

  // As with the pool, the machine only has to supply the pages of this that get written to.
  if auto_reset and not @resets_any() { @originals = List.filled(@memory.size, u8(0)) }

  @caches.push(Cache { layout, lists: SlabLists.new(edit @slabs, Slab.blank()), auto_reset })
  CacheId { index: u32(@caches.size - 1) }
}

pub fn Caches.has(self, id: CacheId) -> Bool { id.index < @caches.size }

// Whether any cache resets its objects.
pub fn Caches.resets_any(self) -> Bool { not @originals.is_empty() }

// Whether a cache has a slab on its partial list or its empty list.
pub fn Caches.has_room(self, id: CacheId) -> Bool {
  require @has(id)
  claim result == @has_free_object(id)

  lists = @caches[id.index].lists
  proof listed_by_occupancy(self, id)
  prove if lists.has_room() { @occupancy(id, lists.current()) is some(:partial | :empty) }
  lists.has_room()
}

// Whether there's a free block for a slab of the cache's usual size.
pub fn Caches.has_usual_block(self, id: CacheId) -> Bool {
  require @has(id)
  claim result == (@layout_of(id) is some(usual) and @pages.has_block_of(usual.page_count()))
  claim if result { @has_block_for(id) }

  @pages.has_block(@caches[id.index].layout.order)
}

// Whether there's a free block for one of the cache's objects, or there may be an empty slab to
// release. In a full pool there seldom is, and this is much cheaper than trying.
pub fn Caches.may_grow(self, id: CacheId) -> Bool {
  require @has(id)
  claim result or not (@has_block_for(id) or @has_empty_slab())

  @largest_block_for(id) is not none or @search_start < @caches.size
}

// The order of the smallest block that holds one of a cache's objects.
pub fn Caches.smallest_order(self, id: CacheId) -> Order {
  require @has(id)

  @caches[id.index].layout.smallest_order()
}

// Returns the first cache that has an empty slab, if any has.
pub fn Caches.find_empty_slab(edit self) -> CacheId? {
  claim if result is some(id) { @has(id) and @has_slab(id, :empty) } else { not @has_empty_slab() }
  claim identical(self, Caches { ..old self, search_start: @search_start })

  while @search_start < @caches.size {
    if @caches[@search_start].lists.has_empty() { return CacheId { index: u32(@search_start) } }
    @search_start += 1
  }

  none
}

// Takes a free object from a partial slab, or else from an empty one. Returns none if there's none.
pub inline fn Caches.allocate(edit self, id: CacheId) -> Handle? {
  require @has(id)
  claim (result is not none) == (old self).has_free_object(id)
  claim if result is some(handle) {
    @is_live(handle)
      and not (old self).is_live(handle)
      and @end_of(spot_of(handle)) - @start_of(spot_of(handle)) == @object_size(id)
  }

  claim every other: Handle {
    result == other or @is_live(other) == (old self).is_live(other)
  }

  claim if result is some(handle) {
    @has_one_more(old self, spot_of(handle))
  } else {
    identical(self, old self)
  }

  // Partial slabs are used first.
  claim if result is some(handle) {
    (old self).occupancy(id, handle.page)
      == if (old self).has_slab(id, :partial) { Occupancy.partial } else { Occupancy.empty }
  }

  claim if result is some(handle) and @resets(id) and (old self).free_objects_are_reset() {
    @is_original(spot_of(handle))
  }

  claim @memory == old @memory
  claim never panics except [next_serial]
  claim terminates
  claim never allocates

  if not @has_room(id) { return none }
  proof listed_by_occupancy(self, id)
  proof live_count_is_bounded(self)
  edit lists = @caches[id.index].lists
  page = lists.current()
  prove lists.has_room()
  prove (old self).occupancy(id, page) is some(:partial | :empty)
  edit slab = @slabs.record(page)

  @live_count += 1
  @last_serial = next_serial(@last_serial)
  slot = slab.take_slot(@last_serial)
  @counts = proof_only(@counts.with_item_at(page, slab.in_use))
  is_full = slab.is_full()
  lists.note_allocation(@slabs, is_full)

  // The cache's next object may not have been used for a long time, so start to fetch it now. If
  // there's none, this looks at the head of the lists, and the hints do nothing useful.
  if @memory.size > prefetch_above {
    next = @slabs.record(lists.current())
    next.slots.prefetch(next.first_free)
    @memory.prefetch(next.address(lists.current(), next.first_free))
  }

  Handle { page, slot, serial: @last_serial }
}

// Returns an object to its slab, and leaves its bytes as they are.
pub inline fn Caches.free(edit self, handle: Handle) fails NotInUse {
  claim fails == not (old self).is_live(handle)
  claim if fails { identical(self, old self) } else { @has_expired(handle) }
  claim if succeeds { (old self).has_one_more(self, spot_of(handle)) }
  claim every other: Handle {
    other == handle or @is_live(other) == (old self).is_live(other)
  }

  claim if succeeds { @is_free(spot_of(handle)) }
  claim if (old self).free_objects_are_reset() { @free_objects_are_reset_except(spot_of(handle)) }
  claim @memory == old @memory
  claim never panics
  claim terminates
  claim never allocates

  proof live_count_is_bounded(self)
  if not @is_live(handle) { fail NotInUse {} }
  edit slab = @slabs.record(handle.page)

  was_full = slab.is_full()
  @live_count -= 1
  slab.free_slot(handle.slot)
  @counts = proof_only(@counts.with_item_at(handle.page, slab.in_use))

  // Only this slab has changed so far, so it's the only one that may be on the wrong list.
  prove @keeps_other_lists(old self, handle.page)
  prove @keeps_other_slabs(old self, handle.page)
  if slab.in_use == 0 {
    @search_start = min(@search_start, slab.cache)
    @caches[slab.cache].lists.move_to_empty(edit @slabs, handle.page)
  } else if was_full {
    @caches[slab.cache].lists.move_to_partial(edit @slabs, handle.page)
  }
}

// Gives an object that has been freed the bytes that its constructor left in it, if its cache asks
// for that.
pub fn Caches.reset(edit self, freed: Spot) {
  require @is_free(freed)
  claim if (old self).free_objects_are_reset_except(freed) { @free_objects_are_reset() }
  claim if (old self).resets_at(freed.page) {
    @is_original(freed)
  } else {
    identical(self, old self)
  }

  claim identical(self, Caches { ..old self, memory: @memory })
  claim never panics
  claim never allocates

  slab = @slabs.record(freed.page)
  if not @caches[slab.cache].auto_reset { return }

  proof object_is_in_its_block(self, freed)
  proof object_is_apart(self, freed)
  start = slab.address(freed.page, freed.slot)
  end = start + slab.object_size
  @memory[start..end].copy_from(@originals[start..end])
}

// Makes an empty slab out of free pages, and constructs each of its objects. It has the cache's
// usual size, or else that of the largest free block. Returns false if that wouldn't hold an
// object.
pub fn Caches.make_slab(edit self, id: CacheId, construct: fn(edit [u8])) -> Bool {
  require @has(id)
  claim result == (old self).has_block_for(id)
  claim if result { @has_slab(id, :empty) } else { identical(self, old self) }

  // The objects are constructed once, in just the slab that appears.
  claim visit_objects.calls.size == Int(result) except [construct]
  claim before visit_objects(_, page, layout) {
    not (old self).starts_slab(page) and (old self).is_best_layout(id, layout)
  } except [construct]

  claim every visit_objects(_, page, layout) returned _ { @has_layout(page, layout) } except [
    construct,
  ]

  claim every page: Page {
    @starts_slab(page) == ((old self).starts_slab(page) or visit_objects(page: page) called)
  } except [construct]

  // The originals are what the constructors left, and other slabs keep theirs.
  claim every spot: Spot {
    if @has_slot(spot) and @resets_at(spot.page) {
      if (old self).starts_slab(spot.page) {
        @keeps_original(old self, spot)
      } else {
        @is_original(spot)
      }
    }
  }

  largest_order = @largest_block_for(id) else return false
  edit cache = @caches[id.index]
  layout = cache.layout.limited_to(largest_order)
  page = @pages.take_block(layout.order) else panic("the largest block can be split")

  // Pages that are clean aren't touched, since the machine may not have had to supply them yet.
  slab_start = address_of(page, 0, layout)
  slab_end = address_of(page, layout.capacity, layout)
  edit is_dirty = @is_dirty[Int(page)..slab_end.ceil_div(page_size)]
  if is_dirty.has(true) { @memory[slab_start..slab_end].fill(0) }
  is_dirty.fill(true)

  visit_objects(edit @memory, page, layout, construct)
  if cache.auto_reset {
    @originals[slab_start..slab_end].copy_from(@memory[slab_start..slab_end])
  }

  cache.lists.push_empty(edit @slabs, page)
  prove @keeps_other_lists(old self, page)
  @slabs.record(page) = Slab.new(id.index, layout)
  count_one(edit cache.slabs_made)
  @search_start = min(@search_start, id.index)
  prove @keeps_other_slabs(old self, page)
  prove @keeps_other_lists(old self, page)
  prove @occupancy(id, page) == :empty
  prove every spot: Spot {
    if spot.page == page and @has_slot(spot) {
      slab_start <= @start_of(spot) and @end_of(spot) <= slab_end
    }
  } by {
    objects_are_apart(layout, spot.slot, layout.capacity)
  }

  prove @is_new_or_gone(page)
  proof others_are_kept(old self, self, page, layout.page_count())
  true
}

// Destroys each object of one of the cache's empty slabs, and frees that slab's pages. Returns
// false if the cache has no empty slab.
pub fn Caches.release_slab(edit self, id: CacheId, destroy: fn(edit [u8])) -> Bool {
  require @has(id)
  claim result == (old self).has_slab(id, :empty)
  claim if result { @pages.free_count > old @pages.free_count } else { identical(self, old self) }
  claim @pages.page_count == old @pages.page_count
  claim every other: CacheId {
    not @has_free_object(other) or (old self).has_free_object(other)
  }

  // The objects are destroyed once, in just the slab that goes, and none of them is in use.
  claim visit_objects.calls.size == Int(result) except [destroy]
  claim before visit_objects(_, page, layout) {
    (old self).occupancy(id, page) == :empty and (old self).has_layout(page, layout)
  } except [destroy]

  claim every page: Page {
    @starts_slab(page) == ((old self).starts_slab(page) and not visit_objects(page: page) called)
  } except [destroy]

  proof listed_by_occupancy(self, id)
  proof empty_slabs_are_listed(self, id)
  edit cache = @caches[id.index]
  page = cache.lists.pop_empty(edit @slabs) else return false
  prove @keeps_other_lists(old self, page)
  prove (old self).occupancy(id, page) == :empty

  layout = cache.layout.limited_to(@slabs.record(page).order)
  visit_objects(edit @memory, page, layout, destroy)
  @slabs.record(page) = Slab.blank()
  @pages.give_back(page, layout.order)
  count_one(edit cache.slabs_released)
  prove @keeps_other_slabs(old self, page)
  prove @keeps_other_lists(old self, page)
  proof others_are_kept(old self, self, page, layout.page_count())
  true
}

pub fn Caches.is_live(self, handle: Handle) -> Bool { @slab_of(handle) is not none }

// Returns the cache that a live object came from.
pub fn Caches.cache_of(self, handle: Handle) -> CacheId? {
  claim if result is some(id) {
    @has(id) and handle.page < @pages.page_count and handle.slot < max_capacity
  }

  slab = try @slab_of(handle)
  CacheId { index: slab.cache }
}

// Returns the handle of the object that's in use at a spot, if one is.
pub fn Caches.handle_at(self, spot: Spot) -> Handle? {
  if not @slabs.has(spot.page) { return none }
  serial = try @slabs.record(spot.page).slots.get(spot.slot)
  if serial <= max_serial { Handle { page: spot.page, slot: spot.slot, serial } } else { none }
}

// How many objects are in use in the slab that starts at a page, or 0 if none does.
pub fn Caches.in_use_at(self, page: Page) -> Int {
  if @slabs.has(page) { @slabs.record(page).in_use } else { 0 }
}

// Returns where a live object starts, in bytes from the start of the pool.
pub fn Caches.address(self, handle: Handle) -> Size? {
  claim if @is_live(handle) {
    result is some(start) and start == @start_of(spot_of(handle))
  } else {
    result is none
  }

  slab = try @slab_of(handle)
  slab.address(handle.page, handle.slot)
}

pub fn Caches.bytes(self, handle: Handle) -> edit [u8]? {
  slab = try @slab_of(handle)
  start = slab.address(handle.page, handle.slot)
  @memory[start..start + slab.object_size]
}

// Returns the first page of each slab on one of a cache's lists.
pub fn Caches.slabs_on(self, id: CacheId, occupancy: Occupancy) -> List<Page> {
  require @has(id)
  claim every page: Page { result.has(page) == (@occupancy(id, page) == occupancy) }
  claim every j in 0..result.size {
    every i in 0..j { result[i] != result[j] }
  }

  @caches[id.index].lists.pages(@slabs, occupancy)
}

// This walks the cache's lists, so that allocating and freeing have fewer counts to keep.
pub fn Caches.stats(self, id: CacheId, count_marks: pure fn(Page) -> MarkCount) -> Stats {
  require @has(id)

  cache = @caches[id.index]
  full = @slabs_on(id, :full)
  partial = @slabs_on(id, :partial)
  empty = @slabs_on(id, :empty)
  all = full + partial + empty

  // No slab is on two lists, so there are too few for the sums to overflow.
  prove every page in full { @occupancy(id, page) == :full }
  prove every page in partial { @occupancy(id, page) == :partial }
  prove every page in empty { @occupancy(id, page) == :empty }
  prove every page in all { @starts_slab(page) and page < @pages.page_count }
  proof joined_are_distinct(full, partial)
  proof joined_are_distinct(full + partial, empty)
  proof pigeonhole_in_range(all, page => Int(page), 0, 1 << 31)
  prove every page in all {
    @slabs.has(page)
      and 0 <= @slabs.record(page).in_use <= max_capacity
      and 0 <= @slabs.record(page).page_count() <= 1 << 31
  }

  Stats {
    pages_per_slab: cache.layout.page_count(),
    objects_per_slab: cache.layout.capacity,
    pages_held: all.sum(page => @slabs.record(page).page_count()),
    objects_in_use: all.sum(page => @slabs.record(page).in_use),
    spare_objects: all.sum(page => count_marks(page)),
    full_slabs: full.size,
    partial_slabs: partial.size,
    empty_slabs: empty.size,
    slabs_made: cache.slabs_made,
    slabs_released: cache.slabs_released,
  }
}

// Returns the order of the largest free block, if that would hold one of a cache's objects.
fn Caches.largest_block_for(self, id: CacheId) -> Order? {
  require @has(id)
  claim (result is not none) == @has_block_for(id)

  order = try @pages.largest_order()
  if @caches[id.index].layout.fits_in(order) { order } else { none }
}

// Whether there's an object at a spot that nobody is using.
fn Caches.is_free(self, spot: Spot) -> Bool {
  @slabs.has(spot.page)
    and @slabs.record(spot.page).slots.get(spot.slot) is some(word)
    and word > max_serial
}

// Returns the slab that has a handle's object, if that object is still in use.
fn Caches.slab_of(self, handle: Handle) -> read Slab? {
  if not @slabs.has(handle.page) { return none }
  slab = @slabs.record(handle.page)
  serial = try slab.slots.get(handle.slot)
  if serial == handle.serial and serial <= max_serial { slab } else { none }
}

// These two are apart so that a claim can allow just their overflows, which would take centuries at
// one call every nanosecond.
pub inline fn next_serial(last: Serial) -> Serial { last + 1 }

pub inline fn count_one(edit count: Int) { count += 1 }

// Calls a constructor or a destructor on each object of a slab.
fn visit_objects(edit memory: [u8], page: Page, layout: Layout, visit: fn(edit [u8])) {
  spec start = Int(page) * page_size
  spec end = start + layout.page_count() * page_size

  // There's one call for each slot, in order, and it's given just that slot's object.
  claim visit_object.calls.size == layout.capacity except [visit]
  claim before visit_object(_, address, size) {
    address == start + visit_object.calls.size * layout.stride and size == layout.object_size
  } except [visit]

  claim memory.size == old memory.size
  claim every at in 0..memory.size { start <= at < end or memory[at] == old memory[at] }

  for slot in 0..layout.capacity {
    // Each object is inside the slab, so the callback can't reach any other slab's bytes.
    proof objects_are_apart(layout, slot, slot)
    visit_object(edit memory, address_of(page, slot, layout), layout.object_size, visit)
  }
}

// A claim can't count the calls of a function parameter, so they all go through here.
fn visit_object(edit memory: [u8], address: Int, size: Span, visit: fn(edit [u8])) {
  visit(edit memory[address..address + size])
}

fn address_of(page: Page, slot: Size, layout: Layout) -> Int {
  Int(page) * page_size + layout.offset(slot)
}
