// Which objects their owners have marked as spare, and in what order.
//
// The marks are kept apart from the slabs, so that a kernel that makes none doesn't pay for them.
// Each cache's marks are in a ring, which runs from its head to the oldest, and on to the newest.

import ./caches { CacheId, Spot, count_one }
import ./page_lists { Page }
import ./page_pool { PageCount }
import ./slab_marks { Mark, MarkCount, SlabMarks }

pub type Marks {
  pub readonly count: Int,

  // How many of the marked objects can be offered.
  pub readonly offerable_count: Int,
  page_count: PageCount,

  // For each page, the marks in the slab that starts there. After those comes each cache's head.
  slabs: List<SlabMarks>,
  last_number: Int,

  // A mark with a higher number was made since the allocation began, so its object isn't offered.
  cutoff: Int,
}

pub fn Marks.new(page_count: PageCount) -> Marks {
  slabs = List.filled(page_count, SlabMarks.new())
  Marks { count: 0, offerable_count: 0, page_count, slabs, last_number: 0, cutoff: 0 }
}

// Adds an empty ring for the next cache.
pub fn Marks.add_cache(edit self) {
  @slabs.push(SlabMarks.with_head(Spot { page: u32(@slabs.size), slot: 0 }))
}

pub fn Marks.has(self, spot: Spot) -> Bool { @number(spot) > 0 }

pub fn Marks.can_offer(self, spot: Spot) -> Bool { 0 < @number(spot) <= @cutoff }

// How many objects are marked in the slab that starts at a page.
pub fn Marks.count_at(self, page: Page) -> MarkCount { @slabs.get(page)?.count else 0 }

// How many of those can be offered.
pub fn Marks.offerable_at(self, page: Page) -> MarkCount {
  @slabs.get(page)?.count_up_to(@cutoff) else 0
}

// Marks one of a cache's objects, unless it has a mark already.
pub fn Marks.add(edit self, cache: CacheId, spot: Spot) {
  if @has(spot) { return }
  head = @head_of(cache)
  newest = @slabs[head.page].slots[head.slot].previous

  count_one(edit @last_number)
  mark = Mark { number: @last_number, previous: newest, next: head }
  @slabs[spot.page].add(spot.slot, mark, @cutoff)
  @slabs[newest.page].set_next(newest.slot, spot)
  @slabs[head.page].set_previous(head.slot, spot)
  @count += 1
}

// Takes away an object's mark, if it has one.
pub fn Marks.remove(edit self, spot: Spot) {
  if not @has(spot) { return }
  mark = @slabs[spot.page].slots[spot.slot]

  if mark.number <= @cutoff { @offerable_count -= 1 }
  @slabs[mark.previous.page].set_next(mark.previous.slot, mark.next)
  @slabs[mark.next.page].set_previous(mark.next.slot, mark.previous)
  @slabs[spot.page].remove(spot.slot)
  @count -= 1
}

// Until the next call, the objects that can be offered are those that are marked now, and stay so.
pub fn Marks.start_offers(edit self) {
  @cutoff = @last_number
  @offerable_count = @count
}

// Of the cache's objects that can be offered, returns the one that has been marked longest.
pub fn Marks.oldest(self, cache: CacheId) -> Spot? {
  head = @head_of(cache)
  oldest = @slabs[head.page].slots[head.slot].next
  if @can_offer(oldest) { oldest } else { none }
}

// Returns the first object that can be offered in the slab that starts at a page.
pub fn Marks.first_offerable(self, page: Page) -> Spot? {
  slab = try @slabs.get(page)
  slot = try slab.slots.find_where(mark => 0 < mark.number <= @cutoff)
  Spot { page, slot: u32(slot) }
}

fn Marks.number(self, spot: Spot) -> Int { @slabs.get(spot.page)?.number(spot.slot) else 0 }

fn Marks.head_of(self, cache: CacheId) -> Spot {
  Spot { page: u32(@page_count + cache.index), slot: 0 }
}
