// Which objects their owners have marked as spare.
//
// The marks are kept apart from the slabs, so that a kernel that makes none doesn't pay for them.

import ./caches { Spot, count_one }
import ./page_lists { Page }
import ./page_pool { PageCount }
import ./slab_marks { Mark, MarkCount, SlabMarks }

pub type Marks {
  pub readonly count: Int,

  // For each page, the marks in the slab that starts there.
  slabs: List<SlabMarks>,
  last_number: Int,
}

pub fn Marks.new(page_count: PageCount) -> Marks {
  Marks { count: 0, slabs: List.filled(page_count, SlabMarks.new()), last_number: 0 }
}

pub fn Marks.has(self, spot: Spot) -> Bool { @number(spot) > 0 }

// How many objects are marked in the slab that starts at a page.
pub fn Marks.count_at(self, page: Page) -> MarkCount { @slabs.get(page)?.count else 0 }

// Marks an object, unless it has a mark already.
pub fn Marks.add(edit self, spot: Spot) {
  if @has(spot) { return }
  count_one(edit @last_number)
  @slabs[spot.page].add(spot.slot, Mark { number: @last_number })
  @count += 1
}

// Takes away an object's mark, if it has one.
pub fn Marks.remove(edit self, spot: Spot) {
  if not @has(spot) { return }
  @slabs[spot.page].remove(spot.slot)
  @count -= 1
}

fn Marks.number(self, spot: Spot) -> Int { @slabs.get(spot.page)?.number(spot.slot) else 0 }
