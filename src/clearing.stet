// Chooses a block of pages to clear, by offering all of its objects to their owners.
//
// A block's objects are those of every slab that overlaps it, but this only looks at the slabs that
// start in it. Slabs and blocks both start at a multiple of their size, so the only other kind is a
// larger slab that has the whole block inside it. That slab's first block has the same objects, and
// wins the tie.

part proofs/clearing

import ./caches { Caches, Spot }
import ./layout { max_capacity }
import ./marks { Marks }
import ./page_lists { Page }
import ./page_pool { PageCount }
import ./slab_marks { Mark }
import ./slabs { max_serial }

// The pages from `start` up to, but not including, `end`.
pub data Block { start: Page, end: Page }

// Of the blocks of this many pages that qualify, returns the first with the fewest objects.
pub fn choose_block(caches: Caches, marks: Marks, size: PageCount) -> Block? {
  claim (result is not none) == has_block_to_clear(caches, marks, size)
  claim is_best_before(caches.pages.page_count, result, caches, marks, size)

  var best: Block? = none, fewest = 0
  for index in 0..caches.pages.page_count / size {
    invariant is_best_before(index * size, best, caches, marks, size)
    invariant if best is some(chosen) {
      fewest == chosen.offer_count(marks) and chosen.start < index * size
    }

    block = Block { start: u32(index * size), end: u32(index * size + size) }

    // No other block starts inside this one, so the search skips none.
    prove every other: Block {
      if other.is_aligned(size, caches.pages.page_count)
          and block.start <= other.start < block.end {
        other == block
      }
    }

    count = block.count_offers(caches, marks) else continue
    if best is none or count < fewest {
      best = block
      fewest = count
    }
  }

  prove every other: Block {
    if other.is_aligned(size, caches.pages.page_count) {
      other.start < caches.pages.page_count / size * size
    }
  }

  best
}

// How many offers it would take to clear the block. Returns none if it doesn't qualify, because it
// has an object that can't be offered, or no object at all.
pub fn Block.count_offers(self, caches: Caches, marks: Marks) -> Int? {
  claim (result is not none) == @qualifies(caches, marks)
  claim if result is some(total) { total == @offer_count(marks) }
  claim never panics

  var count = 0
  for page in @start..@end {
    invariant count == offers_between(marks, @start, page)
    invariant (count > 0)
      == any done: Page { @start <= done < page and marks.offerable_at(done) > 0 }
    invariant every done: Page {
      if @start <= done < page { is_clearable(caches, marks, done) }
    }

    if not is_clearable(caches, marks, page) { return none }
    count += marks.offerable_at(page)
  }

  if count > 0 { count } else { none }
}

// Ends any mark of an object that has just been freed. Returns whether a block may have come to
// qualify, because that was its slab's last object that couldn't be offered.
pub fn note_freed(caches: Caches, edit marks: Marks, spot: Spot) -> Bool {
  was_in_the_way = not marks.can_offer(spot)
  marks.remove(spot)
  was_in_the_way and is_clearable(caches, marks, spot.page)
}

// Whether every object that's in use in the slab that starts at a page can be offered.
fn is_clearable(caches: Caches, marks: Marks, page: Page) -> Bool {
  caches.in_use_at(page) <= marks.offerable_at(page)
}

// The claims above are written in terms of these definitions, which are never compiled.

// Whether each marked object is in use, and is in its own cache's ring.
pub spec fn marks_are_live(caches: Caches, marks: Marks) -> Bool {
  every spot: Spot {
    if marks.has(spot) {
      caches.cache_at(spot) is some(id) and id.index == marks.ring_of(spot)
    }
  }
}

pub spec fn has_block_to_clear(caches: Caches, marks: Marks, size: Int) -> Bool {
  any block: Block {
    block.is_aligned(size, caches.pages.page_count) and block.qualifies(caches, marks)
  }
}

pub spec fn Block.qualifies(self, caches: Caches, marks: Marks) -> Bool {
  (every page: Page {
    if @start <= page < @end { is_clearable(caches, marks, page) }
  }) and any page: Page { @start <= page < @end and marks.offerable_at(page) > 0 }
}

// Whether it has this many pages, starts at a multiple of that, and is inside the pool.
spec fn Block.is_aligned(self, size: Int, page_count: Int) -> Bool {
  opaque

  size > 0 and @start % size == 0 and @end == @start + size and @end <= page_count
}

spec fn Block.offer_count(self, marks: Marks) -> Int { offers_between(marks, @start, @end) }

spec fn offers_between(marks: Marks, start: Page, end: Page) -> Int {
  if end <= start {
    0
  } else {
    offers_between(marks, start, u32(end - 1)) + marks.offerable_at(u32(end - 1))
  }
}

// Whether a block qualifies, and beats every other that does and starts before this page.
spec fn is_best_before(page: Int, best: Block?, caches: Caches, marks: Marks, size: Int) -> Bool {
  (if best is some(chosen) {
    chosen.is_aligned(size, caches.pages.page_count) and chosen.qualifies(caches, marks)
  })
    and every other: Block {
      if other.start < page
          and other.is_aligned(size, caches.pages.page_count)
          and other.qualifies(caches, marks) {
        best is some(chosen)
          and (chosen.offer_count(marks) < other.offer_count(marks)
            or (chosen.offer_count(marks) == other.offer_count(marks)
              and chosen.start <= other.start))
      }
    }
}
