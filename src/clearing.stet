// Chooses a block of pages to clear, by offering all of its objects to their owners.
//
// A block's objects are those of every slab that overlaps it, but this only looks at the slabs that
// start in it. Slabs and blocks both start at a multiple of their size, so the only other kind is a
// larger slab that has the whole block inside it. That slab's first block has the same objects, and
// wins the tie.

import ./caches { Caches, Spot }
import ./marks { Marks }
import ./page_lists { Page }
import ./page_pool { PageCount }

// The pages from `start` up to, but not including, `end`.
pub data Block { start: Page, end: Page }

// Of the blocks of this many pages that qualify, returns the first with the fewest objects.
pub fn choose_block(caches: Caches, marks: Marks, size: PageCount) -> Block? {
  var best: Block? = none, fewest = 0
  for index in 0..caches.pages.page_count / size {
    block = Block { start: u32(index * size), end: u32(index * size + size) }
    count = block.count_offers(caches, marks) else continue
    if best is none or count < fewest {
      best = block
      fewest = count
    }
  }

  best
}

// How many offers it would take to clear the block. Returns none if it doesn't qualify, because it
// has an object that can't be offered, or no object at all.
pub fn Block.count_offers(self, caches: Caches, marks: Marks) -> Int? {
  var count = 0
  for page in @start..@end {
    offerable = marks.offerable_at(page)
    if offerable != caches.in_use_at(page) { return none }
    count += offerable
  }

  if count > 0 { count } else { none }
}

// Ends any mark of an object that has just been freed. Returns whether a block may have come to
// qualify, because that was its slab's last object that couldn't be offered.
pub fn note_freed(caches: Caches, edit marks: Marks, spot: Spot) -> Bool {
  was_in_the_way = not marks.can_offer(spot)
  marks.remove(spot)
  was_in_the_way and marks.offerable_at(spot.page) == caches.in_use_at(spot.page)
}
