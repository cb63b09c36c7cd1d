// Which of one slab's objects are marked as spare.

import ./caches { Spot }
import ./layout { max_capacity }

pub type MarkCount = Int where 0 <= it <= max_capacity

// Marks are numbered from 1, in the order they were made, and a cache's are linked in that order. A
// slot with no mark has the number 0.
pub data Mark { number: Int, previous: Spot, next: Spot }

// The list only reaches as far as a slot has been marked, so it costs nothing until one is.
pub type SlabMarks { pub readonly slots: List<Mark>, pub readonly count: MarkCount }

pub fn SlabMarks.new() -> SlabMarks { SlabMarks { slots: [], count: 0 } }

// Has just the head of an empty ring, which stands for no object.
pub fn SlabMarks.with_head(head: Spot) -> SlabMarks {
  SlabMarks { slots: [no_mark(head)], count: 0 }
}

pub fn SlabMarks.number(self, slot: Int) -> Int { @slots.get(slot)?.number else 0 }

internal fn SlabMarks.add(edit self, slot: u32, mark: Mark) {
  @slots.grow_to(Int(slot) + 1, no_mark(mark.next))
  @slots[slot] = mark
  @count += 1
}

internal fn SlabMarks.remove(edit self, slot: u32) {
  @slots[slot].number = 0
  @count -= 1
}

internal fn SlabMarks.set_next(edit self, slot: u32, next: Spot) { @slots[slot].next = next }

internal fn SlabMarks.set_previous(edit self, slot: u32, previous: Spot) {
  @slots[slot].previous = previous
}

fn no_mark(neighbor: Spot) -> Mark { Mark { number: 0, previous: neighbor, next: neighbor } }
