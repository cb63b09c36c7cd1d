// Which of one slab's objects are marked as spare.

import ./caches { Spot }
import ./layout { max_capacity }

pub type MarkCount = Int where 0 <= it <= max_capacity

// Marks are numbered from 1, in the order they were made, and a cache's are linked in that order. A
// slot with no mark has the number 0.
pub data Mark { number: Int, previous: Spot, next: Spot }

// The list only reaches as far as a slot has been marked, so it costs nothing until one is.
pub type SlabMarks {
  pub readonly slots: List<Mark>,
  pub readonly count: MarkCount = 0,

  // The cutoff that was in force when a mark was last added, and how many marks are no later than
  // that. Any newer cutoff is after them all, so moving it doesn't have to visit the slabs.
  pub readonly cutoff: Int = 0,
  early_count: MarkCount = 0,
}

pub fn SlabMarks.new() -> SlabMarks { SlabMarks { slots: [] } }

// Has just the head of an empty ring, which stands for no object.
pub fn SlabMarks.with_head(head: Spot) -> SlabMarks { SlabMarks { slots: [no_mark(head)] } }

pub fn SlabMarks.number(self, slot: Int) -> Int { @slots.get(slot)?.number else 0 }

// How many of the marks are no later than the cutoff that's in force.
pub fn SlabMarks.count_up_to(self, cutoff: Int) -> MarkCount {
  if cutoff == @cutoff { @early_count } else { @count }
}

// Adds a mark that's later than the cutoff that's in force.
internal fn SlabMarks.add(edit self, slot: u32, mark: Mark, cutoff: Int) {
  @early_count = @count_up_to(cutoff)
  @cutoff = cutoff
  @slots.grow_to(Int(slot) + 1, no_mark(mark.next))
  @slots[slot] = mark
  @count += 1
}

internal fn SlabMarks.remove(edit self, slot: u32) {
  if @slots[slot].number <= @cutoff { @early_count -= 1 }
  @slots[slot].number = 0
  @count -= 1
}

internal fn SlabMarks.set_next(edit self, slot: u32, next: Spot) { @slots[slot].next = next }

internal fn SlabMarks.set_previous(edit self, slot: u32, previous: Spot) {
  @slots[slot].previous = previous
}

fn no_mark(neighbor: Spot) -> Mark { Mark { number: 0, previous: neighbor, next: neighbor } }
