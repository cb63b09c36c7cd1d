// A row of marks. It says which of one slab's objects are spare, or else holds the head of a ring.

import ./caches { Spot }
import ./layout { max_capacity }

pub type MarkCount = Int where 0 <= it <= max_capacity

// Marks are numbered from 1, in the order they were made, and a cache's are linked in that order. A
// slot with no mark has the number 0.
pub data Mark {
  number: Int,
  previous: Spot,
  next: Spot,

  // The index of the cache whose ring it's in, or `no_ring`.
  ring: ProofOnly<Int>,
}

pub const no_ring = -1

// The list only reaches as far as a slot has been marked, so it costs nothing until one is.
pub type MarkRow {
  pub readonly slots: List<Mark>,
  pub readonly count: MarkCount = 0,

  // The cutoff that was in force when a mark was last added, and how many marks are no later than
  // that. Any newer cutoff is after them all, so moving it doesn't have to visit the slabs.
  pub readonly cutoff: Int = 0,
  early_count: MarkCount = 0,
}
  claim @slots.size <= max_capacity
  claim @count == @slots.count(mark => mark.number > 0)
  claim @early_count == @slots.count(mark => 0 < mark.number <= @cutoff)

pub fn MarkRow.new() -> MarkRow { MarkRow { slots: [] } }

// Has just the head of an empty ring, which stands for no object.
pub fn MarkRow.with_head(head: Spot, ring: ProofOnly<Int>) -> MarkRow {
  MarkRow { slots: [Mark { number: 0, previous: head, next: head, ring }] }
}

pub fn MarkRow.number(self, slot: Int) -> Int { @slots.get(slot)?.number else 0 }

// How many of the marks are no later than the cutoff that's in force.
pub fn MarkRow.count_up_to(self, cutoff: Int) -> MarkCount {
  claim if @knows(cutoff) { result == @slots.count(mark => 0 < mark.number <= cutoff) }

  if cutoff == @cutoff { @early_count } else { @count }
}

// Adds a mark that's later than the cutoff that's in force.
internal fn MarkRow.add(edit self, slot: u32, mark: Mark, cutoff: Int) {
  proved require slot < max_capacity and @number(slot) == 0
  proved require @knows(cutoff) and mark.number > cutoff >= 0
  claim @count == old @count + 1 and @cutoff == cutoff
  claim @count_up_to(cutoff) == (old self).count_up_to(cutoff)
  claim @slots.size == max(old @slots.size, slot + 1) and identical(@slots[slot], mark)
  claim every other in 0..@slots.size {
    other == slot
      or if other < old @slots.size {
        identical(@slots[other], old @slots[other])
      } else {
        @slots[other].number == 0 and @slots[other].ring == no_ring
      }
  }

  @early_count = @count_up_to(cutoff)
  @cutoff = cutoff
  @slots.grow_to(Int(slot) + 1, no_mark())
  @slots[slot] = mark
  @count += 1
}

internal fn MarkRow.remove(edit self, slot: u32) {
  proved require @number(slot) > 0

  if @slots[slot].number <= @cutoff { @early_count -= 1 }
  @slots[slot] = no_mark()
  @count -= 1
}

internal fn MarkRow.set_next(edit self, slot: u32, next: Spot) { @slots[slot].next = next }

internal fn MarkRow.set_previous(edit self, slot: u32, previous: Spot) {
  @slots[slot].previous = previous
}

// Its links are never followed.
fn no_mark() -> Mark {
  nowhere = Spot { page: 0, slot: 0 }
  Mark { number: 0, previous: nowhere, next: nowhere, ring: proof_only(no_ring) }
}

// Whether one of the two counts is right for this cutoff.
pub spec fn MarkRow.knows(self, cutoff: Int) -> Bool {
  @cutoff == cutoff or every mark in @slots { mark.number <= cutoff }
}
