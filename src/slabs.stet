// One slab's bookkeeping: which of its objects are in use, and a chain of those that are free.
//
// It's kept outside the pool. The usual trick of threading the chain through the free objects would
// spoil what their constructors built.

import ./layout { Layout, Span, max_capacity, page_size, stride_for }
import ./page_lists { Page }
import ./page_pool { max_order }
import ./slab_lists { Occupancy }

// A slab has a word for each of its slots. While the object is in use, that's its serial. While
// it's free, it's the number of the next free slot with every bit flipped, which is above any
// serial. The last free slot leads to the number after the slab's last slot.
pub const max_serial = ~u64(u16.max_value()) - 1

pub type Serial = u64 where it <= max_serial

// A page that starts no slab has one with no slots. The size is the same as in the cache's layout,
// and is repeated so that finding an object doesn't have to wait for that.
pub type Slab {
  pub readonly slots: List<u64>,
  pub readonly object_size: Span,
  pub readonly in_use: Int,
  pub readonly cache: u32,
  pub readonly first_free: u16,

  // The order of its block, which is less than its cache's usual one if pages were scattered.
  pub readonly order: u8,

  // The chain from its end to its start: the number after the last slot, and then each free slot.
  chain: ProofOnly<List<Int>>,
}
  claim @slots.size <= max_capacity and @order <= max_order

  // The count agrees with the slots.
  claim @in_use == @slots.count(word => word <= max_serial)

  // The chain goes through as many different slots as are free, so it goes through all of them.
  claim @chain.size == @slots.size - @in_use + 1
  claim @chain[0] == @slots.size and @chain[@chain.size - 1] == @first_free
  claim every i in 1..@chain.size {
    0 <= @chain[i] < @slots.size
      and 0 <= @chain[i - 1] <= @slots.size
      and @slots[@chain[i]] == u64.max_value() - @chain[i - 1]
  }
  claim every j in 0..@chain.size {
    every i in 0..j { @chain[i] != @chain[j] }
  }

// Stands for no slab.
pub fn Slab.blank() -> Slab {
  Slab {
    slots: [],
    object_size: 0,
    in_use: 0,
    cache: 0,
    first_free: 0,
    order: 0,
    chain: proof_only([0]),
  }
}

pub fn Slab.new(cache: u32, layout: Layout) -> Slab {
  claim result.cache == cache and result.object_size == layout.object_size
  claim result.slots.size == layout.capacity and result.order == layout.order and result.in_use == 0
  claim every word in result.slots { word > max_serial }

  Slab {
    slots: List.filled_by(layout.capacity, slot => free_word(u16(slot + 1))),
    object_size: layout.object_size,
    in_use: 0,
    cache,
    first_free: 0,
    order: u8(layout.order),
    chain: proof_only(range_list(0, layout.capacity + 1).map(i => layout.capacity - i)),
  }
}

// Takes the slot that was freed last, and writes a serial in it.
internal inline fn Slab.take_slot(edit self, serial: Serial) -> u16 {
  proved require not @is_full()
  claim result < @slots.size and (old @slots)[result] > max_serial
  claim @slots == (old @slots).with_item_at(result, serial) and @in_use == old @in_use + 1

  slot = @first_free
  @first_free = u16(~replace(edit @slots[slot], serial))
  @in_use += 1
  @chain = proof_only(@chain[..@chain.size - 1])
  slot
}

internal inline fn Slab.free_slot(edit self, slot: u32) {
  proved require slot < @slots.size and @slots[slot] <= max_serial
  claim @slots == (old @slots).with_item_at(slot, free_word(old @first_free))
  claim @slots[slot] > max_serial and @in_use == old @in_use - 1

  @slots[slot] = free_word(@first_free)
  @first_free = u16(slot)
  @in_use -= 1
  @chain = proof_only(@chain + [Int(slot)])
}

pub fn Slab.page_count(self) -> Size { 1 << Int(@order) }

pub fn Slab.is_full(self) -> Bool { @in_use == @slots.size }

// Where one of the slab's objects starts, if the slab starts at this page.
pub fn Slab.address(self, page: Page, slot: u32) -> Int {
  Int(page) * page_size + Int(slot) * stride_for(@object_size)
}

fn free_word(next_free: u16) -> u64 { ~u64(next_free) }

// How many of the objects are in use, going by the slots themselves and not by the count.
pub spec fn Slab.occupancy(self) -> Occupancy {
  claim (result == :full) == @is_full()
  claim (result == :empty) == (@in_use == 0 and @slots.size > 0)

  if every word in @slots { word <= max_serial } { return :full }
  if every word in @slots { word > max_serial } { :empty } else { :partial }
}
