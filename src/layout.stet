// Decides how large a cache's slabs are, and where the objects go in one.

import ./page_pool { Order, PageCount, max_order }

pub const page_size = 4096

// Every object starts at a multiple of this, which suits any field up to a u64.
pub const alignment = 8

pub type ObjectSize = Int where it >= 1

// No slab is larger than the largest pool. With that range, finding an object can't overflow.
pub type Span = Int where 0 <= it <= page_size << max_order

// No slab has more objects than a page of the smallest ones.
pub const max_capacity = page_size / alignment

// A slab is one block of pages with `capacity` objects in it, `stride` bytes apart. It holds
// nothing else, since the bookkeeping is kept outside the pool.
pub type Layout {
  pub readonly object_size: Span,
  pub readonly stride: Span,
  pub readonly order: Order,
  pub readonly capacity: Size,
}
  claim 1 <= @object_size <= @stride and @stride % alignment == 0
  claim @stride == stride_for(@object_size)
  claim 1 <= @capacity <= max_capacity and @capacity * @stride <= page_size << @order

  // It has as many objects as fit.
  claim @capacity == (page_size << @order) / @stride

// Chooses a cache's usual layout. Returns none if the pool has no block that's large enough for one
// object.
pub fn Layout.choose(object_size: ObjectSize, page_count: PageCount) -> Layout? {
  claim if result is some(chosen) {
    chosen.object_size == object_size and chosen.page_count() <= page_count
  }

  claim every order: Order {
    if object_size <= block_size(order) <= page_count * page_size { result is not none }
  }

  claim never panics
  claim terminates

  pool_size = page_count * page_size
  if object_size > pool_size { return none }
  stride = stride_for(object_size)

  var order = 0
  while block_size(order) < stride { order += 1 }
  if block_size(order) > pool_size { return none }

  // A larger slab wastes less at its end, but it's harder to find room for. So it doesn't grow past
  // an eighth of the pool just to save space.
  while is_wasteful(order, stride) and 2 * block_size(order) <= pool_size / 8 { order += 1 }

  Layout { object_size, stride, order, capacity: block_size(order) / stride }
}

// Whether a block of this order would hold one object.
pub fn Layout.fits_in(self, order: Order) -> Bool { @object_size <= block_size(order) }

// Returns the layout of the same objects in a block of this order or less.
internal fn Layout.limited_to(self, order: Order) -> Layout {
  proved require @fits_in(order)
  claim result.object_size == @object_size and result.order == min(@order, order)

  if order >= @order { return self }
  Layout { ..self, order, capacity: block_size(order) / @stride }
}

// How far apart objects of this size are.
pub fn stride_for(object_size: Span) -> Int { (object_size + alignment - 1) & ~(alignment - 1) }

pub fn Layout.page_count(self) -> Size { 1 << @order }

// The order of the smallest block that holds one object.
pub fn Layout.smallest_order(self) -> Order {
  claim @object_size <= page_size << result
  claim result == 0 or page_size << result < 2 * @object_size

  var order = @order
  while order > 0 and @fits_in(order - 1) { order -= 1 }

  order
}

// How far an object is from the start of its slab, in bytes.
pub fn Layout.offset(self, slot: Size) -> Int { slot * @stride }

// How many of the objects fit in a block of this order.
pub spec fn Layout.capacity_in(self, order: Order) -> Int { block_size(order) / @stride }

// The objects of one slab are aligned, are inside it, and don't overlap.
pub proof fn objects_are_apart(layout: Layout, slot: Size, later_slot: Size) {
  require slot < layout.capacity
  claim layout.offset(slot) % alignment == 0
  claim layout.offset(slot) + layout.object_size <= layout.page_count() * page_size
  claim if slot < later_slot <= layout.capacity {
    layout.offset(slot) + layout.object_size <= layout.offset(later_slot)
  }
}

fn block_size(order: Order) -> Size { page_size << order }

// Whether more than an eighth of a slab would be left over.
fn is_wasteful(order: Order, stride: Size) -> Bool {
  block_size(order) % stride > block_size(order) / 8
}
