// Keeps track of which pages are free, as a buddy allocator.
//
// Pages are handed out in blocks. A block of order n is 2^n pages in a row, and starts at a
// multiple of 2^n. Its buddy is the other half of the block of order n + 1 that contains it. A
// large block is split to make a small one, and two free buddies are always joined again.

import ./page_lists { ListId, Page, PageLists }

// Pages and list heads are numbered together in a u32, so pages get half of its range.
pub const max_order = 31

pub type PageCount = Int where 1 <= it <= 1 << max_order
pub type Order = Int where 0 <= it <= max_order

pub type PagePool {
  pub readonly page_count: PageCount,
  pub readonly free_count: Size,

  // A page's record is the order of the free block that starts there, if one does.
  lists: PageLists<u8?>,

  // For each order, the list of free blocks. A block is known by its first page.
  free_blocks: List<ListId>,

  // Bit n is set if there's a free block of order n.
  available_orders: u32 = 0,
}

pub fn PagePool.new(page_count: PageCount) -> PagePool {
  var lists = PageLists<u8?>.new(page_count, none)
  free_blocks = List.filled_by(max_order + 1, _ => lists.add_list(none))
  var pool = PagePool { page_count, free_count: 0, lists, free_blocks }

  // There's a block for each bit of the page count, with the largest first.
  while pool.free_count < page_count {
    pool.give_back(u32(pool.free_count), u32(page_count - pool.free_count).bit_width() - 1)
  }

  pool
}

// Whether there's a free block of this order, or a larger one to split.
pub fn PagePool.has_block(self, order: Order) -> Bool { @available_orders >> order != 0 }

// Takes a block out of the smallest free one that's large enough, and returns its first page.
pub fn PagePool.take_block(edit self, order: Order) -> Page? {
  if not @has_block(order) { return none }
  found = order + (@available_orders >> order).trailing_zeros()
  page = @lists.first(@free_blocks[found]) else panic("an available order has a block")
  @unlist(page, found)

  // Each split keeps the lower half, and leaves the upper half free.
  for half in reverse order..found { @list(page + u32(1 << half), half) }
  @free_count -= 1 << order
  page
}

// Frees a block that `take_block` returned for this order.
pub fn PagePool.give_back(edit self, first_page: Page, order: Order) {
  var page = first_page, joined = order
  loop {
    buddy = page ^ u32(1 << joined)
    if buddy >= @page_count or @lists.record(buddy) != u8(joined) { break }
    @unlist(buddy, joined)
    page = min(page, buddy)
    joined += 1
  }

  @list(page, joined)
  @free_count += 1 << order
}

fn PagePool.list(edit self, page: Page, order: Order) {
  @lists.push_front(@free_blocks[order], page)
  @lists.record(page) = u8(order)
  @available_orders |= u32(1 << order)
}

fn PagePool.unlist(edit self, page: Page, order: Order) {
  @lists.remove(page)
  @lists.record(page) = none
  if @lists.first(@free_blocks[order]) is none { @available_orders &= ~u32(1 << order) }
}
