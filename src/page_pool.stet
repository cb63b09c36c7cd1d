// Keeps track of which pages are free, as a buddy allocator.
//
// Pages are handed out in blocks. A block of order n is 2^n pages in a row, and starts at a
// multiple of 2^n. Its buddy is the other half of the block of order n + 1 that contains it. A
// large block is split to make a small one, and two free buddies are always joined again.

import ./page_lists { ListId, Page, PageLists, no_list }

// Pages and list heads are numbered together in a u32, so pages get half of its range.
pub const max_order = 31

pub type PageCount = Int where 1 <= it <= 1 << max_order
pub type Order = Int where 0 <= it <= max_order

pub type PagePool {
  pub readonly page_count: PageCount,
  pub readonly free_count: Size,

  // A page's record is the order of the free block that starts there, if one does.
  lists: PageLists<u8?>,

  // For each order, the list of free blocks. A block is known by its first page.
  free_blocks: List<ListId>,

  // Bit n is set if there's a free block of order n.
  available_orders: u32 = 0,

  // For each page, the size of the free or lent block that starts there, or else 0.
  free_sizes: ProofOnly<List<Int>>,
  lent_sizes: ProofOnly<List<Int>>,
}
  claim @free_sizes.size == @page_count and @lent_sizes.size == @page_count
  claim @free_blocks.size == max_order + 1 and @lists.size() == @page_count + max_order + 1

  // No two blocks overlap, and between them they have every page.
  claim every page in 0..@page_count {
    @free_sizes[page] >= 0 and @lent_sizes[page] >= 0 and page + @block_size(page) <= @page_count
  }
  claim every later in 0..@page_count {
    every page in 0..later { @block_size(later) == 0 or page + @block_size(page) <= later }
  }
  claim @free_count <= @page_count
  claim @free_count == @free_sizes.sum() and @free_count + @lent_sizes.sum() == @page_count

  // Each free block is on its order's list, and the mask says which lists have any.
  claim every page in 0..@page_count {
    if @lists.record(u32(page)) is some(order) {
      order <= max_order
        and @free_sizes[page] == 1 << order
        and @lent_sizes[page] == 0
        and @lists.list_of(page) == @page_count + order
    } else {
      @free_sizes[page] == 0 and @lists.list_of(page) == no_list
    }
  }
  claim every order in 0..=max_order {
    u32(@free_blocks[order]) == @page_count + order and @lists.is_head(@page_count + order)
  }
  claim every order in 0..=max_order {
    has_bit(@available_orders, order) == @lists.has_pages(@page_count + order)
  }

pub fn PagePool.new(page_count: PageCount) -> PagePool {
  claim result.page_count == page_count and result.free_count == page_count
  claim every page: Page { result.lent_size(page) == 0 }

  var lists = PageLists<u8?>.new(page_count, none), free_blocks = List<ListId>()
  for order in 0..max_order + 1 {
    invariant free_blocks.size == order and lists.size() == page_count + order

    free_blocks.push(lists.add_list(none))
  }

  // The pool starts out as if it had all been lent.
  spec zeros = range_list(0, page_count).map(_ => 0)
  var pool = PagePool {
    page_count,
    free_count: 0,
    lists,
    free_blocks,
    free_sizes: proof_only(zeros),
    lent_sizes: proof_only(zeros.with_item_at(0, page_count)),
  }

  // There's a block for each bit of the page count, with the largest first.
  while pool.free_count < page_count {
    invariant every page: Page {
      pool.lent_size(page) == if page == pool.free_count { page_count - page } else { 0 }
    }

    decreases page_count - pool.free_count

    page = u32(pool.free_count)
    order = u32(page_count - page).bit_width() - 1
    pool.note_split(page, 1 << order)
    pool.give_back(page, order)
  }

  pool
}

// Whether there's a free block of this order, or a larger one to split.
pub fn PagePool.has_block(self, order: Order) -> Bool {
  claim result == @has_block_of(1 << order)

  @available_orders >> order != 0
}

// The order of the largest free block, or none if no page is free.
pub fn PagePool.largest_order(self) -> Order? {
  claim if result is some(order) {
    @has_block_of(1 << order) and not @has_block_of((1 << order) + 1)
  } else {
    not @has_block_of(1)
  }

  if @available_orders == 0 { return none }
  largest = @available_orders.bit_width() - 1
  prove @has_block(largest)
  largest
}

// Takes a block out of the smallest free one that's large enough, and returns its first page.
pub fn PagePool.take_block(edit self, order: Order) -> Page? {
  claim (result is not none) == (old self).has_block(order)
  claim if result is some(page) {
    (old self).lent_size(page) == 0 and @has_lent(old self, page, 1 << order)
  } else {
    identical(self, old self)
  }

  claim never panics
  claim terminates

  if not @has_block(order) { return none }
  found = order + (@available_orders >> order).trailing_zeros()
  page = @lists.first(@free_blocks[found]) else panic("an available order has a block")
  @unlist(page, found)

  // Each split keeps the lower half, and leaves the upper half free.
  for half in reverse order..found {
    invariant @has_lent(old self, page, 1 << half)

    @note_split(page, 1 << half)
    @list(page + u32(1 << half), half)
  }

  page
}

// Frees a block that `take_block` returned for this order.
internal fn PagePool.give_back(edit self, first_page: Page, order: Order) {
  proved require @lent_size(first_page) == 1 << order
  claim @has_lent(old self, first_page, 0)
  claim never panics
  claim terminates

  var page = first_page, joined = order
  loop {
    invariant joined <= max_order and @lent_size(page) == 1 << joined
    invariant page == first_page or (old self).lent_size(page) == 0

    // The block grows by just the pages that it takes from the free ones.
    invariant @free_count + (1 << joined) == old @free_count + (1 << order)
    invariant every other: Page {
      other == page
        or @lent_size(other) == if other == first_page { 0 } else { (old self).lent_size(other) }
    }

    decreases max_order - joined

    buddy = page ^ u32(1 << joined)
    prove buddy == page + (1 << joined) or page == buddy + (1 << joined) by bits
    if buddy >= @page_count or @lists.record(buddy) != u8(joined) { break }
    @unlist(buddy, joined)
    page = min(page, buddy)
    @note_join(page, 1 << joined)
    joined += 1
  }

  @list(page, joined)
}

// Makes a lent block a free one.
fn PagePool.list(edit self, page: Page, order: Order) {
  proved require @lent_size(page) == 1 << order
  claim @has_lent(old self, page, 0)
  claim never panics

  @lists.push_front(@free_blocks[order], page)
  @lists.record(page) = u8(order)
  @available_orders |= u32(1 << order)
  @free_count += 1 << order
  @free_sizes = proof_only(@free_sizes.with_item_at(page, 1 << order))
  @lent_sizes = proof_only(@lent_sizes.with_item_at(page, 0))
}

// Makes a free block a lent one.
fn PagePool.unlist(edit self, page: Page, order: Order) {
  proved require page < @page_count and @lists.record(page) == u8(order)
  claim (old self).lent_size(page) == 0 and @has_lent(old self, page, 1 << order)
  claim never panics

  @lists.remove(page)
  @lists.record(page) = none
  if @lists.first(@free_blocks[order]) is none { @available_orders &= ~u32(1 << order) }
  @free_count -= 1 << order
  @free_sizes = proof_only(@free_sizes.with_item_at(page, 0))
  @lent_sizes = proof_only(@lent_sizes.with_item_at(page, 1 << order))
}

// Cuts a lent block after this many pages. Like the next function, it only changes what proofs see.
inline fn PagePool.note_split(edit self, page: Page, size: Size) {
  spec rest = (old self).lent_size(page) - size

  proved require 0 < size <= @lent_size(page)
  claim rest == 0 or (old self).lent_size(page + size) == 0
  claim every other: Page {
    @lent_size(other)
      == if other == page {
        size
      } else if rest > 0 and other == page + size {
        rest
      } else {
        (old self).lent_size(other)
      }
  }

  @lent_sizes = proof_only(
    if rest == 0 {
      @lent_sizes
    } else {
      @lent_sizes.with_item_at(page, size).with_item_at(page + size, rest)
    }
  )
}

// Joins two lent blocks of this size.
inline fn PagePool.note_join(edit self, page: Page, size: Size) {
  proved require size > 0 and @lent_size(page) == size and @lent_size(page + size) == size
  claim every other: Page {
    @lent_size(other)
      == if other == page {
        2 * size
      } else if other == page + size {
        0
      } else {
        (old self).lent_size(other)
      }
  }

  @lent_sizes = proof_only(@lent_sizes.with_item_at(page, 2 * size).with_item_at(page + size, 0))
}

// The claims above are written in terms of these definitions, which are never compiled.

// How many pages are in the lent block that starts at a page, or 0 if none does.
pub spec fn PagePool.lent_size(self, page: Int) -> Int {
  if 0 <= page < @lent_sizes.size { @lent_sizes[page] } else { 0 }
}

// Whether any free block has at least this many pages.
pub spec fn PagePool.has_block_of(self, size: Int) -> Bool {
  any page in 0..@page_count { @free_sizes[page] >= size }
}

// Whether the lent block at a page now has this size, and the other lent blocks are as they were.
pub spec fn PagePool.has_lent(self, before: PagePool, page: Page, size: Int) -> Bool {
  @page_count == before.page_count
    and @free_count + size == before.free_count + before.lent_size(page)
    and @lent_size(page) == size
    and every other: Page {
      other == page or @lent_size(other) == before.lent_size(other)
    }
}

pub proof fn lent_blocks_are_apart(pool: PagePool, page: Page, other: Page) {
  claim pool.lent_size(page) == 0 or page + pool.lent_size(page) <= pool.page_count
  claim if page < other and pool.lent_size(other) > 0 { page + pool.lent_size(page) <= other }
}

spec fn PagePool.block_size(self, page: Int) -> Int {
  require 0 <= page < @free_sizes.size

  @free_sizes[page] + @lent_size(page)
}

spec fn has_bit(mask: u32, order: Order) -> Bool { (mask >> order) & 1 == 1 }
