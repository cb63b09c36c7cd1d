// How many offers it would take to clear each block of the pool, of every size.
//
// A block's cost is the sum of its two halves', so a change to one page only reaches the one block
// of each size that has that page in it.

import ./layout { max_capacity }
import ./page_lists { Page }
import ./page_pool { Order, PageCount, max_order }

// The cost of a block that can't be cleared. It's more than the largest pool has objects.
pub const blocked = 2 * (max_capacity << max_order)

pub type Cost = Int where 0 <= it <= blocked

// The blocks of each order are numbered from 0, in order of address.
pub data Block { order: Order, index: u32 }

pub type BlockCosts {
  pub readonly page_count: PageCount,

  // For each order, the cost of each whole block. Those of order 0 are the pages.
  levels: List<List<Cost>>,
}

// Every page starts with a cost of 0.
pub fn BlockCosts.new(page_count: PageCount) -> BlockCosts {
  levels = List.filled_by(max_order + 1, order => List<Cost>.filled(page_count >> order, 0))
  BlockCosts { page_count, levels }
}

pub fn BlockCosts.has(self, block: Block) -> Bool { block.index < @levels[block.order].size }

pub fn BlockCosts.of(self, block: Block) -> Cost {
  require @has(block)

  @levels[block.order][block.index]
}

// Sets a page's cost. Returns false if it had that cost already.
pub fn BlockCosts.set(edit self, page: Page, cost: Cost) -> Bool {
  require page < @page_count

  if replace(edit @levels[0][page], cost) == cost { return false }
  var index = Int(page)
  for order in 1..max_order + 1 {
    index /= 2
    if index >= @levels[order].size { break }
    total = joined(@levels[order - 1][2 * index], @levels[order - 1][2 * index + 1])
    if replace(edit @levels[order][index], total) == total { break }
  }

  true
}

// Returns a block's first page that costs anything, if one does.
pub fn BlockCosts.first_page(self, block: Block) -> Page? {
  require @has(block)

  if @of(block) == 0 { return none }
  var index = Int(block.index)
  for order in reverse 0..block.order {
    index *= 2
    if @levels[order][index] == 0 { index += 1 }
  }

  u32(index)
}

fn joined(low_half: Cost, high_half: Cost) -> Cost { min(low_half + high_half, blocked) }

// The claims above are written in terms of these definitions, which are never compiled.

// A block has the pages from its start up to, but not including, its end.
pub spec fn Block.start(self) -> Int { Int(@index) << @order }

pub spec fn Block.end(self) -> Int { (Int(@index) + 1) << @order }

pub spec fn Block.has_page(self, page: Int) -> Bool { @start() <= page < @end() }

// Whether it has this many pages, and is inside the pool.
pub spec fn Block.fits(self, size: Int, page_count: Int) -> Bool {
  1 << @order == size and @end() <= page_count
}
