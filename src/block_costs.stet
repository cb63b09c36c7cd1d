// How many offers it would take to clear each block of the pool, of every size.
//
// A block's cost is the sum of its two halves', so a change to one page only reaches the one block
// of each size that has that page in it.

import ./layout { max_capacity }
import ./page_lists { Page }
import ./page_pool { Order, PageCount, max_order }

// The cost of a block that can't be cleared. It's more than the largest pool has objects.
pub const blocked = 2 * (max_capacity << max_order)

pub type Cost = Int where 0 <= it <= blocked

// The blocks of each order are numbered from 0, in order of address.
pub data Block { order: Order, index: u32 }

pub type BlockCosts {
  pub readonly page_count: PageCount,

  // For each order, the cost of each whole block. Those of order 0 are the pages.
  levels: List<List<Cost>>,
}
  claim has_shape(@levels, @page_count)
  claim every order in 1..max_order + 1 {
    every index in 0..@levels[order].size { is_joined(@levels, order, index) }
  }

// Every page starts with a cost of 0.
pub fn BlockCosts.new(page_count: PageCount) -> BlockCosts {
  claim result.page_count == page_count

  levels = List.filled_by(max_order + 1, order => List<Cost>.filled(page_count >> order, 0))
  BlockCosts { page_count, levels }
}

pub fn BlockCosts.has(self, block: Block) -> Bool {
  claim result == (block.index < @page_count >> block.order)

  block.index < @levels[block.order].size
}

pub fn BlockCosts.of(self, block: Block) -> Cost {
  require @has(block)

  @levels[block.order][block.index]
}

// Sets a page's cost. Returns false if it had that cost already.
pub fn BlockCosts.set(edit self, page: Page, cost: Cost) -> Bool {
  require page < @page_count
  claim @pages() == (old self).pages().with_item_at(page, cost)
  claim @keeps_other_blocks(old self, page) and (result or identical(self, old self))
  claim never panics

  if @levels[0][page] == cost { return false }
  @levels[0][page] = cost
  var index = Int(page)
  for order in 1..max_order + 1 {
    invariant has_shape(@levels, @page_count) and index == page >> (order - 1)
    invariant @levels[0] == (old @levels)[0].with_item_at(page, cost)
    invariant every level in 0..max_order + 1 {
      every other in 0..@levels[level].size {
        other == page >> level or @levels[level][other] == (old @levels)[level][other]
      }
    }

    // Only the next block up may be out of date.
    invariant every level in 1..max_order + 1 {
      every other in 0..@levels[level].size {
        (level == order and other == index / 2) or is_joined(@levels, level, other)
      }
    }

    index /= 2
    prove index == page >> order
    if index >= @levels[order].size { break }
    total = joined(@levels[order - 1][2 * index], @levels[order - 1][2 * index + 1])
    if replace(edit @levels[order][index], total) == total { break }
  }

  true
}

// Returns a block's first page that costs anything, if one does.
pub fn BlockCosts.first_page(self, block: Block) -> Page? {
  require @has(block)
  claim (result is not none) == (@of(block) > 0)
  claim if result is some(page) {
    page < @page_count and block.has_page(page) and @pages()[page] > 0
  }

  claim never panics

  if @of(block) == 0 { return none }
  var index = Int(block.index)
  for order in reverse 0..block.order {
    invariant 0 <= index < @levels[order].size and @levels[order][index] > 0
    invariant index >> (block.order - order) == block.index

    index *= 2
    if @levels[order][index] == 0 { index += 1 }
  }

  u32(index)
}

fn joined(low_half: Cost, high_half: Cost) -> Cost { min(low_half + high_half, blocked) }

// The claims above are written in terms of these definitions, which are never compiled.

// A block has the pages from its start up to, but not including, its end.
pub spec fn Block.start(self) -> Int { Int(@index) << @order }

pub spec fn Block.end(self) -> Int { (Int(@index) + 1) << @order }

pub spec fn Block.has_page(self, page: Int) -> Bool { @start() <= page < @end() }

// Whether it has this order, and is inside the pool.
pub spec fn Block.fits(self, order: Order, page_count: Int) -> Bool {
  @order == order and @end() <= page_count
}

pub spec fn BlockCosts.pages(self) -> [Cost] { @levels[0] }

// Whether each block that doesn't have this page costs what it did.
pub spec fn BlockCosts.keeps_other_blocks(self, before: BlockCosts, page: Page) -> Bool {
  @page_count == before.page_count and every order in 0..max_order + 1 {
    every index in 0..@levels[order].size {
      index == page >> order or @levels[order][index] == before.levels[order][index]
    }
  }
}

spec fn has_shape(levels: [List<Cost>], page_count: Int) -> Bool {
  levels.size == max_order + 1
    and levels[0].size == page_count
    and (every order in 0..max_order + 1 { levels[order].size == page_count >> order })
    and every order in 1..max_order + 1 { levels[order].size == levels[order - 1].size / 2 }
}

spec fn is_joined(levels: [List<Cost>], order: Int, index: Int) -> Bool {
  at(levels, order, index)
    == min(at(levels, order - 1, 2 * index) + at(levels, order - 1, 2 * index + 1), blocked)
}

spec fn at(levels: [List<Cost>], order: Int, index: Int) -> Int {
  if 0 <= order < levels.size and 0 <= index < levels[order].size {
    levels[order][index]
  } else {
    0
  }
}

// Adding up by halves gives the same answer as going through a block's pages.
pub proof fn cost_is_the_sum(costs: BlockCosts, block: Block) {
  claim costs.has(block) == (block.end() <= costs.page_count)
  claim if costs.has(block) {
    costs.of(block) == min(costs.pages()[block.start()..block.end()].sum(), blocked)
  }

  decreases block.order

  if costs.has(block) and block.order > 0 {
    low = Block { order: block.order - 1, index: 2 * block.index }
    high = Block { order: block.order - 1, index: 2 * block.index + 1 }
    prove low.start() == block.start() and low.end() == high.start() and high.end() == block.end()
    cost_is_the_sum(costs, low)
    cost_is_the_sum(costs, high)
  }
}
