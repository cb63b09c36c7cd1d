// Chooses a block of pages to clear, by offering all of its objects to their owners.
//
// A block's objects are those of every slab that overlaps it, but this only looks at the slabs that
// start in it. Slabs and blocks both start at a multiple of their size, so the only other kind is a
// larger slab that has the whole block inside it. That slab's first block has the same objects, and
// wins the tie.

part proofs/clearing

import ./block_costs { Block, BlockCosts, Cost, blocked, cost_is_the_sum }
import ./caches { Caches, Spot }
import ./layout { max_capacity }
import ./marks { Marks }
import ./page_lists { Page }
import ./page_pool { Order, PageCount }
import ./ranking { Ranking, is_candidate }
import ./mark_row { Mark }
import ./slabs { max_serial }
import ./worklist { Worklist }

// What it would cost to clear each block. It's kept from one allocation to the next, so that only
// what has changed is looked at again.
pub type Survey {
  costs: BlockCosts,

  // There's one for each size of block that has been asked for.
  rankings: List<Ranking> = [],

  // The pages whose slabs have had an object allocated, freed, marked or unmarked since they were
  // last looked at.
  changed: Worklist,

  // The pages that had a mark too late for this cutoff. They're looked at again once it has moved,
  // since a later allocation may offer those objects.
  late: Worklist,
  cutoff: Int = 0,
}
  claim @changed.size() == @costs.page_count and @late.size() == @costs.page_count
  claim every each in @rankings { each.follows(@costs) }

pub fn Survey.new(page_count: PageCount) -> Survey {
  claim result.page_count() == page_count and result.cutoff == 0
  claim every page in 0..page_count { result.changed.has(page) }

  Survey {
    costs: BlockCosts.new(page_count),
    changed: Worklist.full(page_count),
    late: Worklist.empty(page_count),
  }
}

// Notes that an object has been allocated, freed, marked or unmarked in the slab at a page.
pub inline fn Survey.note_change(edit self, page: Page) { @changed.add(page) }

// Of the blocks of this order that qualify, returns the first with the fewest objects.
pub fn Survey.choose_block(edit self, caches: Caches, marks: Marks, order: Order) -> Block? {
  claim if (old self).follows(caches, marks) {
    @follows(caches, marks)
      and (result is not none) == has_block_to_clear(caches, marks, order)
      and is_best(result, caches, marks, order)
  }

  @catch_up(caches, marks)
  at = @rankings.find_where(each => each.order == order) else @rankings.size
  if at == @rankings.size { @rankings.push(Ranking.new(@costs, order)) }
  prove every block: Block {
    if @is_up_to_date(caches, marks) { @speaks_for(block, caches, marks) }
  } by {
    costs_speak_for_blocks(self, caches, marks, block)
  }

  @rankings[at].cheapest(@costs)
}

// Returns the first of a block's objects, or none if the block doesn't qualify.
pub fn Survey.first_offer(edit self, caches: Caches, marks: Marks, block: Block) -> Spot? {
  claim if (old self).follows(caches, marks) {
    @follows(caches, marks)
      and (result is not none)
        == (block.end() <= marks.page_count and qualifies(block, caches, marks))
  }

  claim if result is some(spot) { block.has_page(spot.page) and marks.can_offer(spot) }

  @catch_up(caches, marks)
  proof if @is_up_to_date(caches, marks) { costs_speak_for_blocks(self, caches, marks, block) }
  if not @costs.has(block) or @costs.of(block) == blocked { return none }
  marks.first_offerable(try @costs.first_page(block))
}

fn Survey.catch_up(edit self, caches: Caches, marks: Marks) {
  spec was_following = (old self).follows(caches, marks)

  claim if was_following { @follows(caches, marks) and @is_up_to_date(caches, marks) }
  claim never panics
  claim terminates

  if @cutoff != marks.cutoff {
    while @late.pop() is some(page) {
      invariant @cutoff != marks.cutoff and if was_following { @follows(caches, marks) }
      decreases @late.count()

      @changed.add(page)
    }

    @cutoff = marks.cutoff
  }

  while @changed.pop() is some(page) {
    invariant @cutoff == marks.cutoff and if was_following { @follows(caches, marks) }
    decreases @changed.count()

    if marks.has_late_mark(page) { @late.add(page) }
    @set_cost(page, cost_of(caches, marks, page))
  }
}

fn Survey.set_cost(edit self, page: Page, cost: Cost) {
  require page < @costs.page_count
  claim @costs.pages() == (old self).costs.pages().with_item_at(page, cost)
  claim identical(self, Survey { ..old self, costs: @costs, rankings: @rankings })
  claim never panics

  if not @costs.set(page, cost) { return }
  for edit each in @rankings { each.note(page) }
}

// How many offers it would take to clear the slab that starts at a page.
fn cost_of(caches: Caches, marks: Marks, page: Page) -> Cost {
  if is_clearable(caches, marks, page) { marks.offerable_at(page) } else { blocked }
}

// Whether every object that's in use in the slab that starts at a page can be offered.
fn is_clearable(caches: Caches, marks: Marks, page: Page) -> Bool {
  caches.in_use_at(page) <= marks.offerable_at(page)
}

// The claims above are written in terms of these definitions, which are never compiled.

// Whether each marked object is in use, and is in its own cache's ring.
pub spec fn marks_are_live(caches: Caches, marks: Marks) -> Bool {
  every spot: Spot {
    if marks.has(spot) {
      caches.cache_at(spot) is some(id) and id.index == marks.ring_of(spot)
    }
  }
}

// Whether each page either has its true cost, or is sure to be looked at before that's needed.
pub spec fn Survey.follows(self, caches: Caches, marks: Marks) -> Bool {
  @page_count() == marks.page_count
    and @page_count() == caches.pages.page_count
    and @cutoff <= marks.cutoff
    and every page: Page {
      if page < @page_count() and not @changed.has(page) {
        if @late.has(page) {
          @cutoff != marks.cutoff or @has_true_cost(page, caches, marks)
        } else {
          @has_true_cost(page, caches, marks) and not marks.has_late_mark(page)
        }
      }
    }
}

spec fn Survey.is_up_to_date(self, caches: Caches, marks: Marks) -> Bool {
  every page: Page {
    if page < @page_count() { @has_true_cost(page, caches, marks) }
  }
}

spec fn Survey.has_true_cost(self, page: Page, caches: Caches, marks: Marks) -> Bool {
  page < @costs.pages().size and @costs.pages()[page] == cost_of(caches, marks, page)
}

spec fn Survey.page_count(self) -> Int { @costs.page_count }

pub spec fn has_block_to_clear(caches: Caches, marks: Marks, order: Order) -> Bool {
  any block: Block {
    block.fits(order, caches.pages.page_count) and qualifies(block, caches, marks)
  }
}

pub spec fn qualifies(block: Block, caches: Caches, marks: Marks) -> Bool {
  (every page: Page {
    if block.has_page(page) { is_clearable(caches, marks, page) }
  }) and any page: Page { block.has_page(page) and marks.offerable_at(page) > 0 }
}

spec fn offer_count(block: Block, marks: Marks) -> Int {
  offers_between(marks, block.start(), block.end())
}

spec fn offers_between(marks: Marks, start: Int, end: Int) -> Int {
  if end <= max(start, 0) or end > 1 << 32 {
    0
  } else {
    offers_between(marks, start, end - 1) + marks.offerable_at(u32(end - 1))
  }
}

// Whether a block qualifies, and beats every other of this order that does.
spec fn is_best(best: Block?, caches: Caches, marks: Marks, order: Order) -> Bool {
  (if best is some(chosen) {
    chosen.fits(order, caches.pages.page_count) and qualifies(chosen, caches, marks)
  })
    and every other: Block {
      if other.fits(order, caches.pages.page_count) and qualifies(other, caches, marks) {
        best is some(chosen)
          and (offer_count(chosen, marks) < offer_count(other, marks)
            or (offer_count(chosen, marks) == offer_count(other, marks)
              and chosen.start() <= other.start()))
      }
    }
}
