// Finds the block of one size that's cheapest to clear, by a knockout tournament.
//
// When a block's cost changes, only the matches on its way to the final are played again. That
// waits until the winner is wanted, so a size that isn't being asked for costs next to nothing.

import ./block_costs { Block, BlockCosts, Cost, blocked }
import ./page_lists { Page }
import ./page_pool { Order }
import ./worklist { IndexCount, Worklist }

pub type Ranking {
  pub readonly order: Order,

  // The blocks whose costs may have changed since they were entered.
  stale: Worklist,
  tournament: Tournament,
}

pub fn Ranking.new(costs: BlockCosts, order: Order) -> Ranking {
  block_count = costs.page_count >> order
  Ranking { order, stale: Worklist.full(block_count), tournament: Tournament.new(block_count) }
}

// Notes that a page's cost has changed. One at the end of the pool may be in no whole block.
pub fn Ranking.note(edit self, page: Page) {
  index = page >> @order
  if index < @stale.size() { @stale.add(index) }
}

// Of the blocks that have something to offer and aren't blocked, returns the first of the cheapest.
pub fn Ranking.cheapest(edit self, costs: BlockCosts) -> Block? {
  while @stale.pop() is some(index) {
    @tournament.enter(index, entry_for(index, costs.of(Block { order: @order, index })))
  }

  winner = @tournament.winner()
  if winner == nobody { none } else { Block { order: @order, index: winner.index } }
}

data Entry { cost: Cost, index: u32 }

// It takes the place of a block that doesn't qualify, and loses to any that does.
const nobody = Entry { cost: blocked, index: 0 }

fn entry_for(index: u32, cost: Cost) -> Entry {
  if 0 < cost < blocked { Entry { cost, index } } else { nobody }
}

fn Entry.beats(self, other: Entry) -> Bool {
  @cost < other.cost or (@cost == other.cost and @index < other.index)
}

fn better(a: Entry, b: Entry) -> Entry {
  if b.beats(a) { b } else { a }
}

// The second half of the list has the entries. In the first half, place n has the better of places
// 2n and 2n + 1, so the winner is in place 1.
type Tournament { places: List<Entry> }

fn Tournament.new(entry_count: IndexCount) -> Tournament {
  Tournament { places: List.filled(2 * entry_count, nobody) }
}

fn Tournament.enter(edit self, index: u32, entry: Entry) {
  var place = @places.size / 2 + index
  @places[place] = entry
  while place > 1 {
    place /= 2
    winner = better(@places[2 * place], @places[2 * place + 1])
    if replace(edit @places[place], winner) == winner { break }
  }
}

fn Tournament.winner(self) -> Entry { @places.get(1) else nobody }
