// Finds the block of one size that's cheapest to clear, by a knockout tournament.
//
// When a block's cost changes, only the matches on its way to the final are played again. That
// waits until the winner is wanted, so a size that isn't being asked for costs next to nothing.

import ./block_costs { Block, BlockCosts, Cost, blocked }
import ./page_lists { Page }
import ./page_pool { Order }
import ./worklist { IndexCount, Worklist }

pub type Ranking {
  pub readonly order: Order,

  // The blocks whose costs may have changed since they were entered.
  stale: Worklist,
  tournament: Tournament,
}
  claim @tournament.places.size == 2 * @stale.size()

pub fn Ranking.new(costs: BlockCosts, order: Order) -> Ranking {
  claim result.order == order and result.follows(costs)

  block_count = costs.page_count >> order
  Ranking { order, stale: Worklist.full(block_count), tournament: Tournament.new(block_count) }
}

// Notes that a page's cost has changed. One at the end of the pool may be in no whole block.
pub fn Ranking.note(edit self, page: Page) {
  claim @order == old @order
  claim every before: BlockCosts {
    every after: BlockCosts {
      if (old self).follows(before) and after.keeps_other_blocks(before, page) { @follows(after) }
    }
  }

  claim never panics

  index = page >> @order
  if index < @stale.size() { @stale.add(index) }
}

// Of the blocks that have something to offer and aren't blocked, returns the first of the cheapest.
internal fn Ranking.cheapest(edit self, costs: BlockCosts) -> Block? {
  proved require @follows(costs)
  claim @order == old @order and @follows(costs)
  claim if result is some(chosen) { chosen.order == @order and is_candidate(chosen, costs) }
  claim every other: Block {
    if other.order == @order and is_candidate(other, costs) {
      result is some(chosen)
        and (costs.of(chosen) < costs.of(other)
          or (costs.of(chosen) == costs.of(other) and chosen.index <= other.index))
    }
  }

  claim never panics
  claim terminates

  while @stale.pop() is some(index) {
    decreases @stale.count()

    @tournament.enter(index, entry_for(index, costs.of(@block(index))))
  }

  winner = @tournament.winner()
  if winner == nobody { none } else { @block(winner.index) }
}

fn Ranking.block(self, index: u32) -> Block { Block { order: @order, index } }

data Entry { cost: Cost, index: u32 }

// It takes the place of a block that doesn't qualify, and loses to any that does.
const nobody = Entry { cost: blocked, index: 0 }

fn entry_for(index: u32, cost: Cost) -> Entry {
  if 0 < cost < blocked { Entry { cost, index } } else { nobody }
}

fn Entry.beats(self, other: Entry) -> Bool {
  @cost < other.cost or (@cost == other.cost and @index < other.index)
}

fn better(a: Entry, b: Entry) -> Entry {
  if b.beats(a) { b } else { a }
}

// The second half of the list has the entries. In the first half, place n has the better of places
// 2n and 2n + 1, so the winner is in place 1.
type Tournament { places: List<Entry> }
  claim @places.size % 2 == 0 and @places.size <= 1 << 32
  claim every place in 1..@places.size / 2 { is_played(@places, place) }

fn Tournament.new(entry_count: IndexCount) -> Tournament {
  claim result.places.size == 2 * entry_count

  Tournament { places: List.filled(2 * entry_count, nobody) }
}

fn Tournament.enter(edit self, index: u32, entry: Entry) {
  require index < @places.size / 2
  claim @places.size == old @places.size
  claim every other in 0..@places.size / 2 {
    @entry(other) == if other == index { entry } else { (old self).entry(other) }
  }

  claim never panics

  var place = @places.size / 2 + index
  @places[place] = entry
  while place > 1 {
    // Only the next match up may have the wrong winner.
    invariant every other in 1..@places.size / 2 { other == place / 2 or is_played(@places, other) }

    place /= 2
    winner = better(@places[2 * place], @places[2 * place + 1])
    if replace(edit @places[place], winner) == winner { break }
  }
}

fn Tournament.winner(self) -> Entry {
  claim result == nobody or any index in 0..@places.size / 2 { result == @entry(index) }
  claim every index in 0..@places.size / 2 { not @entry(index).beats(result) }

  proof if @places.size > 0 { comes_from_an_entry(self, 1) }
  prove every index in 0..@places.size / 2 { not @entry(index).beats(@places[1]) } by {
    never_beats_the_winner(self, @places.size / 2 + index)
  }

  @places.get(1) else nobody
}

// The claims above are written in terms of these definitions, which are never compiled.

// Whether each block is either known to be stale, or is entered with the cost that it has now.
pub spec fn Ranking.follows(self, costs: BlockCosts) -> Bool {
  @stale.size() == costs.page_count >> @order and every index in 0..@stale.size() {
    @stale.has(index)
      or @tournament.entry(index) == entry_for(u32(index), costs.of(@block(u32(index))))
  }
}

pub spec fn is_candidate(block: Block, costs: BlockCosts) -> Bool {
  costs.has(block) and 0 < costs.of(block) < blocked
}

spec fn Tournament.entry(self, index: Int) -> Entry {
  @places.get(@places.size / 2 + index) else nobody
}

spec fn is_played(places: [Entry], place: Int) -> Bool {
  0 <= place
    and 2 * place + 1 < places.size
    and places[place] == better(places[2 * place], places[2 * place + 1])
}

proof fn never_beats_the_winner(tournament: Tournament, place: Int) {
  require 1 <= place < tournament.places.size
  claim not tournament.places[place].beats(tournament.places[1])
  decreases place

  if place > 1 { never_beats_the_winner(tournament, place / 2) }
}

proof fn comes_from_an_entry(tournament: Tournament, place: Int) {
  spec half = tournament.places.size / 2

  require 1 <= place < tournament.places.size

  claim any index in 0..half { tournament.places[place] == tournament.entry(index) }

  decreases tournament.places.size - place

  if place < half {
    comes_from_an_entry(tournament, 2 * place)
    comes_from_an_entry(tournament, 2 * place + 1)
  }
}
