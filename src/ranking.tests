type SmallPool = Int where 1 <= it <= 21
type SmallOrder = Int where 0 <= it <= 3
type Step = set(u8, u8) | look

test "the winner is the first of the cheapest blocks" (
  page_count: SmallPool,
  order: SmallOrder,
  first_cost: u8,
  steps: List<Step>,
) {
  var costs = BlockCosts.new(page_count)
  for page in 0..page_count { _ = costs.set(u32(page), first_cost % 3) }

  var ranking = Ranking.new(costs, order)
  blocks = List.filled_by(page_count >> order, index => Block { order, index: u32(index) })
  for step in steps + [Step.look] {
    match step {
      :set(place, pick) => {
        page = u32(Int(place) % page_count)
        if costs.set(page, [0, 1, 2, 3, blocked][pick % 5]) { ranking.note(page) }
      }
      :look => {
        qualified = blocks.filter(block => 0 < costs.of(block) < blocked)
        expect ranking.cheapest(costs) == qualified.min_by(block => (costs.of(block), block.index))
      }
    }
  }
}
