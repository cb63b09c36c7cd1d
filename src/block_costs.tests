type SmallPool = Int where 1 <= it <= 21

test "each block costs what its pages do" (page_count: SmallPool, changes: List<(u8, u8)>) {
  var costs = BlockCosts.new(page_count), pages = List.filled(page_count, 0)
  for (place, pick) in changes {
    page = Int(place) % page_count
    cost = [0, 0, 1, 16, max_capacity, blocked][pick % 6]
    expect costs.set(u32(page), cost) == (replace(edit pages[page], cost) != cost)

    for order in 0..6 {
      for index, run in pages.chunks(1 << order).list() {
        block = Block { order, index: u32(index) }
        expect costs.has(block) == (run.size == 1 << order)
        if not costs.has(block) { continue }

        expect costs.of(block) == if run.has(blocked) { blocked } else { run.sum() }
        first = run.find_where(each => each > 0).map(at => u32((index << order) + at))
        expect costs.first_page(block) == first
      }
    }
  }
}
