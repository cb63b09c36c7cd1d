test "freed pages are joined into a large block again" {
  var pool = PagePool.new(4)
  for page in 0..4 { expect pool.take_block(0) == u32(page) }
  expect pool.take_block(0) is none

  // Pages 1 and 2 are neighbors, but not buddies.
  pool.give_back(1, 0)
  pool.give_back(2, 0)
  expect pool.take_block(1) is none

  pool.give_back(0, 0)
  pool.give_back(3, 0)
  expect pool.take_block(2) == 0
}

test "a large block isn't split while a small one is free" {
  var pool = PagePool.new(5)
  expect pool.take_block(0) == 4
  expect pool.take_block(2) == 0
}

type SmallPool = Int where 1 <= it <= 21
type SmallOrder = Int where 0 <= it <= 3
type Step = take_block(SmallOrder) | give_back(u8)

test "a block is refused only if no aligned run is free" (
  page_count: SmallPool,
  steps: List<Step>,
) {
  var pool = PagePool.new(page_count), is_free = List.filled(page_count, true)
  var taken = List<(Page, Order)>()
  for step in steps {
    match step {
      :take_block(order) => {
        size = 1 << order
        if pool.take_block(order) is some(page) {
          start = Int(page)
          expect start % size == 0 and not is_free[start..start + size].has(false)
          is_free[start..start + size].fill(false)
          taken.push((page, order))
        } else {
          expect is_free.chunks(size).all(run => run.size < size or run.has(false))
        }
      }
      :give_back(pick) => if not taken.is_empty() {
        (page, order) = taken.swap_remove(Int(pick) % taken.size)
        pool.give_back(page, order)
        is_free[Int(page)..Int(page) + (1 << order)].fill(true)
      }
    }

    expect pool.free_count == is_free.count(free => free)
  }
}
