// Returns a slab's pages and objects.
fn shape(object_size: ObjectSize, page_count: PageCount) -> (Int, Int)? {
  layout = try Layout.choose(object_size, page_count)
  (layout.page_count(), layout.capacity)
}

test "small objects share one page" {
  expect shape(1, 1) == (1, 512)
  expect shape(9, 1) == (1, 256)
  expect shape(200, 1000) == (1, 20)
  expect shape(4096, 1000) == (1, 1)
}

test "a slab grows to waste less, but only up to an eighth of the pool" {
  expect shape(4104, 1000) == (8, 7)
  expect shape(4104, 64) == (8, 7)
  expect shape(4104, 63) == (4, 3)
  expect shape(4104, 2) == (2, 1)
}

test "an object has to fit in the pool's largest block" {
  expect shape(4097, 1) is none
  expect shape(8192, 3) == (2, 1)
  expect shape(8193, 3) is none
  expect shape(1 << 43, 1 << 31) == (1 << 31, 1)
  expect shape(Int.max_value(), 1 << 31) is none
}

test "a wasteful slab of the largest order isn't doubled" {
  expect shape((1 << 42) + 1, 1 << 31) == (1 << 31, 1)
}

test "a smaller slab has as many objects as fit" {
  usual = Layout.choose(4112, 64) else panic("it fits")
  expect usual.limited_to(4) == usual and usual.limited_to(3).capacity == 7
  expect usual.limited_to(2).capacity == 3 and usual.limited_to(1).capacity == 1
  expect usual.fits_in(1) and not usual.fits_in(0) and usual.smallest_order() == 1
}
