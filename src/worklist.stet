// A set of indexes that still need some work. Adding one or taking one out takes constant time, and
// doesn't use the heap.
//
// It's a stack that's linked through one word for each index. That keeps `add` short, which matters
// because it's compiled into every call that allocates or frees an object.

pub type IndexCount = Int where 0 <= it <= 1 << 31

const bottom = u32.max_value() - 1
const unlisted = u32.max_value()

spec data Height { value: Int }

pub type Worklist {
  top: u32 = bottom,

  // For each index, the one below it on the stack, or `bottom`, or `unlisted`.
  below: List<u32>,

  // For each index that's on the stack, how many are below it.
  heights: ProofOnly<List<Height>>,
}
  claim @below.size <= 1 << 31 and @heights.size == @below.size
  claim @top == bottom or @has(@top)

  // The links go down through the whole stack, one step at a time.
  claim every index, link in @below {
    if link != unlisted {
      (link == bottom or @has(link))
        and 0 <= @heights[index].value < @count_from(@top)
        and @heights[index].value == @count_from(link)
    }
  }
  claim every index in 0..@below.size {
    every other in 0..@below.size {
      if @has(index) and @has(other) and index != other {
        @heights[index].value != @heights[other].value
      }
    }
  }

// Has room for the indexes below `size`, and starts with none of them.
pub fn Worklist.empty(size: IndexCount) -> Worklist {
  claim result.size() == size and every index in 0..size { not result.has(index) }

  Worklist {
    below: List.filled(size, unlisted),
    heights: proof_only(range_list(0, size).map(_ => Height { value: 0 })),
  }
}

pub fn Worklist.full(size: IndexCount) -> Worklist {
  claim result.size() == size and every index in 0..size { result.has(index) }

  Worklist {
    top: if size == 0 { bottom } else { u32(size - 1) },
    below: List.filled_by(size, index => if index == 0 { bottom } else { u32(index - 1) }),
    heights: proof_only(range_list(0, size).map(value => Height { value })),
  }
}

pub fn Worklist.size(self) -> Size { @below.size }

// Adds an index, unless it's on the list already.
pub fn Worklist.add(edit self, index: u32) {
  require index < @size()
  claim @size() == (old self).size()
  claim every other in 0..@size() { @has(other) == (other == index or (old self).has(other)) }
  claim never panics
  claim never allocates

  if @below[index] != unlisted { return }
  @heights = proof_only(@heights.with_item_at(index, Height { value: @count() }))
  @below[index] = replace(edit @top, index)
}

// Takes any one index off the list.
pub fn Worklist.pop(edit self) -> u32? {
  claim @size() == (old self).size()
  claim every other in 0..@size() {
    @has(other) == ((old self).has(other) and result != u32(other))
  }

  claim if result is some(index) {
    (old self).has(index) and 0 <= @count() < (old self).count()
  } else {
    every index in 0..@size() { not @has(index) }
  }

  claim never panics

  if @top == bottom { return none }
  index = @top
  @top = replace(edit @below[index], unlisted)
  index
}

// The claims above are written in terms of these definitions, which are never compiled.

pub spec fn Worklist.has(self, index: Int) -> Bool {
  0 <= index < @below.size and @below[index] != unlisted
}

pub spec fn Worklist.count(self) -> Int { @count_from(@top) }

// How many indexes are on the stack, from this one down.
spec fn Worklist.count_from(self, link: u32) -> Int {
  if link < @heights.size { @heights[link].value + 1 } else { 0 }
}
