// A set of indexes that still need some work. Adding one or taking one out takes constant time, and
// doesn't use the heap.

pub type IndexCount = Int where 0 <= it <= 1 << 31

// Every index is in `indexes` once, and the first `count` of those are the ones on the list.
pub type Worklist {
  pub readonly count: Size,
  indexes: List<u32>,

  // For each index, where it is in `indexes`.
  places: List<u32>,
}
  claim @count <= @places.size <= 1 << 31 and @indexes.size == @places.size
  claim every index, place in @places { place < @indexes.size and @indexes[place] == index }
  claim every place, index in @indexes { index < @places.size and @places[index] == place }

// Has room for the indexes below `size`, and starts with none of them.
pub fn Worklist.empty(size: IndexCount) -> Worklist {
  claim result.size() == size and every index: Int { not result.has(index) }

  indexes = List.filled_by(size, index => u32(index))
  Worklist { count: 0, indexes, places: indexes }
}

pub fn Worklist.full(size: IndexCount) -> Worklist {
  claim result.size() == size and every index in 0..size { result.has(index) }

  Worklist { ..Worklist.empty(size), count: size }
}

pub fn Worklist.size(self) -> Size { @places.size }

// Adds an index, unless it's on the list already.
pub fn Worklist.add(edit self, index: u32) {
  require index < @size()
  claim @size() == (old self).size()
  claim every other in 0..@size() { @has(other) == (other == index or (old self).has(other)) }
  claim never panics
  claim never allocates

  place = @places[index]
  if place < @count { return }

  displaced = @indexes[@count]
  @indexes[place] = displaced
  @places[displaced] = place
  @indexes[@count] = index
  @places[index] = u32(@count)
  @count += 1
}

// Takes any one index off the list.
pub fn Worklist.pop(edit self) -> u32? {
  claim @size() == (old self).size()
  claim every other in 0..@size() {
    @has(other) == ((old self).has(other) and result != u32(other))
  }

  claim if result is some(index) {
    (old self).has(index) and @count < old @count
  } else {
    every index in 0..@size() { not @has(index) }
  }

  claim never panics

  if @count == 0 { return none }
  @count -= 1
  @indexes[@count]
}

pub spec fn Worklist.has(self, index: Int) -> Bool {
  0 <= index < @places.size and @places[index] < @count
}
