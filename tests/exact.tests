// A plain allocator that makes every choice the way the real one does, with ordinary lists that it
// searches. Both take the same steps and write down all that a caller could see, and the two
// stories must be the same. model.tests checks the rules, and this checks that tuning changes no
// answer: no address, no list's order, and no callback's turn.

import random
import slab { Allocator, CacheId, Handle, Kind, Occupancy, page_size }

type Action = allocate(u16) | free(u16) | release_empty_slabs | look
type Step = now(Action) | when_asked(Action)

type Event =
  | allocated(Int)
  | refused
  | constructed(Int)
  | destroyed(Int)
  | asked(Int)
  | listed(List<Int>)
  | counted(Int)

// Each constructor numbers its object in its first byte, so the story says which were destroyed.
fn next_number(edit last: u8) -> u8 {
  last = last +% 1
  last
}

// The real allocator

type Kernel {
  caches: List<CacheId> = [],
  live: List<Handle> = [],
  pending: List<Action> = [],
  last_number: u8 = 0,
  story: List<Event> = [],
}

fn construct(edit kernel: Kernel, edit object: [u8]) {
  expect object.first() == 0 and object.last() == 0
  object[object.size - 1] = 1
  object[0] = next_number(edit kernel.last_number)
  kernel.story.push(:constructed(object.size))
}

fn destroy(edit kernel: Kernel, edit object: [u8]) { kernel.story.push(:destroyed(object[0])) }

fn reclaim(edit kernel: Kernel, edit allocator: Allocator<Kernel>, kind: Int) {
  kernel.story.push(:asked(kind))
  if kernel.pending.pop() is some(action) { kernel.perform(edit allocator, action) }
}

fn Kernel.perform(edit self, edit allocator: Allocator<Kernel>, action: Action) {
  match action {
    :allocate(pick) => {
      handle = allocator.allocate(@caches[Int(pick) % @caches.size], edit self) catch _ {
        return @story.push(:refused)
      }

      @story.push(:allocated(allocator.address(handle) else panic("a new object is live")))
      @live.push(handle)
    }
    :free(pick) => if not @live.is_empty() {
      expect allocator.free(@live.swap_remove(Int(pick) % @live.size)) succeeds
    }
    :release_empty_slabs => allocator.release_empty_slabs(edit self)
    :look => {
      for cache in @caches {
        for list in Occupancy.all { @story.push(:listed(allocator.slabs(cache, list))) }
        @story.push(:counted(allocator.stats(cache).objects_in_use))
      }

      @story.push(:counted(allocator.live_count()))
      @story.push(:counted(allocator.free_pages()))
    }
  }
}

// The plain allocator. Each of its lists has its front at the end.

data PlainSlab { page: Int, order: Int, numbers: List<u8>, free_slots: List<Int> }
data PlainCache { size: Int, usual_order: Int, lists: [List<PlainSlab>; 3] = [[], [], []] }
data PlainObject { kind: Int, page: Int, slot: Int, is_older: Bool = false }

type Plain {
  caches: List<PlainCache> = [],
  free_blocks: List<List<Int>> = List.filled(32, List<Int>()),
  is_reclaiming: Bool = false,
  live: List<PlainObject> = [],
  pending: List<Action> = [],
  last_number: u8 = 0,
  story: List<Event> = [],
}

fn PlainSlab.occupancy(self) -> Occupancy {
  if @free_slots.size == @numbers.size { return :empty }
  if @free_slots.is_empty() { :full } else { :partial }
}

// Changes a slab, and moves it to the front of another list if it belongs there now.
fn PlainCache.change(edit self, page: Int, change: fn(edit PlainSlab)) {
  for list in Occupancy.all {
    at = @lists[Int(list)].find_last_where(each => each.page == page) else continue
    change(edit @lists[Int(list)][at])
    if @lists[Int(list)][at].occupancy() != list {
      moved = @lists[Int(list)].remove(at)
      @lists[Int(moved.occupancy())].push(moved)
    }

    return
  }

  panic("the slab is on a list")
}

fn Plain.take_block(edit self, order: Int) -> Int? {
  if order == @free_blocks.size { return none }
  if @free_blocks[order].pop() is some(page) { return page }
  page = try @take_block(order + 1)
  @free_blocks[order].push(page + (1 << order))
  page
}

fn Plain.give_back(edit self, page: Int, order: Int) {
  at = @free_blocks[order].find(page ^ (1 << order)) else return @free_blocks[order].push(page)
  buddy = @free_blocks[order].remove(at)
  @give_back(min(page, buddy), order + 1)
}

fn Plain.make_slab(edit self, kind: Int, order: Int) -> Bool {
  capacity = (page_size << order) / @caches[kind].size.round_up(8)
  if capacity == 0 { return false }
  page = @take_block(order) else return false
  edit cache = @caches[kind]
  numbers = List.filled_by(capacity, _ => next_number(edit @last_number))
  free_slots = List.filled_by(capacity, slot => slot).reversed()
  @story.grow_by(capacity, :constructed(cache.size))
  cache.lists[Int(Occupancy.empty)].push(PlainSlab { page, order, numbers, free_slots })
  true
}

fn Plain.release_a_slab(edit self) -> Bool {
  for kind in 0..@caches.size {
    released = @caches[kind].lists[Int(Occupancy.empty)].pop() else continue
    for number in released.numbers { @story.push(:destroyed(number)) }
    @give_back(released.page, released.order)
    return true
  }

  false
}

fn Plain.find_object(edit self, kind: Int) -> PlainObject? {
  loop {
    for list in [Occupancy.partial, :empty] {
      page = @caches[kind].lists[Int(list)].last()?.page else continue
      var slot = 0
      @caches[kind].change(page, (edit each) => {
        slot = each.free_slots.pop() else panic("it isn't full")
      })

      return PlainObject { kind, page, slot }
    }

    if @make_slab(kind, @caches[kind].usual_order) or @release_a_slab() { continue }
    largest_order = try @free_blocks.find_last_where(blocks => not blocks.is_empty())
    if not @make_slab(kind, largest_order) { return none }
  }
}

fn Plain.reclaim_object(edit self, kind: Int) -> PlainObject? {
  for edit object in @live { object.is_older = true }
  loop {
    live_before = @live.size
    older_before = @live.count(object => object.is_older)
    for turn in 0..@caches.size {
      @story.push(:asked((kind + turn) % @caches.size))
      if @pending.pop() is some(action) { @perform(action) }
      if @find_object(kind) is some(object) { return object }
    }

    older_now = @live.count(object => object.is_older)
    if older_now == older_before and @live.size >= live_before { return none }
  }
}

fn Plain.perform(edit self, action: Action) {
  match action {
    :allocate(pick) => {
      kind = Int(pick) % @caches.size
      var found = @find_object(kind)
      if found is none and not @is_reclaiming {
        @is_reclaiming = true
        found = @reclaim_object(kind)
        @is_reclaiming = false
      }

      object = found else return @story.push(:refused)
      offset = object.slot * @caches[kind].size.round_up(8)
      @story.push(:allocated(object.page * page_size + offset))
      @live.push(object)
    }
    :free(pick) => if not @live.is_empty() {
      object = @live.swap_remove(Int(pick) % @live.size)
      @caches[object.kind].change(object.page, (edit each) => each.free_slots.push(object.slot))
    }
    :release_empty_slabs => while @release_a_slab() {}
    :look => {
      for kind, cache in @caches {
        for list in cache.lists { @story.push(:listed(list.map(each => each.page).reversed())) }
        @story.push(:counted(@live.count(object => object.kind == kind)))
      }

      var free_pages = 0
      for order, blocks in @free_blocks { free_pages += blocks.size << order }
      @story.push(:counted(@live.size))
      @story.push(:counted(free_pages))
    }
  }
}

// Returns the story that both told.
fn compare(page_count: Int, sizes: [Int], steps: [Step]) -> List<Event> {
  var allocator = Allocator<Kernel>.new(page_count), kernel = Kernel {}, plain = Plain {}
  for page in 0..page_count { plain.give_back(page, 0) }
  for kind, size in sizes {
    cache = allocator.add_cache(Kind {
      name: "kind {kind}",
      size,
      construct,
      destroy,
      reclaim: reclaim(_, _, kind),
    })

    usual_order = allocator.stats(cache).pages_per_slab.trailing_zeros()
    kernel.caches.push(cache)
    plain.caches.push(PlainCache { size, usual_order })
  }

  for step in steps.list() + [Step.now(:look)] {
    checked = plain.story.size
    match step {
      :now(action) => {
        kernel.perform(edit allocator, action)
        plain.perform(action)
      }
      :when_asked(action) => {
        kernel.pending.push(action)
        plain.pending.push(action)
      }
    }

    expect kernel.story[checked..] == plain.story[checked..]
  }

  plain.story
}

// Demand moves from kind to kind, and every fourth phase mostly frees.
fn busy_steps(seed: Int, phase_count: Int, phase_steps: Int) -> List<Step> {
  var rng = random.new(seed)
  List<Step>.filled_by(phase_count * phase_steps, at => {
    phase = at / phase_steps
    pick = u16(rng.below(1 << 16))
    match rng.below(100) {
      0..=34 => :now(if phase % 4 == 3 { :free(pick) } else { :allocate(u16(phase)) })
      35..=54 => :now(if phase % 4 == 3 { :free(pick) } else { :allocate(pick) })
      55..=74 => :now(:free(pick))
      75..=94 => :when_asked(:free(pick))
      95..=96 => :when_asked(:allocate(pick))
      97 => if pick < 10_000 { :now(:release_empty_slabs) } else { :when_asked(:look) }
      98 => :when_asked(:release_empty_slabs)
      else => :now(:look)
    }
  })
}

type SmallPool = Int where 4 <= it <= 70
type SmallSize = Int where 1 <= it <= 4 * page_size
type Sizes = List<SmallSize> where 1 <= it.size <= 6

test "any steps get the plain answers" (page_count: SmallPool, sizes: Sizes, steps: List<Step>) {
  _ = compare(page_count, sizes, steps)
}

test "a busy pool gets the plain answers" (page_count: SmallPool, sizes: Sizes, seed: u32) {
  _ = compare(page_count, sizes, busy_steps(seed, 8, 60))
}

test "tasks, timers and pipes get the plain answers" {
  story = compare(256, [256, 24, 4112], busy_steps(1, 12, 2000))
  expect story.has(:refused) and story.any(event => event is :destroyed(_))
}

// It's large enough that each allocation prefetches the next one's object.
test "a large pool gets the plain answers" {
  story = compare(600, [256, 24, 4112, 70_000], busy_steps(3, 8, 1000))
  expect story.has(:refused) and story.any(event => event is :destroyed(_))
}

test "slabs of the smallest objects get the plain answers as they fill and empty" {
  story = compare(3, [1, 9], busy_steps(2, 8, 3000))
  expect story.has(:refused) and story.has(:allocated(3 * page_size - 8))
}
