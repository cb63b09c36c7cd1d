// A plain allocator that makes every choice the way the real one does, with ordinary lists that it
// searches. Both take the same steps and write down all that a caller could see, and the two
// stories must be the same. model.tests checks the rules, and this checks that tuning changes no
// answer: no address, no list's order, and no callback's turn.

import random
import slab { Allocator, CacheId, Handle, Kind, Occupancy, page_size }

type Action =
  | allocate(u16)
  | free(u16)
  | mark(u16)
  | unmark(u16)
  | mark_all
  | release_empty_slabs
  | look

// What an owner does with an offer, and what else it does then. Unless a step says otherwise, it
// just frees the object.
type Verdict = free | keep | keep_and_mark
data Answer { verdict: Verdict = :free, action: Action? = none }

type Step = now(Action) | when_asked(Action) | when_offered(Answer)

type Event =
  | allocated(Int)
  | found(Int)
  | refused
  | constructed(Int)
  | destroyed(Int)
  | asked(Int)
  | offered(Int, Int)
  | listed(List<Int>)
  | counted(Int)

// Each constructor numbers its object in its first byte, so the story says which were destroyed.
fn next_number(edit last: u8) -> u8 {
  last = last +% 1
  last
}

// Each user notes the number that it finds, and adds this to it.
const wear: u8 = 37

// The real allocator

type Kernel {
  caches: List<CacheId> = [],
  live: List<Handle> = [],
  pending: List<Action> = [],
  answers: List<Answer> = [],
  last_number: u8 = 0,
  story: List<Event> = [],
}

fn construct(edit kernel: Kernel, edit object: [u8]) {
  expect object.first() == 0 and object.last() == 0
  object[object.size - 1] = 1
  object[0] = next_number(edit kernel.last_number)
  kernel.story.push(:constructed(object.size))
}

fn destroy(edit kernel: Kernel, edit object: [u8]) { kernel.story.push(:destroyed(object[0])) }

fn reclaim(edit kernel: Kernel, edit allocator: Allocator<Kernel>, kind: Int) {
  kernel.story.push(:asked(kind))
  if kernel.pending.pop() is some(action) { kernel.perform(edit allocator, action) }
}

fn evict(edit kernel: Kernel, edit allocator: Allocator<Kernel>, handle: Handle, kind: Int) {
  kernel.story.push(:offered(kind, allocator.address(handle) else panic("it's live")))
  expect not allocator.is_spare(handle)
  answer = kernel.answers.pop() else Answer {}
  match answer.verdict {
    :free => {
      at = kernel.live.find(handle) else panic("it's live")
      expect allocator.free(kernel.live.swap_remove(at)) succeeds
    }
    :keep => {}
    :keep_and_mark => { expect allocator.mark_spare(handle) succeeds }
  }

  if answer.action is some(action) { kernel.perform(edit allocator, action) }
}

fn Kernel.perform(edit self, edit allocator: Allocator<Kernel>, action: Action) {
  match action {
    :allocate(pick) => {
      handle = allocator.allocate(@caches[Int(pick) % @caches.size], edit self) catch _ {
        return @story.push(:refused)
      }

      @story.push(:allocated(allocator.address(handle) else panic("a new object is live")))
      @live.push(handle)
      edit object = allocator.bytes(handle) else panic("a new object is live")
      @story.push(:found(object[0]))
      object[0] = object[0] +% wear
    }
    :free(pick) => if not @live.is_empty() {
      expect allocator.free(@live.swap_remove(Int(pick) % @live.size)) succeeds
    }
    :mark(pick) => if not @live.is_empty() {
      expect allocator.mark_spare(@live[Int(pick) % @live.size]) succeeds
    }
    :unmark(pick) => if not @live.is_empty() {
      expect allocator.unmark_spare(@live[Int(pick) % @live.size]) succeeds
    }
    :mark_all => for handle in @live { expect allocator.mark_spare(handle) succeeds }
    :release_empty_slabs => allocator.release_empty_slabs(edit self)
    :look => {
      for cache in @caches {
        for list in Occupancy.all { @story.push(:listed(allocator.slabs(cache, list))) }
        @story.push(:counted(allocator.stats(cache).objects_in_use))
        @story.push(:counted(allocator.stats(cache).spare_objects))
      }

      @story.push(:listed(@live.map(handle => Int(allocator.is_spare(handle)))))
      @story.push(:counted(allocator.live_count()))
      @story.push(:counted(allocator.free_pages()))
    }
  }
}

// The plain allocator. Each of its lists has its front at the end.

data PlainSlab { page: Int, order: Int, built: List<u8>, numbers: List<u8>, free_slots: List<Int> }

data PlainCache {
  size: Int,
  usual_order: Int,
  auto_reset: Bool,
  lists: [List<PlainSlab>; 3] = [[], [], []],
}

data PlainObject {
  kind: Int,
  page: Int,
  slot: Int,
  marked_at: Int? = none,

  // Whether it was in use when the allocation began, and whether it has been spare ever since.
  is_older: Bool = false,
  can_offer: Bool = false,
}

type Plain {
  page_count: Int,
  caches: List<PlainCache> = [],
  free_blocks: List<List<Int>> = List.filled(32, List<Int>()),
  is_running_callbacks: Bool = false,
  live: List<PlainObject> = [],
  marks_made: Int = 0,
  pending: List<Action> = [],
  answers: List<Answer> = [],
  last_number: u8 = 0,
  story: List<Event> = [],
}

fn PlainSlab.occupancy(self) -> Occupancy {
  if @free_slots.size == @numbers.size { return :empty }
  if @free_slots.is_empty() { :full } else { :partial }
}

// Changes a slab, and moves it to the front of another list if it belongs there now.
fn PlainCache.change(edit self, page: Int, change: fn(edit PlainSlab)) {
  for list in Occupancy.all {
    at = @lists[Int(list)].find_last_where(each => each.page == page) else continue
    change(edit @lists[Int(list)][at])
    if @lists[Int(list)][at].occupancy() != list {
      moved = @lists[Int(list)].remove(at)
      @lists[Int(moved.occupancy())].push(moved)
    }

    return
  }

  panic("the slab is on a list")
}

fn Plain.take_block(edit self, order: Int) -> Int? {
  if order == @free_blocks.size { return none }
  if @free_blocks[order].pop() is some(page) { return page }
  page = try @take_block(order + 1)
  @free_blocks[order].push(page + (1 << order))
  page
}

fn Plain.give_back(edit self, page: Int, order: Int) {
  at = @free_blocks[order].find(page ^ (1 << order)) else return @free_blocks[order].push(page)
  buddy = @free_blocks[order].remove(at)
  @give_back(min(page, buddy), order + 1)
}

fn Plain.make_slab(edit self, kind: Int, order: Int) -> Bool {
  capacity = (page_size << order) / @caches[kind].size.round_up(8)
  if capacity == 0 { return false }
  page = @take_block(order) else return false
  edit cache = @caches[kind]
  numbers = List.filled_by(capacity, _ => next_number(edit @last_number))
  free_slots = List.filled_by(capacity, slot => slot).reversed()
  @story.grow_by(capacity, :constructed(cache.size))
  cache.lists[Int(Occupancy.empty)].push(PlainSlab {
    page,
    order,
    built: numbers,
    numbers,
    free_slots,
  })

  true
}

fn Plain.release_a_slab(edit self) -> Bool {
  for kind in 0..@caches.size {
    released = @caches[kind].lists[Int(Occupancy.empty)].pop() else continue
    for number in released.numbers { @story.push(:destroyed(number)) }
    @give_back(released.page, released.order)
    return true
  }

  false
}

fn Plain.find_object(edit self, kind: Int) -> PlainObject? {
  loop {
    for list in [Occupancy.partial, :empty] {
      page = @caches[kind].lists[Int(list)].last()?.page else continue
      var slot = 0
      @caches[kind].change(page, (edit each) => {
        slot = each.free_slots.pop() else panic("it isn't full")
      })

      return PlainObject { kind, page, slot }
    }

    if @make_slab(kind, @caches[kind].usual_order) or @release_a_slab() { continue }
    largest_order = try @free_blocks.find_last_where(blocks => not blocks.is_empty())
    if not @make_slab(kind, largest_order) { return none }
  }
}

fn Plain.address(self, object: PlainObject) -> Int {
  object.page * page_size + object.slot * @caches[object.kind].size.round_up(8)
}

fn Plain.free(edit self, at: Int) {
  object = @live.swap_remove(at)
  auto_reset = @caches[object.kind].auto_reset
  @caches[object.kind].change(object.page, (edit each) => {
    each.free_slots.push(object.slot)
    if auto_reset { each.numbers[object.slot] = each.built[object.slot] }
  })
}

fn Plain.mark(edit self, at: Int) {
  @marks_made += 1
  if @live[at].marked_at is none { @live[at].marked_at = @marks_made }
}

fn Plain.unmark(edit self, at: Int) {
  @live[at].marked_at = none
  @live[at].can_offer = false
}

// Returns all the live objects in every slab that overlaps a block.
fn Plain.objects_of(self, start: Int, size: Int) -> List<PlainObject> {
  var overlapping = List<Int>()
  for cache in @caches {
    for list in cache.lists {
      for each in list {
        if each.page < start + size and start < each.page + (1 << each.order) {
          overlapping.push(each.page)
        }
      }
    }
  }

  @live.filter(object => overlapping.has(object.page))
}

fn Plain.qualifies(self, start: Int, size: Int) -> Bool {
  @objects_of(start, size).all(object => object.can_offer)
}

fn Plain.next_offer(self, kind: Int, edit block: Int?) -> PlainObject? {
  spare = @live.filter(object => object.can_offer)
  if spare.is_empty() { return none }
  own = spare.filter(object => object.kind == kind)
  if own.min_by(object => object.marked_at else panic("it's spare")) is some(oldest) {
    return oldest
  }

  var size = 1
  while size * page_size < @caches[kind].size { size *= 2 }
  if not (block is some(current) and @qualifies(current, size)) {
    block = List
      .filled_by(@page_count / size, index => index * size)
      .filter(start => @qualifies(start, size))
      .min_by(start => (@objects_of(start, size).size, start))
  }

  @objects_of(try block, size).min_by(object => @address(object))
}

fn Plain.evict_object(edit self, kind: Int) -> PlainObject? {
  var block: Int? = none
  loop {
    offered = try @next_offer(kind, edit block)
    at = @live.find(offered) else panic("it's live")
    @unmark(at)
    @story.push(:offered(offered.kind, @address(offered)))

    answer = @answers.pop() else Answer {}
    match answer.verdict {
      :free => @free(at)
      :keep => {}
      :keep_and_mark => @mark(at)
    }

    if answer.action is some(action) { @perform(action) }
    if @find_object(kind) is some(object) { return object }
  }
}

fn Plain.run_callbacks(edit self, kind: Int) -> PlainObject? {
  for edit object in @live {
    object.is_older = true
    object.can_offer = object.marked_at is not none
  }

  if @evict_object(kind) is some(object) { return object }
  loop {
    live_before = @live.size
    older_before = @live.count(object => object.is_older)
    for turn in 0..@caches.size {
      @story.push(:asked((kind + turn) % @caches.size))
      if @pending.pop() is some(action) { @perform(action) }
      if @find_object(kind) is some(object) { return object }
      if @evict_object(kind) is some(object) { return object }
    }

    older_now = @live.count(object => object.is_older)
    if older_now == older_before and @live.size >= live_before { return none }
  }
}

fn Plain.perform(edit self, action: Action) {
  match action {
    :allocate(pick) => {
      kind = Int(pick) % @caches.size
      var found = @find_object(kind)
      if found is none and not @is_running_callbacks {
        @is_running_callbacks = true
        found = @run_callbacks(kind)
        @is_running_callbacks = false
      }

      object = found else return @story.push(:refused)
      @story.push(:allocated(@address(object)))
      @live.push(object)
      @caches[kind].change(object.page, (edit each) => {
        @story.push(:found(each.numbers[object.slot]))
        each.numbers[object.slot] = each.numbers[object.slot] +% wear
      })
    }
    :free(pick) => if not @live.is_empty() { @free(Int(pick) % @live.size) }
    :mark(pick) => if not @live.is_empty() { @mark(Int(pick) % @live.size) }
    :unmark(pick) => if not @live.is_empty() { @unmark(Int(pick) % @live.size) }
    :mark_all => for at in 0..@live.size { @mark(at) }
    :release_empty_slabs => while @release_a_slab() {}
    :look => {
      for kind, cache in @caches {
        for list in cache.lists { @story.push(:listed(list.map(each => each.page).reversed())) }
        own = @live.filter(object => object.kind == kind)
        @story.push(:counted(own.size))
        @story.push(:counted(own.count(object => object.marked_at is not none)))
      }

      @story.push(:listed(@live.map(object => Int(object.marked_at is not none))))
      var free_pages = 0
      for order, blocks in @free_blocks { free_pages += blocks.size << order }
      @story.push(:counted(@live.size))
      @story.push(:counted(free_pages))
    }
  }
}

// Returns the story that both told. `resets` has a bit for each kind that asks to be reset.
fn compare(page_count: Int, sizes: [Int], steps: [Step], resets: u8 = 0) -> List<Event> {
  var allocator = Allocator<Kernel>.new(page_count)
  var kernel = Kernel {}
  var plain = Plain { page_count }
  for page in 0..page_count { plain.give_back(page, 0) }
  for kind, size in sizes {
    auto_reset = (resets >> kind) & 1 == 1
    cache = allocator.add_cache(Kind {
      name: "kind {kind}",
      size,
      construct,
      destroy,
      reclaim: reclaim(_, _, kind),
      evict: evict(_, _, _, kind),
      auto_reset,
    })

    usual_order = allocator.stats(cache).pages_per_slab.trailing_zeros()
    kernel.caches.push(cache)
    plain.caches.push(PlainCache { size, usual_order, auto_reset })
  }

  for step in steps.list() + [Step.now(:look)] {
    checked = plain.story.size
    match step {
      :now(action) => {
        kernel.perform(edit allocator, action)
        plain.perform(action)
      }
      :when_asked(action) => {
        kernel.pending.push(action)
        plain.pending.push(action)
      }
      :when_offered(answer) => {
        kernel.answers.push(answer)
        plain.answers.push(answer)
      }
    }

    expect kernel.story[checked..] == plain.story[checked..]
  }

  plain.story
}

// Demand moves from kind to kind, and every fourth phase mostly frees.
fn busy_steps(seed: Int, phase_count: Int, phase_steps: Int) -> List<Step> {
  var rng = random.new(seed)
  List<Step>.filled_by(phase_count * phase_steps, at => {
    phase = at / phase_steps
    pick = u16(rng.below(1 << 16))
    match rng.below(100) {
      0..=34 => :now(if phase % 4 == 3 { :free(pick) } else { :allocate(u16(phase)) })
      35..=54 => :now(if phase % 4 == 3 { :free(pick) } else { :allocate(pick) })
      55..=74 => :now(:free(pick))
      75..=94 => :when_asked(:free(pick))
      95..=96 => :when_asked(:allocate(pick))
      97 => if pick < 10_000 { :now(:release_empty_slabs) } else { :when_asked(:look) }
      98 => :when_asked(:release_empty_slabs)
      else => :now(:look)
    }
  })
}

fn any_action(edit rng: random.Rng) -> Action {
  pick = u16(rng.below(1 << 16))
  match rng.below(12) {
    0..=1 => :allocate(pick)
    2..=6 => :free(pick)
    7 => :mark(pick)
    8 => :unmark(pick)
    9 => :mark_all
    10 => :release_empty_slabs
    else => :look
  }
}

// These keep a pool full, with most of its objects spare, so that many blocks qualify or nearly do.
fn marking_steps(seed: Int, count: Size) -> List<Step> {
  var rng = random.new(seed)
  List<Step>.filled_by(count, _ => {
    pick = u16(rng.below(1 << 16))
    match rng.below(20) {
      0..=8 => :now(:allocate(pick))
      9 => :now(:mark_all)
      10..=11 => :now(:unmark(pick))
      12..=13 => :now(any_action(edit rng))
      14..=16 => :when_asked(any_action(edit rng))
      17..=18 => :when_offered(Answer { action: any_action(edit rng) })
      else => :when_offered(Answer { verdict: Verdict.all[pick % 3], action: any_action(edit rng) })
    }
  })
}

type SmallPool = Int where 4 <= it <= 70
type SmallSize = Int where 1 <= it <= 4 * page_size
type Sizes = List<SmallSize> where 1 <= it.size <= 6

test "any steps get the plain answers" (page_count: SmallPool, sizes: Sizes, steps: List<Step>) {
  _ = compare(page_count, sizes, steps)
}

test "a busy pool gets the plain answers" (page_count: SmallPool, sizes: Sizes, seed: u32) {
  _ = compare(page_count, sizes, busy_steps(seed, 8, 60))
}

test "a pool of spare objects gets the plain answers" (
  page_count: SmallPool,
  sizes: Sizes,
  seed: u32,
) {
  _ = compare(page_count, sizes, marking_steps(seed, 400))
}

test "kinds that ask to be reset get the plain answers" (
  page_count: SmallPool,
  sizes: Sizes,
  resets: u8,
  seed: u32,
) {
  _ = compare(page_count, sizes, marking_steps(seed, 200) + busy_steps(seed, 4, 60), resets)
}

test "spare objects in slabs of many sizes get the plain answers" {
  sizes = [256, 1500, 2500, 4096, 4112, 9000]
  story = compare(each(4, 7, 16, 37, 64), sizes, marking_steps(each(1, 2), 4000))
  expect story.has(:refused)
  for kind in 0..sizes.size {
    expect story.any(event => event is :offered(owner, _) and owner == kind)
  }
}

test "tasks, timers and pipes get the plain answers" {
  story = compare(256, [256, 24, 4112], busy_steps(1, 12, 2000))
  expect story.has(:refused) and story.any(event => event is :destroyed(_))
}

// It's large enough that each allocation prefetches the next one's object.
test "a large pool gets the plain answers" {
  story = compare(600, [256, 24, 4112, 70_000], busy_steps(3, 8, 1000))
  expect story.has(:refused) and story.any(event => event is :destroyed(_))
}

test "slabs of the smallest objects get the plain answers as they fill and empty" {
  story = compare(3, [1, 9], busy_steps(2, 8, 3000))
  expect story.has(:refused) and story.has(:allocated(3 * page_size - 8))
}

// Each size of block is ranked apart, and has to catch up with what changed while others were
// wanted.
test "blocks of many sizes, asked for in turn, get the plain answers" {
  sizes = [1024] + List.filled_by(5, order => page_size << order)
  story = compare(each(32, 53, 100), sizes, marking_steps(each(3, 4), 4000))
  expect story.has(:refused)
  for kind in 0..sizes.size {
    expect story.any(event => event is :offered(owner, _) and owner == kind)
  }
}
