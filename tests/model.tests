// Runs the allocator beside a plain version, which keeps one list of slabs and searches it for
// everything. The spec leaves open where a slab goes and which free object is picked, so the plain
// version is told those, and checks that the rules allow them.

import random
import slab { Allocator, CacheId, Handle, Kind, NotInUse, Occupancy, page_size }

// In pools this small, these give slabs of one, two and four pages, with one to four objects. From
// 16 pages on, the 2,500-byte objects have slabs of two pages, and fall back to one.
const sizes = [1001, 2048, 2500, 4096, 9000]

// Each object has the number that its constructor gave it in its first four bytes, and a stamp that
// its last user chose in its last four.
data PlainObject { number: u32, stamp: u32 = 0, handle: Handle? = none }
data PlainSlab { kind: Int, page: Int, page_count: Int, objects: List<PlainObject> }

fn PlainSlab.occupancy(self) -> Occupancy {
  if @objects.all(object => object.handle is none) { return :empty }
  if @objects.any(object => object.handle is none) { :partial } else { :full }
}

fn PlainSlab.handles(self) -> List<Handle> { @objects.filter_map(object => object.handle) }

// What a callback does is generated too.
type Action = allocate(u8) | free(u8) | free_again(u8) | mark(u8) | unmark(u8) | release_empty_slabs
type Step = now(Action) | when_asked(Action)

// The plain version is also the allocator's kernel, so it sees every callback.
type Plain {
  page_count: Int,

  // It has a bit for each kind that asks to be reset.
  resets: u8,
  caches: List<CacheId> = [],
  slabs: List<PlainSlab> = [],
  live: List<Handle> = [],
  freed: List<Handle> = [],
  spare: List<Handle> = [],
  last_number: u32 = 0,

  // The objects that the allocator's current call has constructed and destroyed so far.
  constructed: List<u32> = [],
  destroyed: List<u32> = [],

  // The kind that's being allocated, outside any callback.
  wanted: Int = 0,

  // The objects that have been spare ever since that allocation began.
  offerable: List<Handle> = [],

  // What callbacks will do next, and whose have run in the current allocation.
  pending: List<Action> = [],
  asked: Set<Int> = Set(),
  is_in_callback: Bool = false,
}

fn construct(edit plain: Plain, edit object: [u8], kind: Int) {
  expect object.size == sizes[kind] and object == List.filled(object.size, u8(0))
  plain.last_number += 1
  object.store_le32(0, plain.last_number)
  plain.constructed.push(plain.last_number)
}

fn destroy(edit plain: Plain, edit object: [u8], kind: Int) {
  expect object.size == sizes[kind]
  if plain.asks_for_reset(kind) { expect is_as_constructed(object) }
  plain.destroyed.push(object.load_le32(0))
}

// The number is checked against the slab's own list.
fn is_as_constructed(object: [u8]) -> Bool { object[4..] == List.filled(object.size - 4, u8(0)) }

fn Plain.asks_for_reset(self, kind: Int) -> Bool { (@resets >> kind) & 1 == 1 }

fn reclaim(edit plain: Plain, edit allocator: Allocator<Plain>, kind: Int) {
  plain.check_callback(allocator)
  expect not plain.has_offer()
  plain.asked.add(kind)
  if plain.pending.pop() is some(action) { plain.perform_in_callback(edit allocator, action) }
}

// If it has nothing else to do, the owner frees what it's offered.
fn evict(edit plain: Plain, edit allocator: Allocator<Plain>, handle: Handle, kind: Int) {
  expect plain.offerable.has(handle) and allocator.bytes(handle)?.size == sizes[kind]
  plain.forget_mark(handle)
  plain.check_callback(allocator)

  at = plain.live.find(handle) else panic("it's live")
  action = plain.pending.pop() else Action.free(u8(at))
  plain.perform_in_callback(edit allocator, action)
}

fn Plain.check_callback(edit self, allocator: Allocator<Plain>) {
  expect not @is_in_callback
  @forget_released_slabs()
  @compare(allocator)
  expect @slabs.all(each => each.occupancy() != :empty)
  expect not @has_room(@wanted, sizes[@wanted])
}

fn Plain.perform_in_callback(edit self, edit allocator: Allocator<Plain>, action: Action) {
  @is_in_callback = true
  @perform(edit allocator, action)
  @is_in_callback = false
}

fn Plain.forget_mark(edit self, handle: Handle) {
  @spare.retain(other => other != handle)
  @offerable.retain(other => other != handle)
}

fn Plain.perform(edit self, edit allocator: Allocator<Plain>, action: Action) {
  match action {
    :allocate(pick) => @allocate(edit allocator, Int(pick) % @caches.size)
    :free(pick) => if not @live.is_empty() {
      handle = @live.remove(Int(pick) % @live.size)
      expect allocator.free(handle) succeeds
      @freed.push(handle)
      @forget_mark(handle)
      for edit each in @slabs {
        for edit object in each.objects {
          if object.handle == handle { object.handle = none }
        }
      }
    }
    :free_again(pick) => if not @freed.is_empty() {
      expect allocator.free(@freed[Int(pick) % @freed.size]) fails NotInUse {}
    }
    :mark(pick) => if not @live.is_empty() {
      handle = @live[Int(pick) % @live.size]
      expect allocator.mark_spare(handle) succeeds
      if not @spare.has(handle) { @spare.push(handle) }
    }
    :unmark(pick) => if not @live.is_empty() {
      handle = @live[Int(pick) % @live.size]
      expect allocator.unmark_spare(handle) succeeds
      @forget_mark(handle)
    }
    :release_empty_slabs => {
      allocator.release_empty_slabs(edit self)
      @forget_released_slabs()
      expect @slabs.all(each => each.occupancy() != :empty)
    }
  }

  @compare(allocator)
}

fn Plain.allocate(edit self, edit allocator: Allocator<Plain>, kind: Int) {
  cache = @caches[kind]
  stats = allocator.stats(cache)
  had_room = @has_room(kind, stats.pages_per_slab * page_size)
  slab_count = @slabs.size
  if not @is_in_callback {
    @wanted = kind
    @offerable = @spare
    @asked = Set()
  }

  handle = allocator.allocate(cache, edit self) catch _ {
    @forget_released_slabs()
    expect not @has_room(kind, sizes[kind])
    expect @slabs.all(each => each.occupancy() != :empty)
    expect @is_in_callback or (@asked.size == @caches.size and not @has_offer())
    return
  }

  @forget_released_slabs()
  if had_room {
    expect @slabs.size == slab_count and (@is_in_callback or @asked.is_empty())
  }

  address = allocator.address(handle) else panic("a new object is live")
  if not @constructed.is_empty() {
    expect not @has_slab(kind, :partial) and not @has_slab(kind, :empty)
    page_count = min(stats.pages_per_slab, @largest_block())
    if page_count == stats.pages_per_slab {
      expect @constructed.size == stats.objects_per_slab
    } else {
      expect @constructed.size == page_count * page_size / sizes[kind].round_up(8)
      expect @slabs.all(each => each.occupancy() != :empty)
    }

    objects = replace(edit @constructed, []).map(number => PlainObject { number })
    page = address / page_size
    expect page % page_count == 0
    @slabs.push(PlainSlab { kind, page, page_count, objects })
  }

  edit bytes = allocator.bytes(handle) else panic("a new object is live")
  @note_allocated(kind, handle, edit bytes)
}

fn Plain.note_allocated(edit self, kind: Int, handle: Handle, edit bytes: [u8]) {
  number = bytes.load_le32(0)
  had_partial = @has_slab(kind, :partial)
  auto_reset = @asks_for_reset(kind)
  edit home = @slabs.first_where(each => each.objects.any(object => object.number == number))
    else panic("the object was constructed, and not destroyed")

  expect home.kind == kind and (home.occupancy() == :partial) == had_partial
  edit object = home.objects.first_where(each => each.number == number) else panic("it's there")
  expect object.handle is none
  expect if auto_reset {
    is_as_constructed(bytes)
  } else {
    bytes.load_le32(bytes.size - 4) == object.stamp
  }

  expect not @live.has(handle) and not @freed.has(handle)

  object.handle = handle
  object.stamp = u32(@live.size + @freed.size + 1)
  bytes[4..].fill(255)
  bytes.store_le32(bytes.size - 4, object.stamp)
  @live.push(handle)
}

// Whatever was destroyed must be all the objects of some empty slabs, once each.
fn Plain.forget_released_slabs(edit self) {
  destroyed = replace(edit @destroyed, [])
  released = @slabs.filter(each => destroyed.has(each.objects[0].number))
  expect released.all(each => each.occupancy() == :empty)
  numbers = released.flat_map(each => each.objects.map(object => object.number))
  expect destroyed.sorted() == numbers.sorted()
  @slabs.retain(each => not released.has(each))
}

fn Plain.has_slab(self, kind: Int, occupancy: Occupancy) -> Bool {
  @slabs.any(each => each.kind == kind and each.occupancy() == occupancy)
}

// Whether the kind has a free object, or there's a free block of this many bytes.
fn Plain.has_room(self, kind: Int, size: Int) -> Bool {
  @has_slab(kind, :partial) or @has_slab(kind, :empty) or @largest_block() * page_size >= size
}

// Whether the wanted kind has an object to offer, or a block for one has only such objects.
fn Plain.has_offer(self) -> Bool {
  own = @slabs.filter(each => each.kind == @wanted).flat_map(each => each.handles())
  if own.any(handle => @offerable.has(handle)) { return true }

  var size = 1
  while size * page_size < sizes[@wanted] { size *= 2 }
  List.filled_by(@page_count / size, index => index * size).any(start => {
    overlapping = @slabs.filter(each => each.page - size < start < each.page + each.page_count)
    overlapping.flat_map(each => each.handles()).all(handle => @offerable.has(handle))
  })
}

// In pages, or 0 if none is free.
fn Plain.largest_block(self) -> Int {
  var largest = 0, size = 1
  while @slabs_per_page().chunks(size).any(run => run == List.filled(size, 0)) {
    largest = size
    size *= 2
  }

  largest
}

fn Plain.slabs_per_page(self) -> List<Int> {
  var counts = List.filled(@page_count, 0)
  for each in @slabs {
    for page in each.page..each.page + each.page_count { counts[page] += 1 }
  }

  counts
}

fn Plain.compare(self, allocator: Allocator<Plain>) {
  expect @constructed.is_empty() and @destroyed.is_empty()
  expect @slabs_per_page().all(count => count <= 1)
  expect allocator.free_pages() == @slabs_per_page().count(count => count == 0)
  expect allocator.live_count() == @live.size
  expect not @freed.any(handle => allocator.is_live(handle) or allocator.is_spare(handle))
  expect @live.all(handle => allocator.is_spare(handle) == @spare.has(handle))

  for kind, cache in @caches {
    held = @slabs.filter(each => each.kind == kind).sum(each => each.page_count)
    expect allocator.stats(cache).pages_held == held
    for list in Occupancy.all {
      matching = @slabs.filter(each => each.kind == kind and each.occupancy() == list)
      expect allocator.slabs(cache, list).sorted() == matching.map(each => each.page).sorted()
    }
  }

  for each in @slabs { each.compare_objects(allocator) }
}

// Each live object is intact, inside its slab, and clear of the others.
fn PlainSlab.compare_objects(self, allocator: Allocator<Plain>) {
  size = sizes[@kind]
  var starts = List<Int>()
  for object in @objects {
    handle = object.handle else continue
    bytes = allocator.bytes(handle) else panic("the object is live")
    expect bytes.size == size
    expect bytes.load_le32(0) == object.number and bytes.load_le32(size - 4) == object.stamp

    start = allocator.address(handle) else panic("the object is live")
    expect @page * page_size <= start and start + size <= (@page + @page_count) * page_size
    expect starts.all(other => (other - start).abs() >= size)
    starts.push(start)
  }
}

fn run(page_count: Int, steps: [Step], resets: u8 = 0) {
  var allocator = Allocator<Plain>.new(page_count), plain = Plain { page_count, resets }
  for kind, size in sizes {
    plain.caches.push(allocator.add_cache(Kind {
      name: "kind {kind}",
      size,
      construct: construct(_, _, kind),
      destroy: destroy(_, _, kind),
      reclaim: reclaim(_, _, kind),
      evict: evict(_, _, _, kind),
      auto_reset: plain.asks_for_reset(kind),
    }))
  }

  for step in steps {
    match step {
      :now(action) => plain.perform(edit allocator, action)
      :when_asked(action) => plain.pending.push(action)
    }
  }

  // After a shutdown, every object has been destroyed and every page is free.
  while not plain.live.is_empty() { plain.perform(edit allocator, :free(0)) }
  plain.perform(edit allocator, :release_empty_slabs)
  expect plain.slabs.is_empty() and allocator.free_pages() == page_count
}

type SmallPool = Int where 4 <= it <= 20

test "it agrees with the plain version" (page_count: SmallPool, steps: List<Step>) {
  run(page_count, steps)
}

// Generated lists are too short to keep a pool full, so these steps mostly allocate, and leave most
// of the freeing to callbacks.
test "it agrees with the plain version while pages are short" (page_count: SmallPool, seed: u32) {
  var rng = random.new(seed)
  steps = List<Step>.filled_by(150, _ => {
    pick = u8(rng.below(256))
    match rng.below(20) {
      0..=8 => :now(:allocate(pick))
      9..=10 => :now(:free(pick))
      11 => :now(:free_again(pick))
      12 => :when_asked(:allocate(pick))
      13 => :when_asked(if pick < 128 { :free_again(pick) } else { :release_empty_slabs })
      else => :when_asked(:free(pick))
    }
  })

  run(page_count, steps)
}

fn marking_steps(seed: Int) -> List<Step> {
  var rng = random.new(seed)
  List<Step>.filled_by(150, _ => {
    pick = u8(rng.below(256))
    action: Action = match rng.below(20) {
      0..=6 => :allocate(pick)
      7..=8 => :free(pick)
      9 => :unmark(pick)
      10 => if pick < 128 { :free_again(pick) } else { :release_empty_slabs }
      else => :mark(pick)
    }

    if rng.below(6) == 0 { :when_asked(action) } else { :now(action) }
  })
}

test "it agrees with the plain version while objects are spare" (page_count: SmallPool, seed: u32) {
  run(page_count, marking_steps(seed))
}

test "it agrees with the plain version when kinds ask to be reset" (
  page_count: SmallPool,
  resets: u8,
  seed: u32,
) {
  run(page_count, marking_steps(seed), resets)
}
