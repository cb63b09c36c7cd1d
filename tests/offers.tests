// Which spare objects are offered to their owners when pages run short.

import sim
import slab { Allocator, CacheId, Handle, Kind, NotInUse, OutOfMemory, Stats, page_size }
import tasks

table Resource | size: Int {
  task         | 256
  buffer       | 4096
  pipe         | 4112
}

// An object that's offered is known by its address, divided by its size.
type Call = offered(Int) | asked(Resource)

// What an owner does with an offer.
type Policy =
  | free
  | keep_and_mark
  | free_and_allocate_two
  | free_with(Int)
  | free_and_mark(Int)
  | free_and_unmark(Int)
  | free_and_mark_afresh(Int)
  | replace_allocator

type Kernel {
  policy: Policy = :free,

  // These objects get another policy, the first time that they're offered.
  exceptions: Map<Int, Policy> = Map(),

  // The tasks' reclaim callback frees one of these each time.
  reclaimable: List<Int> = [],
  caches: List<CacheId> = [],

  // The objects that the pool was filled with.
  first: List<Handle> = [],
  calls: List<Call> = [],

  // The first byte of each object that has been destroyed.
  destroyed: List<Int> = [],
}

type Pool { allocator: Allocator<Kernel>, kernel: Kernel }

fn evict(edit kernel: Kernel, edit allocator: Allocator<Kernel>, handle: Handle, kind: Resource) {
  expect allocator.bytes(handle)?.size == kind.size and not allocator.is_spare(handle)
  number = (allocator.address(handle) else panic("it's live")) / kind.size
  kernel.calls.push(:offered(number))
  policy = kernel.exceptions.swap_remove(number) else kernel.policy
  expect kernel.answer(edit allocator, handle, policy) succeeds
}

fn Kernel.answer(edit self, edit allocator: Allocator<Kernel>, handle: Handle, policy: Policy) {
  match policy {
    :free => allocator.free(handle)
    :keep_and_mark => {
      allocator.mark_spare(handle)
      expect allocator.is_spare(handle)
    }
    :free_and_allocate_two => {
      address = allocator.address(handle)
      allocator.free(handle)
      task = allocator.allocate(@caches[Int(Resource.task)], edit self)
      expect allocator.address(task) == address
      expect allocator.allocate(@caches[Int(Resource.task)], edit self) fails OutOfMemory { .. }
    }
    :free_with(other) => {
      allocator.free(handle)
      allocator.free(@first[other])
    }
    :free_and_mark(other) => {
      allocator.free(handle)
      allocator.mark_spare(@first[other])
    }
    :free_and_unmark(other) => {
      allocator.free(handle)
      allocator.unmark_spare(@first[other])
    }
    :free_and_mark_afresh(other) => {
      allocator.free(handle)
      allocator.unmark_spare(@first[other])
      allocator.mark_spare(@first[other])
    }
    :replace_allocator => allocator = Allocator.new(1)
  }
}

fn reclaim(edit kernel: Kernel, edit allocator: Allocator<Kernel>, kind: Resource) {
  kernel.calls.push(:asked(kind))
  if kind == :task and kernel.reclaimable.pop() is some(number) {
    expect allocator.free(kernel.first[number]) succeeds
  }
}

fn destroy(edit kernel: Kernel, edit object: [u8]) { kernel.destroyed.push(object[0]) }

fn Pool.filled(page_count: Int = 4, filler: Resource = :task, count: Size = 64) -> Pool {
  var allocator = Allocator<Kernel>.new(page_count), kernel = Kernel {}
  kernel.caches = Resource.all.map(kind => allocator.add_cache(Kind {
    name: kind.name,
    size: kind.size,
    destroy,
    reclaim: reclaim(_, _, kind),
    evict: evict(_, _, _, kind),
  }))

  cache = kernel.caches[Int(filler)]
  kernel.first = List.filled_by(count, _ => allocator.allocate(cache, edit kernel))
  expect allocator.free_pages() == 0
  Pool { allocator, kernel }
}

fn Pool.mark(edit self, numbers: [Int]) {
  for number in numbers { @allocator.mark_spare(@kernel.first[number]) }
}

// Afterward, `calls` has just this allocation's callbacks.
fn Pool.allocate(edit self, kind: Resource) -> Handle {
  @kernel.calls = []
  @allocator.allocate(@kernel.caches[Int(kind)], edit @kernel)
}

fn Pool.new_address(edit self, kind: Resource) -> Size? {
  handle = @allocate(kind)
  expect not @allocator.is_spare(handle)
  @allocator.address(handle)
}

fn Pool.tasks(self) -> Stats { @allocator.stats(@kernel.caches[Int(Resource.task)]) }

fn numbers(first: Int, last: Int) -> List<Int> {
  List.filled_by(last - first + 1, at => first + at)
}

fn offers(first: Int, last: Int) -> List<Call> { numbers(first, last).map(n => Call.offered(n)) }

// One call of each reclaim callback, starting with this kind's.
fn round_from(kind: Resource) -> List<Call> {
  List.filled_by(3, turn => Call.asked(Resource.all[(Int(kind) + turn) % 3]))
}

test "a cache's own spare objects are offered in the order they were marked" {
  var pool = Pool.filled()
  pool.mark([40, 3, 20, 40])
  pool.allocator.unmark_spare(pool.kernel.first[3])
  pool.mark([3])
  expect pool.tasks() is Stats { objects_in_use: 64, spare_objects: 3, full_slabs: 4, .. }

  for number in [40, 20, 3] {
    expect pool.new_address(:task) == 256 * number
    expect pool.kernel.calls == [:offered(number)]
  }

  stale = pool.kernel.first[40]
  expect pool.allocator.mark_spare(stale) fails NotInUse {}
  expect pool.allocator.unmark_spare(stale) fails NotInUse {}
  expect pool.allocator.free(stale) fails NotInUse {}
  expect pool.tasks().spare_objects == 0

  expect pool.allocate(:task) fails OutOfMemory { name: "task" }
  expect pool.kernel.calls == round_from(:task)
}

test "an object that's kept and marked again is offered once in each allocation" {
  var pool = Pool.filled()
  pool.kernel.policy = :keep_and_mark
  pool.mark([5, 6])
  for _ in 0..2 {
    expect pool.allocate(:task) fails OutOfMemory { .. }
    expect pool.kernel.calls == offers(5, 6) + round_from(:task)
  }
}

test "nothing is offered while there's a free object, or by releasing empty slabs" {
  var pool = Pool.filled()
  pool.mark(numbers(0, 63))
  pool.allocator.free(pool.kernel.first[9])
  expect pool.new_address(:task) == 256 * 9
  pool.allocator.release_empty_slabs(edit pool.kernel)
  expect pool.kernel.calls == [] and pool.tasks().spare_objects == 63
}

test "a kind with no eviction callback keeps what's offered, without its mark" {
  var allocator = Allocator<Kernel>.new(1), kernel = Kernel {}
  buffers = allocator.add_cache(Kind { name: "buffer", size: page_size })
  buffer = allocator.allocate(buffers, edit kernel)
  allocator.mark_spare(buffer)
  expect allocator.allocate(buffers, edit kernel) fails OutOfMemory { .. }
  expect allocator.is_live(buffer) and not allocator.is_spare(buffer)
}

test "an eviction callback that replaces the allocator is a bug, and panics" {
  sim.allow_panics(1)
  expect tasks.isolated(() => {
    var pool = Pool.filled()
    pool.kernel.policy = :replace_allocator
    pool.mark([0])
    _ = pool.allocate(:task)
  }) fails tasks.StopReport { .. }
}

test "the block with the fewest objects is cleared, if they're all spare, and the lowest in a tie" {
  var pool = Pool.filled()
  freed = numbers(0, 7) + numbers(32, 35) + numbers(48, 51)
  for number in freed { pool.allocator.free(pool.kernel.first[number]) }
  pool.mark(numbers(9, 63).filter(number => not freed.has(number)).reversed())

  expect pool.new_address(:buffer) == 8192 and pool.kernel.calls == offers(36, 47)
  expect pool.tasks() is Stats { objects_in_use: 36, spare_objects: 35, .. }
}

test "a block starts at a multiple of its size, and nothing is offered if none qualifies" {
  var pool = Pool.filled()
  pool.mark(numbers(1, 63))
  expect pool.new_address(:pipe) == 8192 and pool.kernel.calls == offers(32, 63)

  expect pool.allocate(:pipe) fails OutOfMemory { name: "pipe" }
  expect pool.kernel.calls == round_from(:pipe) and pool.tasks().spare_objects == 31
}

test "a page that's left over at the end of the pool is no block for a pipe" {
  var pool = Pool.filled(3, :task, 48)
  expect pool.allocator.address(pool.kernel.first[0]) == 8192
  pool.mark(numbers(0, 46))
  expect pool.allocate(:pipe) fails OutOfMemory { .. }
  expect pool.kernel.calls == round_from(:pipe)
}

test "a block is given up when an object is kept, and can be finished by the next allocation" {
  var pool = Pool.filled()
  pool.mark(numbers(0, 63))
  pool.kernel.exceptions[2] = :keep_and_mark
  expect pool.new_address(:buffer) == 4096 and pool.kernel.calls == offers(0, 2) + offers(16, 31)
  expect pool.tasks() is Stats { objects_in_use: 46, spare_objects: 46, .. }

  expect pool.new_address(:buffer) == 0 and pool.kernel.calls == offers(2, 15)
}

test "an owner that keeps everything is offered one object of each block, or each of its own" {
  var pool = Pool.filled()
  pool.mark(numbers(0, 63))
  pool.kernel.policy = :keep_and_mark
  expect pool.allocate(:buffer) fails OutOfMemory { name: "buffer" }
  expect pool.kernel.calls == [0, 16, 32, 48].map(n => Call.offered(n)) + round_from(:buffer)

  expect pool.allocate(:task) fails OutOfMemory { name: "task" }
  by_age = numbers(0, 63).filter(n => n % 16 != 0) + [0, 16, 32, 48]
  expect pool.kernel.calls == by_age.map(n => Call.offered(n)) + round_from(:task)
  expect pool.tasks().spare_objects == 64
}

test "a block inside a larger slab has all of that slab's objects" {
  var pool = Pool.filled(64, :pipe, 56)
  for number, handle in pool.kernel.first {
    edit pipe = pool.allocator.bytes(handle) else panic("it's live")
    pipe[0] = u8(number)
  }

  kept = each(0, 6)
  pool.mark(numbers(0, 13).filter(number => number != kept))
  expect pool.new_address(:task) == 32_768 and pool.kernel.calls == offers(7, 13)
  expect pool.kernel.destroyed == numbers(7, 13) and pool.allocator.free_pages() == 7
}

test "a block that a reclaim callback makes qualify is cleared before the next one is called" {
  var pool = Pool.filled()
  pool.mark(numbers(17, 31))
  pool.kernel.reclaimable = [16]
  expect pool.new_address(:buffer) == 4096
  expect pool.kernel.calls == round_from(:buffer) + offers(17, 31)
}

test "so is one that qualifies once a reclaim callback has emptied its other slab" {
  var pool = Pool.filled()
  pool.mark(numbers(0, 15))
  pool.kernel.reclaimable = numbers(16, 31)
  expect pool.new_address(:pipe) == 0
  expect pool.kernel.calls.last_items(17) == [Call.asked(:task)] + offers(0, 15)
}

test "an eviction callback's allocation calls no callback, and can spoil the block" {
  var pool = Pool.filled()
  pool.mark(numbers(0, 63))
  pool.kernel.exceptions[0] = :free_and_allocate_two
  expect pool.new_address(:buffer) == 4096 and pool.kernel.calls == offers(0, 0) + offers(16, 31)
}

test "an object that was freed meanwhile is skipped" {
  var pool = Pool.filled()
  pool.mark(numbers(0, 63))
  pool.kernel.exceptions[0] = :free_with(1)
  expect pool.new_address(:buffer) == 0 and pool.kernel.calls == offers(0, 0) + offers(2, 15)
}

test "a block is given up when a callback unmarks one of its objects, even to mark it again" {
  var pool = Pool.filled()
  pool.mark(numbers(0, 63))
  pool.kernel.exceptions[0] = each(Policy.free_and_unmark(15), Policy.free_and_mark_afresh(15))
  expect pool.new_address(:buffer) == 4096 and pool.kernel.calls == offers(0, 0) + offers(16, 31)
}

test "marking a spare object in a callback doesn't save it from an offer" {
  var pool = Pool.filled()
  pool.mark(numbers(0, 63))
  pool.kernel.exceptions[0] = :free_and_mark(15)
  expect pool.new_address(:buffer) == 0 and pool.kernel.calls == offers(0, 15)
}

test "a block that still qualifies is finished, even if a better one turns up" {
  var pool = Pool.filled()
  for number in 50..64 { pool.allocator.free(pool.kernel.first[number]) }
  pool.mark(numbers(0, 48))
  pool.kernel.exceptions[0] = :free_with(49)
  expect pool.new_address(:buffer) == 0 and pool.kernel.calls == offers(0, 15)
}

test "what offers free before the first round doesn't earn a second one" {
  var pool = Pool.filled()
  pool.mark(numbers(0, 15))
  pool.kernel.exceptions[2] = :keep_and_mark
  expect pool.allocate(:buffer) fails OutOfMemory { .. }
  expect pool.kernel.calls == offers(0, 2) + round_from(:buffer)
}

test "each choice of a block sees what was freed, allocated, unmarked and marked since the last" {
  var pool = Pool.filled()
  pool.mark(numbers(0, 63))
  expect pool.new_address(:buffer) == 0

  pool.allocator.free(pool.kernel.first[16])
  new_task = pool.allocate(:task)
  expect pool.allocator.address(new_task) == 4096
  pool.allocator.unmark_spare(pool.kernel.first[32])
  expect pool.new_address(:buffer) == 3 * page_size and pool.kernel.calls == offers(48, 63)

  expect pool.allocate(:buffer) fails OutOfMemory { name: "buffer" }
  expect pool.kernel.calls == round_from(:buffer)

  pool.allocator.mark_spare(new_task)
  pool.allocator.free(pool.kernel.first[32])
  expect pool.new_address(:buffer) == 2 * page_size and pool.kernel.calls == offers(33, 47)
  expect pool.new_address(:buffer) == page_size and pool.kernel.calls == offers(16, 31)
}
