// Which spare objects are offered to their owners when pages run short.

import sim
import slab { Allocator, CacheId, Handle, Kind, NotInUse, OutOfMemory, Stats, page_size }
import tasks

table Resource | size: Int {
  task         | 256
  buffer       | 4096
  pipe         | 4112
}

// An object that's offered is known by its address, divided by its size.
type Call = offered(Int) | asked(Resource)

// What an owner does with an offer.
type Policy = free | keep_and_mark | replace_allocator

type Kernel {
  policy: Policy = :free,
  caches: List<CacheId> = [],

  // The objects that the pool was filled with.
  first: List<Handle> = [],
  calls: List<Call> = [],
}

type Pool { allocator: Allocator<Kernel>, kernel: Kernel }

fn evict(edit kernel: Kernel, edit allocator: Allocator<Kernel>, handle: Handle, kind: Resource) {
  expect allocator.bytes(handle)?.size == kind.size and not allocator.is_spare(handle)
  number = (allocator.address(handle) else panic("it's live")) / kind.size
  kernel.calls.push(:offered(number))
  expect kernel.answer(edit allocator, handle) succeeds
}

fn Kernel.answer(edit self, edit allocator: Allocator<Kernel>, handle: Handle) {
  match @policy {
    :free => allocator.free(handle)
    :keep_and_mark => {
      allocator.mark_spare(handle)
      expect allocator.is_spare(handle)
    }
    :replace_allocator => allocator = Allocator.new(1)
  }
}

fn reclaim(edit kernel: Kernel, edit _allocator: Allocator<Kernel>, kind: Resource) {
  kernel.calls.push(:asked(kind))
}

fn Pool.filled(page_count: Int = 4, filler: Resource = :task, count: Size = 64) -> Pool {
  var allocator = Allocator<Kernel>.new(page_count), kernel = Kernel {}
  kernel.caches = Resource.all.map(kind => allocator.add_cache(Kind {
    name: kind.name,
    size: kind.size,
    reclaim: reclaim(_, _, kind),
    evict: evict(_, _, _, kind),
  }))

  cache = kernel.caches[Int(filler)]
  kernel.first = List.filled_by(count, _ => allocator.allocate(cache, edit kernel))
  expect allocator.free_pages() == 0
  Pool { allocator, kernel }
}

fn Pool.mark(edit self, numbers: [Int]) {
  for number in numbers { @allocator.mark_spare(@kernel.first[number]) }
}

// Afterward, `calls` has just this allocation's callbacks.
fn Pool.allocate(edit self, kind: Resource) -> Handle {
  @kernel.calls = []
  @allocator.allocate(@kernel.caches[Int(kind)], edit @kernel)
}

fn Pool.new_address(edit self, kind: Resource) -> Size? {
  handle = @allocate(kind)
  expect not @allocator.is_spare(handle)
  @allocator.address(handle)
}

fn Pool.tasks(self) -> Stats { @allocator.stats(@kernel.caches[Int(Resource.task)]) }

fn numbers(first: Int, last: Int) -> List<Int> {
  List.filled_by(last - first + 1, at => first + at)
}

fn offers(first: Int, last: Int) -> List<Call> { numbers(first, last).map(n => Call.offered(n)) }

// One call of each reclaim callback, starting with this kind's.
fn round_from(kind: Resource) -> List<Call> {
  List.filled_by(3, turn => Call.asked(Resource.all[(Int(kind) + turn) % 3]))
}

test "a cache's own spare objects are offered in the order they were marked" {
  var pool = Pool.filled()
  pool.mark([40, 3, 20, 40])
  pool.allocator.unmark_spare(pool.kernel.first[3])
  pool.mark([3])
  expect pool.tasks() is Stats { objects_in_use: 64, spare_objects: 3, full_slabs: 4, .. }

  for number in [40, 20, 3] {
    expect pool.new_address(:task) == 256 * number
    expect pool.kernel.calls == [:offered(number)]
  }

  stale = pool.kernel.first[40]
  expect pool.allocator.mark_spare(stale) fails NotInUse {}
  expect pool.allocator.unmark_spare(stale) fails NotInUse {}
  expect pool.allocator.free(stale) fails NotInUse {}
  expect pool.tasks().spare_objects == 0

  expect pool.allocate(:task) fails OutOfMemory { name: "task" }
  expect pool.kernel.calls == round_from(:task)
}

test "an object that's kept and marked again is offered once in each allocation" {
  var pool = Pool.filled()
  pool.kernel.policy = :keep_and_mark
  pool.mark([5, 6])
  for _ in 0..2 {
    expect pool.allocate(:task) fails OutOfMemory { .. }
    expect pool.kernel.calls == offers(5, 6) + round_from(:task)
  }
}

test "nothing is offered while there's a free object, or by releasing empty slabs" {
  var pool = Pool.filled()
  pool.mark(numbers(0, 63))
  pool.allocator.free(pool.kernel.first[9])
  expect pool.new_address(:task) == 256 * 9
  pool.allocator.release_empty_slabs(edit pool.kernel)
  expect pool.kernel.calls == [] and pool.tasks().spare_objects == 63
}

test "a kind with no eviction callback keeps what's offered, without its mark" {
  var allocator = Allocator<Kernel>.new(1), kernel = Kernel {}
  buffers = allocator.add_cache(Kind { name: "buffer", size: page_size })
  buffer = allocator.allocate(buffers, edit kernel)
  allocator.mark_spare(buffer)
  expect allocator.allocate(buffers, edit kernel) fails OutOfMemory { .. }
  expect allocator.is_live(buffer) and not allocator.is_spare(buffer)
}

test "an eviction callback that replaces the allocator is a bug, and panics" {
  sim.allow_panics(1)
  expect tasks.isolated(() => {
    var pool = Pool.filled()
    pool.kernel.policy = :replace_allocator
    pool.mark([0])
    _ = pool.allocate(:task)
  }) fails tasks.StopReport { .. }
}
