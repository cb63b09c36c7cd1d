// What happens when pages run short, and callbacks run in the middle of an allocation.

import sim
import slab { Allocator, CacheId, Handle, Kind, NotInUse, OutOfMemory, page_size }
import tasks
import ./helpers { lists }

type Kernel {
  // The objects that each owner can give back.
  reclaimable: Map<Text, List<Handle>> = Map(),

  // The owners that have been asked, in order.
  asked: List<Text> = [],

  // For callbacks that allocate: the cache to use, and whether each attempt succeeded.
  scratch: CacheId? = none,
  attempts: List<Bool> = [],
}

fn free_one(edit kernel: Kernel, edit allocator: Allocator<Kernel>, name: Str) {
  kernel.asked.push(name)
  handle = kernel.reclaimable.get_or_insert(name, []).pop() else return
  allocator.free(handle) catch _ { panic("a reclaimable object is live") }
}

// Adds a cache whose owner gives back one object each time that it's asked.
fn add(edit allocator: Allocator<Kernel>, name: Str, size: Int) -> CacheId {
  allocator.add_cache(Kind { name, size, reclaim: free_one(_, _, name) })
}

fn allocate_many(
  edit allocator: Allocator<Kernel>,
  cache: CacheId,
  edit kernel: Kernel,
  count: Size,
) -> List<Handle> {
  List.filled_by(count, _ => allocator.allocate(cache, edit kernel))
}

test "nobody is asked while an empty slab can be released" {
  var allocator = Allocator<Kernel>.new(1), kernel = Kernel {}
  tasks = add(edit allocator, "task", 1024)
  timers = add(edit allocator, "timer", 64)
  allocator.free(allocator.allocate(tasks, edit kernel))
  _ = allocator.allocate(timers, edit kernel)
  expect kernel.asked == []
}

test "a cache's own owner is asked first, and the object that it frees is reused" {
  var allocator = Allocator<Kernel>.new(1), kernel = Kernel {}
  _ = add(edit allocator, "timer", 64)
  tasks = add(edit allocator, "task", 1024)
  handles = allocate_many(edit allocator, tasks, edit kernel, 4)
  kernel.reclaimable["task"] = [handles[2]]

  task = allocator.allocate(tasks, edit kernel)
  expect kernel.asked == ["task"] and allocator.address(task) == 2048
  expect lists(allocator, tasks) == [[], [], [0]]
  expect allocator.free(handles[2]) fails NotInUse {}
}

test "owners are asked in rounds until a slab is empty, and no longer" {
  var allocator = Allocator<Kernel>.new(2), kernel = Kernel {}
  tasks = add(edit allocator, "task", 2048)
  pipes = add(edit allocator, "pipe", page_size)
  kernel.reclaimable["task"] = allocate_many(edit allocator, tasks, edit kernel, 4)

  _ = allocator.allocate(pipes, edit kernel)
  expect kernel.asked == ["pipe", "task", "pipe", "task"]
  expect lists(allocator, tasks) == [[], [], [0]] and lists(allocator, pipes) == [[], [], [1]]
}

test "an allocation fails after a round in which nobody frees anything" {
  var allocator = Allocator<Kernel>.new(1), kernel = Kernel {}
  tasks = add(edit allocator, "task", 2048)
  pipes = add(edit allocator, "pipe", page_size)
  handles = allocate_many(edit allocator, tasks, edit kernel, 2)
  kernel.reclaimable["task"] = [handles[0]]

  expect allocator.allocate(pipes, edit kernel) fails OutOfMemory { name: "pipe" }
  expect kernel.asked == ["pipe", "task", "pipe", "task"]
  expect lists(allocator, tasks) == [[], [0], []] and allocator.is_live(handles[1])

  // The failure doesn't stop the next allocation from reclaiming.
  kernel.reclaimable["task"] = [handles[1]]
  expect allocator.allocate(pipes, edit kernel) succeeds
}

fn free_one_and_release(edit kernel: Kernel, edit allocator: Allocator<Kernel>) {
  free_one(edit kernel, edit allocator, "pipe")
  allocator.release_empty_slabs(edit kernel)
}

test "a callback may release a slab of the cache that's being allocated from" {
  var allocator = Allocator<Kernel>.new(1), kernel = Kernel {}
  pipes = allocator.add_cache(Kind { name: "pipe", size: page_size, reclaim: free_one_and_release })
  kernel.reclaimable["pipe"] = allocate_many(edit allocator, pipes, edit kernel, 1)
  _ = allocator.allocate(pipes, edit kernel)
  expect lists(allocator, pipes) == [[], [], [0]] and allocator.live_count() == 1
}

// Takes back the room that it frees, and then tries for more.
fn free_one_and_allocate_two(edit kernel: Kernel, edit allocator: Allocator<Kernel>) {
  free_one(edit kernel, edit allocator, "pipe")
  cache = kernel.scratch else panic("the test sets it")
  for _ in 0..2 {
    handle = allocator.allocate(cache, edit kernel) catch _ {
      kernel.attempts.push(false)
      continue
    }

    kernel.attempts.push(true)
    kernel.reclaimable["pipe"] = [handle]
  }
}

test "a callback that allocates isn't called from inside itself, or forever" {
  var allocator = Allocator<Kernel>.new(1), kernel = Kernel {}
  kind = Kind<Kernel> { name: "pipe", size: page_size, reclaim: free_one_and_allocate_two }
  pipes = allocator.add_cache(kind)
  kernel.scratch = pipes
  kernel.reclaimable["pipe"] = allocate_many(edit allocator, pipes, edit kernel, 1)

  // The first round frees the original pipe. The second only frees the callback's own.
  expect allocator.allocate(pipes, edit kernel) fails OutOfMemory { name: "pipe" }
  expect kernel.asked == ["pipe", "pipe"] and kernel.attempts == [true, false, true, false]
  expect lists(allocator, pipes) == [[], [], [0]] and allocator.live_count() == 1
}

// Reaps a task, and keeps a small record of how it ended.
fn free_one_and_keep_a_record(edit kernel: Kernel, edit allocator: Allocator<Kernel>) {
  free_one(edit kernel, edit allocator, "task")
  records = kernel.scratch else panic("the test sets it")
  _ = allocator.allocate(records, edit kernel) catch _ { panic("the records' slab has room") }
}

test "an owner is asked again if it allocates as many objects as it gives back" {
  (task_size, task_count) = each((1024, 4), (16, 256))
  var allocator = Allocator<Kernel>.new(2), kernel = Kernel {}
  records = allocator.add_cache(Kind { name: "record", size: 8 })
  kind = Kind<Kernel> { name: "task", size: task_size, reclaim: free_one_and_keep_a_record }
  tasks = allocator.add_cache(kind)
  pipes = allocator.add_cache(Kind { name: "pipe", size: page_size })
  kernel.scratch = records
  _ = allocator.allocate(records, edit kernel)
  kernel.reclaimable["task"] = allocate_many(edit allocator, tasks, edit kernel, task_count)

  expect allocator.allocate(pipes, edit kernel) succeeds
  expect kernel.asked.size == task_count
  expect allocator.stats(records).objects_in_use == task_count + 1
  expect allocator.live_count() == task_count + 2
}

// Trades the task that has a page to itself for three records, which can then be given back in
// turn.
fn trade_task_for_records(edit kernel: Kernel, edit allocator: Allocator<Kernel>) {
  task = kernel.reclaimable["task"].pop() else return
  records = kernel.scratch else panic("the test sets it")
  allocator.free(task) catch _ { panic("a reclaimable object is live") }
  made = allocate_many(edit allocator, records, edit kernel, 3) catch _ { panic("a page is free") }
  kernel.reclaimable["record"] = made
}

test "the objects that a callback allocates can be given back in later rounds" {
  var allocator = Allocator<Kernel>.new(1), kernel = Kernel {}
  kind = Kind<Kernel> { name: "task", size: page_size, reclaim: trade_task_for_records }
  tasks = allocator.add_cache(kind)
  kernel.scratch = add(edit allocator, "record", 8)
  kernel.reclaimable["task"] = allocate_many(edit allocator, tasks, edit kernel, 1)

  expect allocator.allocate(tasks, edit kernel) succeeds
  expect kernel.asked == ["record", "record", "record"] and allocator.live_count() == 1
}

fn free_one_and_add_a_cache(edit kernel: Kernel, edit allocator: Allocator<Kernel>) {
  free_one(edit kernel, edit allocator, "task")
  if kernel.scratch is none {
    kernel.scratch = add(edit allocator, "timer", 64) catch _ { panic("a timer fits") }
  }
}

test "a cache that a callback adds is asked in the next round" {
  var allocator = Allocator<Kernel>.new(1), kernel = Kernel {}
  tasks = allocator.add_cache(Kind { name: "task", size: 2048, reclaim: free_one_and_add_a_cache })
  pipes = add(edit allocator, "pipe", page_size)
  kernel.reclaimable["task"] = allocate_many(edit allocator, tasks, edit kernel, 2)
  _ = allocator.allocate(pipes, edit kernel)
  expect kernel.asked == ["pipe", "task", "pipe", "timer", "task"]
}

fn start_afresh(edit _kernel: Kernel, edit allocator: Allocator<Kernel>) {
  allocator = Allocator.new(1)
}

test "a callback that throws the allocator away is a bug, and panics" {
  sim.allow_panics(1)
  expect tasks.isolated(() => {
    var allocator = Allocator<Kernel>.new(1), kernel = Kernel {}
    pipes = allocator.add_cache(Kind { name: "pipe", size: page_size, reclaim: start_afresh })
    _ = allocate_many(edit allocator, pipes, edit kernel, 2)
  }) fails tasks.StopReport { .. }
}

fn start_afresh_with_a_cache(edit _kernel: Kernel, edit allocator: Allocator<Kernel>) {
  allocator = Allocator.new(1)
  _ = add(edit allocator, "timer", 8) catch _ { panic("a timer fits") }
}

test "a callback that swaps the allocator for one with as many caches panics too" {
  sim.allow_panics(1)
  expect tasks.isolated(() => {
    var allocator = Allocator<Kernel>.new(1), kernel = Kernel {}
    kind = Kind<Kernel> { name: "pipe", size: page_size, reclaim: start_afresh_with_a_cache }
    pipes = allocator.add_cache(kind)
    _ = allocate_many(edit allocator, pipes, edit kernel, 2)
  }) fails tasks.StopReport { .. }
}

type FewPages = Int where 1 <= it <= 4
type UpToAPage = Int where 1 <= it <= page_size

// The new allocator has a cache of each size, and as many of them have an object as will fit.
fn rebuild(
  edit kernel: Kernel,
  edit allocator: Allocator<Kernel>,
  page_count: FewPages,
  sizes: List<UpToAPage>,
) {
  allocator = Allocator.new(page_count)
  for size in sizes {
    cache = allocator.add_cache(Kind { name: "any", size }) catch _ { panic("a page holds one") }
    _ = allocator.allocate(cache, edit kernel) catch _ { continue }
  }
}

test "a callback that replaces the allocator is a bug, and panics" (
  page_count: FewPages,
  sizes: List<UpToAPage>,
  is_own_callback: Bool,
) {
  sim.allow_panics(1)
  expect tasks.isolated(() => {
    var allocator = Allocator<Kernel>.new(1), kernel = Kernel {}
    pipes = add(edit allocator, "pipe", page_size)
    kind = Kind<Kernel> { name: "task", size: page_size, reclaim: rebuild(_, _, page_count, sizes) }
    tasks_cache = allocator.add_cache(kind)
    _ = allocator.allocate(pipes, edit kernel)
    _ = allocator.allocate(if is_own_callback { tasks_cache } else { pipes }, edit kernel)
  }) fails tasks.StopReport { .. }
}
