// Kinds that ask to have their objects reset.

import slab { Allocator, CacheId, Handle, Kind, NotInUse, OutOfMemory, Stats }
import ./helpers { KeepsLedger, Ledger, note_destroyed, number }

type Kernel { reclaimable: List<Handle> = [], ledger: Ledger = Ledger {} }

Kernel is KeepsLedger {
  fn edit_ledger(edit self, change: fn(edit Ledger)) { change(edit @ledger) }
}

const task_size = 1024
const clean_task = concat([[u8(82)], List.filled(task_size - 2, u8(0)), [u8(7)]])
const dirty_task = List.filled(task_size, u8(255))

fn construct_task(edit _kernel: Kernel, edit task: [u8]) {
  task[0] = 82
  task[task_size - 1] = 7
}

fn free_one(edit kernel: Kernel, edit allocator: Allocator<Kernel>) {
  if kernel.reclaimable.pop() is some(handle) { expect allocator.free(handle) succeeds }
}

fn free_offered(edit _kernel: Kernel, edit allocator: Allocator<Kernel>, handle: Handle) {
  expect allocator.free(handle) succeeds
}

fn task_kind() -> Kind<Kernel> {
  Kind {
    name: "task",
    size: task_size,
    construct: construct_task,
    reclaim: free_one,
    evict: free_offered,
    auto_reset: true,
  }
}

fn dirty(edit allocator: Allocator<Kernel>, handle: Handle) {
  edit object = allocator.bytes(handle) else panic("it's live")
  object.fill(255)
}

fn Kernel.allocate_dirty(
  edit self,
  edit allocator: Allocator<Kernel>,
  cache: CacheId,
  count: Size,
) -> List<Handle> {
  handles = List.filled_by(count, _ => allocator.allocate(cache, edit self))
  for handle in handles { dirty(edit allocator, handle) }
  handles
}

fn bytes_of(allocator: Allocator<Kernel>, handle: Handle) -> List<u8> {
  bytes = allocator.bytes(handle) else panic("it's live")
  copy bytes
}

test "a task is clean each time that it's reused, and its neighbors are left alone" {
  var allocator = Allocator<Kernel>.new(1), kernel = Kernel {}
  tasks = allocator.add_cache(task_kind())
  var others = kernel.allocate_dirty(edit allocator, tasks, 4)
  var task = others.remove(1)

  for _ in 0..=100 {
    allocator.free(task)
    task = allocator.allocate(tasks, edit kernel)
    expect allocator.address(task) == 1024 and bytes_of(allocator, task) == clean_task
    for other in others { expect bytes_of(allocator, other) == dirty_task }
    dirty(edit allocator, task)
  }
}

test "a cache that asks shares a pool with one that doesn't" {
  var allocator = Allocator<Kernel>.new(2), kernel = Kernel {}
  asking = allocator.add_cache(task_kind())
  plain = allocator.add_cache(Kind { name: "task", size: task_size, construct: construct_task })
  handles = [asking, plain].flat_map(cache => kernel.allocate_dirty(edit allocator, cache, 4))
  for handle in handles { allocator.free(handle) }

  for (cache, expected) in [(asking, clean_task), (plain, dirty_task)] {
    for _ in 0..4 {
      task = allocator.allocate(cache, edit kernel)
      expect bytes_of(allocator, task) == expected
    }
  }
}

test "with no constructor, an object is reset to zeros" {
  var allocator = Allocator<Kernel>.new(1), kernel = Kernel {}
  timers = allocator.add_cache(Kind { name: "timer", size: 20, auto_reset: true })
  for timer in kernel.allocate_dirty(edit allocator, timers, 170) { allocator.free(timer) }

  for _ in 0..170 {
    timer = allocator.allocate(timers, edit kernel)
    expect bytes_of(allocator, timer) == List.filled(20, u8(0))
  }

  expect allocator.allocate(timers, edit kernel) fails OutOfMemory { name: "timer" }
}

test "a task that either sort of callback frees is clean" {
  var allocator = Allocator<Kernel>.new(1), kernel = Kernel {}
  tasks = allocator.add_cache(task_kind())
  handles = kernel.allocate_dirty(edit allocator, tasks, 4)
  allocator.mark_spare(handles[2])
  kernel.reclaimable.push(handles[3])

  fifth = allocator.allocate(tasks, edit kernel)
  expect allocator.address(fifth) == 2048 and bytes_of(allocator, fifth) == clean_task
  expect not allocator.is_spare(fifth)

  sixth = allocator.allocate(tasks, edit kernel)
  expect allocator.address(sixth) == 3072 and bytes_of(allocator, sixth) == clean_task
}

fn construct_pipe(edit _kernel: Kernel, edit pipe: [u8]) { pipe[4111] = 80 }

test "pipes that cross pages are reset, in the slabs that they had" {
  var allocator = Allocator<Kernel>.new(64), kernel = Kernel {}
  kind = Kind<Kernel> { name: "pipe", size: 4112, construct: construct_pipe, auto_reset: true }
  pipes = allocator.add_cache(kind)
  for pipe in kernel.allocate_dirty(edit allocator, pipes, 56) { allocator.free(pipe) }

  for _ in 0..56 {
    pipe = allocator.allocate(pipes, edit kernel)
    expect bytes_of(allocator, pipe) == concat([List.filled(4111, u8(0)), [u8(80)]])
  }

  expect allocator.stats(pipes) is Stats { pages_held: 64, slabs_made: 8, slabs_released: 0, .. }
}

test "each object gets its own constructor's bytes back, and so does its destructor" {
  var allocator = Allocator<Kernel>.new(1), kernel = Kernel {}
  tasks = allocator.add_cache(Kind { ..task_kind(), construct: number, destroy: note_destroyed })

  // The second slab is on the same page as the first.
  for first_number in [1, 5] {
    built = List.filled_by(4, slot => List.filled(task_size, u8(first_number + slot)))
    for task in kernel.allocate_dirty(edit allocator, tasks, 4).reversed() { allocator.free(task) }
    handles = List.filled_by(4, _ => allocator.allocate(tasks, edit kernel))
    expect handles.map(task => bytes_of(allocator, task)) == built

    for task in handles {
      dirty(edit allocator, task)
      allocator.free(task)
    }

    allocator.release_empty_slabs(edit kernel)
    expect replace(edit kernel.ledger.destroyed, []) == built
  }

  expect kernel.ledger.constructed == 8
}

test "a second free doesn't reset the object's next user" {
  var allocator = Allocator<Kernel>.new(1), kernel = Kernel {}
  tasks = allocator.add_cache(task_kind())
  first = allocator.allocate(tasks, edit kernel)
  allocator.free(first)

  second = allocator.allocate(tasks, edit kernel)
  dirty(edit allocator, second)
  expect allocator.free(first) fails NotInUse {}
  expect allocator.address(second) == 0 and bytes_of(allocator, second) == dirty_task
}

test "a kind can ask when other caches are in use, whether they asked or not" {
  var allocator = Allocator<Kernel>.new(2), kernel = Kernel {}
  auto_reset = each(false, true)
  earlier = allocator.add_cache(Kind { ..task_kind(), auto_reset })
  var handles = kernel.allocate_dirty(edit allocator, earlier, 1)
  later = allocator.add_cache(task_kind())
  handles.append(kernel.allocate_dirty(edit allocator, later, 1))
  for handle in handles { allocator.free(handle) }

  reused = [earlier, later].map(cache => allocator.allocate(cache, edit kernel))
  expect bytes_of(allocator, reused[0]) == if auto_reset { clean_task } else { dirty_task }
  expect bytes_of(allocator, reused[1]) == clean_task
}
