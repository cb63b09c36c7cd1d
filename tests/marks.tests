// Marking objects as spare, while there are pages enough.

import slab { Allocator, Handle, Kind, NotInUse, Stats, handle_size }

type Kernel {}

test "a spare object is still in use, and a second mark or unmark changes nothing" {
  var allocator = Allocator<Kernel>.new(1), kernel = Kernel {}
  tasks = allocator.add_cache(Kind { name: "task", size: 256 })
  task = allocator.allocate(tasks, edit kernel)
  other = allocator.allocate(tasks, edit kernel)
  edit bytes = allocator.bytes(task) else panic("it's live")
  bytes[0] = 7

  for _ in 0..2 {
    allocator.mark_spare(task)
    expect allocator.is_spare(task) and not allocator.is_spare(other)
    expect allocator.bytes(task)?.first() == 7
    expect allocator.stats(tasks) is Stats { objects_in_use: 2, spare_objects: 1, .. }
  }

  for _ in 0..2 {
    allocator.unmark_spare(task)
    expect allocator.is_live(task) and not allocator.is_spare(task)
    expect allocator.stats(tasks) is Stats { objects_in_use: 2, spare_objects: 0, .. }
  }
}

test "freeing ends a mark, and the old handle can't touch the next object's" {
  var allocator = Allocator<Kernel>.new(1), kernel = Kernel {}
  tasks = allocator.add_cache(Kind { name: "task", size: 256 })
  first = allocator.allocate(tasks, edit kernel)
  allocator.mark_spare(first)
  allocator.free(first)
  expect not allocator.is_spare(first) and allocator.stats(tasks).spare_objects == 0

  second = allocator.allocate(tasks, edit kernel)
  expect allocator.mark_spare(first) fails NotInUse {}
  expect allocator.address(second) == 0 and not allocator.is_spare(second)

  allocator.mark_spare(second)
  expect allocator.unmark_spare(first) fails NotInUse {}
  expect allocator.free(first) fails NotInUse {}
  expect allocator.is_spare(second) and not allocator.is_spare(first)
}

test "a handle that was never given out isn't spare, and can't be marked" (
  bytes: [u8; handle_size],
) {
  var allocator = Allocator<Kernel>.new(1)
  _ = allocator.add_cache(Kind { name: "task", size: 256 })
  handle = Handle.load(bytes, 0)
  expect allocator.mark_spare(handle) fails NotInUse {}
  expect allocator.unmark_spare(handle) fails NotInUse {}
  expect not allocator.is_spare(handle)
}

test "each cache counts its own spare objects, in all of its slabs" {
  var allocator = Allocator<Kernel>.new(4), kernel = Kernel {}
  tasks = allocator.add_cache(Kind { name: "task", size: 256 })
  timers = allocator.add_cache(Kind { name: "timer", size: 8 })
  for (cache, count) in [(tasks, 20), (timers, 600)] {
    for _ in 0..count { allocator.mark_spare(allocator.allocate(cache, edit kernel)) }
  }

  expect allocator.stats(tasks).spare_objects == 20 and allocator.stats(timers).spare_objects == 600
}
