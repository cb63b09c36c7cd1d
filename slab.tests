import ./tests/helpers { KeepsLedger, Ledger, lists, note_destroyed, number }

type Kernel { ledger: Ledger = Ledger {} }

Kernel is KeepsLedger {
  fn edit_ledger(edit self, change: fn(edit Ledger)) { change(edit @ledger) }
}

fn numbered(name: Str, size: ObjectSize) -> Kind<Kernel> {
  Kind { name, size, construct: number, destroy: note_destroyed }
}

const half_page = page_size / 2

test "objects are constructed when their slab is made, and not when they're reused" {
  var allocator = Allocator<Kernel>.new(1), kernel = Kernel {}
  tasks = allocator.add_cache(numbered("task", 1000))
  expect kernel.ledger.constructed == 0 and allocator.free_pages() == 1

  first = allocator.allocate(tasks, edit kernel)
  expect kernel.ledger.constructed == 4 and allocator.free_pages() == 0
  edit task = allocator.bytes(first) else panic("it's live")
  expect task.size == 1000 and task[0] == 1
  task[999] = 7
  allocator.free(first)

  second = allocator.allocate(tasks, edit kernel)
  expect kernel.ledger.constructed == 4
  expect allocator.bytes(second) is some(reused) and reused[0] == 1 and reused[999] == 7
}

test "objects are aligned, and packed from the start of their slab" {
  var allocator = Allocator<Kernel>.new(1), kernel = Kernel {}
  timers = allocator.add_cache(Kind { name: "timer", size: 20 })
  for address in [0, 24, 48] {
    handle = allocator.allocate(timers, edit kernel)
    expect allocator.address(handle) == address
  }
}

test "a second free is refused, even after the memory has been reused" {
  var allocator = Allocator<Kernel>.new(1), kernel = Kernel {}
  tasks = allocator.add_cache(numbered("task", half_page))
  first = allocator.allocate(tasks, edit kernel)
  allocator.free(first)
  expect allocator.free(first) fails NotInUse {}

  second = allocator.allocate(tasks, edit kernel)
  expect allocator.address(second) == 0
  expect allocator.free(first) fails NotInUse {}
  expect allocator.bytes(first) is none and allocator.address(first) is none
  expect allocator.is_live(second) and not allocator.is_live(first)
}

test "a slab moves from list to list as it fills and empties" {
  var allocator = Allocator<Kernel>.new(1), kernel = Kernel {}
  tasks = allocator.add_cache(numbered("task", half_page))
  first = allocator.allocate(tasks, edit kernel)
  expect lists(allocator, tasks) == [[], [0], []]
  second = allocator.allocate(tasks, edit kernel)
  expect lists(allocator, tasks) == [[], [], [0]]
  allocator.free(first)
  expect lists(allocator, tasks) == [[], [0], []]
  allocator.free(second)
  expect lists(allocator, tasks) == [[0], [], []]
}

test "a slab of one object is never partial" {
  var allocator = Allocator<Kernel>.new(2), kernel = Kernel {}
  pipes = allocator.add_cache(numbered("pipe", page_size + 1))
  pipe = allocator.allocate(pipes, edit kernel)
  expect lists(allocator, pipes) == [[], [], [0]]
  allocator.free(pipe)
  expect lists(allocator, pipes) == [[0], [], []]
}

test "a partial slab is used before an empty one, and an empty one before free pages" {
  var allocator = Allocator<Kernel>.new(4), kernel = Kernel {}
  tasks = allocator.add_cache(numbered("task", half_page))
  handles = List.filled_by(4, _ => allocator.allocate(tasks, edit kernel))
  for handle in handles[1..] { allocator.free(handle) }
  expect lists(allocator, tasks) == [[1], [0], []]

  _ = allocator.allocate(tasks, edit kernel)
  expect lists(allocator, tasks) == [[1], [], [0]]
  _ = allocator.allocate(tasks, edit kernel)
  expect lists(allocator, tasks) == [[], [1], [0]] and allocator.free_pages() == 2
}

test "an allocation fails when the pool is used up, and succeeds after a free" {
  var allocator = Allocator<Kernel>.new(1), kernel = Kernel {}
  pipes = allocator.add_cache(numbered("pipe", page_size))
  pipe = allocator.allocate(pipes, edit kernel)
  expect allocator.allocate(pipes, edit kernel) fails OutOfMemory { name: "pipe" }
  allocator.free(pipe)
  expect allocator.allocate(pipes, edit kernel) succeeds
}

test "a kind that could never fit is refused, and the next one isn't affected" {
  var allocator = Allocator<Kernel>.new(1), kernel = Kernel {}
  huge = Kind<Kernel> { name: "pipe", size: 4097 }
  expect allocator.add_cache(huge) fails ObjectTooLarge { name: "pipe", size: 4097 }

  tasks = allocator.add_cache(numbered("task", half_page))
  _ = allocator.allocate(tasks, edit kernel)
  expect kernel.ledger.constructed == 2
}

test "a slab is released only when it's empty, and each of its objects is destroyed once" {
  var allocator = Allocator<Kernel>.new(1), kernel = Kernel {}
  tasks = allocator.add_cache(numbered("task", 1000))
  task = allocator.allocate(tasks, edit kernel)
  allocator.release_empty_slabs(edit kernel)
  expect kernel.ledger.destroyed == [] and allocator.is_live(task)

  allocator.free(task)
  expect kernel.ledger.destroyed == []

  // The three objects that were never handed out are destroyed too.
  for _ in 0..2 {
    allocator.release_empty_slabs(edit kernel)
    expect kernel.ledger.destroyed_numbers() == [1, 2, 3, 4] and allocator.free_pages() == 1
    expect allocator.free(task) fails NotInUse {}
  }
}

test "when pages run short, just enough empty slabs are released" {
  var allocator = Allocator<Kernel>.new(3), kernel = Kernel {}
  tasks = allocator.add_cache(numbered("task", page_size))
  timers = allocator.add_cache(numbered("timer", 64))
  handles = List.filled_by(3, _ => allocator.allocate(tasks, edit kernel))
  for handle in handles { allocator.free(handle) }

  _ = allocator.allocate(timers, edit kernel)
  expect kernel.ledger.destroyed.size == 1 and allocator.slabs(tasks, :empty).size == 2
}

test "small slabs are released to make room for a large one" {
  var allocator = Allocator<Kernel>.new(4), kernel = Kernel {}
  tasks = allocator.add_cache(numbered("task", page_size))
  pipes = allocator.add_cache(numbered("pipe", 4 * page_size))
  handles = List.filled_by(4, _ => allocator.allocate(tasks, edit kernel))
  for handle in handles[1..] { allocator.free(handle) }
  expect allocator.allocate(pipes, edit kernel) fails OutOfMemory { name: "pipe" }
  expect kernel.ledger.destroyed_numbers().sorted() == [2, 3, 4] and allocator.is_live(handles[0])

  allocator.free(handles[0])
  expect allocator.allocate(pipes, edit kernel) succeeds
}

test "a page that changes caches keeps neither its bytes nor its handles" {
  var allocator = Allocator<Kernel>.new(1), kernel = Kernel {}
  tasks = allocator.add_cache(numbered("task", 64))
  pipes = allocator.add_cache(Kind { name: "pipe", size: page_size })
  old_handles = List.filled_by(2, _ => allocator.allocate(tasks, edit kernel))
  for handle in old_handles { allocator.free(handle) }

  pipe = allocator.allocate(pipes, edit kernel)
  expect allocator.bytes(pipe) is some(bytes) and bytes.all(byte => byte == 0)
  for handle in old_handles { expect allocator.free(handle) fails NotInUse {} }
  expect allocator.is_live(pipe)
}

fn check_zeroed_and_spoil(edit _kernel: Kernel, edit object: [u8]) {
  expect object == List.filled(object.size, u8(0))
  object.fill(0xff)
}

type UpToFourPages = Int where 1 <= it <= 4 * page_size

test "a constructor gets zeros, whatever was in its pages" (kinds: List<(UpToFourPages, Bool)>) {
  var allocator = Allocator<Kernel>.new(32), kernel = Kernel {}
  for (size, is_kept) in kinds {
    cache = allocator.add_cache(Kind { name: "any", size, construct: check_zeroed_and_spoil })
    handle = allocator.allocate(cache, edit kernel) catch _ { continue }
    if not is_kept {
      allocator.free(handle)
      allocator.release_empty_slabs(edit kernel)
    }
  }
}

test "a cache's statistics count its own slabs and objects" {
  var allocator = Allocator<Kernel>.new(32), kernel = Kernel {}
  timers = allocator.add_cache(numbered("timer", 64))
  pipes = allocator.add_cache(numbered("pipe", 2500))
  _ = allocator.allocate(timers, edit kernel)
  handles = List.filled_by(19, _ => allocator.allocate(pipes, edit kernel))
  for handle in handles[..3] { allocator.free(handle) }
  allocator.release_empty_slabs(edit kernel)
  for handle in handles[3..9] { allocator.free(handle) }

  expect allocator.stats(pipes) == Stats {
    pages_per_slab: 2,
    objects_per_slab: 3,
    pages_held: 12,
    objects_in_use: 10,
    full_slabs: 3,
    partial_slabs: 1,
    empty_slabs: 2,
    slabs_made: 7,
    slabs_released: 1,
  }

  expect allocator.live_count() == 11 and allocator.free_pages() == 19
}

test "one object can hold a handle to another" {
  var allocator = Allocator<Kernel>.new(2), kernel = Kernel {}
  tasks = allocator.add_cache(numbered("task", 64))
  timers = allocator.add_cache(Kind { name: "timer", size: 8 + handle_size })
  timer = allocator.allocate(timers, edit kernel)
  task = List.filled_by(3, _ => allocator.allocate(tasks, edit kernel))[2]

  edit bytes = allocator.bytes(timer) else panic("it's live")
  unset = Handle.load(bytes, 8)
  task.store(edit bytes, 8)
  expect Handle.load(bytes, 8) == task
  expect allocator.free(unset) fails NotInUse {}
}

test "a handle that's read from stray bytes frees nothing" (page: u32, slot: u32, serial: u64) {
  var allocator = Allocator<Kernel>.new(4), kernel = Kernel {}
  tasks = allocator.add_cache(numbered("task", half_page))
  task = allocator.allocate(tasks, edit kernel)
  stray = Handle.load(concat([page.le_bytes(), slot.le_bytes(), serial.le_bytes()]), 0)
  if stray != task { expect allocator.free(stray) fails NotInUse {} }
  expect allocator.is_live(task) and allocator.live_count() == 1
}

// A free slot's word is a slot's number with its bits flipped, and stray bytes could match that.
test "no stray handle matches a free slot" {
  var allocator = Allocator<Kernel>.new(1), kernel = Kernel {}
  timers = allocator.add_cache(Kind { name: "timer", size: 8 })
  handles = List.filled_by(3, _ => allocator.allocate(timers, edit kernel))
  for handle in handles[..2] { allocator.free(handle) }

  for slot in [u32(0), 1, 3, 511, 512, 65_538] {
    for low in u64(0)..=513 {
      for serial in [low, ~low] {
        stray = Handle.load(concat([u32(0).le_bytes(), slot.le_bytes(), serial.le_bytes()]), 0)
        expect not allocator.is_live(stray) and allocator.bytes(stray) is none
        expect allocator.free(stray) fails NotInUse {}
      }
    }
  }
}

expect "{NotInUse {}}" == "the handle doesn't refer to an object that's in use"
expect "{OutOfMemory { name: "pipe" }}" == "there's no memory for another pipe"

expect "{ObjectTooLarge { name: "pipe", size: 9000 }}"
  == "a pipe of 9000 bytes is too large for the pool"
