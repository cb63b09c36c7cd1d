// A toy kernel with task records, timers and pipes. Start your own from this one.
//
// Each kind of object has a layout, a constructor, a function that frees it in its constructed
// state, and a list of objects that are finished with, which its reclaim callback frees.

import slab { Allocator, CacheId, Handle, Kind, PageCount, handle_size }

// A task record has a process id, and then a small stack with a canary at its bottom.
const task_pid = 0
const task_canary = 8
const task_size = 256
const canary: u64 = 0x5afe_57ac_5afe_57ac

// A timer has a deadline, and the task to wake.
const timer_deadline = 0
const timer_task = 8
const timer_size = timer_task + handle_size
const disarmed = u64.max_value()

// A pipe has the number of its wait channel, the length of its contents, and a buffer.
const pipe_channel = 0
const pipe_length = 8
const pipe_buffer = 16
const pipe_size = pipe_buffer + 4096

// The state that the callbacks can reach.
pub data Tables {
  zombies: List<Handle> = [],
  fired_timers: List<Handle> = [],
  closed_pipes: List<Handle> = [],

  // Each pipe has a wait channel from its construction to its destruction.
  channels: Set<u64> = Set(),
  last_channel: u64 = 0,
  last_pid: u64 = 0,
  frees: Int = 0,
}

pub data Kernel {
  allocator: Allocator<Tables>,
  tables: Tables,
  tasks: CacheId,
  timers: CacheId,
  pipes: CacheId,
}

pub fn Kernel.boot(page_count: PageCount) -> Kernel {
  var allocator = Allocator<Tables>.new(page_count)
  tasks = allocator.add_cache(Kind {
    name: "task",
    size: task_size,
    construct: construct_task,
    reclaim: reap_zombie,
  })

  timers = allocator.add_cache(Kind {
    name: "timer",
    size: timer_size,
    construct: construct_timer,
    reclaim: drop_fired_timer,
  })

  pipes = allocator.add_cache(Kind {
    name: "pipe",
    size: pipe_size,
    construct: construct_pipe,
    destroy: destroy_pipe,
    reclaim: drop_closed_pipe,
  })

  Kernel { allocator, tables: Tables {}, tasks, timers, pipes }
}

// Frees the objects that are finished with, and releases the slabs that this empties.
pub fn Kernel.shut_down(edit self) {
  while not @tables.zombies.is_empty() { reap_zombie(edit @tables, edit @allocator) }
  while not @tables.fired_timers.is_empty() { drop_fired_timer(edit @tables, edit @allocator) }
  while not @tables.closed_pipes.is_empty() { drop_closed_pipe(edit @tables, edit @allocator) }
  @allocator.release_empty_slabs(edit @tables)
}

// Tasks

fn construct_task(edit _tables: Tables, edit task: [u8]) { task.store_le64(task_canary, canary) }

pub fn Kernel.spawn(edit self) -> Handle {
  handle = @allocator.allocate(@tasks, edit @tables)
  edit task = object(edit @allocator, handle)
  if task.load_le64(task_pid) != 0 { panic("a task record is in use twice") }
  @tables.last_pid += 1
  task.store_le64(task_pid, @tables.last_pid)
  handle
}

pub fn Kernel.exit(edit self, task: Handle) { @tables.zombies.push(task) }

pub fn reap_zombie(edit tables: Tables, edit allocator: Allocator<Tables>) {
  handle = tables.zombies.pop() else return
  edit task = object(edit allocator, handle)
  if task.load_le64(task_canary) != canary { panic("a task's stack overflowed") }
  task.store_le64(task_pid, 0)
  free(edit tables, edit allocator, handle)
}

// Timers

fn construct_timer(edit _tables: Tables, edit timer: [u8]) {
  timer.store_le64(timer_deadline, disarmed)
}

pub fn Kernel.set_timer(edit self, task: Handle, deadline: u64) -> Handle {
  handle = @allocator.allocate(@timers, edit @tables)
  edit timer = object(edit @allocator, handle)
  if timer.load_le64(timer_deadline) != disarmed { panic("a timer is in use twice") }
  timer.store_le64(timer_deadline, deadline)
  task.store(edit timer, timer_task)
  handle
}

// Returns the process id of the task to wake, or none if that task has been reaped.
pub fn Kernel.fire(edit self, timer: Handle) -> u64? {
  @tables.fired_timers.push(timer)
  task = try @allocator.bytes(Handle.load(object(@allocator, timer), timer_task))
  task.load_le64(task_pid)
}

pub fn drop_fired_timer(edit tables: Tables, edit allocator: Allocator<Tables>) {
  handle = tables.fired_timers.pop() else return
  edit timer = object(edit allocator, handle)
  timer.store_le64(timer_deadline, disarmed)
  timer[timer_task..].fill(0)
  free(edit tables, edit allocator, handle)
}

// Pipes

fn construct_pipe(edit tables: Tables, edit pipe: [u8]) {
  tables.last_channel += 1
  tables.channels.add(tables.last_channel)
  pipe.store_le64(pipe_channel, tables.last_channel)
}

fn destroy_pipe(edit tables: Tables, edit pipe: [u8]) {
  channel = pipe.load_le64(pipe_channel)
  if not tables.channels.has(channel) { panic("a pipe is destroyed twice") }
  _ = tables.channels.swap_remove(channel)
}

// Opens a pipe with a first message in it.
pub fn Kernel.open_pipe(edit self, message: [u8]) -> Handle {
  require message.size <= pipe_size - pipe_buffer

  handle = @allocator.allocate(@pipes, edit @tables)
  edit pipe = object(edit @allocator, handle)
  if pipe.load_le64(pipe_length) != 0 { panic("a pipe is in use twice") }
  pipe[pipe_buffer..pipe_buffer + message.size].copy_from(message)
  pipe.store_le64(pipe_length, u64(message.size))
  handle
}

pub fn Kernel.peek(self, handle: Handle) -> [u8] {
  pipe = object(@allocator, handle)
  pipe[pipe_buffer..pipe_buffer + Int(pipe.load_le64(pipe_length))]
}

pub fn Kernel.close_pipe(edit self, pipe: Handle) { @tables.closed_pipes.push(pipe) }

pub fn drop_closed_pipe(edit tables: Tables, edit allocator: Allocator<Tables>) {
  handle = tables.closed_pipes.pop() else return
  edit pipe = object(edit allocator, handle)
  pipe.store_le64(pipe_length, 0)
  free(edit tables, edit allocator, handle)
}

// The kernel only keeps handles to live objects, so a refusal in either of these is its own bug.

fn object(allocator: Allocator<Tables>, handle: Handle) -> edit [u8] {
  allocator.bytes(handle) else panic("use after free")
}

fn free(edit tables: Tables, edit allocator: Allocator<Tables>, handle: Handle) {
  allocator.free(handle) catch _ { panic("double free") }
  tables.frees += 1
}

// Returns a line for each cache, like Linux's /proc/slabinfo.
pub fn Kernel.slab_info(self) -> Text {
  var text = row("cache", ["in use", "full", "partial", "empty", "made", "released"])
  for (name, cache) in [("task", @tasks), ("timer", @timers), ("pipe", @pipes)] {
    stats = @allocator.stats(cache)
    counts = [
      stats.objects_in_use,
      stats.full_slabs,
      stats.partial_slabs,
      stats.empty_slabs,
      stats.slabs_made,
      stats.slabs_released,
    ]

    text.add(row(name, counts.map(count => "{count}")))
  }

  text + "  free pages: {@allocator.free_pages()}"
}

fn row(name: Str, cells: [Text]) -> Text {
  "  {name.pad_end(5)}{cells.map(cell => cell.pad_start(10)).join("")}\n"
}
