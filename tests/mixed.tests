// Runs that mix marks, offers, reclaim callbacks and resets, or that go from one to another.

import slab { Allocator, CacheId, Handle, Kind, OutOfMemory, page_size }
import ./helpers { KeepsLedger, Ledger, note_destroyed, number }

const timer_size = 24
const task_size = 256
const pipe_size = 4112

// Each names the kind whose callback it was, and an offer has the object's address.
type Call = offered(Text, Int) | asked(Text)

type Kernel {
  calls: List<Call> = [],

  // For a callback that frees a buffer, and one that adds a cache.
  buffer: Handle? = none,
  timers: CacheId? = none,
  ledger: Ledger = Ledger {},
}

Kernel is KeepsLedger {
  fn edit_ledger(edit self, change: fn(edit Ledger)) { change(edit @ledger) }
}

type Pool { allocator: Allocator<Kernel>, kernel: Kernel = Kernel {} }

fn Kernel.note_offer(edit self, allocator: Allocator<Kernel>, handle: Handle, name: Str) {
  @calls.push(:offered(name, allocator.address(handle) else panic("it's live")))
}

fn free_offered(edit kernel: Kernel, edit allocator: Allocator<Kernel>, handle: Handle, name: Str) {
  kernel.note_offer(allocator, handle, name)
  expect allocator.free(handle) succeeds
}

fn note_asked(edit kernel: Kernel, edit _allocator: Allocator<Kernel>, name: Str) {
  kernel.calls.push(:asked(name))
}

// Its owner frees what it's offered, and gives nothing back when it's asked.
fn kind(name: Str, size: Int) -> Kind<Kernel> {
  Kind { name, size, reclaim: note_asked(_, _, name), evict: free_offered(_, _, _, name) }
}

fn Pool.new(page_count: Int) -> Pool { Pool { allocator: Allocator.new(page_count) } }

// Afterward, `calls` has just this allocation's callbacks.
fn Pool.allocate(edit self, cache: CacheId) -> Handle {
  @kernel.calls = []
  @allocator.allocate(cache, edit @kernel)
}

fn Pool.allocate_many(edit self, cache: CacheId, count: Size) -> List<Handle> {
  List.filled_by(count, _ => @allocate(cache))
}

fn Pool.mark(edit self, handles: [Handle]) {
  for handle in handles { @allocator.mark_spare(handle) }
}

fn Pool.spoil(edit self, handle: Handle) {
  edit object = @allocator.bytes(handle) else panic("it's live")
  object.fill(255)
}

fn Pool.is_filled_with(self, handle: Handle, value: u8) -> Bool {
  @allocator.bytes(handle) is some(object) and object.all(byte => byte == value)
}

// The offers of a run of neighbors, which are numbered from address 0.
fn offers(name: Str, size: Int, first: Int, last: Int) -> List<Call> {
  List.filled_by(last - first + 1, at => Call.offered(name, (first + at) * size))
}

test "choosing a block sees the frees that were made while no object was spare" {
  var pool = Pool.new(4)
  tasks = pool.allocator.add_cache(kind("task", task_size))
  pipes = pool.allocator.add_cache(kind("pipe", pipe_size))
  handles = pool.allocate_many(tasks, 64)
  pool.allocator.mark_spare(handles[0])
  expect pool.allocate(pipes) fails OutOfMemory { name: "pipe" }
  expect pool.kernel.calls == [:asked("pipe"), :asked("task")]

  pool.allocator.unmark_spare(handles[0])
  for task in handles[32..48] { pool.allocator.free(task) }
  pool.mark(handles[48..])
  pipe = pool.allocate(pipes)
  expect pool.allocator.address(pipe) == 8192
  expect pool.kernel.calls == offers("task", task_size, 48, 63)
}

test "a block with objects of two kinds is offered to each one's owner" {
  var pool = Pool.new(4)
  tasks = pool.allocator.add_cache(kind("task", task_size))
  buffers = pool.allocator.add_cache(kind("buffer", page_size))
  pipes = pool.allocator.add_cache(kind("pipe", pipe_size))
  var handles = pool.allocate_many(tasks, 48)
  handles.push(pool.allocate(buffers))
  pool.mark(handles)

  pipe = pool.allocate(pipes)
  expect pool.allocator.address(pipe) == 8192
  expect pool.kernel.calls == offers("task", task_size, 32, 47) + [Call.offered("buffer", 12_288)]
  expect handles[..32].all(task => pool.allocator.is_spare(task))
}

fn add_timers_and_free_buffer(edit kernel: Kernel, edit allocator: Allocator<Kernel>) {
  timer = Kind { ..kind("timer", timer_size), auto_reset: true }
  kernel.timers = allocator.add_cache(timer) catch _ { panic("a timer fits") }
  expect allocator.free(kernel.buffer else panic("the test sets it")) succeeds
}

test "the first kind that asks to be reset can be added by a reclaim callback" {
  var pool = Pool.new(1)
  buffers = pool.allocator.add_cache(Kind {
    ..kind("buffer", page_size),
    reclaim: add_timers_and_free_buffer,
  })

  first_buffer = pool.allocate(buffers)
  pool.kernel.buffer = first_buffer
  pool.spoil(first_buffer)

  second_buffer = pool.allocate(buffers)
  expect pool.is_filled_with(second_buffer, 255)
  pool.allocator.free(second_buffer)

  timers = pool.kernel.timers else panic("the callback adds it")
  first_timer = pool.allocate(timers)
  pool.spoil(first_timer)
  pool.allocator.free(first_timer)
  second_timer = pool.allocate(timers)
  expect pool.allocator.address(second_timer) == 0 and pool.is_filled_with(second_timer, 0)
}

fn keep_and_add_timers(edit kernel: Kernel, edit allocator: Allocator<Kernel>, buffer: Handle) {
  kernel.note_offer(allocator, buffer, "buffer")
  expect allocator.add_cache(kind("timer", timer_size)) succeeds
}

test "a cache that's added by an offer before the first round is asked in that round" {
  var pool = Pool.new(1)
  buffers =
    pool.allocator.add_cache(Kind { ..kind("buffer", page_size), evict: keep_and_add_timers })
  buffer = pool.allocate(buffers)
  pool.allocator.mark_spare(buffer)

  expect pool.allocate(buffers) fails OutOfMemory { name: "buffer" }
  expect pool.kernel.calls == [:offered("buffer", 0), :asked("buffer"), :asked("timer")]
  expect pool.allocator.is_live(buffer) and not pool.allocator.is_spare(buffer)
}

test "objects that are freed when they're offered are reset before they're destroyed" {
  var pool = Pool.new(1)
  tasks = pool.allocator.add_cache(Kind {
    ..kind("task", task_size),
    construct: number,
    destroy: note_destroyed,
    auto_reset: true,
  })

  buffers = pool.allocator.add_cache(kind("buffer", page_size))
  for task in pool.allocate_many(tasks, 16) {
    pool.spoil(task)
    pool.allocator.mark_spare(task)
  }

  buffer = pool.allocate(buffers)
  expect pool.kernel.calls == offers("task", task_size, 0, 15) and pool.is_filled_with(buffer, 0)
  expect pool.kernel.ledger.destroyed == List.filled_by(16, n => List.filled(task_size, u8(n + 1)))
}

test "a page that goes from kind to kind and back keeps none of its marks" {
  var pool = Pool.new(1)
  timers = pool.allocator.add_cache(kind("timer", timer_size))
  buffers = pool.allocator.add_cache(kind("buffer", page_size))
  handles = pool.allocate_many(timers, 170)
  pool.mark(handles)
  buffer = pool.allocate(buffers)
  expect pool.kernel.calls == offers("timer", timer_size, 0, 169)

  pool.allocator.mark_spare(buffer)
  timer = pool.allocate(timers)
  expect pool.allocator.address(timer) == 0 and pool.kernel.calls == [:offered("buffer", 0)]

  expect pool.allocate(buffers) fails OutOfMemory { name: "buffer" }
  expect pool.kernel.calls == [:asked("buffer"), :asked("timer")]
  expect not pool.allocator.is_spare(timer) and pool.allocator.stats(timers).spare_objects == 0
}
