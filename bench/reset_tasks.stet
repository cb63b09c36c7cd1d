// Fills a pool with tasks that ask to be reset, and then spoils, frees and replaces them at random.
// test/reset_tasks.sh checks the answer and the time.
//
// Its arguments are the numbers of pages and of tasks to replace. The time goes to standard error.

import random
import slab { Allocator, Kind, page_size }

const task_size = 1024

type NoKernel {}

fn construct(edit _kernel: NoKernel, edit task: [u8]) {
  task[0] = 82
  task[task_size - 1] = 7
}

fn main() {
  numbers = Env.args().map(arg => arg.to_int() else panic("not a number"))
  [page_count, replacements] = numbers else panic("it takes two numbers")

  started = Clock.monotonic()
  var allocator = Allocator<NoKernel>.new(page_count), kernel = NoKernel {}, rng = random.new(1)
  tasks = allocator.add_cache(Kind { name: "task", size: task_size, construct, auto_reset: true })
  task_count = page_count * page_size / task_size
  var handles = List.filled_by(task_count, _ => allocator.allocate(tasks, edit kernel))

  var clean = List.filled(task_size, u8(0)), clean_count = 0
  construct(edit kernel, edit clean)
  for _ in 0..replacements {
    edit handle = handles[rng.below(task_count)]
    at = rng.below(task_size)
    address = allocator.address(handle)
    edit task = allocator.bytes(handle) else panic("it's live")
    task[at] = 255
    allocator.free(handle)

    handle = allocator.allocate(tasks, edit kernel)
    if allocator.address(handle) == address and allocator.bytes(handle)?.get(at) == clean[at] {
      clean_count += 1
    }
  }

  Log.line("it took {(Clock.monotonic() - started).ms()} ms")
  Console.print("{task_count} tasks, {clean_count} replaced by a clean one at the same address")
}
