// Takes spare objects back from a pool that's full of tasks. test/spare_objects.sh checks the
// answers and the times, and test/constant_offers.sh counts the instructions.
//
// Its arguments are the name of a Job, and the numbers of pages and of tasks to replace. Times go
// to standard error.

import random
import slab { Allocator, CacheId, Handle, Kind, page_size }

const task_size = 256
const tasks_per_page = page_size / task_size

type Job =
  // Every task is spare, and each new one takes the place of another.
  | replace

  // After that, pipes take the whole pool, or else one object does.
  | pipes
  | whole_pool

  // Only the first page's tasks are spare. The owner gives back the others one at a time, but for
  // the first on each page, so a pipe is refused in the end.
  | refuse

type Tables { reclaimable: List<Handle> = [], offers: Int = 0, reclaims: Int = 0 }
type Kernel { allocator: Allocator<Tables>, tables: Tables = Tables {} }

fn evict(edit tables: Tables, edit allocator: Allocator<Tables>, handle: Handle) {
  tables.offers += 1
  allocator.free(handle) catch _ { panic("double free") }
}

fn reclaim(edit tables: Tables, edit allocator: Allocator<Tables>) {
  tables.reclaims += 1
  handle = tables.reclaimable.pop() else return
  allocator.free(handle) catch _ { panic("double free") }
}

fn Kernel.allocate(edit self, cache: CacheId, expected_offers: Int) -> Handle {
  offers_before = @tables.offers
  handle = @allocator.allocate(cache, edit @tables)
  if @tables.offers - offers_before != expected_offers { panic("the wrong number of offers") }
  handle
}

// Each task is unmarked and marked again once, from anywhere in the order of marks.
fn Kernel.replace_tasks(edit self, tasks: CacheId, take handles: List<Handle>, count: Int) {
  var rng = random.new(1)
  for _ in 0..2 {
    rng.shuffle(edit handles)
    for handle in handles {
      if @allocator.is_spare(handle) { @allocator.unmark_spare(handle) }
      @allocator.mark_spare(handle)
    }
  }

  for _ in 0..count {
    task = @allocate(tasks, 1)
    @allocator.mark_spare(task)
  }
}

fn main() {
  [name, first, second] = Env.args() else panic("it takes a job and two numbers")
  job = Job.from_name("{name}") else panic("not a job")
  page_count = first.to_int() else panic("not a number")
  replacements = second.to_int() else panic("not a number")

  started = Clock.monotonic()
  var allocator = Allocator<Tables>.new(page_count)
  tasks = allocator.add_cache(Kind { name: "task", size: task_size, reclaim, evict })
  _ = allocator.add_cache(Kind { name: "buffer", size: 4096 })
  pipes = allocator.add_cache(Kind { name: "pipe", size: 4112 })

  var kernel = Kernel { allocator }
  handles = List.filled_by(page_count * tasks_per_page, _ => kernel.allocate(tasks, 0))
  if job != :refuse { kernel.replace_tasks(tasks, handles, replacements) }

  match job {
    :replace => {}
    :pipes => for _ in 0..page_count / 2 { _ = kernel.allocate(pipes, 2 * tasks_per_page) }
    :whole_pool => {
      whole_pool = kernel.allocator.add_cache(Kind { name: "pool", size: page_count * page_size })
      _ = kernel.allocate(whole_pool, handles.size)
    }
    :refuse => {
      for number, handle in handles {
        if number < tasks_per_page {
          kernel.allocator.mark_spare(handle)
        } else if number % tasks_per_page != 0 {
          kernel.tables.reclaimable.push(handle)
        }
      }

      _ = kernel.allocate(pipes, 0) catch e { Console.print("{e}") }
    }
  }

  Log.line("{job.name} took {(Clock.monotonic() - started).ms()} ms")
  calls = "{kernel.tables.offers} offers, {kernel.tables.reclaims} reclaims"
  Console.print("{job.name}: {calls}, {kernel.allocator.stats(tasks).objects_in_use} tasks in use")
}
