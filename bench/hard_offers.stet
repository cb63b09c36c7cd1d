// Runs in which it's hard to find what to offer quickly. Each checks its own answers, and
// test/hard_offers.sh checks the times.
//
// Its arguments are the name of a Job and the number of pages, which is a power of two.

import slab { Allocator, CacheId, Handle, Kind, page_size }

table Resource | size: Int {
  timer        | 24
  note         | 64
  task         | 256
  buffer       | 4096
  pipe         | 4112
}

const tasks_per_page = page_size / Resource.task.size

type Job =
  // A timer is spare, but shares its page with one that isn't, while tasks replace zombies.
  | one_timer

  // A buffer is spare, but its neighbor isn't, while reclaim callbacks free every other page.
  | one_buffer

  // Timers make way for an object of half the pool, and their owner uses a note for each.
  | busy_owner

  // The rest start with a pool of spare tasks.
  | buffers
  | kept_tasks
  | kinds_in_turn
  | highest_first
  | tasks_in_pairs

  // Only the last task in each half of the pool is left, and its owner keeps it every time.
  | nearly_empty

// What an owner does with an offer.
type Policy = free | keep_and_mark | free_and_use_a_note | free_with_next_task

type Tables {
  policy: Policy = :free,
  caches: List<CacheId> = [],
  tasks: List<Handle> = [],

  // Their owner's reclaim callback frees the last of these each time.
  reclaimable: List<Handle> = [],
  reclaims: [Int; 5] = [0; 5],

  // The addresses that the latest allocation offered.
  offered: List<Int> = [],
}

type Kernel { allocator: Allocator<Tables>, tables: Tables, page_count: Int }

fn check(is_right: Bool, what: Str) {
  if not is_right { panic("wrong {what}") }
}

fn evict(edit tables: Tables, edit allocator: Allocator<Tables>, handle: Handle) {
  // allow(may-not-terminate): a callback's own allocation calls no callback.
  tables.answer(edit allocator, handle) catch _ { panic("a call in a callback failed") }
}

fn Tables.answer(edit self, edit allocator: Allocator<Tables>, handle: Handle) {
  address = allocator.address(handle) else panic("an offered object is live")
  @offered.push(address)
  match @policy {
    :free => allocator.free(handle)
    :keep_and_mark => allocator.mark_spare(handle)
    :free_and_use_a_note => {
      allocator.free(handle)
      note = allocator.allocate(@caches[Int(Resource.note)], edit self)
      allocator.free(note)
    }
    :free_with_next_task => {
      allocator.free(handle)
      allocator.free(@tasks[address / Resource.task.size + 1])
    }
  }
}

fn reclaim(edit tables: Tables, edit allocator: Allocator<Tables>, kind: Resource) {
  tables.reclaims[Int(kind)] += 1
  handle = tables.reclaimable.last() else return
  if allocator.bytes(handle)?.size != kind.size { return }
  _ = tables.reclaimable.pop()
  allocator.free(handle) catch _ { panic("double free") }
}

fn Kernel.new(page_count: Int) -> Kernel {
  var allocator = Allocator<Tables>.new(page_count)
  caches = Resource.all.map(kind => allocator.add_cache(Kind {
    name: kind.name,
    size: kind.size,
    reclaim: reclaim(_, _, kind),
    evict,
  }))

  Kernel { allocator, tables: Tables { caches }, page_count }
}

fn Kernel.allocate(edit self, kind: Resource) -> Handle {
  @tables.offered.clear()
  @allocator.allocate(@tables.caches[Int(kind)], edit @tables)
}

fn Kernel.add_half_pool_cache(edit self) -> CacheId {
  @allocator.add_cache(Kind { name: "half", size: @page_count / 2 * page_size })
}

fn Kernel.allocate_many(edit self, kind: Resource, count: Int) -> List<Handle> {
  List.filled_by(count, _ => @allocate(kind))
}

fn Kernel.fill_with_spare_tasks(edit self) -> List<Handle> {
  tasks = @allocate_many(:task, @page_count * tasks_per_page)
  for task in tasks { @allocator.mark_spare(task) }
  tasks
}

fn Kernel.expect_page(edit self, kind: Resource, page: Int, offer_count: Int) {
  handle = @allocate(kind)
  check(@allocator.address(handle) == page * page_size, "address")
  check(@tables.offered.size == offer_count, "number of offers")
}

fn Kernel.expect_refusal(edit self, kind: Resource) {
  _ = @allocate(kind) catch _ { return }
  panic("it wasn't refused")
}

// Checks that the latest allocation offered this many objects, evenly spaced from address 0.
fn Kernel.expect_offers(self, count: Int, spacing: Int) {
  check(@tables.offered == List.filled_by(count, at => at * spacing), "offers")
}

fn Kernel.stats(self, kind: Resource) -> slab.Stats { @allocator.stats(@tables.caches[Int(kind)]) }

fn Kernel.replace_zombies(edit self) {
  timers = @allocate_many(:timer, 2)
  @allocator.mark_spare(timers[1])
  task_count = (@page_count - 1) * tasks_per_page
  @tables.reclaimable = @allocate_many(:task, task_count)
  for done in 1..=5_000_000 {
    task = @allocate(:task)
    @tables.reclaimable.push(task)
    check(@tables.reclaims.sum() == done and @tables.offered.is_empty(), "callbacks")
  }

  check(@allocator.live_count() == task_count + 2, "number of objects")
  @allocator.free(timers[0])
  @expect_page(:task, 0, 1)
  check(
    @tables.offered == [Resource.timer.size] and @tables.reclaims.sum() == 5_000_000,
    "callbacks",
  )
}

fn Kernel.refuse_a_pipe(edit self) {
  buffers = @allocate_many(:buffer, @page_count)
  @allocator.mark_spare(buffers[0])
  half = @page_count / 2
  @tables.reclaimable = List.filled_by(half - 1, at => buffers[3 + 2 * at]).reversed()
  @expect_refusal(:pipe)
  check(@tables.reclaims[Int(Resource.buffer)] == half and @tables.offered.is_empty(), "callbacks")
  check(@stats(:buffer).objects_in_use == half + 1, "number of buffers")
  check(@allocator.free_pages() == half - 1, "number of free pages")
}

fn Kernel.evict_timers(edit self) {
  per_page = page_size / Resource.timer.size
  _ = @allocate(:note)
  for timer in @allocate_many(:timer, (@page_count - 1) * per_page) { @allocator.mark_spare(timer) }

  @tables.policy = :free_and_use_a_note
  half = @page_count / 2
  large = @allocator.allocate(@add_half_pool_cache(), edit @tables)
  check(@allocator.address(large) == half * page_size, "address")
  addresses = List.filled_by(half * per_page, at => {
    (half + at / per_page) * page_size + at % per_page * Resource.timer.size
  })

  check(@tables.offered == addresses, "offers")
}

fn Kernel.refuse_half_the_pool(edit self) {
  tasks = @fill_with_spare_tasks()
  for number, task in tasks {
    if (number + 1) % (tasks.size / 2) != 0 { @allocator.free(task) }
  }

  @tables.policy = :keep_and_mark
  cache = @add_half_pool_cache()
  addresses = [@page_count / 2, @page_count].map(end => end * page_size - Resource.task.size)
  for _ in 0..1_000_000 {
    @tables.offered.clear()
    _ = @allocator.allocate(cache, edit @tables) catch _ {
      check(@tables.offered == addresses, "offers")
      continue
    }

    panic("it wasn't refused")
  }
}

fn Kernel.perform(edit self, job: Job) {
  match job {
    :one_timer => @replace_zombies()
    :one_buffer => @refuse_a_pipe()
    :busy_owner => @evict_timers()
    :buffers => {
      _ = @fill_with_spare_tasks()
      for page in 0..@page_count { @expect_page(:buffer, page, tasks_per_page) }
      check(@stats(:task).objects_in_use == 0, "number of tasks")
    }
    :kept_tasks => {
      tasks = @fill_with_spare_tasks()
      @tables.policy = :keep_and_mark
      @expect_refusal(:buffer)
      @expect_offers(@page_count, page_size)
      check(@stats(:task).spare_objects == tasks.size, "number of spare tasks")
    }
    :kinds_in_turn => {
      _ = @fill_with_spare_tasks()
      for page in 0..@page_count by 4 {
        @expect_page(:buffer, page, tasks_per_page)
        @expect_page(:pipe, page + 2, 2 * tasks_per_page)
        @expect_page(:buffer, page + 1, tasks_per_page)
      }

      check(@stats(:task).objects_in_use == 0, "number of tasks")
    }
    :highest_first => {
      tasks = @fill_with_spare_tasks()
      for page in reverse 0..@page_count {
        @allocator.free(tasks[page * tasks_per_page])
        @expect_page(:buffer, page, tasks_per_page - 1)
      }
    }
    :tasks_in_pairs => {
      @tables.tasks = @fill_with_spare_tasks()
      @tables.policy = :free_with_next_task
      large = @allocator.allocate(@add_half_pool_cache(), edit @tables)
      check(@allocator.address(large) == 0, "address")
      @expect_offers(@tables.tasks.size / 4, 2 * Resource.task.size)
    }
    :nearly_empty => @refuse_half_the_pool()
  }
}

fn main() {
  [name, pages] = Env.args() else panic("it takes a job and a number")
  job = Job.from_name("{name}") else panic("not a job")
  page_count = pages.to_int() else panic("not a number")

  started = Clock.monotonic()
  var kernel = Kernel.new(page_count)
  kernel.perform(job)
  Console.print("{job.name} took {(Clock.monotonic() - started).ms()} ms in {page_count} pages")
}
