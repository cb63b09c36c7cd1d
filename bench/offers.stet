// Runs that offer many spare objects, or in which it's hard to find what to offer quickly. Each
// checks its own answers. test/offers.sh checks the times, and test/constant_offers.sh counts the
// instructions.
//
// Its arguments are a job, the number of pages, which is a power of two, and for the jobs that
// replace tasks, how many to replace. A job is known by its function's name. The time goes to
// standard error.

import random
import slab { Allocator, CacheId, Handle, Kind, page_size }

table Resource | size: Int {
  timer        | 24
  note         | 64
  task         | 256
  buffer       | 4096
  pipe         | 4112
}

const tasks_per_page = page_size / Resource.task.size

// What an owner does with an offer.
type Policy = free | keep_and_mark | free_and_use_a_note | free_with_next_task

type Tables {
  policy: Policy = :free,
  caches: List<CacheId> = [],
  tasks: List<Handle> = [],

  // Their owner's reclaim callback frees the last of these each time.
  reclaimable: List<Handle> = [],
  reclaims: [Int; 5] = [0; 5],

  // The addresses that the latest allocation offered.
  offered: List<Int> = [],
}

type Kernel { allocator: Allocator<Tables>, tables: Tables, page_count: Int }

fn check(is_right: Bool, what: Str) {
  if not is_right { panic("wrong {what}") }
}

fn evict(edit tables: Tables, edit allocator: Allocator<Tables>, handle: Handle) {
  // allow(may-not-terminate): a callback's own allocation calls no callback.
  tables.answer(edit allocator, handle) catch _ { panic("a call in a callback failed") }
}

fn Tables.answer(edit self, edit allocator: Allocator<Tables>, handle: Handle) {
  address = allocator.address(handle) else panic("an offered object is live")
  @offered.push(address)
  match @policy {
    :free => allocator.free(handle)
    :keep_and_mark => allocator.mark_spare(handle)
    :free_and_use_a_note => {
      allocator.free(handle)
      note = allocator.allocate(@caches[Int(Resource.note)], edit self)
      allocator.free(note)
    }
    :free_with_next_task => {
      allocator.free(handle)
      allocator.free(@tasks[address / Resource.task.size + 1])
    }
  }
}

fn reclaim(edit tables: Tables, edit allocator: Allocator<Tables>, kind: Resource) {
  tables.reclaims[Int(kind)] += 1
  handle = tables.reclaimable.last() else return
  if allocator.bytes(handle)?.size != kind.size { return }
  _ = tables.reclaimable.pop()
  allocator.free(handle) catch _ { panic("double free") }
}

fn Kernel.new(page_count: Int) -> Kernel {
  var allocator = Allocator<Tables>.new(page_count)
  caches = Resource.all.map(kind => allocator.add_cache(Kind {
    name: kind.name,
    size: kind.size,
    reclaim: reclaim(_, _, kind),
    evict,
  }))

  Kernel { allocator, tables: Tables { caches }, page_count }
}

fn Kernel.allocate(edit self, kind: Resource) -> Handle {
  @tables.offered.clear()
  @allocator.allocate(@tables.caches[Int(kind)], edit @tables)
}

fn Kernel.add_large_cache(edit self, page_count: Int) -> CacheId {
  @allocator.add_cache(Kind { name: "large", size: page_count * page_size })
}

fn Kernel.allocate_after_offers(edit self, kind: Resource, offer_count: Int) -> Handle {
  handle = @allocate(kind)
  check(@tables.offered.size == offer_count, "number of offers")
  handle
}

fn Kernel.allocate_many(edit self, kind: Resource, count: Int) -> List<Handle> {
  List.filled_by(count, _ => @allocate_after_offers(kind, 0))
}

fn Kernel.fill_with_spare_tasks(edit self) -> List<Handle> {
  tasks = @allocate_many(:task, @page_count * tasks_per_page)
  for task in tasks { @allocator.mark_spare(task) }
  tasks
}

fn Kernel.expect_page(edit self, kind: Resource, page: Int, offer_count: Int) {
  handle = @allocate_after_offers(kind, offer_count)
  check(@allocator.address(handle) == page * page_size, "address")
}

fn Kernel.expect_refusal(edit self, kind: Resource) {
  _ = @allocate(kind) catch e {
    return check("{e}" == "there's no memory for another {kind.name}", "refusal")
  }

  panic("it wasn't refused")
}

// Checks that the latest allocation offered this many objects, evenly spaced from address 0.
fn Kernel.expect_offers(self, count: Int, spacing: Int) {
  check(@tables.offered == List.filled_by(count, at => at * spacing), "offers")
}

fn Kernel.stats(self, kind: Resource) -> slab.Stats { @allocator.stats(@tables.caches[Int(kind)]) }

fn Kernel.expect_tasks(self, in_use: Int, reclaims: Int) {
  check(@stats(:task).objects_in_use == in_use, "number of tasks")
  check(@tables.reclaims[Int(Resource.task)] == reclaims, "number of reclaims")
}

// Every task is spare, and each new one takes the place of another. Before that, each is unmarked
// and marked again once, from anywhere in the order of marks.
fn Kernel.replace_tasks(edit self, count: Int) {
  var tasks = @allocate_many(:task, @page_count * tasks_per_page), rng = random.new(1)
  for _ in 0..2 {
    rng.shuffle(edit tasks)
    for task in tasks {
      if @allocator.is_spare(task) { @allocator.unmark_spare(task) }
      @allocator.mark_spare(task)
    }
  }

  for _ in 0..count {
    task = @allocate_after_offers(:task, 1)
    @allocator.mark_spare(task)
  }
}

// After the tasks have been replaced, pipes take the whole pool.
fn Kernel.clear_for_pipes(edit self, replacements: Int) {
  @replace_tasks(replacements)
  for _ in 0..@page_count / 2 { _ = @allocate_after_offers(:pipe, 2 * tasks_per_page) }
  @expect_tasks(0, 0)
}

// After the tasks have been replaced, one object takes the whole pool.
fn Kernel.clear_for_one_object(edit self, replacements: Int) {
  @replace_tasks(replacements)
  @tables.offered.clear()
  _ = @allocator.allocate(@add_large_cache(@page_count), edit @tables)
  check(@tables.offered.size == @page_count * tasks_per_page, "number of offers")
  @expect_tasks(0, 0)
}

// Only the first page's tasks are spare. The owner gives back the others one at a time, but for the
// first on each page, so a pipe is refused in the end.
fn Kernel.reclaim_tasks_in_vain(edit self) {
  for number, task in @allocate_many(:task, @page_count * tasks_per_page) {
    if number < tasks_per_page {
      @allocator.mark_spare(task)
    } else if number % tasks_per_page != 0 {
      @tables.reclaimable.push(task)
    }
  }

  given_back = @tables.reclaimable.size
  @expect_refusal(:pipe)
  check(@tables.offered.is_empty(), "offers")
  @expect_tasks(tasks_per_page + @page_count - 1, given_back + 1)
}

// A timer is spare, but shares its page with one that isn't, while tasks replace zombies.
fn Kernel.replace_zombies(edit self) {
  timers = @allocate_many(:timer, 2)
  @allocator.mark_spare(timers[1])
  task_count = (@page_count - 1) * tasks_per_page
  @tables.reclaimable = @allocate_many(:task, task_count)
  for done in 1..=5_000_000 {
    task = @allocate(:task)
    @tables.reclaimable.push(task)
    check(@tables.reclaims.sum() == done and @tables.offered.is_empty(), "callbacks")
  }

  check(@allocator.live_count() == task_count + 2, "number of objects")
  @allocator.free(timers[0])
  @expect_page(:task, 0, 1)
  check(
    @tables.offered == [Resource.timer.size] and @tables.reclaims.sum() == 5_000_000,
    "callbacks",
  )
}

// A buffer is spare, but its neighbor isn't, while reclaim callbacks free every other page.
fn Kernel.reclaim_buffers_in_vain(edit self) {
  buffers = @allocate_many(:buffer, @page_count)
  @allocator.mark_spare(buffers[0])
  half = @page_count / 2
  @tables.reclaimable = List.filled_by(half - 1, at => buffers[3 + 2 * at]).reversed()
  @expect_refusal(:pipe)
  check(@tables.reclaims[Int(Resource.buffer)] == half and @tables.offered.is_empty(), "callbacks")
  check(@stats(:buffer).objects_in_use == half + 1, "number of buffers")
  check(@allocator.free_pages() == half - 1, "number of free pages")
}

// Timers make way for an object of half the pool, and their owner uses a note for each.
fn Kernel.evict_timers(edit self) {
  per_page = page_size / Resource.timer.size
  _ = @allocate(:note)
  for timer in @allocate_many(:timer, (@page_count - 1) * per_page) { @allocator.mark_spare(timer) }

  @tables.policy = :free_and_use_a_note
  half = @page_count / 2
  large = @allocator.allocate(@add_large_cache(@page_count / 2), edit @tables)
  check(@allocator.address(large) == half * page_size, "address")
  addresses = List.filled_by(half * per_page, at => {
    (half + at / per_page) * page_size + at % per_page * Resource.timer.size
  })

  check(@tables.offered == addresses, "offers")
}

// Only the last task in each half of the pool is left, and its owner keeps it every time.
fn Kernel.refuse_half_the_pool(edit self) {
  tasks = @fill_with_spare_tasks()
  for number, task in tasks {
    if (number + 1) % (tasks.size / 2) != 0 { @allocator.free(task) }
  }

  @tables.policy = :keep_and_mark
  cache = @add_large_cache(@page_count / 2)
  addresses = [@page_count / 2, @page_count].map(end => end * page_size - Resource.task.size)
  for _ in 0..1_000_000 {
    @tables.offered.clear()
    _ = @allocator.allocate(cache, edit @tables) catch _ {
      check(@tables.offered == addresses, "offers")
      continue
    }

    panic("it wasn't refused")
  }
}

fn Kernel.clear_for_buffers(edit self) {
  _ = @fill_with_spare_tasks()
  for page in 0..@page_count { @expect_page(:buffer, page, tasks_per_page) }
  @expect_tasks(0, 0)
}

fn Kernel.keep_every_task(edit self) {
  tasks = @fill_with_spare_tasks()
  @tables.policy = :keep_and_mark
  @expect_refusal(:buffer)
  @expect_offers(@page_count, page_size)
  check(@stats(:task).spare_objects == tasks.size, "number of spare tasks")
}

fn Kernel.clear_for_kinds_in_turn(edit self) {
  _ = @fill_with_spare_tasks()
  for page in 0..@page_count by 4 {
    @expect_page(:buffer, page, tasks_per_page)
    @expect_page(:pipe, page + 2, 2 * tasks_per_page)
    @expect_page(:buffer, page + 1, tasks_per_page)
  }

  @expect_tasks(0, 0)
}

// Freeing one of its tasks makes the highest page that's left the cheapest to clear.
fn Kernel.clear_highest_first(edit self) {
  tasks = @fill_with_spare_tasks()
  for page in reverse 0..@page_count {
    @allocator.free(tasks[page * tasks_per_page])
    @expect_page(:buffer, page, tasks_per_page - 1)
  }
}

fn Kernel.evict_tasks_in_pairs(edit self) {
  @tables.tasks = @fill_with_spare_tasks()
  @tables.policy = :free_with_next_task
  large = @allocator.allocate(@add_large_cache(@page_count / 2), edit @tables)
  check(@allocator.address(large) == 0, "address")
  @expect_offers(@tables.tasks.size / 4, 2 * Resource.task.size)
}

fn Kernel.perform(edit self, job: Str, replacements: Int) {
  match job {
    "replace_tasks" => @replace_tasks(replacements)
    "clear_for_pipes" => @clear_for_pipes(replacements)
    "clear_for_one_object" => @clear_for_one_object(replacements)
    "reclaim_tasks_in_vain" => @reclaim_tasks_in_vain()
    "replace_zombies" => @replace_zombies()
    "reclaim_buffers_in_vain" => @reclaim_buffers_in_vain()
    "evict_timers" => @evict_timers()
    "refuse_half_the_pool" => @refuse_half_the_pool()
    "clear_for_buffers" => @clear_for_buffers()
    "keep_every_task" => @keep_every_task()
    "clear_for_kinds_in_turn" => @clear_for_kinds_in_turn()
    "clear_highest_first" => @clear_highest_first()
    "evict_tasks_in_pairs" => @evict_tasks_in_pairs()
    else => panic("not a job")
  }
}

fn main() {
  args = Env.args()
  [job, ..] = args else panic("it takes a job")
  numbers = args[1..].map(arg => arg.to_int() else panic("not a number"))
  page_count = numbers.first() else panic("it takes a number of pages")

  started = Clock.monotonic()
  var kernel = Kernel.new(page_count)
  kernel.perform("{job}", numbers.get(1) else 0)
  Log.line("{job} took {(Clock.monotonic() - started).ms()} ms in {page_count} pages")
}
