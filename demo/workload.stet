// Times ten million allocations and frees by the toy kernel, in pools of three sizes.
//
// Demand moves from one kind of object to the next. The kernel is slow to free what it's finished
// with, so pages run short, and the callbacks have to move them between the caches.

import random
import slab { Handle, PageCount }
import ./kernel as toy { Kernel }

const operation_count = 10_000_000

// How many steps pass before another kind of object is in demand.
const phase_steps = 500_000

type Resource = task | timer | pipe

type Workload {
  kernel: Kernel,
  init: Handle,
  rng: random.Rng,

  // For each Resource, the objects that the kernel isn't finished with.
  active: [List<Handle>; 3] = [[], [], []],
  allocations: Int = 0,
  refusals: Int = 0,
}

fn Workload.step(edit self, in_demand: Resource) {
  resource = if @rng.below(2) == 0 { in_demand } else { Resource.all[@rng.below(3)] }
  start_percent = if resource == in_demand { 55 } else { 30 }
  if @rng.below(100) < start_percent { return @start(resource) }

  edit active = @active[Int(resource)]
  if active.is_empty() { return }
  @finish(resource, active.swap_remove(@rng.below(active.size)))
  if @rng.below(2) == 0 { @free_one(resource) }
}

fn Workload.start(edit self, resource: Resource) {
  handle = match resource {
    :task => @kernel.spawn()
    :timer => @kernel.set_timer(@init, u64(@allocations))
    :pipe => @kernel.open_pipe("ping")
  } catch _ {
    @refusals += 1
    return
  }

  @active[Int(resource)].push(handle)
  @allocations += 1
}

fn Workload.finish(edit self, resource: Resource, handle: Handle) {
  match resource {
    :task => @kernel.exit(handle)
    :timer => if @kernel.fire(handle) != 1 { panic("a timer lost its task") }
    :pipe => {
      if @kernel.peek(handle) != "ping".bytes { panic("a pipe lost its message") }
      @kernel.close_pipe(handle)
    }
  }
}

fn Workload.free_one(edit self, resource: Resource) {
  match resource {
    :task => toy.reap_zombie(edit @kernel.tables, edit @kernel.allocator)
    :timer => toy.drop_fired_timer(edit @kernel.tables, edit @kernel.allocator)
    :pipe => toy.drop_closed_pipe(edit @kernel.tables, edit @kernel.allocator)
  }
}

fn Workload.shut_down(edit self) {
  for resource in Resource.all {
    while @active[Int(resource)].pop() is some(handle) { @finish(resource, handle) }
  }

  @kernel.exit(@init)
  @kernel.shut_down()
}

fn run(page_count: PageCount) {
  started = Clock.monotonic()
  var kernel = Kernel.boot(page_count)
  init = kernel.spawn()
  var workload = Workload { kernel, init, rng: random.new(1) }, steps = 0
  while workload.allocations + workload.kernel.tables.frees < operation_count {
    workload.step(Resource.all[steps / phase_steps % 3])
    steps += 1
  }

  elapsed = Clock.monotonic() - started
  Console.print(
    "{page_count} pages: {operation_count} operations in {elapsed.ms()} ms, "
      + "and {workload.refusals} refusals"
  )

  Console.print(workload.kernel.slab_info())

  workload.shut_down()
  if workload.kernel.allocator.free_pages() != page_count { panic("pages were lost") }
  if not workload.kernel.tables.channels.is_empty() { panic("a pipe was never destroyed") }
  Console.print("  At shutdown, every page came back.\n")
}

fn main() {
  for page_count in [256, 4096, 65_536] { run(page_count) }
}
