// The load that the package is tuned on: a busy kernel's tasks, timers and pipes, at ten million
// allocations and frees in each pool. Name some page counts, or none for the usual three.
//
// Most objects are freed soon. The rest are kept for a long time, and then either freed or left for
// a reclaim callback. Demand moves from kind to kind, so the callbacks have to move pages between
// the caches.
//
// Times go to standard error, so two builds should write exactly the same to standard output.

import random
import slab { Allocator, CacheId, Handle, Kind, PageCount }

const operation_count = 10_000_000
const run_count = 5

// How many steps pass before another kind of object is in demand, and how many long-lived objects
// of the last kind are finished with then.
const phase_steps = 100_000
const phase_exits = 10_000

// How many short-lived objects are in use at once, and how many a callback frees.
const recent_count = 64
const reclaim_batch = 8

// Each kind has its share of the steps that don't go to the kind in demand. It keeps at most
// `kept_per_page` long-lived objects for each page of the pool, or twice that while it's in demand.
table Resource | size: Int | kept_per_page: F64 {
  task         | 256       | 4.0
  timer        | 24        | 12.0
  pipe         | 4112      | 0.25
}

const usual_mix: [Resource; 8] = [:timer, :timer, :timer, :timer, :timer, :task, :task, :pipe]

// Every object has a stamp from its constructor, and then a value, which is 0 while it's free.
const stamp: u64 = 0x5afe_57ac_5afe_57ac
const value_at = 8

// The state that the callbacks can reach.
type Tables {
  // For each Resource, the objects that the kernel is finished with but hasn't freed.
  reclaimable: [List<Handle>; 3] = [[], [], []],
  operations: Int = 0,
  reclaims: Int = 0,
  checksum: u64 = 0,
}

type Kernel {
  allocator: Allocator<Tables>,
  tables: Tables = Tables {},
  caches: List<CacheId>,
  rng: random.Rng,
  recent: List<Handle> = [],

  // For each Resource, its long-lived objects.
  kept: [List<Handle>; 3] = [[], [], []],
  refusals: Int = 0,
}

fn construct(edit _tables: Tables, edit object: [u8]) { object.store_le64(0, stamp) }

fn reclaim(edit tables: Tables, edit allocator: Allocator<Tables>, resource: Resource) {
  tables.reclaims += 1
  for _ in 0..reclaim_batch {
    handle = tables.reclaimable[Int(resource)].pop() else return
    free(edit tables, edit allocator, handle)
  }
}

fn free(edit tables: Tables, edit allocator: Allocator<Tables>, handle: Handle) {
  edit object = allocator.bytes(handle) else panic("use after free")
  tables.checksum = tables.checksum *% 31 +% object.load_le64(value_at)
  object.store_le64(value_at, 0)
  allocator.free(handle) catch _ { panic("double free") }
  tables.operations += 1
}

fn Kernel.step(edit self, in_demand: Resource, limits: [Int]) {
  dice = @rng.next()
  resource = [in_demand, usual_mix[(dice >> 1) & 7]][dice & 1]
  handle = @allocator.allocate(@caches[Int(resource)], edit @tables) catch _ {
    @refusals += 1
    return @retire(resource)
  }

  @tables.operations += 1
  edit object = @allocator.bytes(handle) else panic("a new object is live")
  if object.load_le64(0) != stamp or object.load_le64(value_at) != 0 { panic("it isn't ready") }
  object.store_le64(value_at, dice | 1)

  if (dice >> 4) & 15 < 5 {
    edit kept = @kept[Int(resource)]
    kept.push(handle)
    excess = kept.size - limits[Int(resource)]
    for _ in 0..min(excess, 2) { @retire(resource) }
  } else if @recent.size < recent_count {
    @recent.push(handle)
  } else {
    finished = replace(edit @recent[(dice >> 8) % recent_count], handle)
    free(edit @tables, edit @allocator, finished)
  }
}

// Finishes with any one of the long-lived objects.
fn Kernel.retire(edit self, resource: Resource) {
  edit kept = @kept[Int(resource)]
  if kept.is_empty() { return }
  handle = kept.swap_remove(@rng.below(kept.size))
  if @rng.below(4) == 0 { return @tables.reclaimable[Int(resource)].push(handle) }
  free(edit @tables, edit @allocator, handle)
}

// Returns a summary of what happened.
fn run(page_count: PageCount, seed: Int) -> Text {
  var allocator = Allocator<Tables>.new(page_count)
  caches = Resource.all.map(resource => allocator.add_cache(Kind {
    name: resource.name,
    size: resource.size,
    construct,
    reclaim: reclaim(_, _, resource),
  }))

  var kernel = Kernel { allocator, caches, rng: random.new(seed) }, phase = 0, most_live = 0
  while kernel.tables.operations < operation_count {
    in_demand = Resource.all[phase % 3]
    limits = Resource.all.map(resource => {
      share = resource.kept_per_page * (if resource == in_demand { 2.0 } else { 1.0 })
      (share * F64(page_count)).to_int() else panic("it's finite")
    })

    for _ in 0..phase_steps {
      if kernel.tables.operations >= operation_count { break }
      kernel.step(in_demand, limits)
    }

    most_live = max(most_live, kernel.allocator.live_count())
    for _ in 0..phase_exits {
      if kernel.tables.operations < operation_count { kernel.retire(in_demand) }
    }

    phase += 1
  }

  released = kernel.caches.sum(cache => kernel.allocator.stats(cache).slabs_released)
  "{page_count} pages: {most_live} live, {released} slabs released, "
    + "{kernel.tables.reclaims} reclaims, {kernel.refusals} refusals, "
    + "checksum {kernel.tables.checksum.hex(16)}"
}

fn main() {
  named = Env.args().map(arg => PageCount.of(arg.to_int() else 0) else panic("not a page count"))
  page_counts: List<PageCount> = if named.is_empty() { [256, 4096, 65_536] } else { named }
  for page_count in page_counts {
    var times = List<Duration>()
    for seed in 0..run_count {
      started = Clock.monotonic()
      summary = run(page_count, seed)
      times.push(Clock.monotonic() - started)
      Console.print(summary)
    }

    Log.line("{page_count} pages: the median run took {times.sorted()[run_count / 2].ms()} ms")
  }
}
