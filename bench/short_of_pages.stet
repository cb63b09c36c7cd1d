// Repeats one of the things that happen when pages are short, with any number of caches.
// test/linear_work.sh counts the instructions that this takes.
//
// Its arguments are the name of a Job, and the numbers of caches and repeats.

import slab { Allocator, CacheId, Handle, Kind, page_size }

type Job =
  // Every owner is asked, and has nothing to give back.
  | refuse

  // The last cache's owner gives back one object in each round, until its slab is empty.
  | reclaim

  // Every cache has an empty slab, and they're all released, by request or for a large object.
  | release
  | grow

type Tables { reclaimable: List<Handle> = [] }

type Kernel {
  allocator: Allocator<Tables>,
  tables: Tables = Tables {},
  caches: List<CacheId>,
  whole_pool: CacheId,
  timers: CacheId,
}

fn free_one(edit tables: Tables, edit allocator: Allocator<Tables>) {
  handle = tables.reclaimable.pop() else return
  allocator.free(handle) catch _ { panic("double free") }
}

fn Kernel.allocate(edit self, cache: CacheId) -> Handle { @allocator.allocate(cache, edit @tables) }

fn Kernel.use_briefly(edit self, cache: CacheId) {
  handle = @allocate(cache)
  @allocator.free(handle)
}

fn Kernel.perform(edit self, job: Job) {
  match job {
    :refuse => {
      _ = @allocate(@timers) catch _ { return }
      panic("the pool is full")
    }
    :reclaim => {
      @tables.reclaimable = List.filled_by(4, _ => @allocate(@timers))
      @use_briefly(@whole_pool)
    }
    :release | :grow => {
      for cache in copy @caches { @use_briefly(cache) }
      if job == :grow { @use_briefly(@whole_pool) }
      @allocator.release_empty_slabs(edit @tables)
    }
  }
}

fn main() {
  [name, first, second] = Env.args() else panic("it takes a job and two numbers")
  job = Job.from_name("{name}") else panic("not a job")
  cache_count = first.to_int() else panic("not a number")
  repeats = second.to_int() else panic("not a number")

  // The smallest block with a page for each cache.
  page_count = 1 << u32(cache_count - 1).bit_width()
  var allocator = Allocator<Tables>.new(page_count)

  caches =
    List.filled_by(cache_count, _ => allocator.add_cache(Kind { name: "any", size: page_size }))
  whole_pool = allocator.add_cache(Kind { name: "pool", size: page_count * page_size })
  timers = allocator.add_cache(Kind { name: "timer", size: 1024, reclaim: free_one })

  var kernel = Kernel { allocator, caches, whole_pool, timers }
  if job == :refuse { _ = kernel.allocate(whole_pool) }
  for _ in 0..repeats { kernel.perform(job) }
}
