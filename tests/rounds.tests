// Rounds of reclaim callbacks go on while an owner still has an object to give back, however slowly
// the owners give them, and whatever else their callbacks do.

import random
import slab { Allocator, CacheId, Handle, Kind, OutOfMemory, page_size }

const sizes = [200, 1024, 2500, page_size]

// That's past the 32 that an allocator has room for at first.
const max_caches = 40

// What a callback does besides giving one object back.
type Chore = make_record(u8) | drop_record | release_empty_slabs | add_cache

type Kernel {
  // Each owner works through its chores every time that it's asked.
  chores: [List<Chore>; 4],
  caches: List<CacheId> = [],
  reclaimable: [List<Handle>; 4] = [[], [], [], []],
  records: List<Handle> = [],
}

fn reclaim(edit kernel: Kernel, edit allocator: Allocator<Kernel>, kind: Int) {
  if kernel.reclaimable[kind].pop() is some(handle) { expect allocator.free(handle) succeeds }
  for chore in copy kernel.chores[kind] {
    match chore {
      :make_record(pick) => {
        cache = kernel.caches[Int(pick) % kernel.caches.size]
        record = allocator.allocate(cache, edit kernel) catch _ { continue }
        kernel.records.push(record)
      }
      :drop_record => if kernel.records.pop() is some(record) {
        expect allocator.free(record) succeeds
      }
      :release_empty_slabs => allocator.release_empty_slabs(edit kernel)
      :add_cache => if kernel.caches.size < max_caches {
        added = allocator.add_cache(Kind { name: "added", size: 64 }) catch _ { panic("it fits") }
        kernel.caches.push(added)
      }
    }
  }
}

type SmallPool = Int where 1 <= it <= 20

test "an allocation is refused only when nobody has an object to give back" (
  page_count: SmallPool,
  chores: [List<Chore>; 4],
  seed: u32,
) {
  var allocator = Allocator<Kernel>.new(page_count), kernel = Kernel { chores }
  for kind, size in sizes {
    cache = allocator.add_cache(Kind { name: "kind {kind}", size, reclaim: reclaim(_, _, kind) })
    kernel.caches.push(cache)
  }

  var rng = random.new(seed)
  for _ in 0..100 {
    kind = rng.below(sizes.size)
    handle = allocator.allocate(kernel.caches[kind], edit kernel) catch _ {
      expect kernel.reclaimable.all(handles => handles.is_empty())
      continue
    }

    // The rest stay in use for good.
    if rng.below(8) != 0 { kernel.reclaimable[kind].push(handle) }
  }
}

// The owner of a pool's worth of the smallest objects.
type Hoarder { cache: CacheId? = none, older: List<Handle> = [], asked: Int = 0 }

// The new object takes the old one's place, so no room is ever made.
fn renew_one(edit owner: Hoarder, edit allocator: Allocator<Hoarder>) {
  owner.asked += 1
  handle = owner.older.pop() else return
  cache = owner.cache else panic("the test sets it")
  expect allocator.free(handle) succeeds
  expect allocator.allocate(cache, edit owner) succeeds
}

// That's the most rounds that such a pool could need, and over two million in the largest.
test "an owner is asked until it has given back every object of a full pool, one at a time" {
  page_count = each(1, 64, 4096)
  var allocator = Allocator<Hoarder>.new(page_count), owner = Hoarder {}
  cache = allocator.add_cache(Kind { name: "timer", size: 8, reclaim: renew_one })
  object_count = page_count * page_size / 8
  owner.cache = cache
  owner.older = List.filled_by(object_count, _ => allocator.allocate(cache, edit owner))

  expect allocator.allocate(cache, edit owner) fails OutOfMemory { name: "timer" }
  expect owner.older.size == 0 and owner.asked == object_count + 1
}
