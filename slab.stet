// A slab allocator for a teaching kernel.
//
// An Allocator has a fixed pool of simulated pages, and a cache for each kind of object. A cache
// carves pages into slabs of objects, which it constructs once and then hands out again and again.

pub module

import ./src/caches { Caches }
import ./src/layout { Layout }
import ./src/page_pool

pub const page_size = layout.page_size

pub type PageCount = page_pool.PageCount
pub type ObjectSize = layout.ObjectSize
pub type CacheId = caches.CacheId
pub type Handle = caches.Handle
pub type Occupancy = caches.Occupancy
pub type NotInUse = caches.NotInUse

// Describes a kind of object. `Kernel` is your own type, with whatever state the callbacks need.
pub data Kind<Kernel> {
  name: Text,

  // In bytes.
  size: ObjectSize,

  // Builds an object out of zeroed bytes, when its slab is made.
  construct: fn(edit Kernel, edit [u8]) = leave_as_is,
}

fn leave_as_is<Kernel>(edit _kernel: Kernel, edit _object: [u8]) {}

// It's unique because a copy would have a second owner for each object.
pub unique type Allocator<Kernel> {
  caches: Caches,

  // Each cache's kind, by the cache's index.
  kinds: List<Kind<Kernel>>,
}

// One object wouldn't fit in the pool's largest block, even with nothing else allocated.
pub data ObjectTooLarge { name: Text, size: Int }

ObjectTooLarge is Shown {
  fn text(self) -> Text { "a {@name} of {@size} bytes is too large for the pool" }
}

// The named cache has no free object, and there's no room for another slab.
pub data OutOfMemory { name: Text }

OutOfMemory is Shown {
  fn text(self) -> Text { "there's no memory for another {@name}" }
}

pub fn Allocator.new(page_count: PageCount) -> Allocator<Kernel> {
  Allocator { caches: Caches.new(page_count), kinds: [] }
}

// Adds a cache, which takes no pages until its first allocation. Use the id that it returns, and
// that cache's handles, only with this allocator.
pub fn Allocator.add_cache(edit self, take kind: Kind<Kernel>) -> CacheId fails ObjectTooLarge {
  chosen = Layout.choose(kind.size, @caches.pages.page_count)
    else fail ObjectTooLarge { name: kind.name, size: kind.size }

  @kinds.push(kind)
  @caches.add(chosen)
}

// Hands out a constructed object.
pub fn Allocator.allocate(edit self, cache: CacheId, edit kernel: Kernel) -> Handle
    fails OutOfMemory {
  if @caches.allocate(cache) is some(handle) { return handle }

  kind = @kinds[cache.index]
  if not @caches.make_slab(cache, (edit object) => kind.construct(edit kernel, edit object)) {
    fail OutOfMemory { name: kind.name }
  }

  @caches.allocate(cache) else panic("a new slab has a free object")
}

// Returns an object to its cache. Put it back in its constructed state first, because its next user
// gets it as it is.
pub fn Allocator.free(edit self, handle: Handle) fails NotInUse { @caches.free(handle) }

// Whether a handle's object is still in use.
pub fn Allocator.is_live(self, handle: Handle) -> Bool { @caches.is_live(handle) }

// Returns the object itself and not a copy, so `edit task = allocator.bytes(handle) else …` can
// change it. Returns none once the object has been freed.
pub fn Allocator.bytes(self, handle: Handle) -> edit [u8]? { @caches.bytes(handle) }

// Returns where an object starts, in bytes from the start of the pool, or none once it's been
// freed.
pub fn Allocator.address(self, handle: Handle) -> Size? { @caches.address(handle) }

pub fn Allocator.free_pages(self) -> Size { @caches.pages.free_count }

// Returns the number of the first page of each slab on one of a cache's three lists.
pub fn Allocator.slabs(self, cache: CacheId, list: Occupancy) -> List<Int> {
  @caches.slabs_on(cache, list).map(Int)
}
