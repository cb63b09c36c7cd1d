// Rules that take several calls to state. `stet prove` proves them, and nothing runs them.

import ./slab { Allocator, CacheId, Handle, Kind, live_objects_never_overlap }
import ./src/caches

// A write lands in the object that it's meant for, and changes no other, even one that's free.
pub fn write_byte(
  edit allocator: Allocator<Int>,
  handle: Handle,
  at: Size,
  byte: u8,
  other: Handle,
) {
  claim if allocator.bytes(handle) is some(bytes) { bytes.get(at) == byte }
  claim if other != handle { allocator.bytes(other) == (old allocator).bytes(other) }
  claim if (old allocator).free_objects_are_reset() { allocator.free_objects_are_reset() }

  proof if other != handle and allocator.is_live(handle) and allocator.is_live(other) {
    live_objects_never_overlap(allocator, handle, other)
  }

  proof slab.bytes_are_at_the_address(allocator, handle)
  proof if allocator.is_live(handle) { slab.free_objects_are_out_of_reach(allocator, handle) }

  edit object = allocator.bytes(handle) else return
  object[at] = byte
}

// A claim that a call never panics would cover its callbacks too, so it can't go on the allocator's
// own methods. These callbacks don't panic, and the proofs know nothing else about what they do.
pub data Kernel { reclaimable: List<Handle>, needed: List<Handle>, idle: List<Handle>, byte: u8 }

fn scribble(edit kernel: Kernel, edit object: [u8]) { object.fill(kernel.byte) }

fn free_reclaimable(edit kernel: Kernel, edit allocator: Allocator<Kernel>) {
  for handle in kernel.reclaimable {
    allocator.free(handle) catch _ {}
  }
}

fn free_or_keep(edit kernel: Kernel, edit allocator: Allocator<Kernel>, offered: Handle) {
  if kernel.byte == 0 {
    allocator.free(offered) catch _ {}
  }

  free_reclaimable(edit kernel, edit allocator)
  for handle in kernel.needed {
    allocator.unmark_spare(handle) catch _ {}
  }

  for handle in kernel.idle {
    allocator.mark_spare(handle) catch _ {}
  }
}

pub fn busy_kind() -> Kind<Kernel> {
  Kind {
    name: "any",
    size: 1,
    construct: scribble,
    destroy: scribble,
    reclaim: free_reclaimable,
    evict: free_or_keep,
  }
}

pub fn allocate_never_panics(
  edit allocator: Allocator<Kernel>,
  cache: CacheId,
  edit kernel: Kernel,
) -> Handle {
  proved require allocator.has_cache(cache)
  claim never panics except [caches.next_serial, caches.count_one, slab.allocator_was_replaced]
  claim terminates

  allocator.allocate(cache, edit kernel)
}

pub fn release_never_panics(edit allocator: Allocator<Kernel>, edit kernel: Kernel) {
  claim never panics except [caches.count_one]
  claim terminates

  allocator.release_empty_slabs(edit kernel)
}

// `bytes` lends a place, so it can't have claims of its own.
pub fn bytes_never_panics(allocator: Allocator<Kernel>, handle: Handle) -> Size? {
  claim never panics

  proof slab.bytes_are_at_the_address(allocator, handle)
  allocator.bytes(handle)?.size
}
