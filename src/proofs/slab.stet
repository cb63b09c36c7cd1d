// Theorems about where an allocator's objects are. Nothing here is compiled.

part of slab

// No two live objects overlap, and each is aligned and inside the pool.
pub proof fn live_objects_never_overlap<Kernel>(
  allocator: Allocator<Kernel>,
  a: Handle,
  b: Handle,
) {
  require a != b and allocator.is_live(a) and allocator.is_live(b)
  claim allocator.address(a) is some(a_start)
    and allocator.bytes(a) is some(a_bytes)
    and allocator.address(b) is some(b_start)
    and allocator.bytes(b) is some(b_bytes)
    and (a_start + a_bytes.size <= b_start or b_start + b_bytes.size <= a_start)
    and a_start % 8 == 0
    and a_start + a_bytes.size <= allocator.caches.pages.page_count * page_size

  // Each object is where its cache's layout puts it, and those places are apart.
  bytes_follow_the_layout(allocator.caches, a)
  bytes_follow_the_layout(allocator.caches, b)
  slots_are_apart(allocator.caches, spot_of(a), spot_of(b))
}

// No live object overlaps a free one, so a user can't spoil an object that has been reset.
pub proof fn free_objects_are_out_of_reach<Kernel>(allocator: Allocator<Kernel>, handle: Handle) {
  require allocator.is_live(handle)
  claim allocator.caches.is_apart(spot_of(handle))

  object_is_apart(allocator.caches, spot_of(handle))
}

// A live object's bytes are inside the pool, and start at its address.
pub proof fn bytes_are_at_the_address<Kernel>(allocator: Allocator<Kernel>, handle: Handle) {
  claim allocator.caches.lies_in_its_block(spot_of(handle))
  claim if allocator.is_live(handle) {
    allocator.address(handle) is some(start)
      and allocator.bytes(handle) is some(bytes)
      and allocator.caches.has_bytes_at(start, bytes)
  } else {
    allocator.address(handle) is none and allocator.bytes(handle) is none
  }

  object_is_in_its_block(allocator.caches, spot_of(handle))
}
