// Rules that take several calls to state. `stet prove` proves them, and nothing runs them.

import ./slab { Allocator, Handle, live_objects_never_overlap }

// Writing to one object changes no other.
pub fn write_byte(
  edit allocator: Allocator<Int>,
  handle: Handle,
  at: Size,
  byte: u8,
  other: Handle,
) {
  claim if other != handle { allocator.bytes(other) == (old allocator).bytes(other) }

  proof if other != handle and allocator.is_live(handle) and allocator.is_live(other) {
    live_objects_never_overlap(allocator, handle, other)
  }

  edit object = allocator.bytes(handle) else return
  object[at] = byte
}
