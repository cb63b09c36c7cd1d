// A slab allocator for a teaching kernel.

pub module
