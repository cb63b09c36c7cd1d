// Times ten million ordinary allocations and frees, with few objects in use and with many. Anything
// that searched the slabs would be thousands of times slower with many. test/constant_time.sh
// compares the times.

import slab { Allocator, Kind }

const operation_count = 10_000_000

type NoKernel {}

fn run(object_count: Int) {
  var allocator = Allocator<NoKernel>.new(16_384), kernel = NoKernel {}
  timers = allocator.add_cache(Kind { name: "timer", size: 64 })
  var handles = List.filled_by(object_count, _ => allocator.allocate(timers, edit kernel))

  // Each pass takes every slab from full to empty and back.
  started = Clock.monotonic()
  for _ in 0..operation_count / (2 * object_count) {
    for handle in handles { allocator.free(handle) }
    for edit handle in handles { handle = allocator.allocate(timers, edit kernel) }
  }

  elapsed = Clock.monotonic() - started
  Console.print("{allocator.live_count()} objects: {elapsed.ms()} ms")
}

fn main() {
  for object_count in [100, 10_000, 1_000_000] { run(object_count) }
}
