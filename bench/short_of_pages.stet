// Makes allocations in a full pool, beside any number of caches. test/linear_work.sh counts the
// instructions that this takes.
//
// Its arguments are the numbers of caches and allocations.

import slab { Allocator, Kind, page_size }

type NoKernel {}

fn main() {
  numbers = Env.args().map(arg => arg.to_int() else panic("not a number"))
  [cache_count, repeats] = numbers else panic("it takes two numbers")

  var allocator = Allocator<NoKernel>.new(1), kernel = NoKernel {}, refusals = 0
  kind = Kind<NoKernel> { name: "any", size: page_size }
  caches = List.filled_by(cache_count, _ => allocator.add_cache(kind))
  _ = allocator.allocate(caches[0], edit kernel)
  for _ in 0..repeats {
    _ = allocator.allocate(caches[0], edit kernel) catch _ {
      refusals += 1
      continue
    }
  }

  if refusals != repeats { panic("the pool is full") }
}
