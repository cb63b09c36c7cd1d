// Frees and allocates objects in a shuffled order, across any number of caches, without ever
// needing a new slab. test/constant_work.sh counts the instructions that this takes.
//
// Its arguments are the object size, and the numbers of caches, objects and operations.

import random
import slab { Allocator, Kind }

type NoKernel {}

fn main() {
  numbers = Env.args().map(arg => arg.to_int() else panic("not a number"))
  [size, cache_count, object_count, operation_count] = numbers else panic("it takes four numbers")

  var allocator = Allocator<NoKernel>.new(16_384), kernel = NoKernel {}, rng = random.new(1)
  caches = List.filled_by(cache_count, _ => allocator.add_cache(Kind { name: "any", size }))
  var objects = List.filled_by(object_count, at => {
    cache = caches[at % cache_count]
    (cache, allocator.allocate(cache, edit kernel))
  })

  rng.shuffle(edit objects)

  // The passes take turns to free a third, two thirds and all of the objects, so slabs leave each
  // list from any place in it, while the other lists are long.
  var done = 0, pass = 0
  while done < operation_count {
    edit chosen = objects[..object_count * (pass % 3 + 1) / 3]
    for (_, handle) in chosen { allocator.free(handle) }
    for edit object in chosen { object.1 = allocator.allocate(object.0, edit kernel) }
    done += 2 * chosen.size
    pass += 1
  }

  Console.print("{done}")
}
