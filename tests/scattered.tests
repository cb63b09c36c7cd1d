// What happens when the free pages are scattered, so that no slab of a cache's usual size fits.

import random
import slab { Allocator, CacheId, Handle, Kind, OutOfMemory, page_size }

type Kernel {
  // The one-page objects that the pool was filled with, by page.
  fillers: List<Handle> = [],

  // How many times any owner has been asked.
  asked: Int = 0,
}

fn note_asked(edit kernel: Kernel, edit _allocator: Allocator<Kernel>) { kernel.asked += 1 }

fn add(edit allocator: Allocator<Kernel>, name: Str, size: Int) -> CacheId {
  allocator.add_cache(Kind { name, size, reclaim: note_asked })
}

// Puts a one-page object on every page, and then frees those that aren't to be kept.
fn fill_pool(edit allocator: Allocator<Kernel>, edit kernel: Kernel, is_kept: fn(Int) -> Bool) {
  fillers = add(edit allocator, "filler", page_size)
  handles = List.filled_by(allocator.free_pages(), _ => allocator.allocate(fillers, edit kernel))
  kernel.fillers = handles.sorted_by(handle => allocator.address(handle) else panic("it's live"))
  for page, handle in kernel.fillers {
    if not is_kept(page) { allocator.free(handle) }
  }
}

// Every fourth page of 64 is in use, and the rest are free.
fn scattered_pool(edit kernel: Kernel) -> Allocator<Kernel> {
  var allocator = Allocator<Kernel>.new(64)
  fill_pool(edit allocator, edit kernel, page => page % 4 == 0)
  allocator.release_empty_slabs(edit kernel)
  allocator
}

test "an object is allocated if any free page would hold it" {
  var kernel = Kernel {}, allocator = scattered_pool(edit kernel)
  buffers = add(edit allocator, "buffer", 2100)
  expect allocator.free_pages() == 48
  expect allocator.allocate(buffers, edit kernel) succeeds
  expect kernel.asked == 0
}

test "a pipe is refused only when no two free pages form a block" {
  var kernel = Kernel {}, allocator = scattered_pool(edit kernel)
  pipes = add(edit allocator, "pipe", 4112)
  for count in 1..=16 {
    expect allocator.allocate(pipes, edit kernel) succeeds
    expect allocator.free_pages() == 48 - 2 * count and kernel.asked == 0
  }

  expect allocator.allocate(pipes, edit kernel) fails OutOfMemory { name: "pipe" }
  expect allocator.free_pages() == 16
}

type Pool = Int where 8 <= it <= 300
type UpToEightPages = Int where 1 <= it <= 8 * page_size
type Rarity = Int where 2 <= it <= 20

test "nobody is asked or refused until no block is left that would hold the object" (
  page_count: Pool,
  size: UpToEightPages,
  one_kept_in: Rarity,
  is_released: Bool,
  seed: u32,
) {
  var allocator = Allocator<Kernel>.new(page_count), kernel = Kernel {}, rng = random.new(seed)
  var is_used = List.filled_by(page_count, _ => rng.below(one_kept_in) == 0)
  fill_pool(edit allocator, edit kernel, page => is_used[page])
  if is_released { allocator.release_empty_slabs(edit kernel) }

  cache = add(edit allocator, "any", size)
  loop {
    handle = allocator.allocate(cache, edit kernel) catch _ { break }
    expect kernel.asked == 0
    start = allocator.address(handle) else panic("a new object is live")
    is_used[start / page_size..(start + size).ceil_div(page_size)].fill(true)
  }

  for block_pages in [1, 2, 4, 8] {
    if block_pages * page_size >= size {
      expect not is_used.chunks(block_pages).any(run => run == List.filled(block_pages, false))
    }
  }
}
