// What happens when the free pages are scattered, so that no slab of a cache's usual size fits.

import random
import slab { Allocator, CacheId, Handle, Kind, NotInUse, OutOfMemory, Stats, page_size }
import ./helpers { KeepsLedger, Ledger, note_destroyed, number }

type Kernel {
  // The one-page objects that the pool was filled with, by page.
  fillers: List<Handle> = [],

  // How many times any owner has been asked.
  asked: Int = 0,

  ledger: Ledger = Ledger {},

  // The fillers' owner does one of these each time that it's asked, starting with the last.
  replies: List<Reply> = [],
  fillers_asked: Int = 0,
}

Kernel is KeepsLedger {
  fn edit_ledger(edit self, change: fn(edit Ledger)) { change(edit @ledger) }
}

type Reply = free_page(Int) | allocate(CacheId)

fn reply(edit kernel: Kernel, edit allocator: Allocator<Kernel>) {
  kernel.asked += 1
  kernel.fillers_asked += 1
  next = kernel.replies.pop() else return
  match next {
    :free_page(page) => expect allocator.free(kernel.fillers[page]) succeeds
    :allocate(cache) => expect allocator.allocate(cache, edit kernel) succeeds
  }
}

fn note_asked(edit kernel: Kernel, edit _allocator: Allocator<Kernel>) { kernel.asked += 1 }

fn add(edit allocator: Allocator<Kernel>, name: Str, size: Int) -> CacheId {
  allocator.add_cache(Kind { name, size, reclaim: note_asked })
}

fn add_numbered(edit allocator: Allocator<Kernel>, size: Int) -> CacheId {
  allocator.add_cache(Kind {
    name: "buffer",
    size,
    construct: number,
    destroy: note_destroyed,
    reclaim: note_asked,
  })
}

// Puts a one-page object on every page, and then frees those that aren't to be kept.
fn fill_pool(edit allocator: Allocator<Kernel>, edit kernel: Kernel, is_kept: fn(Int) -> Bool) {
  fillers = allocator.add_cache(Kind { name: "filler", size: page_size, reclaim: reply })
  handles = List.filled_by(allocator.free_pages(), _ => allocator.allocate(fillers, edit kernel))
  kernel.fillers = handles.sorted_by(handle => allocator.address(handle) else panic("it's live"))
  for page, handle in kernel.fillers {
    if not is_kept(page) { allocator.free(handle) }
  }
}

// Every fourth page of 64 is in use, and the rest are free.
fn scattered_pool(edit kernel: Kernel) -> Allocator<Kernel> {
  var allocator = Allocator<Kernel>.new(64)
  fill_pool(edit allocator, edit kernel, page => page % 4 == 0)
  allocator.release_empty_slabs(edit kernel)
  allocator
}

test "an object is allocated if any free page would hold it" {
  var kernel = Kernel {}, allocator = scattered_pool(edit kernel)
  buffers = add(edit allocator, "buffer", 2100)
  expect allocator.free_pages() == 48
  expect allocator.allocate(buffers, edit kernel) succeeds
  expect kernel.asked == 0
}

test "each new slab takes the largest free block, until none is left" {
  var kernel = Kernel {}, allocator = scattered_pool(edit kernel)
  buffers = add_numbered(edit allocator, 2100)
  for at in 0..64 {
    _ = allocator.allocate(buffers, edit kernel)

    // Three go in each slab of two pages, and then one in each slab of one.
    (constructed, pages) = if at < 48 {
      (3 * (at / 3 + 1), 2 * (at / 3 + 1))
    } else {
      (at + 1, at - 15)
    }

    expect kernel.ledger.constructed == constructed and allocator.stats(buffers).pages_held == pages
  }

  expect kernel.asked == 0
  expect allocator.allocate(buffers, edit kernel) fails OutOfMemory { name: "buffer" }
  expect kernel.asked == 2 and allocator.free_pages() == 0
  expect allocator.stats(buffers) == Stats {
    pages_per_slab: 4,
    objects_per_slab: 7,
    pages_held: 48,
    objects_in_use: 64,
    full_slabs: 32,
    partial_slabs: 0,
    empty_slabs: 0,
    slabs_made: 32,
    slabs_released: 0,
  }
}

test "a smaller slab is full, partial or empty by its own number of objects" {
  var kernel = Kernel {}, allocator = scattered_pool(edit kernel)
  buffers = add_numbered(edit allocator, 2100)
  handles = List.filled_by(64, _ => allocator.allocate(buffers, edit kernel))
  freed = [handles[0], handles[63]]
  addresses = freed.map(handle => allocator.address(handle))
  for handle in freed { allocator.free(handle) }
  expect allocator.stats(buffers) is Stats { full_slabs: 30, partial_slabs: 1, empty_slabs: 1, .. }

  for address in addresses {
    handle = allocator.allocate(buffers, edit kernel)
    expect allocator.address(handle) == address and kernel.ledger.constructed == 64
  }

  for handle in freed { expect allocator.free(handle) fails NotInUse {} }
}

test "smaller slabs are destroyed and released, and the next slab has the usual size" {
  var kernel = Kernel {}, allocator = scattered_pool(edit kernel)
  buffers = add_numbered(edit allocator, 2100)
  handles = List.filled_by(64, _ => allocator.allocate(buffers, edit kernel))
  for handle in handles { allocator.free(handle) }
  for page in 0..64 by 4 { allocator.free(kernel.fillers[page]) }
  allocator.release_empty_slabs(edit kernel)
  expect kernel.ledger.destroyed_numbers().sorted() == List.filled_by(64, at => u8(at + 1))
  expect allocator.stats(buffers).pages_held == 0 and allocator.free_pages() == 64

  _ = allocator.allocate(buffers, edit kernel)
  expect kernel.ledger.constructed == 64 + 7 and allocator.free_pages() == 60
}

test "a pipe is refused only when no two free pages form a block" {
  var kernel = Kernel {}, allocator = scattered_pool(edit kernel)
  pipes = add(edit allocator, "pipe", 4112)
  for count in 1..=16 {
    expect allocator.allocate(pipes, edit kernel) succeeds
    expect allocator.free_pages() == 48 - 2 * count and kernel.asked == 0
  }

  expect allocator.allocate(pipes, edit kernel) fails OutOfMemory { name: "pipe" }
  expect allocator.free_pages() == 16
}

test "empty slabs are released for a slab of the usual size, before a smaller one is tried" {
  var allocator = Allocator<Kernel>.new(64), kernel = Kernel {}
  fill_pool(edit allocator, edit kernel, page => page % 4 == 0 and page != 0)
  buffers = add_numbered(edit allocator, 2100)
  _ = allocator.allocate(buffers, edit kernel)
  expect kernel.ledger.constructed == 7 and allocator.slabs(buffers, :partial) == [0]
  expect allocator.stats(buffers).pages_held == 4
}

test "owners are asked only until a smaller slab fits" {
  var allocator = Allocator<Kernel>.new(64), kernel = Kernel {}
  fill_pool(edit allocator, edit kernel, _ => true)
  for page in reverse 0..64 {
    if page % 4 != 0 { kernel.replies.push(:free_page(page)) }
  }

  pipes = add(edit allocator, "pipe", 4112)
  pipe = allocator.allocate(pipes, edit kernel)
  expect kernel.fillers_asked == 3 and allocator.address(pipe) == 8192
  expect kernel.fillers.count(handle => allocator.is_live(handle)) == 61
  expect allocator.free_pages() == 1
}

test "a callback's own allocation falls back to a smaller slab" {
  var allocator = Allocator<Kernel>.new(64), kernel = Kernel {}
  fill_pool(edit allocator, edit kernel, page => page % 2 == 0)
  allocator.release_empty_slabs(edit kernel)
  buffers = add_numbered(edit allocator, 704)
  pipes = add(edit allocator, "pipe", 4112)
  kernel.replies = [:allocate(buffers)]

  expect allocator.allocate(pipes, edit kernel) fails OutOfMemory { name: "pipe" }
  expect allocator.stats(buffers)
    is Stats { pages_per_slab: 2, pages_held: 1, objects_in_use: 1, .. }
  expect kernel.ledger.constructed == 5 and allocator.free_pages() == 31
}

type Pool = Int where 8 <= it <= 300
type UpToEightPages = Int where 1 <= it <= 8 * page_size
type Rarity = Int where 2 <= it <= 20

test "nobody is asked or refused until no block is left that would hold the object" (
  page_count: Pool,
  size: UpToEightPages,
  one_kept_in: Rarity,
  is_released: Bool,
  seed: u32,
) {
  var allocator = Allocator<Kernel>.new(page_count), kernel = Kernel {}, rng = random.new(seed)
  var is_used = List.filled_by(page_count, _ => rng.below(one_kept_in) == 0)
  fill_pool(edit allocator, edit kernel, page => is_used[page])
  if is_released { allocator.release_empty_slabs(edit kernel) }

  cache = add(edit allocator, "any", size)
  loop {
    handle = allocator.allocate(cache, edit kernel) catch _ { break }
    expect kernel.asked == 0
    start = allocator.address(handle) else panic("a new object is live")
    is_used[start / page_size..(start + size).ceil_div(page_size)].fill(true)
  }

  for block_pages in [1, 2, 4, 8] {
    if block_pages * page_size >= size {
      expect not is_used.chunks(block_pages).any(run => run == List.filled(block_pages, false))
    }
  }
}
