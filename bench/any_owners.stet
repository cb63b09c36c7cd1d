// A kernel whose habits are drawn from a seed: what fills its pool, what it marks, which sizes it
// asks for in turn, and what it does in each sort of callback and between allocations.
// test/any_owners.sh counts the instructions for each of its calls and callbacks.
//
// Its arguments are the seed, the number of pages, and the order of the smallest block that it may
// ask for. It prints how many calls and callbacks it had.

import random
import slab { Allocator, CacheId, Handle, Kind, page_size }

// The run goes on until it has had this many, after it has filled the pool.
const calls_per_page = 20

// All but the first are done to an object that's chosen at random.
type Action = use_a_note | free | mark | unmark | mark_afresh | replace

// The others soon spoil every large block, so half of the kernels keep to these.
const gentle_actions: List<Action> = [:use_a_note, :free, :mark]

type Verdict = free | keep | keep_and_mark

data Habits {
  filler_size: Int,

  // Of the objects that fill the pool, one in this many stays in use.
  live_spacing: Int,

  // Of those, one in this many is spare, or else is the only one that isn't.
  mark_spacing: Int,
  marks_most: Bool,

  // The orders of the blocks that it asks for in turn.
  orders: List<Int>,
  verdict: Verdict,
  when_offered: List<Action>,
  when_asked: List<Action>,
  between: List<Action>,
}

type Tables {
  habits: Habits,
  rng: random.Rng,
  fillers: CacheId? = none,
  notes: CacheId? = none,

  // Some of these have been freed.
  objects: List<Handle> = [],

  // An owner that always frees something would never let an allocation be refused.
  reclaims_left: Int = 0,
  calls: Int = 0,
}

fn pick<T: Copy + Owned>(edit rng: random.Rng, choices: [T]) -> T {
  choices[rng.below(choices.size)]
}

fn some_actions(edit rng: random.Rng, is_gentle: Bool) -> List<Action> {
  List.filled_by(
    rng.below(3),
    _ => pick(edit rng, if is_gentle { gentle_actions[..] } else { Action.all }),
  )
}

fn Habits.draw(edit rng: random.Rng, page_count: Int, least_order: Int) -> Habits {
  is_gentle = rng.below(2) == 0
  filler_size = pick(edit rng, [256, 1024, 1500, 4096, 4112])
  orders = List.filled_by(rng.between(1, 4), _ => least_order + rng.below(4))

  // With about this spacing, each block that's asked for has an object, but few have more.
  smallest_block = page_size << (orders.min() else panic("it asks for something"))
  per_block = smallest_block.ceil_div(filler_size)

  Habits {
    filler_size,
    live_spacing: pick(edit rng, [1, 1, 3, per_block, per_block]),
    mark_spacing: pick(edit rng, [2 << least_order, 50 << least_order, 16 * page_count]),
    marks_most: rng.below(4) > 0,
    orders,
    verdict: pick(edit rng, [Verdict.free, :free, :keep, :keep_and_mark, :keep_and_mark]),
    when_offered: some_actions(edit rng, is_gentle),
    when_asked: some_actions(edit rng, is_gentle),
    between: some_actions(edit rng, is_gentle),
  }
}

fn Tables.allocate(edit self, edit allocator: Allocator<Tables>, cache: CacheId?) -> Handle? {
  @calls += 1
  allocator.allocate(cache else panic("the caches are added first"), edit self) catch _ { none }
}

fn Tables.free(edit self, edit allocator: Allocator<Tables>, handle: Handle) {
  @calls += 1
  allocator.free(handle) catch _ {}
}

fn Tables.mark(
  edit self,
  edit allocator: Allocator<Tables>,
  handle: Handle,
  is_spare: Bool = true,
) {
  @calls += 1
  if is_spare {
    allocator.mark_spare(handle) catch _ {}
  } else {
    allocator.unmark_spare(handle) catch _ {}
  }
}

fn Tables.perform(edit self, edit allocator: Allocator<Tables>, action: Action) {
  at = @rng.below(@objects.size)
  handle = @objects[at]
  match action {
    :free => @free(edit allocator, handle)
    :mark => @mark(edit allocator, handle)
    :unmark => @mark(edit allocator, handle, false)
    :mark_afresh => {
      @mark(edit allocator, handle, false)
      @mark(edit allocator, handle)
    }
    :replace => {
      @free(edit allocator, handle)

      // allow(may-not-terminate): a callback's own allocation calls no callback.
      @objects[at] = @allocate(edit allocator, @fillers) else return
    }
    :use_a_note => {
      note = @allocate(edit allocator, @notes) else return
      @free(edit allocator, note)
    }
  }
}

fn evict(edit tables: Tables, edit allocator: Allocator<Tables>, handle: Handle) {
  tables.calls += 1
  match tables.habits.verdict {
    :free => tables.free(edit allocator, handle)
    :keep => {}
    :keep_and_mark => tables.mark(edit allocator, handle)
  }

  for at in 0..tables.habits.when_offered.size {
    tables.perform(edit allocator, tables.habits.when_offered[at])
  }
}

fn reclaim(edit tables: Tables, edit allocator: Allocator<Tables>) {
  tables.calls += 1
  if tables.reclaims_left == 0 { return }
  tables.reclaims_left -= 1
  for at in 0..tables.habits.when_asked.size {
    tables.perform(edit allocator, tables.habits.when_asked[at])
  }
}

// Fills the pool, and then thins it out and marks it.
fn Tables.fill(edit self, edit allocator: Allocator<Tables>) {
  var all = List<Handle>()
  while @allocate(edit allocator, @fillers) is some(handle) { all.push(handle) }
  for at, handle in all {
    if at % @habits.live_spacing == @habits.live_spacing * 3 / 4 {
      @objects.push(handle)
    } else {
      @free(edit allocator, handle)
    }
  }

  for at, handle in copy @objects {
    if (at % @habits.mark_spacing == 0) != @habits.marks_most { @mark(edit allocator, handle) }
  }
}

fn main() {
  numbers = Env.args().map(arg => arg.to_int() else panic("not a number"))
  [seed, page_count, least_order] = numbers else panic("it takes three numbers")

  var rng = random.new(seed), allocator = Allocator<Tables>.new(page_count)
  habits = Habits.draw(edit rng, page_count, least_order)
  var tables = Tables { habits, rng }
  tables.fillers =
    allocator.add_cache(Kind { name: "filler", size: habits.filler_size, reclaim, evict })
  tables.notes = allocator.add_cache(Kind { name: "note", size: 64 })
  wanted = habits.orders.map(order => {
    allocator.add_cache(Kind { name: "wanted", size: page_size << order, reclaim, evict })
  })

  // This one stays, so that there's always room for another.
  _ = tables.allocate(edit allocator, tables.notes)
  tables.fill(edit allocator)

  last_call = tables.calls + calls_per_page * page_count
  var turn = 0
  while tables.calls < last_call {
    tables.reclaims_left = 8
    if tables.allocate(edit allocator, wanted[turn % wanted.size]) is some(handle) {
      tables.objects.push(handle)
    }

    for action in habits.between { tables.perform(edit allocator, action) }
    turn += 1
  }

  Console.print("{tables.calls}")
}
