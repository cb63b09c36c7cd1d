// A cache's three lists of slabs, joined end to end in one ring:
//
//     head -> full, back to front -> partial, front to back -> empty, front to back -> head
//                                    ^ first_with_room         ^ first_empty
//
// An allocation takes from the first slab with room, which is a partial one if there is one. Its
// slab can only go from empty to partial or full, or from partial to full, and in this order that
// just moves a boundary. So only freeing has to change any links.

import ./page_lists { Page, PageLists, Position, no_list }

// How many of a slab's objects are in use: none, some or all.
pub type Occupancy = empty | partial | full

// A boundary with no slab after it is at the head.
pub type SlabLists {
  pub readonly head: Position,
  first_with_room: Position,
  pub readonly first_empty: Position,
}

pub fn SlabLists.new<Slab>(edit slabs: PageLists<Slab>, take blank: Slab) -> SlabLists {
  head = u32(slabs.add_list(blank))
  SlabLists { head, first_with_room: head, first_empty: head }
}

// Whether there's a slab on the partial list or the empty list.
pub fn SlabLists.has_room(self) -> Bool { @first_with_room != @head }

pub fn SlabLists.has_empty(self) -> Bool { @first_empty != @head }

// The slab to allocate from. There must be one with room.
pub fn SlabLists.current(self) -> Page { @first_with_room }

// Call this once an object has been taken from the current slab.
internal inline fn SlabLists.note_allocation<Slab>(
  edit self,
  slabs: PageLists<Slab>,
  is_full_now: Bool,
) {
  proved require @fits(slabs) and @has_room()
  claim @fits(slabs) and @head == old @head
  claim (old self).find(slabs, (old self).current()) is some(:partial | :empty)
  claim every page: Page {
    @find(slabs, page)
      == if page == (old self).current() {
        if is_full_now { some(Occupancy.full) } else { some(Occupancy.partial) }
      } else {
        (old self).find(slabs, page)
      }
  }

  page = @first_with_room
  next = slabs.after(page)

  // These compile without branches, which the processor would often guess wrong.
  @first_empty = if @first_empty == page { next } else { @first_empty }
  @first_with_room = if is_full_now { next } else { page }
}

// Moves a slab from the full list to the front of the partial list.
internal inline fn SlabLists.move_to_partial<Slab>(
  edit self,
  edit slabs: PageLists<Slab>,
  page: Page,
) {
  proved require @fits(slabs) and @find(slabs, page) == :full
  claim @has_moved(slabs, old self, old slabs, page, :partial)

  slabs.remove(page)
  slabs.insert_before(@first_with_room, page)
  @first_with_room = page
}

// Moves a slab from the full list or the partial list to the front of the empty list.
internal fn SlabLists.move_to_empty<Slab>(edit self, edit slabs: PageLists<Slab>, page: Page) {
  proved require @fits(slabs) and @find(slabs, page) is not none
  claim @has_moved(slabs, old self, old slabs, page, :empty)

  @remove(edit slabs, page)
  @push_empty(edit slabs, page)
}

// Puts a slab that's on no list at the front of the empty list.
internal fn SlabLists.push_empty<Slab>(edit self, edit slabs: PageLists<Slab>, page: Page) {
  proved require @fits(slabs) and slabs.is_unlisted(page)
  claim @has_moved(slabs, old self, old slabs, page, :empty)

  slabs.insert_before(@first_empty, page)
  if @first_with_room == @first_empty { @first_with_room = page }
  @first_empty = page
}

// Takes the slab at the front of the empty list off it.
internal fn SlabLists.pop_empty<Slab>(edit self, edit slabs: PageLists<Slab>) -> Page? {
  proved require @fits(slabs)
  claim (result is not none) == (old self).has_empty()
  claim if result is some(page) {
    (old self).find(old slabs, page) == :empty
      and @has_moved(slabs, old self, old slabs, page, none)
  } else {
    self == old self and identical(slabs, old slabs)
  }

  if not @has_empty() { return none }
  page = @first_empty
  @remove(edit slabs, page)
  page
}

// Returns one list's slabs, from front to back.
internal fn SlabLists.pages<Slab>(self, slabs: PageLists<Slab>, list: Occupancy) -> List<Page> {
  proved require @fits(slabs)
  claim every page: Page { result.has(page) == (@find(slabs, page) == list) }
  claim every j in 0..result.size {
    every i in 0..j { result[i] != result[j] }
  }

  match list {
    :full => slabs.span(slabs.after(@head), @first_with_room).reversed()
    :partial => slabs.span(@first_with_room, @first_empty)
    :empty => slabs.span(@first_empty, @head)
  }
}

fn SlabLists.remove<Slab>(edit self, edit slabs: PageLists<Slab>, page: Page) {
  proved require @fits(slabs) and @find(slabs, page) is not none
  claim @has_moved(slabs, old self, old slabs, page, none)

  next = slabs.after(page)
  if @first_with_room == page { @first_with_room = next }
  if @first_empty == page { @first_empty = next }
  slabs.remove(page)
}

// The claims above are written in terms of these definitions, which are never compiled.

// Whether both boundaries are in this cache's ring, and in order.
pub spec fn SlabLists.fits<Slab>(self, slabs: PageLists<Slab>) -> Bool {
  slabs.is_head(@head)
    and slabs.list_of(@first_with_room) == @head
    and slabs.list_of(@first_empty) == @head
    and slabs.rank(@first_with_room) <= slabs.rank(@first_empty)
}

// Which of the three lists a page is on, if any.
pub spec fn SlabLists.find<Slab>(self, slabs: PageLists<Slab>, page: Int) -> Occupancy? {
  if page == @head or slabs.list_of(page) != @head { return none }
  if slabs.rank(page) < slabs.rank(@first_with_room) { return :full }
  if slabs.rank(page) < slabs.rank(@first_empty) { :partial } else { :empty }
}

// Whether a page is on this list now, and every other slab, of any cache, is where it was.
pub spec fn SlabLists.has_moved<Slab>(
  self,
  slabs: PageLists<Slab>,
  before: SlabLists,
  slabs_before: PageLists<Slab>,
  page: Page,
  list: Occupancy?,
) -> Bool {
  @fits(slabs)
    and @head == before.head
    and slabs.has_moved(slabs_before, page, if list is none { no_list } else { Int(@head) })
    and @find(slabs, page) == list
    and (every other: Page {
      other == page or @find(slabs, other) == before.find(slabs_before, other)
    })
    and every neighbor: SlabLists {
      if neighbor.head != @head and neighbor.fits(slabs_before) {
        neighbor.fits(slabs) and every other: Page {
          neighbor.find(slabs, other) == neighbor.find(slabs_before, other)
        }
      }
    }
}
