// A cache's three lists of slabs, joined end to end in one ring:
//
//     head -> full, back to front -> partial, front to back -> empty, front to back -> head
//                                    ^ first_with_room         ^ first_empty
//
// An allocation takes from the first slab with room, which is a partial one if there is one. Its
// slab can only go from empty to partial or full, or from partial to full, and in this order that
// just moves a boundary. So only freeing has to change any links.

import ./page_lists { Page, PageLists, Position }

// How many of a slab's objects are in use: none, some or all.
pub type Occupancy = empty | partial | full

// A boundary with no slab after it is at the head.
pub type SlabLists { head: Position, first_with_room: Position, first_empty: Position }

pub fn SlabLists.new<Slab>(edit slabs: PageLists<Slab>, take blank: Slab) -> SlabLists {
  head = u32(slabs.add_list(blank))
  SlabLists { head, first_with_room: head, first_empty: head }
}

// Whether there's a slab on the partial list or the empty list.
pub fn SlabLists.has_room(self) -> Bool { @first_with_room != @head }

pub fn SlabLists.has_empty(self) -> Bool { @first_empty != @head }

// The slab to allocate from. There must be one with room.
pub fn SlabLists.current(self) -> Page { @first_with_room }

// Call this once an object has been taken from the current slab.
pub inline fn SlabLists.note_allocation<Slab>(
  edit self,
  slabs: PageLists<Slab>,
  is_full_now: Bool,
) {
  page = @first_with_room
  next = slabs.after(page)

  // These compile without branches, which the processor would often guess wrong.
  @first_empty = if @first_empty == page { next } else { @first_empty }
  @first_with_room = if is_full_now { next } else { page }
}

// Moves a slab from the full list to the front of the partial list.
pub inline fn SlabLists.move_to_partial<Slab>(edit self, edit slabs: PageLists<Slab>, page: Page) {
  slabs.remove(page)
  slabs.insert_before(@first_with_room, page)
  @first_with_room = page
}

// Moves a slab from the full list or the partial list to the front of the empty list.
pub fn SlabLists.move_to_empty<Slab>(edit self, edit slabs: PageLists<Slab>, page: Page) {
  @remove(edit slabs, page)
  @push_empty(edit slabs, page)
}

// Puts a slab that's on no list at the front of the empty list.
pub fn SlabLists.push_empty<Slab>(edit self, edit slabs: PageLists<Slab>, page: Page) {
  slabs.insert_before(@first_empty, page)
  if @first_with_room == @first_empty { @first_with_room = page }
  @first_empty = page
}

// Takes the slab at the front of the empty list off it.
pub fn SlabLists.pop_empty<Slab>(edit self, edit slabs: PageLists<Slab>) -> Page? {
  if not @has_empty() { return none }
  page = @first_empty
  @remove(edit slabs, page)
  page
}

// Returns one list's slabs, from front to back.
pub fn SlabLists.pages<Slab>(self, slabs: PageLists<Slab>, list: Occupancy) -> List<Page> {
  match list {
    :full => slabs.span(slabs.after(@head), @first_with_room).reversed()
    :partial => slabs.span(@first_with_room, @first_empty)
    :empty => slabs.span(@first_empty, @head)
  }
}

fn SlabLists.remove<Slab>(edit self, edit slabs: PageLists<Slab>, page: Page) {
  next = slabs.after(page)
  if @first_with_room == page { @first_with_room = next }
  if @first_empty == page { @first_empty = next }
  slabs.remove(page)
}
