type TestPage = u32 where it < 5
type Step = allocate(Bool) | move_to_partial(TestPage) | make_empty(TestPage) | pop_empty

test "the ring agrees with three plain lists" (steps: List<Step>) {
  var empty = List<Page>(), partial = List<Page>(), full = List<Page>()
  var slabs = PageLists.new(5, 0)
  var lists = SlabLists.new(edit slabs, 0)
  for step in steps {
    match step {
      :allocate(fills) => if lists.has_room() {
        page = if partial.is_empty() { empty.remove(0) } else { partial.remove(0) }
        expect lists.current() == page
        lists.note_allocation(slabs, fills)
        if fills { full.insert(0, page) } else { partial.insert(0, page) }
      }
      :move_to_partial(page) => if full.find(page) is some(at) {
        lists.move_to_partial(edit slabs, page)
        partial.insert(0, full.remove(at))
      }
      :make_empty(page) => if not empty.has(page) {
        if (full + partial).has(page) {
          lists.move_to_empty(edit slabs, page)
        } else {
          lists.push_empty(edit slabs, page)
        }

        full.retain(other => other != page)
        partial.retain(other => other != page)
        empty.insert(0, page)
      }
      :pop_empty => {
        expect lists.pop_empty(edit slabs) == empty.first()
        if not empty.is_empty() { empty.remove(0) }
      }
    }

    expect Occupancy.all.map(list => lists.pages(slabs, list)) == [empty, partial, full]
    expect lists.has_room() == not (partial + empty).is_empty()
    expect lists.has_empty() == not empty.is_empty()
  }
}
