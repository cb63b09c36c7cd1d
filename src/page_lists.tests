type TestPage = u32 where it < 5
type TestList = Int where 0 <= it < 3
type Step = put(TestPage, TestList) | remove(TestPage)

test "the rings agree with plain lists" (steps: List<Step>) {
  var lists = PageLists.new(5, 0), model = List.filled(3, List<Page>())
  ids = [lists.add_list(0), lists.add_list(0), lists.add_list(0)]
  for page in u32(0)..5 { lists.record(page) = page }
  for step in steps {
    :put(page, _) | :remove(page) = step
    was_listed = model.any(pages => pages.has(page))
    for edit pages in model { pages.retain(other => other != page) }

    match step {
      :put(_, list) => {
        if was_listed { lists.remove(page) }
        lists.push_front(ids[list], page)
        model[list].insert(0, page)
      }
      :remove(_) => if was_listed { lists.remove(page) }
    }

    expect lists.record(page) == page
    for list, pages in model {
      head = u32(ids[list])
      expect lists.span(lists.after(head), head) == pages
      expect lists.first(ids[list]) == pages.first()
    }
  }
}
