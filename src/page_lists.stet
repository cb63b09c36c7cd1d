// Doubly linked lists of page numbers, where a page is on at most one list at a time. Every
// operation but `span` takes constant time.
//
// As in most kernels, each list is a ring through a head node that stands for no page, so linking
// and unlinking have no special cases.
//
// Each page also has a record of the owner's choice. It's kept beside the page's links, so that one
// read from memory usually brings in both.

// A page's position in the pool.
pub type Page = u32

// The number of a list's head node.
pub type ListId = distinct u32

// A place in a list: one of its pages, or its head.
pub type Position = u32

type Node<Record> { previous: Position, next: Position, record: Record }

// Proofs don't follow links. They go by which list a node is on, named by its head, and by a rank
// that rises from the front of that list to its back. The head comes last, as the end of the list.
spec data Place { list: Int, rank: Int }

pub const no_list = -1

// There's a node for each page, followed by one for each list's head.
pub type PageLists<Record> { nodes: List<Node<Record>>, places: ProofOnly<List<Place>> }
  claim @places.size == @nodes.size <= 1 << 32

  // A node's neighbors are on its list, and link back to it.
  claim every at, node in @nodes {
    if @list_of(at) != no_list {
      @is_head(@list_of(at))
        and @list_of(node.next) == @list_of(at)
        and @list_of(node.previous) == @list_of(at)
        and @nodes[node.next].previous == at
        and @nodes[node.previous].next == at
    }
  }

  // The links go through the whole list in order of rank.
  claim every at, node in @nodes {
    if @list_of(at) != no_list and not @is_head(at) {
      @rank(at) < @rank(node.next) <= @rank(@list_of(at))
    }
  }
  claim every at, node in @nodes {
    every other in 0..@nodes.size {
      if @list_of(at) != no_list and @list_of(other) == @list_of(at) {
        (other == at or @rank(other) != @rank(at))
          and if @is_head(at) or @rank(at) < @rank(other) { @rank(node.next) <= @rank(other) }
      }
    }
  }

// With room for this many heads from the start, adding a list seldom has to move the nodes.
const usual_list_count = 32

internal fn PageLists.new<Record: Copy + Owned>(
  page_count: Size,
  blank: Record,
) -> PageLists<Record> {
  proved require page_count <= 1 << 32
  claim result.size() == page_count
  claim every at: Position { result.list_of(at) == no_list }
  claim every at in 0..page_count { identical(result.record(u32(at)), blank) }

  node = Node { previous: 0, next: 0, record: blank }
  var nodes = List.filled(page_count + usual_list_count, node)
  nodes.truncate(page_count)
  places: ProofOnly<List<Place>> =
    proof_only(range_list(0, page_count).map(_ => Place { list: no_list, rank: 0 }))

  PageLists { nodes, places }
}

// The list's head has a record too, like a page.
pub fn PageLists.add_list(edit self, take blank: Record) -> ListId {
  claim u32(result) == (old self).size() and @size() == (old self).size() + 1
  claim @is_head(u32(result)) and not @has_pages(u32(result))
  claim every at in 0..(old self).size() {
    @list_of(at) == (old self).list_of(at)
      and @rank(at) == (old self).rank(at)
      and identical(@nodes[at], old @nodes[at])
  }

  head = u32(@nodes.size)
  @nodes.push(Node { previous: head, next: head, record: blank })
  @places = proof_only(@places + [Place { list: head, rank: 0 }])
  ListId(head)
}

pub fn PageLists.has(self, position: Position) -> Bool { position < @nodes.size }

pub fn PageLists.record(self, position: Position) -> edit Record { @nodes[position].record }

internal fn PageLists.first(self, list: ListId) -> Page? {
  spec head = u32(list)

  proved require @is_head(head)
  claim if result is some(page) { page != head and @list_of(page) == head }
  claim (result is not none) == @has_pages(head)

  node = @nodes[u32(list)].next
  if node == u32(list) { none } else { node }
}

pub fn PageLists.after(self, position: Position) -> Position { @nodes[position].next }

internal fn PageLists.push_front(edit self, list: ListId, page: Page) {
  proved require @is_head(u32(list)) and @is_unlisted(page)
  claim @has_moved(old self, page, u32(list))

  @insert_before(@after(u32(list)), page)
}

internal fn PageLists.insert_before(edit self, next: Position, page: Page) {
  proved require @list_of(next) != no_list and @is_unlisted(page)
  claim @has_moved(old self, page, (old self).list_of(next))

  // Doubling the ranks leaves room for one between any two.
  claim every at in 0..@size() {
    @rank(at) == if at == page { 2 * (old self).rank(next) - 1 } else { 2 * (old self).rank(at) }
  }

  previous = replace(edit @nodes[next].previous, page)
  @nodes[previous].next = page
  @nodes[page].previous = previous
  @nodes[page].next = next
  @places = proof_only(
    @places
      .map(place => Place { list: place.list, rank: 2 * place.rank })
      .with_item_at(page, Place { list: @places[next].list, rank: 2 * @places[next].rank - 1 }),
  )
}

// Takes a page off the list that it's on.
internal fn PageLists.remove(edit self, page: Page) {
  proved require @list_of(page) != no_list and not @is_head(page)
  claim @has_moved(old self, page, no_list)
  claim every at in 0..@size() { at == page or @rank(at) == (old self).rank(at) }

  previous = @nodes[page].previous
  next = @nodes[page].next
  @nodes[previous].next = next
  @nodes[next].previous = previous
  @places = proof_only(@places.with_item_at(page, Place { list: no_list, rank: 0 }))
}

// Returns the pages from one position up to, but not including, a later one in the same list.
internal fn PageLists.span(self, start: Position, end: Position) -> List<Page> {
  proved require @list_of(start) != no_list and @list_of(end) == @list_of(start)
  proved require @rank(start) <= @rank(end)
  claim @spans(result, start, end)
  claim terminates

  var pages = List<Page>(), node = start
  while node != end {
    invariant @list_of(node) == @list_of(start) and @rank(start) <= @rank(node) <= @rank(end)
    invariant @spans(pages, start, node)
    decreases @rank(end) - @rank(node)

    pages.push(node)
    node = @after(node)
  }

  pages
}

// The claims above are written in terms of these definitions, which are never compiled.

pub spec fn PageLists.size(self) -> Int { @nodes.size }

// The head of the list that a node is on, or `no_list`.
pub spec fn PageLists.list_of(self, at: Int) -> Int {
  if 0 <= at < @places.size { @places[at].list } else { no_list }
}

pub spec fn PageLists.rank(self, at: Int) -> Int {
  if 0 <= at < @places.size { @places[at].rank } else { 0 }
}

pub spec fn PageLists.is_head(self, at: Int) -> Bool { at >= 0 and @list_of(at) == at }

pub spec fn PageLists.has_pages(self, head: Int) -> Bool {
  0 <= head < @size() and @nodes[head].next != head
}

pub spec fn PageLists.is_unlisted(self, page: Int) -> Bool {
  0 <= page < @size() and @list_of(page) == no_list
}

// Whether a page is on this list now, while the others are on the same lists as before, and no
// record has changed.
pub spec fn PageLists.has_moved(self, before: PageLists<Record>, page: Int, list: Int) -> Bool {
  @size() == before.size()
    and @list_of(page) == list
    and (every at in 0..@size() { at == page or @list_of(at) == before.list_of(at) })
    and (list == no_list or @has_pages(list))
    and (every head in 0..@size() {
      if @is_head(head) and head != list and head != before.list_of(page) {
        @has_pages(head) == before.has_pages(head)
      }
    })
    and every at in 0..@size() { identical(@nodes[at].record, before.nodes[at].record) }
}

// Whether these are just the pages from one position up to a later one, in order.
pub spec fn PageLists.spans(self, pages: [Page], start: Int, end: Int) -> Bool {
  (every page: Page {
    pages.has(page)
      == (@list_of(page) == @list_of(start) and @rank(start) <= @rank(page) < @rank(end))
  })
    and every j in 0..pages.size {
      every i in 0..j { @rank(pages[i]) < @rank(pages[j]) }
    }
}
