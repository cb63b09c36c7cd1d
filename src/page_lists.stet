// Doubly linked lists of page numbers, where a page is on at most one list at a time. Every
// operation but `span` takes constant time.
//
// As in most kernels, each list is a ring through a head node that stands for no page, so linking
// and unlinking have no special cases.

// A page's position in the pool.
pub type Page = u32

// The number of a list's head node.
pub type ListId = distinct u32

// A place in a list: one of its pages, or its head.
pub type Position = u32

type Node { previous: Position, next: Position }

// There's a node for each page, followed by one for each list's head.
pub type PageLists { nodes: List<Node> }

pub fn PageLists.new(page_count: Size) -> PageLists {
  PageLists { nodes: List.filled(page_count, Node { previous: 0, next: 0 }) }
}

pub fn PageLists.add_list(edit self) -> ListId {
  head = u32(@nodes.size)
  @nodes.push(Node { previous: head, next: head })
  ListId(head)
}

pub fn PageLists.first(self, list: ListId) -> Page? {
  node = @nodes[u32(list)].next
  if node == u32(list) { none } else { node }
}

pub fn PageLists.after(self, position: Position) -> Position { @nodes[position].next }

// The page must not be on any list.
pub fn PageLists.push_front(edit self, list: ListId, page: Page) {
  @insert_before(@after(u32(list)), page)
}

// The page must not be on any list.
pub fn PageLists.insert_before(edit self, next: Position, page: Page) {
  previous = replace(edit @nodes[next].previous, page)
  @nodes[previous].next = page
  @nodes[page] = Node { previous, next }
}

// Takes a page off the list that it's on. It must be on one.
pub fn PageLists.remove(edit self, page: Page) {
  Node { previous, next } = @nodes[page]
  @nodes[previous].next = next
  @nodes[next].previous = previous
}

// Returns the pages from one position up to, but not including, a later one in the same list.
pub fn PageLists.span(self, start: Position, end: Position) -> List<Page> {
  var pages = List<Page>(), node = start
  while node != end {
    pages.push(node)
    node = @after(node)
  }

  pages
}
