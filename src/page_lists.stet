// Doubly linked lists of page numbers, where a page is on at most one list at a time. Every
// operation but `span` takes constant time.
//
// As in most kernels, each list is a ring through a head node that stands for no page, so linking
// and unlinking have no special cases.
//
// Each page also has a record of the owner's choice. It's kept beside the page's links, so that one
// read from memory usually brings in both.

// A page's position in the pool.
pub type Page = u32

// The number of a list's head node.
pub type ListId = distinct u32

// A place in a list: one of its pages, or its head.
pub type Position = u32

type Node<Record> { previous: Position, next: Position, record: Record }

// There's a node for each page, followed by one for each list's head.
pub type PageLists<Record> { nodes: List<Node<Record>> }

// With room for this many heads from the start, adding a list seldom has to move the nodes.
const usual_list_count = 32

pub fn PageLists.new<Record: Copy + Owned>(page_count: Size, blank: Record) -> PageLists<Record> {
  node = Node { previous: 0, next: 0, record: blank }
  var nodes = List.filled(page_count + usual_list_count, node)
  nodes.truncate(page_count)
  PageLists { nodes }
}

// The list's head has a record too, like a page.
pub fn PageLists.add_list(edit self, take blank: Record) -> ListId {
  head = u32(@nodes.size)
  @nodes.push(Node { previous: head, next: head, record: blank })
  ListId(head)
}

pub fn PageLists.has(self, position: Position) -> Bool { position < @nodes.size }

pub fn PageLists.record(self, position: Position) -> edit Record { @nodes[position].record }

pub fn PageLists.first(self, list: ListId) -> Page? {
  node = @nodes[u32(list)].next
  if node == u32(list) { none } else { node }
}

pub fn PageLists.after(self, position: Position) -> Position { @nodes[position].next }

// The page must not be on any list.
pub fn PageLists.push_front(edit self, list: ListId, page: Page) {
  @insert_before(@after(u32(list)), page)
}

// The page must not be on any list.
pub fn PageLists.insert_before(edit self, next: Position, page: Page) {
  previous = replace(edit @nodes[next].previous, page)
  @nodes[previous].next = page
  @nodes[page].previous = previous
  @nodes[page].next = next
}

// Takes a page off the list that it's on. It must be on one.
pub fn PageLists.remove(edit self, page: Page) {
  previous = @nodes[page].previous
  next = @nodes[page].next
  @nodes[previous].next = next
  @nodes[next].previous = previous
}

// Returns the pages from one position up to, but not including, a later one in the same list.
pub fn PageLists.span(self, start: Position, end: Position) -> List<Page> {
  var pages = List<Page>(), node = start
  while node != end {
    pages.push(node)
    node = @after(node)
  }

  pages
}
