// Doubly linked lists of page numbers, where a page is on at most one list at a time. Every
// operation but `pages` takes constant time.
//
// As in most kernels, each list is a ring through a head node that stands for no page, so linking
// and unlinking have no special cases.

// A page's position in the pool.
pub type Page = u32

// The number of a list's head node.
pub type ListId = distinct u32

type Node { previous: u32, next: u32 }

// There's a node for each page, followed by one for each list's head.
pub type PageLists { nodes: List<Node> }

pub fn PageLists.new(page_count: Size) -> PageLists {
  PageLists { nodes: List.filled(page_count, Node { previous: 0, next: 0 }) }
}

pub fn PageLists.add_list(edit self) -> ListId {
  head = u32(@nodes.size)
  @nodes.push(Node { previous: head, next: head })
  ListId(head)
}

pub fn PageLists.first(self, list: ListId) -> Page? {
  node = @nodes[u32(list)].next
  if node == u32(list) { none } else { node }
}

// The page must not be on any list.
pub fn PageLists.push_front(edit self, list: ListId, page: Page) {
  head = u32(list)
  next = @nodes[head].next
  @nodes[page] = Node { previous: head, next }
  @nodes[next].previous = page
  @nodes[head].next = page
}

// Takes a page off the list that it's on. It must be on one.
pub fn PageLists.remove(edit self, page: Page) {
  Node { previous, next } = @nodes[page]
  @nodes[previous].next = next
  @nodes[next].previous = previous
}

// Moves a page from the list that it's on to the front of another.
pub fn PageLists.move_to(edit self, list: ListId, page: Page) {
  @remove(page)
  @push_front(list, page)
}

// Returns a list's pages, from front to back.
pub fn PageLists.pages(self, list: ListId) -> List<Page> {
  var pages = List<Page>(), node = @nodes[u32(list)].next
  while node != u32(list) {
    pages.push(node)
    node = @nodes[node].next
  }

  pages
}
