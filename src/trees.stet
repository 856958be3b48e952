// A B+tree that's changed in batches. It holds both the directory of tags and the longest lists.
// Probes and changes have to be in the order of their keys.
import ./nodes { Item, Keyed, Link }
import ./pager { Pager, Root }
import ./pages { Damaged, PageNumber }

// Returns how many of the probes belong to links[at], given that none belongs to an earlier link.
fn share_of<P: Keyed>(links: [Link], at: Int, probes: [P]) -> Int {
  next = links.get(at + 1) else return probes.size
  probes.partition_point(probe => probe.key() < next.first_key)
}

// Calls `on_leaf` with each leaf that could have one of the probes, and with those probes. It reads
// no other leaves.
pub fn search<T: Item, P: Keyed>(file: Pager, root: Root, probes: [P], on_leaf: fn([T], [P])) {
  if probes.is_empty() { return }
  if root.height == 0 { return on_leaf(nodes.load<T>(file, root.page), probes) }

  links = nodes.load<Link>(file, root.page)
  var done = 0
  for at, link in links {
    share = share_of(links, at, probes[done..])
    child = Root { page: link.page, height: root.height - 1 }
    search(file, child, probes[done..done + share], on_leaf)
    done += share
  }
}

// All that a tree has.
pub data Contents<T> { items: List<T>, pages: List<PageNumber> }

// Reads a whole tree, and checks that its nodes are in order and agree with their links.
pub fn read_all<T: Item>(file: Pager, root: Root) -> Contents<T> {
  var contents = Contents<T> { items: [], pages: [] }
  _ = gather(file, root, edit contents)
  contents
}

// Returns the node's first key.
fn gather<T: Item>(file: Pager, node: Root, edit contents: Contents<T>) -> List<u8> {
  contents.pages.push(node.page)
  if node.height == 0 {
    items = nodes.load<T>(file, node.page)
    first_key = items[0].key()
    if contents.items.last() is some(last) and last.key() >= first_key {
      fail Damaged.page(node.page)
    }

    contents.items.append(items)
    return first_key
  }

  links = nodes.load<Link>(file, node.page)
  for link in links {
    child = Root { page: link.page, height: node.height - 1 }
    if gather(file, child, edit contents) != link.first_key { fail Damaged.page(node.page) }
  }

  links[0].first_key
}

// Replaces each leaf that a change belongs to with what `apply` makes of it and of its changes.
// Returns the new root. An empty tree has none.
pub fn update<T: Item, C: Keyed>(
  edit file: Pager,
  root: Root?,
  changes: [C],
  apply: fn([T], [C]) -> List<T>,
) -> Root? {
  var height = root?.height else 0
  var top = if root is some(node) {
    update_level(edit file, [Link { first_key: [], page: node.page }], height, changes, apply)
  } else {
    nodes.write<T>(edit file, apply([], changes))
  }

  while top.size > 1 {
    top = nodes.write<Link>(edit file, top)
    height += 1
  }

  var page = (try top.first()).page
  while height > 0 {
    [only_child] = nodes.load<Link>(file, page) else break
    file.free(page)
    page = only_child.page
    height -= 1
  }

  Root { page, height }
}

// Returns the links that replace these, which lead to nodes of this height.
fn update_level<T: Item, C: Keyed>(
  edit file: Pager,
  links: [Link],
  height: u8,
  changes: [C],
  apply: fn([T], [C]) -> List<T>,
) -> List<Link> {
  if height == 0 {
    rewrite<T, C>(edit file, links, changes, (edit _file, items, share) => apply(items, share))
  } else {
    rewrite<Link, C>(
      edit file,
      links,
      changes,
      (edit inner, children, share) => update_level(edit inner, children, height - 1, share, apply),
    )
  }
}

// Pools the items of each run of neighboring nodes that have changes, and writes them out again.
// That splits the nodes that have grown, and merges those that have shrunk.
fn rewrite<T: Item, C: Keyed, E>(
  edit file: Pager,
  links: [Link],
  changes: [C],
  apply: fn(edit Pager, [T], [C]) -> List<T> fails E,
) -> List<Link> {
  var new_links = List<Link>(), pool = List<T>(), done = 0
  for at, link in links {
    share = share_of(links, at, changes[done..])
    if share > 0 {
      items = nodes.dissolve<T>(edit file, link.page)
      pool.append(apply(edit file, items, changes[done..done + share]))
      done += share
    } else if nodes.is_thin(pool) {
      pool.append(nodes.dissolve<T>(edit file, link.page))
    } else {
      new_links.append(nodes.write(edit file, pool.take()))
      new_links.push(link)
    }
  }

  if nodes.is_thin(pool) and new_links.pop() is some(previous) {
    pool = nodes.dissolve<T>(edit file, previous.page) + pool
  }

  new_links.append(nodes.write(edit file, pool))
  new_links
}
