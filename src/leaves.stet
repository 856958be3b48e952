// Reads any part of a stored list, a leaf at a time. A list that isn't a tree is a single leaf.
import ./lists { Stored }
import ./nodes { Link }
import ./pager { Pager, Root }
import ./pages { Damaged, PageNumber }
import ./records { Record, Span, all_numbers }

// All of a list's records that are in the span. Between them, its leaves span every number.
pub data Leaf { span: Span, records: List<Record> }

// What a node's parent says about it. The root has no parent to name its first record.
data Node { page: PageNumber, span: Span, first: Record? }

// The first record under each of a branch's children, and that child's page.
data Branch { span: Span, firsts: List<Record>, pages: List<PageNumber> }

// Neighboring leaves that were read one after another, and how many records they had.
data Run { span: Span, count: Int }

pub type Reader {
  pub readonly list: Stored,
  path: List<Branch> = [],  // These lead to the last leaf, and are kept for its neighbors.
  run: Run? = none,
}

pub fn Reader.new(take list: Stored) -> Reader { Reader { list } }

// Returns the leaf whose span has the record.
pub fn Reader.leaf_at(edit self, file: Pager, record: Record) -> Leaf {
  claim if succeeds { result.span.has(record) }

  :tree(count, root) = @list
    else return Leaf { span: all_numbers, records: @list.read_all(file).items }

  node = descend(file, root, edit @path, record)
  leaf = Leaf { span: node.span, records: nodes.load<Record>(file, node.page) }
  node.check_keys(leaf.records)

  // A tree that has been read whole has to match its count.
  run = extended(@run, leaf)
  if run.span == all_numbers and run.count != count { fail Damaged.page(root.page) }
  @run = run
  leaf
}

// Makes the path lead to the leaf whose span has the record, and returns that leaf's place.
fn descend(file: Pager, root: Root, edit path: List<Branch>, record: Record) -> Node {
  claim if succeeds { result.span.has(record) }

  path.retain(branch => branch.span.has(record))
  loop {
    invariant every branch in path { branch.span.has(record) }

    node = if path.last() is some(parent) {
      parent.child_at(record)
    } else {
      Node { page: root.page, span: all_numbers, first: none }
    }

    if path.size == Int(root.height) { return node }
    path.push(load_branch(file, node))
  }
}

fn load_branch(file: Pager, node: Node) -> Branch {
  links = nodes.load<Link>(file, node.page)
  var firsts = List<Record>()
  for link in links {
    first = link.first_key.be64(0) else fail Damaged.page(node.page)
    if firsts.last() is some(previous) and previous >= first { fail Damaged.page(node.page) }
    firsts.push(first)
  }

  node.check_keys(firsts)
  Branch { span: node.span, firsts, pages: links.map(link => link.page) }
}

// Fails unless the node's keys, which rise, start where its parent says and end before the next's.
fn Node.check_keys(self, keys: [Record]) {
  if @first is some(first) and keys[0] != first { fail Damaged.page(@page) }
  if keys[keys.size - 1] > @span.high { fail Damaged.page(@page) }
}

fn Branch.child_at(self, record: Record) -> Node {
  claim if @span.has(record) { result.span.has(record) }

  at = @firsts[1..].partition_point(first => first <= record)
  span = Span {
    low: if at == 0 { @span.low } else { @firsts[at] },
    high: if @firsts.get(at + 1) is some(next) { next - 1 } else { @span.high },
  }

  Node { page: @pages[at], span, first: @firsts[at] }
}

// A leaf that's beside neither end of the run starts a new one.
fn extended(run: Run?, leaf: Leaf) -> Run {
  alone = Run { span: leaf.span, count: leaf.records.size }
  Run { span, count } = run else return alone
  if span.high.checked_add(1) != leaf.span.low and leaf.span.high.checked_add(1) != span.low {
    return alone
  }

  Run {
    span: Span { low: min(span.low, leaf.span.low), high: max(span.high, leaf.span.high) },
    count: count + alone.count,
  }
}
