import system { FakeDisk }
import ./deltas { Delta }
import ./fixtures { link_to_branch, link_to_leaf, new_file, root_above }
import ./pager

with Fs, Disk, FileInfo, FileControl = FakeDisk.new()

// Reads every leaf, from one end or the other, and returns their records in rising order.
fn walk(file: Pager, list: Stored, is_reversed: Bool) -> List<Record> {
  var reader = Reader(list), found = List<Record>()
  var next: Record? = if is_reversed { Record.max_value() } else { 0 }
  while next is some(record) {
    leaf = reader.leaf_at(file, record)
    expect record == if is_reversed { leaf.span.high } else { leaf.span.low }
    expect leaf.records.all(item => leaf.span.has(item))
    found = if is_reversed { leaf.records + found } else { found + leaf.records }
    next = if is_reversed { leaf.span.low.checked_sub(1) } else { leaf.span.high.checked_add(1) }
  }

  found
}

test "a list's leaves span every number, and have its records, in every form" {
  var file = new_file()
  list = List.filled_by(each(0, 32, 33, 4088, 4089, 20_000), i => Record(5 + 2 * i))
  stored = Stored.inline([]).change(edit file, Delta.new(list, []))
  expect walk(file, stored, is_reversed: each(false, true)) == list
}

// Returns a tree of three levels. Each leaf is given with the key that its link has.
fn tree_of(
  edit file: Pager,
  count: Size,
  branches: [(Record, List<(Record, List<Record>)>)],
) -> Stored {
  var top = List<Link>()
  for (named, children) in branches {
    var links = List<Link>()
    for (first, items) in children { links.push(link_to_leaf(edit file, first, items)) }
    top.push(link_to_branch(edit file, named, links))
  }

  :tree(count, root_above(edit file, top, height: 2))
}

fn sound_tree(edit file: Pager, count: Size = 7) -> Stored {
  tree_of(edit file, count, [(2, [(2, [2, 3]), (6, [6])]), (9, [(9, [9, 11]), (12, [12, 14])])])
}

type Probe = u8 where it < 16

test "leaves can be read in any order, and more than once" (probes: List<Probe>) {
  var file = new_file()
  var reader = Reader(sound_tree(edit file))
  for probe in probes {
    expect reader.leaf_at(file, probe) == match probe {
      0..=5 => Leaf { span: Span { low: 0, high: 5 }, records: [2, 3] }
      6..=8 => Leaf { span: Span { low: 6, high: 8 }, records: [6] }
      9..=11 => Leaf { span: Span { low: 9, high: 11 }, records: [9, 11] }
      else => Leaf { span: Span { low: 12, high: Record.max_value() }, records: [12, 14] }
    }
  }
}

test "a walk reads each node once" {
  var file = new_file()
  list = sound_tree(edit file)
  file.commit()
  file = pager.open("index", :search)

  start = Disk.read_at.calls.size
  expect walk(file, list, is_reversed: each(false, true)) == [2, 3, 6, 9, 11, 12, 14]
  expect Disk.read_at.calls.size - start == 7
}

test "a tree that's read whole has to match its count" {
  var file = new_file()
  list = sound_tree(edit file, count: each(6, 8))
  expect walk(file, list, is_reversed: each(false, true)) fails Damaged.page(8)
}

test "nodes that are empty, out of order or at odds with their links are damage" {
  var file = new_file()
  list = each(
    tree_of(edit file, 2, [(2, [(2, [2]), (5, [6])])]),
    tree_of(edit file, 2, [(2, [(2, [2]), (7, [6])])]),
    tree_of(edit file, 2, [(1, [(2, [2]), (6, [6])])]),
    tree_of(edit file, 3, [(2, [(2, [2, 6]), (6, [6])])]),
    tree_of(edit file, 2, [(6, [(6, [6]), (0, [0])])]),
    tree_of(edit file, 2, [(2, [(2, [2]), (2, [2])])]),
    tree_of(edit file, 3, [(2, [(2, [2]), (7, [7])]), (6, [(6, [6])])]),
    tree_of(edit file, 3, [(2, [(2, [2, 7])]), (6, [(6, [6])])]),
    tree_of(edit file, 1, [(2, [(2, [2]), (6, [])])]),
    tree_of(edit file, 1, [(2, [(2, [2])]), (6, [])]),
  )

  expect walk(file, list, is_reversed: each(false, true)) fails Damaged.page(_)
}
