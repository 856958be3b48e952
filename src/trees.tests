import system { FakeDisk }
import ./fixtures { link_to_branch, link_to_leaf, new_file, root_above }
import ./pager
import ./records { Record }

with Fs, Disk, FileInfo, FileControl = FakeDisk.new()

// Only four of these fit in a node, so a few hundred make a tall tree.
fn long_item(number: u8) -> Link {
  Link { first_key: [number] + List.filled(999, u8(0)), page: 0 }
}

fn numbers_of(items: [Link]) -> List<u8> { items.map(item => item.first_key[0]) }

// Adds or removes every `stride`th number from `first` to `last`.
data Step { is_add: Bool, first: u8, last: u8, stride: Stride }
type Stride = Int where 1 <= it <= 5
type Steps = List<Step> where it.size <= 12

fn apply_step(step: Step, items: [Link], changes: [Link]) -> List<Link> {
  kept = items.filter(item => not changes.has(item))
  if step.is_add { (kept + changes).sorted_by(item => item.first_key[0]) } else { kept }
}

test "a tree agrees with a set, and loses no page" (steps: Steps, probe: u8) {
  var file = new_file(), root: Root? = none, model = Set<u8>()
  for step in [Step { is_add: true, first: 0, last: 255, stride: 2 }] + steps {
    var changes = List<Link>()
    for number in Int(step.first)..=Int(step.last) by step.stride {
      changes.push(long_item(u8(number)))
      if step.is_add { model.add(u8(number)) } else { model.retain(kept => kept != u8(number)) }
    }

    root =
      update<Link, Link>(edit file, root, changes, (items, share) => apply_step(step, items, share))

    var contents = Contents<Link> { items: [], pages: [] }, is_found = false
    if root is some(top) {
      contents = read_all<Link>(file, top)
      search<Link, Link>(
        file,
        top,
        [long_item(probe)],
        (items, _) => is_found = numbers_of(items).has(probe),
      )
    }

    expect numbers_of(contents.items) == model.keys().sorted()
    expect is_found == model.has(probe)

    file.commit()
    file = pager.open("index", :change)
    accounted = pager.fixed_pages.list() + contents.pages + file.free_pages()
    expect accounted.sorted() == List.filled_by(Int(file.page_count()), i => PageNumber(i))
  }
}

fn spaced(count: Int, gap: Int) -> List<Record> { List.filled_by(count, i => Record(i * gap)) }

fn root_of(root: Root?) -> Root { root else panic("the tree is empty") }

test "a tree gets shorter again as it empties" {
  var file = new_file()
  all = spaced(40_000, 1)
  tall = root_of(update<Record, Record>(edit file, none, all, records.union))
  expect tall.height == 1 and read_all<Record>(file, tall).pages.size == 11

  thinned = records.difference(all, spaced(400, 100))
  short = root_of(update<Record, Record>(edit file, tall, thinned, records.difference))
  expect short.height == 0 and read_all<Record>(file, short).items == spaced(400, 100)
  expect update<Record, Record>(edit file, short, all, records.difference) is none
}

test "a small change or a search touches only its own leaf, which stays in place" {
  var file = new_file()
  root = root_of(update<Record, Record>(edit file, none, spaced(40_000, 2), records.union))
  before = read_all<Record>(file, root).pages

  expect update<Record, Record>(edit file, root, [30_001], records.union) == root
  expect read_all<Record>(file, root).pages == before

  var leaves_read = 0
  search<Record, Record>(file, root, [30_001, 30_002], (_, _) => leaves_read += 1)
  expect leaves_read == 1
}

test "a leaf that has become thin joins a neighbor" {
  var file = new_file()
  all = spaced(12_000, 1)
  root = update<Record, Record>(edit file, none, all, records.union)
  start = each(0, 4000, 8000)
  smaller =
    update<Record, Record>(edit file, root, all[start + 10..start + 3990], records.difference)
  expect read_all<Record>(file, root_of(smaller)).pages.size == 3
}

test "a link whose key isn't its node's first is damage" {
  var file = new_file()
  (first_name, second_name) = each((Record(1), Record(5)), (0, 5), (2, 5), (1, 4), (1, 6))
  links = [
    link_to_leaf(edit file, first_name, [1, 2]),
    link_to_leaf(edit file, second_name, [5, 6]),
  ]
  root = root_above(edit file, links)

  if (first_name, second_name) == (1, 5) {
    expect read_all<Record>(file, root).items == [1, 2, 5, 6]
  } else {
    expect read_all<Record>(file, root) fails Damaged.page(4)
  }
}

test "a link to a branch has to have that branch's first key too" {
  var file = new_file()
  branch = link_to_branch(edit file, 4, [link_to_leaf(edit file, 5, [5, 6])])
  root = root_above(edit file, [branch], height: 2)
  expect read_all<Record>(file, root) fails Damaged.page(4)
}

test "leaves that share a record, overlap or are out of order are damage" {
  var file = new_file()
  start = each(Record(7), 6, 5, 1)
  links = [link_to_leaf(edit file, 5, [5, 7]), link_to_leaf(edit file, start, [start, 9])]
  root = root_above(edit file, links)
  expect read_all<Record>(file, root) fails Damaged.page(3)
}

test "an empty node is damage" {
  var file = new_file()
  root =
    root_above(edit file, if each(true, false) { [] } else { [link_to_leaf(edit file, 1, [])] })
  expect read_all<Record>(file, root) fails Damaged.page(2)
}
