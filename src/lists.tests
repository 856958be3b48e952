import system { FakeDisk }
import ./fixtures { new_file }
import ./pager

with Fs, Disk, FileInfo, FileControl = FakeDisk.new()

fn span(first: Int, count: Int, gap: Record = 1) -> List<Record> {
  List.filled_by(count, i => Record(first + i) * gap)
}

test "a list has the same records in every form" {
  (count, form) = each((0, Form.inline), (32, :inline), (33, :page), (4088, :page), (4089, :tree))
  var file = new_file()
  list = span(1, count, gap: 2)
  stored = Stored.inline([]).change(edit file, Delta.new(list, []))

  expect stored.form() == form and stored.count() == count
  expect stored.read_all(file).items == list
  expect decode(stored.encode()) == stored
}

test "one record that comes and goes at a limit changes the form once" {
  (grown_to, shrunk_to, change, settled) = each(
    (32, 32, 1, Form.page),
    (4088, 4088, 1, :tree),
    (5000, 2045, -1, :page),
    (100, 17, -1, :inline),
  )

  var file = new_file()
  var stored = Stored.inline([]).change(edit file, Delta.new(span(0, grown_to), []))
  stored = stored.change(edit file, Delta.new([], span(shrunk_to, grown_to - shrunk_to)))
  expect stored.form() != settled

  record = if change > 0 { span(shrunk_to, 1) } else { span(shrunk_to - 1, 1) }
  for turn in 0..6 {
    is_add = (turn % 2 == 0) == (change > 0)
    stored =
      stored.change(edit file, if is_add { Delta.new(record, []) } else { Delta.new([], record) })
    expect stored.form() == settled
  }
}

test "records that are far apart fill a page sooner" {
  var file = new_file()
  stored = Stored.inline([]).change(edit file, Delta.new(span(1, 511, gap: 1 << 54), []))
  expect stored.form() == :page
  longer = stored.change(edit file, Delta.new(span(512, 1, gap: 1 << 54), []))
  expect longer.form() == :tree
  expect longer.change(edit file, Delta.new([], span(1, 100, gap: 1 << 54))).form() == :tree
}

test "a tree whose records are all replaced at once stays a tree" {
  var file = new_file()
  stored = Stored.inline([]).change(edit file, Delta.new(span(0, 9000), []))
  replaced = stored.change(edit file, Delta.new(span(9000, 3000), span(0, 9000)))
  expect replaced.form() == :tree and replaced.read_all(file).items == span(9000, 3000)
}

test "an emptied list gives back all of its pages" {
  var file = new_file()
  list = span(0, each(100, 20_000))
  stored = Stored.inline([]).change(edit file, Delta.new(list, []))
  expect stored.change(edit file, Delta.new([], list)) == :inline([])

  file.commit()
  file = pager.open("index", :search)
  expect file.free_pages().size == Int(file.page_count()) - 2
}

// Runs of records, with sizes on each side of the limits between forms.
table Run | count: Int | gap: Record {
  one     | 1          | 1
  sixteen | 16         | 1
  dozens  | 33         | 1
  sparse  | 260        | 1 << 54
  half    | 2044       | 1
  full    | 4088       | 1
}

type Start = Int where 0 <= it <= 20
data Step { added: (Start, Run)?, removed: (Start, Run)? }
type Steps = List<Step> where it.size <= 10

fn records_in(run: (Start, Run)?) -> List<Record> {
  if run is some((start, size)) { span(start, size.count, size.gap) } else { [] }
}

// This is the table in README.md.
fn expected_form(current: Form, list: [Record]) -> Form {
  bytes = packing.pack(list).size
  match current {
    _ if list.size <= 16 => :inline
    :inline if list.size <= 32 => :inline
    :tree if bytes > 2044 => :tree
    _ if bytes > 4088 => :tree
    else => :page
  }
}

test "after every change, a list has the right records, count and form" (steps: Steps) {
  var file = new_file(), stored = Stored.inline([]), model = Set<Record>()
  for step in steps {
    (added, removed) = (records_in(step.added), records_in(step.removed))
    model = model.difference(Set.of(removed)).union(Set.of(added))
    list = model.keys().sorted()
    form = expected_form(stored.form(), list)

    stored = stored.change(edit file, Delta.new(added, removed))
    expect stored.read_all(file).items == list
    expect stored.count() == list.size and stored.form() == form
  }
}
