// What the commands do to an index. Each call takes the lock, and has given it up when it returns.
import ./deltas { Delta }
import ./directory { Entry }
import ./pager { Pager }
import ./pending { Pending }
import ./records { Record }
import ./report { TagReport }
import ./tags { Tag }

// Makes all of the changes, or none. They wait in the pending area, unless they would overfill it.
// Then they're drained along with what was waiting, in the same commit.
pub fn change(folder: Path, take changes: Map<Tag, Delta>) {
  var file = pager.open(folder, :change)
  var waiting = pending.load(file)
  for tag, delta in take changes { waiting.add(tag, delta) }
  if not waiting.save(edit file) { put_in_place(edit file, waiting) }
  file.commit()
}

pub fn drain(folder: Path) {
  var file = pager.open(folder, :change)
  waiting = pending.load(file)
  if not waiting.deltas.is_empty() { put_in_place(edit file, waiting) }
  file.commit()
}

fn put_in_place(edit file: Pager, waiting: Pending) {
  var entries = directory.look_up(file, waiting.deltas.keys().sorted())
  for edit entry in entries {
    entry.list = entry.list.change(edit file, waiting.deltas[entry.tag])
  }

  directory.put(edit file, entries)
  pending.clear(edit file)
}

// Returns the records that have all of the tags, in rising order.
pub fn find(folder: Path, wanted: [Tag]) -> List<Record> {
  require not wanted.is_empty()

  file = pager.open(folder, :search)
  waiting = pending.load(file)
  var entries = directory.look_up(file, in_order(wanted))

  // Only the shortest list is read whole. The others are asked about what's left of it.
  entries.sort_by(entry => entry.list.count())
  var found = waiting.delta_of(entries[0].tag).apply(entries[0].list.read_all(file).items)
  for entry in entries[1..] {
    found = waiting.delta_of(entry.tag).narrow(found, entry.list.among(file, found))
  }

  found
}

fn in_order(wanted: [Tag]) -> List<Tag> { Set.of(wanted).keys().sorted() }

// Says how the tags are stored. With none, it reports on every tag that's stored or pending.
pub fn show(folder: Path, wanted: [Tag]) -> List<TagReport> {
  file = pager.open(folder, :search)
  waiting = pending.load(file)
  entries = if wanted.is_empty() {
    all_entries(file, waiting)
  } else {
    directory.look_up(file, in_order(wanted))
  }

  entries.map(entry => {
    delta = waiting.delta_of(entry.tag)
    TagReport {
      tag: entry.tag,
      list: entry.list,
      page_count: entry.list.read_all(file).pages.size,
      pending_adds: delta.added.size,
      pending_removals: delta.removed.size,
    }
  })
}

fn all_entries(file: Pager, waiting: Pending) -> List<Entry> {
  var entries = directory.read_all(file).items
  for entry in directory.look_up(file, waiting.deltas.keys().sorted()) {
    if entry.list.count() == 0 { entries.push(entry) }
  }

  entries.sort_by(entry => entry.tag[..])
  entries
}
