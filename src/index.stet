// What the commands do to an index. Each call takes the lock, and has given it up when it returns.
import ./deltas { Delta }
import ./directory
import ./pager { Pager }
import ./pending { Pending }
import ./records { Record }
import ./tags { Tag }

// Makes all of the changes, or none. They wait in the pending area, unless they would overfill it.
// Then they're drained along with what was waiting, in the same commit.
pub fn change(folder: Path, take changes: Map<Tag, Delta>) {
  var file = pager.open(folder, :change)
  var waiting = pending.load(file)
  for tag, delta in take changes { waiting.add(tag, delta) }
  if not waiting.save(edit file) { put_in_place(edit file, waiting) }
  file.commit()
}

pub fn drain(folder: Path) {
  var file = pager.open(folder, :change)
  waiting = pending.load(file)
  if not waiting.deltas.is_empty() { put_in_place(edit file, waiting) }
  file.commit()
}

fn put_in_place(edit file: Pager, waiting: Pending) {
  var entries = directory.look_up(file, waiting.deltas.keys().sorted())
  for edit entry in entries {
    entry.list = entry.list.change(edit file, waiting.deltas[entry.tag])
  }

  directory.put(edit file, entries)
  pending.clear(edit file)
}

// Returns the records that have all of the tags, in rising order.
pub fn find(folder: Path, wanted: [Tag]) -> List<Record> {
  require not wanted.is_empty()

  file = pager.open(folder, :search)
  waiting = pending.load(file)
  var entries = directory.look_up(file, Set.of(wanted).keys().sorted())

  // Only the shortest list is read whole. The others are asked about what's left of it.
  entries.sort_by(entry => entry.list.count())
  var found = waiting.delta_of(entries[0].tag).apply(entries[0].list.read_all(file).items)
  for entry in entries[1..] {
    found = waiting.delta_of(entry.tag).narrow(found, entry.list.among(file, found))
  }

  found
}
