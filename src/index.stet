// What the commands do to an index. Each call takes the lock, and has given it up when it returns.
import ./deltas { Delta }
import ./directory { Entry }
import ./pager { Pager }
import ./records { Record }
import ./tags { Tag }

// Makes all of the changes, or none.
pub fn change(folder: Path, take changes: Map<Tag, Delta>) {
  var file = pager.open(folder, :change)
  put_in_place(edit file, changes)
  file.commit()
}

fn put_in_place(edit file: Pager, changes: Map<Tag, Delta>) {
  var entries = directory.look_up(file, changes.keys().sorted())
  for edit entry in entries {
    entry.list = entry.list.change(edit file, changes[entry.tag])
  }

  directory.put(edit file, entries)
}

// Returns the records that have all of the tags, in rising order.
pub fn find(folder: Path, wanted: [Tag]) -> List<Record> {
  require not wanted.is_empty()

  file = pager.open(folder, :search)
  var entries = directory.look_up(file, Set.of(wanted).keys().sorted())

  // Only the shortest list is read whole. The others are asked about what's left of it.
  entries.sort_by(entry => entry.list.count())
  var found = entries[0].list.read_all(file).items
  for entry in entries[1..] { found = entry.list.among(file, found) }
  found
}
