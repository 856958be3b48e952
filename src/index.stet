// What the commands do to an index. Each call takes the lock, and has given it up when it returns.
import ./deltas { Delta }
import ./directory { Entry }
import ./pager { Pager }
import ./pending { Pending }
import ./queries { Query }
import ./report { TagReport }
import ./search { Answer }
import ./tags { Tag, in_order }

// Makes all of the changes, or none. They wait in the pending area, unless they would overfill it.
// Then they're drained along with what was waiting, in the same commit.
pub fn change(folder: Path, take changes: Map<Tag, Delta>) {
  claim before Pager.commit(_) { Pending.save returned true or put_in_place returned _ }
  claim before Pager.commit(_) {
    any Pending.add_all(_, added) returned _ { identical(added, old changes) }
  }

  claim if succeeds { Pager.commit returned _ }
  claim Pager.commit.calls.size <= 1

  var file = pager.open(folder, :change)
  var waiting = pending.load(file)
  waiting.add_all(changes)
  if not waiting.save(edit file) { put_in_place(edit file, waiting) }
  file.commit()
}

pub fn drain(folder: Path) {
  claim before Pager.commit(_) {
    put_in_place returned _ or any pending.load(_) returned loaded { loaded.deltas.is_empty() }
  }

  claim if succeeds { Pager.commit returned _ }
  claim Pager.commit.calls.size <= 1

  var file = pager.open(folder, :change)
  waiting = pending.load(file)
  if not waiting.deltas.is_empty() { put_in_place(edit file, waiting) }
  file.commit()
}

fn put_in_place(edit file: Pager, waiting: Pending) {
  claim if succeeds { directory.put returned _ and pending.clear called }

  var entries = directory.look_up(file, waiting.deltas.keys().sorted())
  for edit entry in entries {
    entry.list = entry.list.change(edit file, waiting.deltas[entry.tag])
  }

  directory.put(edit file, entries)
  pending.clear(edit file)
}

// Returns the records that match, in the query's order, or just their count.
pub fn find(folder: Path, query: Query) -> Answer {
  // The answer is that of `search.run`, for the pending area and the entries of just these tags.
  claim if succeeds {
    any search.run(_, waiting, entries, searched) returned found {
      identical(found, result)
        and searched == query
        and any pending.load(_) returned loaded { identical(loaded, waiting) }
        and any directory.look_up(_, asked) returned looked_up {
          looked_up == entries and every tag: Tag { asked.has(tag) == query.names(tag) }
        }
    }
  }

  // It's all read under one lock.
  claim pager.open.calls.size <= 1

  file = pager.open(folder, :search)
  waiting = pending.load(file)
  search.run(file, waiting, directory.look_up(file, in_order(query.tags())), query)
}

// Says how the tags are stored. With none, it reports on every tag that's stored or pending.
pub fn show(folder: Path, wanted: [Tag]) -> List<TagReport> {
  file = pager.open(folder, :search)
  waiting = pending.load(file)
  entries = if wanted.is_empty() {
    all_entries(file, waiting)
  } else {
    directory.look_up(file, in_order(wanted))
  }

  entries.map(entry => {
    delta = waiting.delta_of(entry.tag)
    TagReport {
      tag: entry.tag,
      list: entry.list,
      page_count: entry.list.read_all(file).pages.size,
      pending_adds: delta.added.size,
      pending_removals: delta.removed.size,
    }
  })
}

fn all_entries(file: Pager, waiting: Pending) -> List<Entry> {
  var entries = directory.read_all(file).items
  for entry in directory.look_up(file, waiting.deltas.keys().sorted()) {
    if entry.list.count() == 0 { entries.push(entry) }
  }

  entries.sort_by(entry => entry.tag[..])
  entries
}
