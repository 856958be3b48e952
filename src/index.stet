// What the commands do to an index. Each call takes the lock, and has given it up when it returns.
import ./deltas { Delta }
import ./directory { Entry }
import ./lists { Stored }
import ./pager { Pager }
import ./pending { Pending }
import ./records { Record, rises }
import ./report { TagReport }
import ./tags { Tag }

// Makes all of the changes, or none. They wait in the pending area, unless they would overfill it.
// Then they're drained along with what was waiting, in the same commit.
pub fn change(folder: Path, take changes: Map<Tag, Delta>) {
  claim before Pager.commit(_) { Pending.save returned true or put_in_place returned _ }
  claim before Pager.commit(_) {
    any Pending.add_all(_, added) returned _ { identical(added, old changes) }
  }

  claim if succeeds { Pager.commit returned _ }
  claim Pager.commit.calls.size <= 1

  var file = pager.open(folder, :change)
  var waiting = pending.load(file)
  waiting.add_all(changes)
  if not waiting.save(edit file) { put_in_place(edit file, waiting) }
  file.commit()
}

pub fn drain(folder: Path) {
  claim before Pager.commit(_) {
    put_in_place returned _ or any pending.load(_) returned loaded { loaded.deltas.is_empty() }
  }

  claim if succeeds { Pager.commit returned _ }
  claim Pager.commit.calls.size <= 1

  var file = pager.open(folder, :change)
  waiting = pending.load(file)
  if not waiting.deltas.is_empty() { put_in_place(edit file, waiting) }
  file.commit()
}

fn put_in_place(edit file: Pager, waiting: Pending) {
  claim if succeeds { directory.put returned _ and pending.clear called }

  var entries = directory.look_up(file, waiting.deltas.keys().sorted())
  for edit entry in entries {
    entry.list = entry.list.change(edit file, waiting.deltas[entry.tag])
  }

  directory.put(edit file, entries)
  pending.clear(edit file)
}

// Returns the records that have all of the tags, in rising order.
pub fn find(folder: Path, wanted: [Tag]) -> List<Record> {
  require not wanted.is_empty()

  // The answer is that of `intersect`, for the pending area and the entries of just these tags.
  claim if succeeds {
    any intersect(_, waiting, entries) returned found {
      found == result
        and any pending.load(_) returned loaded { identical(loaded, waiting) }
        and any directory.look_up(_, asked) returned looked_up {
          looked_up == entries and every tag: Tag { asked.has(tag) == wanted.has(tag) }
        }
    }
  }

  file = pager.open(folder, :search)
  waiting = pending.load(file)
  intersect(file, waiting, directory.look_up(file, in_order(wanted)))
}

// Every list that was read was in order, and had the record just if it's one of the `holders`.
spec fn reads_agree(record: Record, holders: [Stored]) -> Bool {
  every Stored.read_all(list, _) returned contents {
    rises(contents.items) and contents.items.has(record) == holders.has(list)
  }
    and every Stored.among(list, _, candidates) returned found {
      rises(found) and if candidates.has(record) { found.has(record) == holders.has(list) }
    }
}

// Returns the records that have every entry's tag, once the pending changes are counted.
fn intersect(file: Pager, waiting: Pending, entries: [Entry]) -> List<Record> {
  claim every record: Record, holders: List<Stored> {
    if succeeds and reads_agree(record, holders) {
      rises(result)
        and result.has(record) == every entry in entries {
          waiting.leaves_tagged(entry.tag, record, holders.has(entry.list))
        }
    }
  }

  // Only the shortest list is read whole. The others are asked about what's left of it.
  by_size = entries.sorted_by(entry => entry.list.count())
  var found = waiting.delta_of(by_size[0].tag).apply(by_size[0].list.read_all(file).items)
  for at in 1..by_size.size {
    invariant every record: Record, holders: List<Stored> {
      if reads_agree(record, holders) {
        rises(found)
          and found.has(record) == every done in by_size[..at] {
            waiting.leaves_tagged(done.tag, record, holders.has(done.list))
          }
      }
    }

    entry = by_size[at]
    found = waiting.delta_of(entry.tag).narrow(found, entry.list.among(file, found))
  }

  found
}

fn in_order(wanted: [Tag]) -> List<Tag> {
  claim every tag: Tag { result.has(tag) == wanted.has(tag) }
  claim result.strictly_sorted((a, b) => a < b)

  Set.of(wanted).keys().sorted()
}

// Says how the tags are stored. With none, it reports on every tag that's stored or pending.
pub fn show(folder: Path, wanted: [Tag]) -> List<TagReport> {
  file = pager.open(folder, :search)
  waiting = pending.load(file)
  entries = if wanted.is_empty() {
    all_entries(file, waiting)
  } else {
    directory.look_up(file, in_order(wanted))
  }

  entries.map(entry => {
    delta = waiting.delta_of(entry.tag)
    TagReport {
      tag: entry.tag,
      list: entry.list,
      page_count: entry.list.read_all(file).pages.size,
      pending_adds: delta.added.size,
      pending_removals: delta.removed.size,
    }
  })
}

fn all_entries(file: Pager, waiting: Pending) -> List<Entry> {
  var entries = directory.read_all(file).items
  for entry in directory.look_up(file, waiting.deltas.keys().sorted()) {
    if entry.list.count() == 0 { entries.push(entry) }
  }

  entries.sort_by(entry => entry.tag[..])
  entries
}
