// What a run of changes does to one tag's records.
import ./records { Record, Span, difference, rises, union, within }

pub data Change { record: Record, is_add: Bool }

pub type Delta { pub readonly added: List<Record> = [], pub readonly removed: List<Record> = [] }
  claim rises(@added) and rises(@removed)

// Whether the record has the tag after these changes, given whether it had it before.
pub spec fn Delta.leaves_tagged(self, record: Record, was_tagged: Bool) -> Bool {
  @added.has(record) or (was_tagged and not @removed.has(record))
}

// The lists may be in any order, and have repeats. A record that's in both is added.
pub fn Delta.new(take added: List<Record>, take removed: List<Record>) -> Delta {
  claim every record: Record { result.added.has(record) == (old added).has(record) }
  claim every record: Record { result.removed.has(record) == (old removed).has(record) }

  added.sort()
  added.dedup()
  removed.sort()
  removed.dedup()
  Delta { added, removed }
}

// Whether the record has the tag after these changes are made one at a time.
pub spec fn is_tagged_after(changes: [Change], record: Record, was_tagged: Bool) -> Bool {
  if changes.last_where(change => change.record == record) is some(last) {
    last.is_add
  } else {
    was_tagged
  }
}

// The last change to each record is the one that counts.
pub fn Delta.of(take changes: List<Change>) -> Delta {
  claim every record: Record, was_tagged: Bool {
    result.leaves_tagged(record, was_tagged) == is_tagged_after(old changes, record, was_tagged)
  }

  changes.sort_by(change => change.record)
  prove every record: Record, was_tagged: Bool {
    is_tagged_after(changes, record, was_tagged) == is_tagged_after(old changes, record, was_tagged)
  }

  var added = List<Record>(), removed = List<Record>()
  for at, change in changes {
    // A record is settled once the last of its changes is behind us.
    invariant every record: Record, was_tagged: Bool {
      if at < changes.size and changes[at].record <= record {
        not added.has(record) and not removed.has(record)
      } else {
        (added.has(record) or (was_tagged and not removed.has(record)))
          == is_tagged_after(changes[..at], record, was_tagged)
      }
    }

    if changes.get(at + 1)?.record == change.record { continue }
    if change.is_add { added.push(change.record) } else { removed.push(change.record) }
  }

  Delta.new(added, removed)
}

pub fn Delta.apply(self, stored: [Record]) -> List<Record> {
  claim if rises(stored) { rises(result) }
  claim if rises(stored) {
    every record: Record {
      result.has(record) == @leaves_tagged(record, stored.has(record))
    }
  }

  union(difference(stored, @removed), @added)
}

// Does what `apply` does, for just the records in the span. A search does this to each leaf, which
// has few changes if any, so the records between those are copied in bulk.
pub fn Delta.apply_within(self, span: Span, stored: [Record]) -> List<Record> {
  claim if rises(stored) { rises(result) }
  claim if rises(stored) {
    every record: Record {
      result.has(record) == (span.has(record) and @leaves_tagged(record, stored.has(record)))
    }
  }

  var out = List<Record>(), rest = within(stored, span)
  changes = union(within(@added, span), within(@removed, span))
  for done, changed in changes {
    // The records up to the last change that was made are settled, and `rest` has the others.
    invariant if rises(stored) {
      rises(out) and rises(rest) and every record: Record {
        if done > 0 and record <= changes[done - 1] {
          not rest.has(record)
            and out.has(record) == (span.has(record) and @leaves_tagged(record, stored.has(record)))
        } else {
          not out.has(record) and rest.has(record) == (span.has(record) and stored.has(record))
        }
      }
    }

    below = rest.partition_point(record => record < changed)
    out.extend(rest[..below])
    rest = rest[if rest.get(below) == changed { below + 1 } else { below }..]
    if not within(@added, Span { low: changed, high: changed }).is_empty() { out.push(changed) }
  }

  out.extend(rest)
  out
}

// Returns one delta that does what this one and then `later` do.
pub fn Delta.followed_by(self, later: Delta) -> Delta {
  claim every record: Record, was_tagged: Bool {
    result.leaves_tagged(record, was_tagged)
      == later.leaves_tagged(record, @leaves_tagged(record, was_tagged))
  }

  Delta {
    added: later.apply(@added),
    removed: union(difference(@removed, later.added), later.removed),
  }
}

// A tag ends up with the same list whether or not there's a drain between two runs of changes.
pub proof fn drains_dont_show(stored: [Record], earlier: Delta, later: Delta) {
  require rises(stored)

  claim later.apply(earlier.apply(stored)) == earlier.followed_by(later).apply(stored)

  same_members_sorted(
    later.apply(earlier.apply(stored)),
    earlier.followed_by(later).apply(stored),
    (a, b) => a < b,
  )
}
