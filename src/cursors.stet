// A search's place in the lists of its tags. It only holds one leaf of each. Apart from what a
// Reader is asked and gives, every number here is an image in the search's order.
import ./deltas { Delta }
import ./leaves { Leaf, Reader }
import ./lists { Stored }
import ./orders { Order }
import ./pager { Pager }
import ./records {
  Record, Span, difference, intersection, includes, no_numbers, rises, union, within,
}
import ./tags { Tag }

// The claims follow any one record through a search. `holders` are the stored lists that have it.
pub spec data Subject { record: Record, tags: List<Tag>, holders: List<Stored>, order: Order }

pub spec fn Subject.image(self) -> Record { @order.image(@record) }

// Every leaf that was read was in order. If it spanned the record, it had it just if its list is
// one of the holders.
pub spec fn reads_agree(subject: Subject) -> Bool {
  every Reader.leaf_at(reader, _, _) returned leaf {
    rises(leaf.records)
      and if leaf.span.has(subject.record) {
        leaf.records.has(subject.record) == subject.holders.has(reader.list)
      }
  }
}

// One tag's records, with its pending changes counted.
pub type Cursor { reader: Reader, order: Order, delta: Delta, leaf: Leaf }

// The same goes for the leaf that the cursor holds.
pub spec fn Cursor.agrees(self, subject: Subject) -> Bool {
  @order == subject.order
    and rises(@leaf.records)
    and if @leaf.span.has(subject.image()) {
      @leaf.records.has(subject.image()) == subject.holders.has(@reader.list)
    }
}

pub spec fn Cursor.has(self, subject: Subject) -> Bool {
  @delta.leaves_tagged(subject.image(), subject.holders.has(@reader.list))
}

const no_leaf = Leaf { span: no_numbers, records: [] }

pub fn Cursor.new(take list: Stored, delta: Delta, order: Order) -> Cursor {
  claim every subject: Subject {
    if subject.order == order {
      result.agrees(subject)
        and result.has(subject)
          == delta.leaves_tagged(subject.record, subject.holders.has(old list))
    }
  }

  Cursor {
    reader: Reader(list),
    order,
    delta: Delta.new(order.image_of_list(delta.added), order.image_of_list(delta.removed)),
    leaf: no_leaf,
  }
}

fn Cursor.move_to(edit self, file: Pager, start: Record) {
  claim if succeeds { @leaf.span.has(start) }
  claim every subject: Subject {
    if succeeds and reads_agree(subject) and (old self).agrees(subject) {
      @agrees(subject) and @has(subject) == (old self).has(subject)
    }
  }

  if @leaf.span.has(start) { return }
  leaf = @reader.leaf_at(file, @order.image(start))
  @leaf = Leaf {
    span: @order.image_of_span(leaf.span),
    records: @order.image_of_list(leaf.records),
  }
}

// Returns a number such that the tag has no record from `start` to just below it. It reads nothing,
// so that may be `start` itself.
fn Cursor.end_of_gap(self, start: Record) -> Record {
  claim every subject: Subject {
    if @agrees(subject) {
      result >= start and not (start <= subject.image() < result and @has(subject))
    }
  }

  if not @leaf.span.has(start) { return start }
  ahead = Span { low: start, high: @leaf.span.high }
  min(
    within(@leaf.records, ahead).first() else ahead.high,
    within(@delta.added, ahead).first() else ahead.high,
  )
}

// The records that have any of some tags.
pub type Group { cursors: List<Cursor> }

pub spec fn Group.agrees(self, subject: Subject) -> Bool {
  every cursor in @cursors { cursor.agrees(subject) }
}

pub spec fn Group.has(self, subject: Subject) -> Bool {
  any cursor in @cursors { cursor.has(subject) }
}

// The group has moved from where it was, and is still the same records.
pub spec fn Group.follows(self, earlier: Group, subject: Subject) -> Bool {
  if earlier.agrees(subject) { @agrees(subject) and @has(subject) == earlier.has(subject) }
}

pub spec fn Group.covers(self, span: Span) -> Bool {
  every cursor in @cursors {
    cursor.leaf.span.low <= span.low and span.high <= cursor.leaf.span.high
  }
}

pub fn Group.new(take cursors: List<Cursor>) -> Group { Group { cursors } }

// This is about how many records the group has. It's only used to plan a search.
pub fn Group.stored_count(self) -> Int { @cursors.sum(cursor => Int(cursor.reader.list.count())) }

// Reads the leaves at `start`, and returns the span from there that all of them cover.
pub fn Group.move_to(edit self, file: Pager, start: Record) -> Span {
  claim if succeeds { result.low == start <= result.high and @covers(result) }
  claim every subject: Subject {
    if succeeds and reads_agree(subject) { @follows(old self, subject) }
  }

  var high = Record.max_value()
  for edit cursor in @cursors {
    cursor.move_to(file, start)
    high = min(high, cursor.leaf.span.high)
  }

  Span { low: start, high }
}

// Frees the leaves. They're read again if they're needed.
pub fn Group.drop_leaves(edit self) {
  claim every subject: Subject { @follows(old self, subject) }

  for edit cursor in @cursors { cursor.leaf = no_leaf }
}

pub fn Group.end_of_gap(self, start: Record) -> Record {
  claim every subject: Subject {
    if @agrees(subject) {
      result >= start and not (start <= subject.image() < result and @has(subject))
    }
  }

  var end = Record.max_value()
  for cursor in @cursors { end = min(end, cursor.end_of_gap(start)) }
  end
}

pub fn Group.records_in(self, span: Span) -> List<Record> {
  claim every subject: Subject {
    if @agrees(subject) and @covers(span) {
      rises(result)
        and (every record in result { span.has(record) })
        and result.has(subject.image()) == (span.has(subject.image()) and @has(subject))
    }
  }

  union_in(@cursors, span)
}

// This goes by halves, so that a record is only merged a few times, however many tags there are.
fn union_in(cursors: [Cursor], span: Span) -> List<Record> {
  claim if (every cursor in cursors { rises(cursor.leaf.records) }) {
    rises(result) and every record: Record {
      result.has(record)
        == (span.has(record) and any cursor in cursors {
          cursor.delta.leaves_tagged(record, cursor.leaf.records.has(record))
        })
    }
  }

  if cursors.is_empty() { return [] }
  if cursors.size == 1 {
    return cursors[0].delta.apply_within(span, cursors[0].leaf.records)
  }

  half = cursors.size / 2
  union(union_in(cursors[..half], span), union_in(cursors[half..], span))
}

// Returns those of the candidates that are in the group, or else those that aren't. It only reads
// the leaves that could have one.
pub fn Group.select(edit self, file: Pager, candidates: [Record], in_group: Bool) -> List<Record> {
  claim every subject: Subject {
    if succeeds and reads_agree(subject) { @follows(old self, subject) }
  }

  claim every subject: Subject {
    if succeeds and reads_agree(subject) and (old self).agrees(subject) and rises(candidates) {
      rises(result)
        and includes(candidates, result)
        and result.has(subject.image())
          == (candidates.has(subject.image()) and @has(subject) == in_group)
    }
  }

  var kept = List<Record>(), done = 0
  while done < candidates.size {
    invariant 0 <= done <= candidates.size
    invariant every subject: Subject {
      if reads_agree(subject) { @follows(old self, subject) }
    }

    invariant every subject: Subject {
      if reads_agree(subject) and (old self).agrees(subject) and rises(candidates) {
        rises(kept)
          and includes(candidates[..done], kept)
          and kept.has(subject.image())
            == (candidates[..done].has(subject.image()) and @has(subject) == in_group)
      }
    }

    span = @move_to(file, candidates[done])
    share = candidates[done..][..candidates[done..].partition_point(record => record <= span.high)]
    kept.append(@select_at_hand(share, in_group))
    done += share.size
  }

  kept
}

// The same, for candidates that the group's leaves already cover.
fn Group.select_at_hand(self, share: [Record], in_group: Bool) -> List<Record> {
  claim every subject: Subject {
    if @agrees(subject)
        and rises(share)
        and @covers(Span { low: share[0], high: share[share.size - 1] }) {
      rises(result)
        and includes(share, result)
        and result.has(subject.image())
          == (share.has(subject.image()) and @has(subject) == in_group)
    }
  }

  members = @records_in(Span { low: share[0], high: share[share.size - 1] })
  if in_group { intersection(share, members) } else { difference(share, members) }
}
