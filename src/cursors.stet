// A search's place in the lists of its tags. It only holds one leaf of each. Apart from what a
// Reader is asked and gives, every number here is an image in the search's order.
//
// A group goes through all of its cursors wherever one of their leaves ends. So a wide group is
// made of bundles, which each stand in for many cursors, and keep a leaf of their merged records.
// The end of a leaf then only disturbs the bundles that it's in.
import ./deltas { Delta }
import ./leaves { Leaf, Reader }
import ./lists { Stored }
import ./orders { Order }
import ./pager { Pager }
import ./records {
  Record, Span, difference, intersection, includes, no_numbers, rises, union, within,
}
import ./tags { Tag }

// The claims follow any one record through a search. `holders` are the stored lists that have it.
pub spec data Subject { record: Record, tags: List<Tag>, holders: List<Stored>, order: Order }

pub spec fn Subject.image(self) -> Record { @order.image(@record) }

// Every leaf that was read was in order. If it spanned the record, it had it just if its list is
// one of the holders.
pub spec fn reads_agree(subject: Subject) -> Bool {
  every Reader.leaf_at(reader, _, _) returned leaf {
    rises(leaf.records)
      and if leaf.span.has(subject.record) {
        leaf.records.has(subject.record) == subject.holders.has(reader.list)
      }
  }
}

// No group has more cursors than this.
const max_width = 64

// A bundle merges no more of a cursor's leaf at a time, so that it takes little memory, and does
// little work beyond a search's limit.
const max_share = 256

// Where a cursor's leaves come from. Those of a list don't count its tag's pending changes.
type Source = list(Reader, Delta) | bundle(Group)

// Whether the subject is in one of the source's leaves.
spec fn Source.has(self, subject: Subject) -> Bool {
  match self {
    :list(reader, _) => subject.holders.has(reader.list)
    :bundle(group) => group.has(subject)
  }
}

// Whether a record counts, given whether it's in one of the source's leaves.
spec fn Source.counts(self, image: Record, is_in_leaf: Bool) -> Bool {
  match self {
    :list(_, delta) => delta.leaves_tagged(image, is_in_leaf)
    :bundle(_) => is_in_leaf
  }
}

// One tag's records, with its pending changes counted, or else a bundle's.
pub type Cursor { source: Source, order: Order, leaf: Leaf }

// The cursor's leaf is in order. If it spans the subject, it has it just if the source does.
pub spec fn Cursor.agrees(self, subject: Subject) -> Bool {
  @order == subject.order
    and (if @source is :bundle(group) { group.agrees(subject) })
    and rises(@leaf.records)
    and if @leaf.span.has(subject.image()) {
      @leaf.records.has(subject.image()) == @source.has(subject)
    }
}

pub spec fn Cursor.has(self, subject: Subject) -> Bool {
  @source.counts(subject.image(), @source.has(subject))
}

const no_leaf = Leaf { span: no_numbers, records: [] }

pub fn Cursor.new(take list: Stored, delta: Delta, order: Order) -> Cursor {
  claim every subject: Subject {
    if subject.order == order {
      result.agrees(subject)
        and result.has(subject)
          == delta.leaves_tagged(subject.record, subject.holders.has(old list))
    }
  }

  images = Delta.new(order.image_of_list(delta.added), order.image_of_list(delta.removed))
  Cursor { source: :list(Reader(list), images), order, leaf: no_leaf }
}

fn Cursor.move_to(edit self, file: Pager, start: Record) {
  claim if succeeds { @leaf.span.has(start) }
  claim every subject: Subject {
    if succeeds and reads_agree(subject) and (old self).agrees(subject) {
      @agrees(subject) and @has(subject) == (old self).has(subject)
    }
  }

  if @leaf.span.has(start) { return }
  match edit @source {
    :list(reader, _) => {
      leaf = reader.leaf_at(file, @order.image(start))
      @leaf = Leaf {
        span: @order.image_of_span(leaf.span),
        records: @order.image_of_list(leaf.records),
      }
    }
    :bundle(group) => {
      span = group.shorten(group.move_to(file, start))
      @leaf = Leaf { span, records: group.records_in(span) }
    }
  }
}

fn Cursor.stored_count(self) -> Int {
  match @source {
    :list(reader, _) => reader.list.count()
    :bundle(group) => group.stored_count()
  }
}

// Returns a number such that the tag has no record from `start` to just below it. It reads nothing,
// so that may be `start` itself.
fn Cursor.end_of_gap(self, start: Record) -> Record {
  claim every subject: Subject {
    if @agrees(subject) {
      result >= start and not (start <= subject.image() < result and @has(subject))
    }
  }

  if not @leaf.span.has(start) { return start }
  ahead = Span { low: start, high: @leaf.span.high }
  end = within(@leaf.records, ahead).first() else ahead.high
  match @source {
    :list(_, delta) => min(end, within(delta.added, ahead).first() else end)
    :bundle(_) => end
  }
}

// Returns the records in a span that the leaf covers.
fn Cursor.records_in(self, span: Span) -> List<Record> {
  match @source {
    :list(_, delta) => delta.apply_within(span, @leaf.records)
    :bundle(_) => copy within(@leaf.records, span)
  }
}

// The records that have any of some tags.
pub type Group { cursors: List<Cursor> }

pub spec fn Group.agrees(self, subject: Subject) -> Bool {
  every cursor in @cursors { cursor.agrees(subject) }
}

pub spec fn Group.has(self, subject: Subject) -> Bool {
  any cursor in @cursors { cursor.has(subject) }
}

// The group has moved from where it was, and is still the same records.
pub spec fn Group.follows(self, earlier: Group, subject: Subject) -> Bool {
  if earlier.agrees(subject) { @agrees(subject) and @has(subject) == earlier.has(subject) }
}

pub spec fn Group.covers(self, span: Span) -> Bool {
  every cursor in @cursors {
    cursor.leaf.span.low <= span.low and span.high <= cursor.leaf.span.high
  }
}

pub fn Group.new(take cursors: List<Cursor>, order: Order) -> Group {
  claim every subject: Subject {
    if subject.order == order { result.follows(Group { cursors: old cursors }, subject) }
  }

  if cursors.size <= max_width { Group { cursors } } else { Group(bundled(cursors, order), order) }
}

// Returns a bundle for each `max_width` of the cursors.
fn bundled(take cursors: List<Cursor>, order: Order) -> List<Cursor> {
  claim every subject: Subject {
    if subject.order == order {
      Group { cursors: result }.follows(Group { cursors: old cursors }, subject)
    }
  }

  var bundles = List<Cursor>()
  while not cursors.is_empty() {
    invariant every subject: Subject {
      if subject.order == order and (every cursor in old cursors { cursor.agrees(subject) }) {
        (every cursor in cursors { cursor.agrees(subject) })
          and (every bundle in bundles { bundle.agrees(subject) })
          and (any cursor in old cursors { cursor.has(subject) })
            == ((any cursor in cursors { cursor.has(subject) })
              or any bundle in bundles { bundle.has(subject) })
      }
    }

    group = Group { cursors: cursors.split_off(max(cursors.size - max_width, 0)) }
    bundles.push(Cursor { source: :bundle(group), order, leaf: no_leaf })
  }

  bundles
}

// This is about how many records the group has. It's only used to plan a search.
pub fn Group.stored_count(self) -> Int { @cursors.sum(cursor => cursor.stored_count()) }

// Reads the leaves at `start`, and returns the span from there that all of them cover.
pub fn Group.move_to(edit self, file: Pager, start: Record) -> Span {
  claim if succeeds { result.low == start <= result.high and @covers(result) }
  claim every subject: Subject {
    if succeeds and reads_agree(subject) { @follows(old self, subject) }
  }

  var high = Record.max_value()
  for edit cursor in @cursors {
    cursor.move_to(file, start)
    high = min(high, cursor.leaf.span.high)
  }

  Span { low: start, high }
}

// Returns the first part of the span, in which no leaf has over `max_share` records.
fn Group.shorten(self, span: Span) -> Span {
  claim result.low == span.low and result.high <= span.high
  claim if span.low <= span.high { result.low <= result.high }

  var high = span.high
  for cursor in @cursors {
    excess = within(cursor.leaf.records, span).get(max_share) else continue
    if span.low < excess <= high { high = excess - 1 }
  }

  Span { low: span.low, high }
}

// Frees the leaves. They're read again if they're needed.
pub fn Group.drop_leaves(edit self) {
  claim every subject: Subject { @follows(old self, subject) }

  for edit cursor in @cursors {
    cursor.leaf = no_leaf
    if edit cursor.source is :bundle(group) { group.drop_leaves() }
  }
}

pub fn Group.end_of_gap(self, start: Record) -> Record {
  claim every subject: Subject {
    if @agrees(subject) {
      result >= start and not (start <= subject.image() < result and @has(subject))
    }
  }

  var end = Record.max_value()
  for cursor in @cursors { end = min(end, cursor.end_of_gap(start)) }
  end
}

pub fn Group.records_in(self, span: Span) -> List<Record> {
  claim every subject: Subject {
    if @agrees(subject) and @covers(span) {
      rises(result)
        and (every record in result { span.has(record) })
        and result.has(subject.image()) == (span.has(subject.image()) and @has(subject))
    }
  }

  union_in(@cursors, span)
}

// This goes by halves, so that a record is only merged a few times, however many tags there are.
fn union_in(cursors: [Cursor], span: Span) -> List<Record> {
  claim if (every cursor in cursors { rises(cursor.leaf.records) }) {
    rises(result) and every record: Record {
      result.has(record)
        == (span.has(record) and any cursor in cursors {
          cursor.source.counts(record, cursor.leaf.records.has(record))
        })
    }
  }

  if cursors.is_empty() { return [] }
  if cursors.size == 1 { return cursors[0].records_in(span) }

  half = cursors.size / 2
  union(union_in(cursors[..half], span), union_in(cursors[half..], span))
}

// Returns those of the candidates that are in the group, or else those that aren't. It only reads
// the leaves that could have one.
pub fn Group.select(edit self, file: Pager, candidates: [Record], in_group: Bool) -> List<Record> {
  claim every subject: Subject {
    if succeeds and reads_agree(subject) { @follows(old self, subject) }
  }

  claim every subject: Subject {
    if succeeds and reads_agree(subject) and (old self).agrees(subject) and rises(candidates) {
      rises(result)
        and includes(candidates, result)
        and result.has(subject.image())
          == (candidates.has(subject.image()) and @has(subject) == in_group)
    }
  }

  var kept = List<Record>(), done = 0
  while done < candidates.size {
    // The group is still the same records, and the candidates before `done` are settled.
    invariant every subject: Subject {
      if reads_agree(subject) { @follows(old self, subject) }
    }

    invariant every subject: Subject {
      if reads_agree(subject) and (old self).agrees(subject) and rises(candidates) {
        rises(kept)
          and includes(candidates[..done], kept)
          and kept.has(subject.image())
            == (candidates[..done].has(subject.image()) and @has(subject) == in_group)
      }
    }

    span = @move_to(file, candidates[done])
    share = candidates[done..][..candidates[done..].partition_point(record => record <= span.high)]
    kept.append(@select_at_hand(share, in_group))
    done += share.size
  }

  kept
}

// Does what `select` does, for candidates that the group's leaves already cover.
fn Group.select_at_hand(self, share: [Record], in_group: Bool) -> List<Record> {
  claim every subject: Subject {
    if @agrees(subject)
        and rises(share)
        and @covers(Span { low: share[0], high: share[share.size - 1] }) {
      rises(result)
        and includes(share, result)
        and result.has(subject.image())
          == (share.has(subject.image()) and @has(subject) == in_group)
    }
  }

  members = @records_in(Span { low: share[0], high: share[share.size - 1] })
  if in_group { intersection(share, members) } else { difference(share, members) }
}
