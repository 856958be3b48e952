// A search's place in the lists of its tags. It only holds one leaf of each. Apart from what a
// Reader is asked and gives, every number here is an image in the search's order.
import ./deltas { Delta }
import ./leaves { Leaf, Reader }
import ./lists { Stored }
import ./orders { Order }
import ./pager { Pager }
import ./records { Record, Span, difference, intersection, no_numbers, union, within }

// One tag's records, with its pending changes counted.
pub type Cursor { reader: Reader, order: Order, delta: Delta, leaf: Leaf }

const no_leaf = Leaf { span: no_numbers, records: [] }

pub fn Cursor.new(take list: Stored, delta: Delta, order: Order) -> Cursor {
  Cursor {
    reader: Reader(list),
    order,
    delta: Delta.new(order.image_of_list(delta.added), order.image_of_list(delta.removed)),
    leaf: no_leaf,
  }
}

fn Cursor.move_to(edit self, file: Pager, start: Record) {
  if @leaf.span.has(start) { return }
  leaf = @reader.leaf_at(file, @order.image(start))
  @leaf = Leaf {
    span: @order.image_of_span(leaf.span),
    records: @order.image_of_list(leaf.records),
  }
}

// Returns a number such that the tag has no record from `start` to just below it. It reads nothing,
// so that may be `start` itself.
fn Cursor.end_of_gap(self, start: Record) -> Record {
  if not @leaf.span.has(start) { return start }
  ahead = Span { low: start, high: @leaf.span.high }
  min(
    within(@leaf.records, ahead).first() else ahead.high,
    within(@delta.added, ahead).first() else ahead.high,
  )
}

// The records that have any of some tags.
pub type Group { cursors: List<Cursor> }

pub fn Group.new(take cursors: List<Cursor>) -> Group { Group { cursors } }

// This is about how many records the group has. It's only used to plan a search.
pub fn Group.stored_count(self) -> Int { @cursors.sum(cursor => Int(cursor.reader.list.count())) }

// Reads the leaves at `start`, and returns the span from there that all of them cover.
pub fn Group.move_to(edit self, file: Pager, start: Record) -> Span {
  var high = Record.max_value()
  for edit cursor in @cursors {
    cursor.move_to(file, start)
    high = min(high, cursor.leaf.span.high)
  }

  Span { low: start, high }
}

pub fn Group.drop_leaves(edit self) {
  for edit cursor in @cursors { cursor.leaf = no_leaf }
}

pub fn Group.end_of_gap(self, start: Record) -> Record {
  var end = Record.max_value()
  for cursor in @cursors { end = min(end, cursor.end_of_gap(start)) }
  end
}

// The span has to be within the one that `move_to` returned.
pub fn Group.records_in(self, span: Span) -> List<Record> { union_in(@cursors, span) }

// This goes by halves, so that a record is only merged a few times, however many tags there are.
fn union_in(cursors: [Cursor], span: Span) -> List<Record> {
  if cursors.is_empty() { return [] }
  if cursors.size == 1 {
    return cursors[0].delta.apply_within(span, cursors[0].leaf.records)
  }

  half = cursors.size / 2
  union(union_in(cursors[..half], span), union_in(cursors[half..], span))
}

// Returns those of the candidates that are in the group, or else those that aren't. It only reads
// the leaves that could have one.
pub fn Group.select(edit self, file: Pager, candidates: [Record], in_group: Bool) -> List<Record> {
  var kept = List<Record>(), done = 0
  while done < candidates.size {
    share = within(candidates[done..], @move_to(file, candidates[done]))
    members = @records_in(Span { low: share[0], high: share[share.size - 1] })
    kept.append(if in_group { intersection(share, members) } else { difference(share, members) })
    done += share.size
  }

  kept
}
