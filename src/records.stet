// Sets of record numbers, kept as lists in rising order.

pub type Record = u64

// Each record is greater than all of those before it, so none is repeated.
pub spec fn rises(records: [Record]) -> Bool {
  every i in 0..records.size {
    every j in i + 1..records.size { records[i] < records[j] }
  }
}

pub spec fn includes(whole: [Record], part: [Record]) -> Bool {
  every record in part { whole.has(record) }
}

// The record numbers from `low` to `high`, with both ends. It's empty if `low` is the greater.
pub data Span { low: Record, high: Record }

pub const all_numbers = Span { low: 0, high: Record.max_value() }
pub const no_numbers = Span { low: 1, high: 0 }

pub fn Span.has(self, record: Record) -> Bool { @low <= record <= @high }

// Returns the records that are in the span.
pub fn within(records: [Record], span: Span) -> [Record] {
  claim if rises(records) { rises(result) }
  claim if rises(records) {
    every record: Record {
      result.has(record) == (records.has(record) and span.has(record))
    }
  }

  rest = records[records.partition_point(record => record < span.low)..]
  rest[..rest.partition_point(record => record <= span.high)]
}

// Returns the records that are in either list.
pub fn union(a: [Record], b: [Record]) -> List<Record> {
  claim if rises(a) and rises(b) { rises(result) }
  claim every record: Record { result.has(record) == (a.has(record) or b.has(record)) }

  var out = List<Record>(), i = 0, j = 0
  while i < a.size or j < b.size {
    invariant every record: Record {
      out.has(record) == (a[..i].has(record) or b[..j].has(record))
    }

    invariant if rises(a) and rises(b) {
      rises(out) and every done in out {
        (i == a.size or done < a[i]) and (j == b.size or done < b[j])
      }
    }

    if j == b.size or (i < a.size and a[i] < b[j]) {
      out.push(a[i])
      i += 1
    } else {
      if i < a.size and a[i] == b[j] { i += 1 }
      out.push(b[j])
      j += 1
    }
  }

  out
}

// Returns the records that are in both lists.
pub fn intersection(a: [Record], b: [Record]) -> List<Record> {
  claim if rises(a) { rises(result) }
  claim if rises(a) and rises(b) {
    every record: Record { result.has(record) == (a.has(record) and b.has(record)) }
  }

  var out = List<Record>(), at = 0
  for done, record in a {
    invariant if rises(a) and rises(b) {
      (every k in 0..at { done > 0 and b[k] < a[done - 1] })
        and every kept: Record { out.has(kept) == (a[..done].has(kept) and b.has(kept)) }
    }

    if seek(b, edit at, record) { out.push(record) }
  }

  out
}

// Returns the records of `a` that aren't in `b`.
pub fn difference(a: [Record], b: [Record]) -> List<Record> {
  claim if rises(a) { rises(result) }
  claim if rises(a) and rises(b) {
    every record: Record { result.has(record) == (a.has(record) and not b.has(record)) }
  }

  var out = List<Record>(), at = 0
  for done, record in a {
    invariant if rises(a) and rises(b) {
      (every k in 0..at { done > 0 and b[k] < a[done - 1] })
        and every kept: Record { out.has(kept) == (a[..done].has(kept) and not b.has(kept)) }
    }

    if not seek(b, edit at, record) { out.push(record) }
  }

  out
}

// Moves `at` past the records that are below the wanted one, and returns whether that one is next.
fn seek(records: [Record], edit at: Int, wanted: Record) -> Bool {
  require 0 <= at <= records.size

  claim old at <= at <= records.size and every k in old at..at { records[k] < wanted }
  claim if rises(records) { result == records[old at..].has(wanted) }

  while at < records.size and records[at] < wanted { at += 1 }
  at < records.size and records[at] == wanted
}
