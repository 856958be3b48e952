// Sets of record numbers, kept as lists in rising order.

pub type Record = u64

// Each record is greater than all of those before it, so none is repeated.
pub spec fn rises(records: [Record]) -> Bool {
  every i in 0..records.size {
    every j in i + 1..records.size { records[i] < records[j] }
  }
}

pub spec fn includes(whole: [Record], part: [Record]) -> Bool {
  every record in part { whole.has(record) }
}

// The record numbers from `low` to `high`, with both ends. It's empty if `low` is the greater.
pub data Span { low: Record, high: Record }

pub const all_numbers = Span { low: 0, high: Record.max_value() }
pub const no_numbers = Span { low: 1, high: 0 }

pub fn Span.has(self, record: Record) -> Bool { @low <= record <= @high }

// Returns the records that are in the span.
pub fn within(records: [Record], span: Span) -> [Record] {
  claim if rises(records) { rises(result) }
  claim if rises(records) {
    every record: Record {
      result.has(record) == (records.has(record) and span.has(record))
    }
  }

  rest = records[records.partition_point(record => record < span.low)..]
  rest[..rest.partition_point(record => record <= span.high)]
}

// Returns the records that are in either list.
pub fn union(a: [Record], b: [Record]) -> List<Record> {
  claim if rises(a) and rises(b) { rises(result) }
  claim every record: Record { result.has(record) == (a.has(record) or b.has(record)) }

  var out = List<Record>(), i = 0, j = 0
  while i < a.size or j < b.size {
    invariant every record: Record {
      out.has(record) == (a[..i].has(record) or b[..j].has(record))
    }

    invariant if rises(a) and rises(b) {
      rises(out) and every done in out {
        (i == a.size or done < a[i]) and (j == b.size or done < b[j])
      }
    }

    if j == b.size or (i < a.size and a[i] < b[j]) {
      out.push(a[i])
      i += 1
    } else {
      if i < a.size and a[i] == b[j] { i += 1 }
      out.push(b[j])
      j += 1
    }
  }

  out
}

// Returns the records that are in both lists.
pub fn intersection(a: [Record], b: [Record]) -> List<Record> {
  claim if rises(a) { rises(result) }
  claim if rises(a) and rises(b) {
    every record: Record { result.has(record) == (a.has(record) and b.has(record)) }
  }

  select(a, b, in_other: true)
}

// Returns the records of `a` that aren't in `b`.
pub fn difference(a: [Record], b: [Record]) -> List<Record> {
  claim if rises(a) { rises(result) }
  claim if rises(a) and rises(b) {
    every record: Record { result.has(record) == (a.has(record) and not b.has(record)) }
  }

  select(a, b, in_other: false)
}

// Returns those of `records` that are in `other`, or else those that aren't.
fn select(records: [Record], other: [Record], in_other: Bool) -> List<Record> {
  claim if rises(records) { rises(result) }
  claim if rises(records) and rises(other) {
    every record: Record {
      result.has(record) == (records.has(record) and other.has(record) == in_other)
    }
  }

  var out = List<Record>(), at = 0
  for record in records {
    while at < other.size and other[at] < record {
      invariant if rises(records) {
        every k in 0..at { other[k] < record }
      }

      at += 1
    }

    if (at < other.size and other[at] == record) == in_other { out.push(record) }
  }

  out
}
