// Which way a search goes. It always works upward, so a falling one works on the records' mirror
// images, in which the highest number is 0.
import ./records { Record, Span, rises }

pub type Order = rising | falling

pub spec fn Order.precedes(self, a: Record, b: Record) -> Bool {
  if self is :rising { a < b } else { a > b }
}

// The records are in this order, and none is repeated.
pub spec fn Order.sorts(self, records: [Record]) -> Bool {
  every i in 0..records.size {
    every j in i + 1..records.size { @precedes(records[i], records[j]) }
  }
}

// Turns a record into its image, and an image back into its record.
pub fn Order.image(self, record: Record) -> Record {
  match self {
    :rising => record
    :falling => Record.max_value() - record
  }
}

pub fn Order.image_of_span(self, span: Span) -> Span {
  claim every record: Record { result.has(@image(record)) == span.has(record) }

  match self {
    :rising => span
    :falling => Span { low: @image(span.high), high: @image(span.low) }
  }
}

// Returns the images of a rising list, which rise too.
pub fn Order.image_of_list(self, take list: List<Record>) -> List<Record> {
  claim if rises(old list) { rises(result) }
  claim every record: Record { result.has(@image(record)) == (old list).has(record) }

  match self {
    :rising => list
    :falling => List.filled_by(list.size, at => @image(list[list.size - 1 - at]))
  }
}
