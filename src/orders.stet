// Which way a search goes. It always works upward, so a falling one works on the records' mirror
// images, in which the highest number is 0.
import ./records { Record, Span }

pub type Order = rising | falling

// Turns a record into its image, and an image back into its record.
pub fn Order.image(self, record: Record) -> Record {
  match self {
    :rising => record
    :falling => Record.max_value() - record
  }
}

pub fn Order.image_of_span(self, span: Span) -> Span {
  match self {
    :rising => span
    :falling => Span { low: @image(span.high), high: @image(span.low) }
  }
}

// Returns the images of a rising list, which rise too.
pub fn Order.image_of_list(self, take list: List<Record>) -> List<Record> {
  match self {
    :rising => list
    :falling => List.filled_by(list.size, at => @image(list[list.size - 1 - at]))
  }
}
