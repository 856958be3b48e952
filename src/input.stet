// Reads tags and record numbers as the user writes them, and the lines of standard input.
import io
import streams
import system
import ./records { Record }
import ./tags { Tag }

pub table Problem | message: LogLine {
  bad_tag         | "a tag is 1 to 1,000 bytes of UTF-8, with no control characters"
  bad_record      | "a record is a whole number from 0 to 18446744073709551615"
  bad_change      | "expected +RECORD TAG or -RECORD TAG"
  unfinished_line | "the input doesn't end with a newline, so it may have been cut short"
}

pub data BadLine { number: Int, problem: Problem }

pub fn BadLine.message(self) -> LogLine { "tagindex: line {@number}: {@problem.message}" }

pub fn parse_tag(bytes: [u8]) -> Tag { tags.parse(bytes) else fail Problem.bad_tag }
pub fn tag_of(argument: Text) -> Tag { parse_tag(system.raw_name_bytes(argument)) }
pub fn parse_record(digits: [u8]) -> Record { digits.to_u64() else fail Problem.bad_record }

// Returns the records that the arguments give. A `-` stands for those on standard input.
pub fn records_of(arguments: [Text]) -> List<Record> {
  var records = List<Record>()
  for argument in arguments {
    if argument == "-" {
      var lines = Lines()
      while lines.advance() {
        for word in lines.current().words() {
          records.push(parse_record(word)) catch problem { fail lines.blame(problem) }
        }
      }
    } else {
      records.push(parse_record(argument))
    }
  }

  records
}

// The lines of standard input. Its callers each have a loop, and don't pass a closure, since an
// invariant in a closure can't count the reports that were written.
pub type Lines { reader: streams.LineReader }

pub fn Lines.new() -> Lines { Lines { reader: streams.LineReader.new(system.no_limit) } }

// Moves to the next line, or returns false at the end. The line has to be whole, since one without
// a newline may be the start of another tag or number.
pub fn Lines.advance(edit self) -> Bool {
  has_line = @reader.next(io.read_stdin_chunk) catch streams.LineTooLong(_) {
    panic("lines have no limit")
  }

  if has_line and @reader.line_with_ending().last() != '\n' { fail @blame(:unfinished_line) }
  has_line
}

const byte_order_mark = "\u{feff}"

pub fn Lines.current(self) -> [u8] {
  line = @reader.line()
  if @reader.number == 1 { line.strip_prefix(byte_order_mark) else line } else { line }
}

// Returns the problem as one of the current line's.
pub fn Lines.blame(self, problem: Problem) -> BadLine {
  BadLine { number: @reader.number, problem }
}
