// Reads tags, record numbers and batches as the user writes them.
import io
import streams
import system
import ./deltas { Change, Delta }
import ./records { Record }
import ./tags { Tag }

pub table Problem | message: LogLine {
  bad_tag         | "a tag is 1 to 1,000 bytes of UTF-8, with no control characters"
  bad_record      | "a record is a whole number from 0 to 18446744073709551615"
  bad_change      | "expected +RECORD TAG or -RECORD TAG"
  unfinished_line | "the input doesn't end with a newline, so it may have been cut short"
  no_group        | "a search needs a tag that isn't after --not"
  misplaced_or    | "--or has to come directly after a tag of its group"
  bad_number      | "N is a whole number from 0 to 18446744073709551615"
  repeated_option | "only --and, --or and --not can be given more than once"
}

pub data BadLine { number: Int, problem: Problem }

pub fn BadLine.message(self) -> LogLine { "tagindex: line {@number}: {@problem.message}" }

pub fn parse_tag(bytes: [u8]) -> Tag { tags.parse(bytes) else fail Problem.bad_tag }
pub fn tag_of(argument: Text) -> Tag { parse_tag(system.raw_name_bytes(argument)) }
pub fn parse_record(digits: [u8]) -> Record { digits.to_u64() else fail Problem.bad_record }

// Returns the records that the arguments give. A `-` stands for those on standard input.
pub fn records_of(arguments: [Text]) -> List<Record> {
  var records = List<Record>()
  for argument in arguments {
    if argument == "-" {
      var lines = Lines()
      while lines.advance() {
        for word in lines.current().words() {
          records.push(parse_record(word)) catch problem { fail lines.blame(problem) }
        }
      }
    } else {
      records.push(parse_record(argument))
    }
  }

  records
}

// The lines of standard input. Its callers each have a loop, and don't pass a closure, since an
// invariant in a closure can't count the reports that were written.
pub type Lines { reader: streams.LineReader }

pub fn Lines.new() -> Lines { Lines { reader: streams.LineReader.new(system.no_limit) } }

// Moves to the next line, or returns false at the end. The line has to be whole, since one without
// a newline may be the start of another tag or number.
pub fn Lines.advance(edit self) -> Bool {
  has_line = @reader.next(io.read_stdin_chunk) catch streams.LineTooLong(_) {
    panic("lines have no limit")
  }

  if has_line and @reader.line_with_ending().last() != '\n' { fail @blame(:unfinished_line) }
  has_line
}

const byte_order_mark = "\u{feff}"

pub fn Lines.current(self) -> [u8] {
  line = @reader.line()
  if @reader.number == 1 { line.strip_prefix(byte_order_mark) else line } else { line }
}

// Returns the problem as one of the current line's.
pub fn Lines.blame(self, problem: Problem) -> BadLine {
  BadLine { number: @reader.number, problem }
}

// Changes to any number of tags. Each tag's are in the order that they were given.
pub type Batch { changes: Map<Tag, List<Change>> }

pub fn Batch.new() -> Batch { Batch { changes: Map() } }

// Reads a line such as "+7 red" or "-12 dark blue".
pub fn Batch.add_line(edit self, line: [u8]) {
  // A bad line has no effect, so a batch can go on without it. An empty line isn't bad.
  claim if fails or line.is_empty() { identical(self, old self) }
  claim if line.is_empty() { succeeds }

  if line.is_empty() { return }
  (head, some(rest)) = line.cut(' ') else fail Problem.bad_change
  if not (head.starts_with("+") or head.starts_with("-")) { fail Problem.bad_change }

  change = Change { record: parse_record(head[1..]), is_add: head.starts_with("+") }
  @changes.get_or_insert(parse_tag(rest), []).push(change)
}

pub fn Batch.into_deltas(take self) -> Map<Tag, Delta> {
  claim every tag: Tag { result.has(tag) == (old @changes).has(tag) }
  claim every tag, changes in old @changes {
    every record: Record, was_tagged: Bool {
      result.get(tag) is some(delta)
        and delta.leaves_tagged(record, was_tagged)
          == deltas.is_tagged_after(changes, record, was_tagged)
    }
  }

  var by_tag = Map<Tag, Delta>()
  for tag, changes in take @changes { by_tag[tag] = Delta.of(changes) }
  by_tag
}
