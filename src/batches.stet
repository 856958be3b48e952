// The command `batch`, which reads changes from standard input and makes them as one.
import io
import ./deltas { Change, Delta }
import ./index
import ./input { BadLine, Lines, Problem, parse_record, parse_tag }
import ./records { Record }
import ./tags { Tag }

pub fn run(folder: Path, skips_bad: Bool) {
  // The count is that of the reports that were written. It's only printed after the change.
  claim if succeeds and skips_bad { io.printed() == "skipped {Stderr.write.calls.size}\n".bytes }
  claim before index.change(_, _) {
    every Stderr.write(_) returned outcome { outcome is :done }
  }

  claim before Stdout.write(_) { skips_bad and index.change returned _ }

  // Each bad line has one report, and without the option none is skipped.
  claim before index.change(_, _) {
    Stderr.write.calls.size == Batch.add_line.calls.count(call => call.result is none)
      and (skips_bad or Batch.add_line never failed _)
  }

  var batch = Batch(), lines = Lines(), skipped = 0
  while lines.advance() {
    invariant skipped == Stderr.write.calls.size

    batch.add_line(lines.current()) catch problem {
      if not skips_bad { fail lines.blame(problem) }
      report_skipped(lines.blame(problem))
      skipped += 1
    }
  }

  index.change(folder, batch.into_deltas())
  if skips_bad { io.with_stdout(add => add("skipped {skipped}\n")) }
}

// The log would lose a report in silence, as on a full disk, and the count would then be wrong.
fn report_skipped(bad: BadLine) {
  if Stderr.write("{bad.message()}\n") is :failed(reason) {
    fail io.Error { path: "standard error", reason }
  }
}

// Changes to any number of tags. Each tag's are in the order that they were given.
type Batch { changes: Map<Tag, List<Change>> }

fn Batch.new() -> Batch { Batch { changes: Map() } }

// Reads a line such as "+7 red" or "-12 dark blue".
fn Batch.add_line(edit self, line: [u8]) {
  // A bad line has no effect, so a batch can go on without it. An empty line isn't bad.
  claim if fails or line.is_empty() { identical(self, old self) }
  claim if line.is_empty() { succeeds }

  if line.is_empty() { return }
  (head, some(rest)) = line.cut(' ') else fail Problem.bad_change
  if not (head.starts_with("+") or head.starts_with("-")) { fail Problem.bad_change }

  change = Change { record: parse_record(head[1..]), is_add: head.starts_with("+") }
  @changes.get_or_insert(parse_tag(rest), []).push(change)
}

fn Batch.into_deltas(take self) -> Map<Tag, Delta> {
  claim every tag: Tag { result.has(tag) == (old @changes).has(tag) }
  claim every tag, changes in old @changes {
    every record: Record, was_tagged: Bool {
      result.get(tag) is some(delta)
        and delta.leaves_tagged(record, was_tagged)
          == deltas.is_tagged_after(changes, record, was_tagged)
    }
  }

  var by_tag = Map<Tag, Delta>()
  for tag, changes in take @changes { by_tag[tag] = Delta.of(changes) }
  by_tag
}
