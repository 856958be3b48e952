// The command line. A command reads all of its input before it takes the index's lock, and gives
// that up before it prints, so one command can be piped into another on the same index.
import cli
import file_details
import io
import system
import ./audit
import ./batches
import ./deltas { Delta }
import ./index
import ./input { BadLine, Problem, records_of, tag_of }
import ./journal
import ./pager
import ./pages { Damaged }
import ./queries { Term }
import ./records { Record }
import ./tags { Tag }
import ./turns

// Pages are only ever overwritten or cut off through the journal.
claim never uses io.File.resize except [journal.Journal.commit, journal.Leftover.recover]
claim never uses io.File.write_at except [journal.Journal.commit, journal.Leftover.recover]

// A file is never padded, which would make one that's cut short look whole.
claim before io.File.resize(_, size) { last io.File.size returned found and found >= size }

// Nothing else saves or removes a file, except to make a new index.
claim never uses io.Folder.save except [journal.Journal.commit, pager.create]
claim never uses io.Folder.remove except [journal.Journal.commit, journal.Leftover.recover]

// Standard error only gets a command's failure and its skipped lines. The library's locks write
// there too, but only in a wait that has no end.
claim never uses Log except [
  io.report,
  cli.report,
  batches.report_skipped,
  io.File.lock,
  io.Folder.lock,
]

claim before io.File.lock(_, wait, _) { wait < forever }
claim before io.Folder.lock(_, wait, _) { wait < forever }

// No command asks for the index's lock out of turn.
claim before io.File.lock(_, _, _) { turns.wait returned _ }

// Files are only reached through an open folder, and never by a path, which may have come to name
// another index. No call reads a whole file at once, so a change can finish a journal that's larger
// than the memory that's left. A search still loads all of a journal's pages, one after another.
claim never uses files except [
  io.make_folders,
  io.Folder.open_to_edit,
  io.Folder.lock,
  io.Folder.exists,
  io.Folder.open,
  io.Folder.open_to_write,
  io.Folder.save,
  io.Folder.remove,
  io.Folder.sync,
  io.File.lock,
  io.File.size,
  io.File.read_at,
  io.File.read_exact,
  io.File.read_with,
  io.File.write_at,
  io.File.resize,
  io.File.sync,
  file_details.metadata_of,
  system.Disk.lock,
  system.Disk.is_locked,
]

// Keeps an index of which records have which tags, in the folder INDEX.
data Options { index: cli.File, command: Command }

type Command =
  | init  // make an empty index, unless there is one
  | add(tag: Text, records: Words)  // tag some records; - reads them from standard input
  | remove(tag: Text, records: Words)  // take a tag off some records, given as for add
  | batch(BatchOptions)  // make the changes on stdin: +RECORD TAG or -RECORD TAG (see --skip-bad)
  | find(terms: List<Term>)  // list the records that have a tag of every group (find --help)
  | show(tags: List<Text>)  // say how these tags are stored, or else all of them
  | drain  // move the pending changes into place
  | check  // read the whole index, and report any damage

type Words = List<Text> where it.size > 0

data BatchOptions {
  skip_bad: Bool,  // report each bad line and go on, then print how many were skipped
}

Options is cli.Cli { index as "INDEX", command as "COMMAND" }
BatchOptions is cli.Cli { skip_bad as "--skip-bad" }

fn run(folder: Path, command: Command) {
  // The folder is only opened once, so a command stays with one index.
  claim io.Folder.open_to_edit.calls.size <= 1

  match command {
    :init => pager.create(folder)
    :add(tag, words) => change_tag(folder, tag_of(tag), Delta.new(records_of(words), []))
    :remove(tag, words) => change_tag(folder, tag_of(tag), Delta.new([], records_of(words)))
    :batch(options) => batches.run(folder, options.skip_bad)
    :find(terms) => {
      query = queries.parse(terms)
      answer = index.find(folder, query)
      if query.only_counts {
        io.with_stdout(add => add("{answer.count}\n"))
      } else {
        print_records(answer.records)
      }
    }
    :show(words) => {
      reports = index.show(folder, words.map(tag_of))
      io.with_stdout(add => for report in reports { add(report.line()) })
    }
    :drain => index.drain(folder)
    :check => {
      summary = audit.check(folder)
      io.with_stdout(add => add("{summary.line()}\n"))
    }
  }
}

fn change_tag(folder: Path, take tag: Tag, take delta: Delta) {
  var changes = Map<Tag, Delta>()
  changes[tag] = delta
  index.change(folder, changes)
}

fn print_records(records: [Record]) {
  io.with_stdout(add => {
    var text = ""
    for chunk in records.chunks(4096) {
      text.clear()
      for record in chunk { text.add("{record}\n") }
      add(text)
    }
  })
}

// The options of `find` are read as one list, to keep their order. So the library's help would say
// that each of them can be repeated.
fn print_help(lines: [LogLine]) {
  for line in lines {
    Console.print(line.unquoted().trim_suffix(" (can be repeated)"))
  }
}

fn main() -> u8 {
  options = cli.read<Options>("tagindex", prints_help: false) catch e {
    if e.reason is not :help { return cli.report(e) }
    print_help(e.help)
    return 0
  }

  run(options.index.path(), options.command) catch failure {
    return match failure {
      io.Error(e) => io.report(1, "tagindex: {e}")
      journal.Unfinished(e) => io.report(1, "tagindex: {e}")
      pager.NoIndex(e) => io.report(1, "tagindex: {e}")
      Problem(problem) => io.report(2, "tagindex: {problem.message}")
      queries.BadQuery(problem) => io.report(2, "tagindex: {problem.message}")
      BadLine(bad) => io.report(2, bad.message())
      Damaged(e) => io.report(3, "tagindex: {e}")
    }
  }

  0
}
