// Commands that meet a kill, a power cut or a failing disk.
import file_details
import io
import server/scenarios { CommandResult, check_all_or_nothing, power_loss, run_command }
import ../main { change, lines, output_of, with_index, with_machine }
import ../pager
import ./bad_input { bad_change }
import ./samples { long_tag, long_tags_batch, searches, with_busy_index, with_long_tags }
import ./skipping { run_skipping, skipping }

table Write | arguments: Str        | last_input: Int {
  small     | "idx add grows 40 41" | 0
  removal   | "idx remove large 7"  | 0
  overflow  | "idx add shrinks -"   | 5000
  drain     | "idx drain"           | 0
}

test "whatever fails, a change is made completely or not at all" with scenarios {
  set_time_limit(120s)
  write = each(Write.all)
  with_busy_index(
    () => check_all_or_nothing(
      write.arguments,
      input: lines(1, write.last_input),
      reads: searches + ["idx show", "idx check"],
    )
  )
}

test "wherever a change stops, no file has a permission that the pages lack" with scenarios {
  set_time_limit(120s)
  write = each(Write.all)
  with_busy_index(() => {
    file_details.chmod("idx/pages", 0o600)
    io.sync_tree("idx")  // Otherwise a power cut could bring back a journal from before the chmod.
    simulate(() => {
      _ = run_command(write.arguments, input: lines(1, write.last_input))
    })

    for name in io.list_names("idx") {
      expect file_details.metadata("idx/{name}", follow: false)?.mode == 0o600
    }
  })
}

test "whatever fails, init can be run again" with scenarios {
  with_machine(() => check_all_or_nothing("idx init", reads: ["idx check"]))
}

pub fn expect_drain_not_to_show(commands: [Text]) {
  before = commands.map(command => run_command(command))
  expect before.all(result => result.exit_code == 0)
  simulate(() => { _ = run_command("idx drain") })
  expect commands.map(command => run_command(command)) == before

  change("drain")
  power_loss()
  expect commands.map(command => run_command(command)) == before
  expect output_of("check").contains("pending changes 0,")
}

test "whatever fails in a drain, searches give the same records" with scenarios {
  set_time_limit(120s)
  with_busy_index(() => expect_drain_not_to_show(searches))
}

fn directory_levels() -> Int {
  Int(pager.open("idx", :search).directory()?.height else 0) + 1
}

// A batch that adds or removes the long tags from `first` to `last`, on an index that has those
// from 1 to `stored`. It takes the tree of tags from `levels` to `new_levels`.
table Reshape | stored: Int | sign: Str | first: Int | last: Int | levels: Int | new_levels: Int {
  waits       | 6           | "+"       | 7          | 8         | 2           | 2
  splits_leaf | 4           | "+"       | 5          | 9         | 1           | 2
  splits_root | 16          | "+"       | 17         | 21        | 2           | 3
  merges      | 21          | "-"       | 2          | 20        | 3           | 2
  collapses   | 21          | "-"       | 2          | 21        | 3           | 1
}

fn Reshape.input(self) -> Text { long_tags_batch(@sign, @first, @last) }

test "a batch splits and merges the tree of tags" with scenarios {
  batch = each(Reshape.all)
  with_long_tags(batch.stored, () => {
    expect directory_levels() == batch.levels
    change("batch", batch.input())
    expect directory_levels() == batch.new_levels
  })
}

test "whatever fails, a batch that reshapes the tree of tags is all or nothing" with scenarios {
  set_time_limit(120s)
  batch = each(Reshape.all)
  reads = [
    "idx find {long_tag(1)} {long_tag(batch.first)}",
    "idx find {long_tag(batch.last)}",
    "idx show",
    "idx check",
  ]

  with_long_tags(batch.stored, () => check_all_or_nothing("idx batch", batch.input(), reads))
}

test "whatever fails, a batch that skips lines is all or nothing, and has no count unless it's made"
    with scenarios {
  set_time_limit(120s)
  input = "+1 a\nbad\n+1 b\n" + each("", long_tags_batch("+", 1, 5))
  with_index(() => if each(true, false) {
    check_all_or_nothing("idx batch --skip-bad", input, reads: ["idx show", "idx check"])
  } else {
    var result = CommandResult {}
    simulate(() => { result = run_skipping(input) })
    if result.exit_code == 0 { expect result == skipping([(2, bad_change)]) }
    if result.stdout != "" {
      expect result.stdout == "skipped 1\n" and output_of("find a b") == "1\n"

      // A count can't be taken back if the command is killed as it prints, or that write fails.
      expect result.exit_code is 0 | 137
        or (result.exit_code == 1 and result.stderr.contains("standard output"))
    }
  })
}

test "whatever fails in a drain that splits or merges the tree of tags, searches are the same"
    with scenarios {
  set_time_limit(120s)
  (stored, batch, levels) =
    each((4, long_tags_batch("+", 5, 6), 2), (6, long_tags_batch("-", 2, 5), 1))
  with_long_tags(stored, () => {
    change("batch", batch)
    expect directory_levels() != levels
    expect_drain_not_to_show(List.filled_by(6, i => "idx find {long_tag(i + 1)}"))
    expect directory_levels() == levels
  })
}
