// These tests run the real main on a simulated machine. This file tries each command, and has the
// helpers that run one. Every other subject has a file in end_to_end/.
import server/scenarios { CommandResult, read_file_bytes, run_command, start_command }

// Runs a scene on a machine that has no files.
pub fn with_machine(scene: fn()) { scenarios.run(main, autostart: false, scene) }

// Runs a scene on a machine that has an empty index in the folder "idx".
pub fn with_index(scene: fn()) {
  with_machine(() => {
    expect output_of("init") == ""
    scene()
  })
}

// Runs a command on the index, which has to succeed.
pub fn output_of(command: Str, input: Str = "") -> Text {
  result = run_command("idx {command}", input: input)
  expect result.exit_code == 0 and result.stderr == ""
  result.stdout
}

pub fn change(command: Str, input: Str = "") { expect output_of(command, input) == "" }

// Returns what a search prints, with a space in place of each line's end but the last.
pub fn found_by(search: Str) -> Text { output_of("find {search}").lines().join(" ") }

pub fn failure(exit_code: Int, message: Str) -> CommandResult {
  CommandResult { exit_code, stderr: "tagindex: {message}\n" }
}

// Returns the numbers, one on each line.
pub fn lines_of(numbers: [Int]) -> Text { numbers.map(number => "{number}\n").join("") }

// Returns a line for each number from `first` to `last`.
pub fn lines(first: Int, last: Int) -> Text {
  lines_of(List.filled_by(last - first + 1, i => first + i))
}

pub fn pages_file() -> List<u8> { read_file_bytes("idx/pages") else panic("there's no index") }

pub fn index_files() -> List<(Text, List<u8>)> {
  io.list_names("idx").map(name => (name, io.read("idx/{name}")))
}

// Each of these is given no input, so `batch` has nothing to commit.
pub const every_command: List<Text> = [
  "init", "add grows 7", "remove grows 7", "batch", "find grows", "show grows", "drain", "check",
]

test "tags are added, removed and intersected" with scenarios {
  with_index(() => {
    change("add red 7 3 18446744073709551615 3 0")
    change("add 'très grand' -", lines(1, 9000))
    change("add odd 1 -", "3 5\r\n\n7\n")
    expect output_of("find red") == "0\n3\n7\n18446744073709551615\n"
    expect output_of("find 'très grand' red odd red") == "3\n7\n"

    change("remove 'très grand' 3 99999")
    change("remove unknown 3")
    expect output_of("find red 'très grand'") == "7\n"
    expect output_of("find red unknown") == "" and output_of("find Red") == ""
  })
}

test "a small change only touches the first two pages, and a drain doesn't show" with scenarios {
  with_index(() => {
    change("add big -", lines(1, 9000))
    before = pages_file()
    change("remove big 2")
    change("add big 9001")
    change("add new 1 2 9001")
    expect pages_file()[8192..] == before[8192..]

    for _ in 0..2 {
      expect output_of("find big new") == "1\n9001\n"
      expect output_of("find big") == "1\n" + lines(3, 9001)
      change("drain")
    }

    expect pages_file()[4100..8192] == before[4100..8192] and pages_file()[8192..] != before[8192..]
  })
}

test "a change that overfills the pending area still comes after what was waiting" with scenarios {
  with_index(() => {
    change("add a 5 20000")
    change("remove b 5")
    change("remove a -", lines(1, 9000))
    change("remove b 6")
    change("add b -", lines(1, 9000))
    expect output_of("find a") == "20000\n" and output_of("find b") == lines(1, 9000)
  })
}

test "show says how each tag is stored, and what's pending" with scenarios {
  with_index(() => {
    expect output_of("show") == ""
    change("add many -", lines(1, 500))
    change("add few 1 2 3")
    change("add one 1")
    change("add most -", lines(1, 9000))
    change("add new 4 5")
    change("remove one 1")
    change("add empty -")
    expect output_of("show").lines() == [
      "few: inline, 3 records",
      "many: packed page, 500 records",
      "most: tree, 9000 records, 4 pages, 2 levels",
      "new: nothing stored; pending +2 -0",
      "one: inline, 1 record; pending +0 -1",
    ]

    change("drain")
    expect output_of("show one new") == "new: inline, 2 records\none: nothing stored\n"
    expect not output_of("show").contains("one")
  })
}

// Returns a batch that gives the tag to the records from `first` to `last`, or takes it off them.
fn batch_of(sign: Str, tag: Str, first: Int, last: Int) -> Text {
  List.filled_by(last - first + 1, i => "{sign}{first + i} {tag}\n").join("")
}

test "a list at the limit of its form only changes form in a drain" with scenarios {
  with_index(() => {
    change(
      "batch",
      batch_of("+", "few", 1, 32) + batch_of("+", "some", 1, 33) + batch_of("+", "many", 1, 4089),
    )

    change(
      "batch",
      "\u{feff}+33 few\n" + batch_of("-", "some", 18, 33) + batch_of("-", "many", 2045, 4089),
    )

    expect output_of("show").lines() == [
      "few: inline, 32 records; pending +1 -0",
      "many: tree, 4089 records, 3 pages, 2 levels; pending +0 -2045",
      "some: packed page, 33 records; pending +0 -16",
    ]

    expect output_of("check") == "ok: stored tags 3, pending changes 2062, pages 7, free pages 0\n"

    change("drain")
    expect output_of("show some unused many few").lines() == [
      "few: packed page, 33 records",
      "many: packed page, 2044 records",
      "some: packed page, 17 records",
      "unused: nothing stored",
    ]
  })
}

test "a batch changes several tags, and a record's last change counts" with scenarios {
  with_index(() => {
    change("add red 9")
    change("batch", "+1 red\n+1 dark blue\n-1 red\n\n-2 red\n+2 red\r\n-9 red\n+2 dark blue\n")
    expect output_of("find red") == "2\n" and output_of("find 'dark blue'") == "1\n2\n"
  })
}

test "only init makes an index, and it keeps one that's there" with scenarios {
  with_index(() => {
    for command in ["add a 1", "find few"] {
      expect run_command("other {command}")
        == failure(1, "there's no index there (make one with `init`)")
    }

    change("add a 1")
    change("init")
    expect output_of("find a") == "1\n"
  })
}

test "the folder can be named in any of the usual ways" with scenarios {
  folder = each("./idx", "idx/", "idx//", "idx/.", "idx/./", "idx/../idx")
  with_index(() => {
    expect run_command("{folder} init") == CommandResult {}
    expect run_command("{folder} add a 1") == CommandResult {}
    expect run_command("{folder} find a") == CommandResult { stdout: "1\n" }
    expect output_of("find a") == "1\n"
  })
}

test "a reader that goes away ends the tool with 141" with scenarios {
  with_index(() => {
    change("add a 1")
    process = start_command("idx find a")
    process.close_output()
    expect process.wait_for_exit(1m) == 141
  })
}
