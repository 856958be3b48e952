// These tests run the real main on a simulated machine.
import server/scenarios {
  CommandResult, check_concurrent, read_file_bytes, run_command, start_command,
}
import ./end_to_end/bad_input { bad_change }
import ./end_to_end/samples { long_tag, long_tags_batch, with_busy_index, with_long_tags }

// Runs a scene on a machine that has no files.
pub fn with_machine(scene: fn()) { scenarios.run(main, autostart: false, scene) }

// Runs a scene on a machine that has an empty index in the folder "idx".
pub fn with_index(scene: fn()) {
  with_machine(() => {
    expect output_of("init") == ""
    scene()
  })
}

// Runs a command on the index, which has to succeed.
pub fn output_of(command: Str, input: Str = "") -> Text {
  result = run_command("idx {command}", input: input)
  expect result.exit_code == 0 and result.stderr == ""
  result.stdout
}

pub fn change(command: Str, input: Str = "") { expect output_of(command, input) == "" }

// Returns the numbers, one on each line.
pub fn lines_of(numbers: [Int]) -> Text { numbers.map(number => "{number}\n").join("") }

// Returns a line for each number from `first` to `last`.
pub fn lines(first: Int, last: Int) -> Text {
  lines_of(List.filled_by(last - first + 1, i => first + i))
}

pub fn failure(exit_code: Int, message: Str) -> CommandResult {
  CommandResult { exit_code, stderr: "tagindex: {message}\n" }
}

test "tags are added, removed and intersected" with scenarios {
  with_index(() => {
    change("add red 7 3 18446744073709551615 3 0")
    change("add 'très grand' -", lines(1, 9000))
    change("add odd 1 -", "3 5\r\n\n7\n")
    expect output_of("find red") == "0\n3\n7\n18446744073709551615\n"
    expect output_of("find 'très grand' red odd red") == "3\n7\n"

    change("remove 'très grand' 3 99999")
    change("remove unknown 3")
    expect output_of("find red 'très grand'") == "7\n"
    expect output_of("find red unknown") == "" and output_of("find Red") == ""
  })
}

pub fn pages_file() -> List<u8> { read_file_bytes("idx/pages") else panic("there's no index") }

test "a small change only touches the first two pages, and a drain doesn't show" with scenarios {
  with_index(() => {
    change("add big -", lines(1, 9000))
    before = pages_file()
    change("remove big 2")
    change("add big 9001")
    change("add new 1 2 9001")
    expect pages_file()[8192..] == before[8192..]

    for _ in 0..2 {
      expect output_of("find big new") == "1\n9001\n"
      expect output_of("find big") == "1\n" + lines(3, 9001)
      change("drain")
    }

    expect pages_file()[4100..8192] == before[4100..8192] and pages_file()[8192..] != before[8192..]
  })
}

test "a change that overfills the pending area still comes after what was waiting" with scenarios {
  with_index(() => {
    change("add a 5 20000")
    change("remove b 5")
    change("remove a -", lines(1, 9000))
    change("remove b 6")
    change("add b -", lines(1, 9000))
    expect output_of("find a") == "20000\n" and output_of("find b") == lines(1, 9000)
  })
}

test "show says how each tag is stored, and what's pending" with scenarios {
  with_index(() => {
    expect output_of("show") == ""
    change("add many -", lines(1, 500))
    change("add few 1 2 3")
    change("add one 1")
    change("add most -", lines(1, 9000))
    change("add new 4 5")
    change("remove one 1")
    change("add empty -")
    expect output_of("show").lines() == [
      "few: inline, 3 records",
      "many: packed page, 500 records",
      "most: tree, 9000 records, 4 pages, 2 levels",
      "new: nothing stored; pending +2 -0",
      "one: inline, 1 record; pending +0 -1",
    ]

    change("drain")
    expect output_of("show one new") == "new: inline, 2 records\none: nothing stored\n"
    expect not output_of("show").contains("one")
  })
}

// Returns a batch that gives the tag to the records from `first` to `last`, or takes it off them.
fn batch_of(sign: Str, tag: Str, first: Int, last: Int) -> Text {
  List.filled_by(last - first + 1, i => "{sign}{first + i} {tag}\n").join("")
}

test "a list at the limit of its form only changes form in a drain" with scenarios {
  with_index(() => {
    change(
      "batch",
      batch_of("+", "few", 1, 32) + batch_of("+", "some", 1, 33) + batch_of("+", "many", 1, 4089),
    )

    change(
      "batch",
      "\u{feff}+33 few\n" + batch_of("-", "some", 18, 33) + batch_of("-", "many", 2045, 4089),
    )

    expect output_of("show").lines() == [
      "few: inline, 32 records; pending +1 -0",
      "many: tree, 4089 records, 3 pages, 2 levels; pending +0 -2045",
      "some: packed page, 33 records; pending +0 -16",
    ]

    expect output_of("check") == "ok: stored tags 3, pending changes 2062, pages 7, free pages 0\n"

    change("drain")
    expect output_of("show some unused many few").lines() == [
      "few: packed page, 33 records",
      "many: packed page, 2044 records",
      "some: packed page, 17 records",
      "unused: nothing stored",
    ]
  })
}

test "a batch changes several tags, and a record's last change counts" with scenarios {
  with_index(() => {
    change("add red 9")
    change("batch", "+1 red\n+1 dark blue\n-1 red\n\n-2 red\n+2 red\r\n-9 red\n+2 dark blue\n")
    expect output_of("find red") == "2\n" and output_of("find 'dark blue'") == "1\n2\n"
  })
}

// Returns what a search prints, with a space in place of each line's end but the last.
pub fn found_by(search: Str) -> Text { output_of("find {search}").lines().join(" ") }

test "only init makes an index, and it keeps one that's there" with scenarios {
  with_index(() => {
    for command in ["add a 1", "find few"] {
      expect run_command("other {command}")
        == failure(1, "there's no index there (make one with `init`)")
    }

    change("add a 1")
    change("init")
    expect output_of("find a") == "1\n"
  })
}

test "the folder can be named in any of the usual ways" with scenarios {
  folder = each("./idx", "idx/", "idx//", "idx/.", "idx/./", "idx/../idx")
  with_index(() => {
    expect run_command("{folder} init") == CommandResult {}
    expect run_command("{folder} add a 1") == CommandResult {}
    expect run_command("{folder} find a") == CommandResult { stdout: "1\n" }
    expect output_of("find a") == "1\n"
  })
}

test "a reader that goes away ends the tool with 141" with scenarios {
  with_index(() => {
    change("add a 1")
    process = start_command("idx find a")
    process.close_output()
    expect process.wait_for_exit(1m) == 141
  })
}

// Each of these is given no input, so `batch` has nothing to commit.
pub const every_command: List<Text> = [
  "init", "add grows 7", "remove grows 7", "batch", "find grows", "show grows", "drain", "check",
]

pub fn index_files() -> List<(Text, List<u8>)> {
  io.list_names("idx").map(name => (name, io.read("idx/{name}")))
}

table Concurrent | arguments: Str {
  add            | "idx add grows 2 36"
  remove         | "idx remove grows 2 3"
  drain          | "idx drain"
  find           | "idx find grows shrinks fills large"
  check          | "idx check"
  init           | "idx init"
}

test "two commands at once act as if one ran after the other" with scenarios {
  set_time_limit(120s)
  (first, second) = (each(Concurrent.all), each(Concurrent.all))
  with_busy_index(() => check_concurrent(first.arguments, second.arguments, reads: [
    "idx find grows", "idx show",
  ]))
}

test "a batch that splits the tree of tags can run beside another command" with scenarios {
  set_time_limit(120s)
  other = each("idx find {long_tag(1)} {long_tag(9)}", "idx remove {long_tag(9)} 1", "idx check")
  batch = long_tags_batch("+", 5, 9)
  with_long_tags(4, () => if each(true, false) {
    check_concurrent("idx batch", other, reads: ["idx show"], first_input: batch)
  } else {
    check_concurrent(other, "idx batch", reads: ["idx show"], second_input: batch)
  })
}

test "a search sees a record that's moving between tags as of one moment" with scenarios {
  set_time_limit(120s)
  search = each("here --or there", "here there --count")

  // The longer batch drains too.
  batch = "-7 here\n+7 there\n" + each("", long_tags_batch("+", 1, 5))
  with_index(() => {
    change("add here 7")
    change("drain")
    check_concurrent("idx batch", "idx find {search}", first_input: batch)
  })
}

test "two batches that skip lines act as if one ran after the other" with scenarios {
  with_index(
    () => check_concurrent(
      "idx batch --skip-bad",
      "idx batch --skip-bad",
      reads: ["idx find a", "idx find b"],
      first_input: "+1 a\nbad\n-1 b\n",
      second_input: "-1 a\nbad\n+1 b\nbad\n",
    )
  )
}

test "two runs of init at once make one index" with scenarios {
  with_machine(() => check_concurrent("idx init", "idx init"))
}

// This stands for a long search or a long change, until it's unlocked or dropped.
fn hold_index(access: turns.Access) -> io.File {
  file = if access is :search { io.open("idx/pages") } else { io.open_to_write("idx/pages") }
  file.lock(shared: access is :search)
  file
}

test "a change that's waiting goes before the searches that come after it" with scenarios {
  with_index(() => {
    // More searches could share this one's lock without end.
    reading = hold_index(:search)
    expect output_of("find a") == ""

    add = start_command("idx add a 1")
    expect add.wait_for_exit(1s) is none
    search = start_command("idx find a")
    expect search.wait_for_exit(1s) is none

    reading.unlock()
    expect add.wait_for_exit(1s) == 0 and search.wait_for_exit(1s) == 0
    expect search.stdout() == "1\n"
  })
}

test "changes that have waited for long aren't overtaken by one that has just come" with scenarios {
  with_index(() => {
    busy = hold_index(:change)
    adds = List.filled_by(6, record => start_command("idx add a {record}"))
    expect adds[0].wait_for_exit(5s) is none
    remove = start_command("idx remove a 0 1 2 3 4 5")
    expect remove.wait_for_exit(10ms) is none

    _ = take busy
    for command in adds + [remove] { expect command.wait_for_exit(1s) == 0 }
    expect output_of("find a") == ""
  })
}

type Errand = change | search | check | drain | init

// Even a short gap lets a command read its input, and start to wait.
table Gap | time: Duration {
  short   | 50ms
  long    | 3s
}

// A command that finds the index busy, and how long it is until the next one comes.
data Arrival { errand: Errand, gap: Gap, is_killed: Bool }
type Arrivals = List<Arrival> where 5 <= it.size <= 10

// A change adds its number to "seen", and makes it the only record of "last".
fn Errand.start(self, number: Int) -> scenarios.HostProcess {
  match self {
    :change => {
      removals = List.filled_by(10, other => "-{other} last\n").join("")
      start_command("idx batch", piped_input: "{removals}+{number} last\n+{number} seen\n".bytes)
    }
    :search => start_command("idx find seen")
    :check | :drain | :init => start_command("idx {@name}")
  }
}

test "commands take their turns as they came, and one that's killed holds nobody up" (
  arrivals: Arrivals,
) with scenarios {
  set_time_limit(120s)
  with_index(() => {
    busy = hold_index(:change)
    var commands = List<scenarios.HostProcess>()
    for number, arrival in arrivals {
      commands.push(arrival.errand.start(number))
      expect commands[number].wait_for_exit(arrival.gap.time) is none
    }

    for number, arrival in arrivals {
      if arrival.is_killed { commands[number].signal(:kill) }
    }

    _ = take busy
    var seen = List<Int>()
    for number, arrival in arrivals {
      expect commands[number].wait_for_exit(1s) == if arrival.is_killed { 137 } else { 0 }
      if arrival.is_killed { continue }
      if arrival.errand is :change { seen.push(number) }
      if arrival.errand is :search { expect commands[number].stdout() == lines_of(seen) }
    }

    expect output_of("find seen") == lines_of(seen)
    expect output_of("find last") == lines_of(seen.last_items(1))
  })
}

test "a search in line doesn't wait for the searches that are ahead of it" with scenarios {
  with_index(() => {
    change_under_way = pager.open("idx", :change)
    slow = start_command("idx find a")
    expect slow.wait_for_exit(1s) is none
    slow.signal(:stop)
    search = start_command("idx find a")
    expect search.wait_for_exit(1s) is none

    _ = take change_under_way
    expect search.wait_for_exit(1s) == 0 and slow.exit_code() is none
    slow.signal(:cont)
    expect slow.wait_for_exit(1s) == 0
  })
}

test "a batch that has to wait has only its reports on standard error" with scenarios {
  with_index(() => {
    busy = hold_index(:change)
    batch = start_command("idx batch --skip-bad", piped_input: "+1 a\nbad\n".bytes)
    expect batch.wait_for_exit(15s) is none

    _ = take busy
    expect batch.wait_for_exit(1s) == 0 and batch.stdout() == "skipped 1\n"
    expect batch.stderr() == "tagindex: line 2: {bad_change}\n"
  })
}

type Obstacle = line | file | folder

test "every command waits in silence, however long and for whatever" with scenarios {
  set_time_limit(120s)
  obstacle = each(Obstacle.all)
  with_machine(() => {
    io.make_folders("idx")
    if obstacle is not :folder { change("init") }
    busy = (
      if obstacle is :line { some(pager.open("idx", :change)) } else { none },
      if obstacle is :file { some(hold_index(:change)) } else { none },
      if obstacle is :folder { some(io.lock("idx/")) } else { none },
    )

    names = if obstacle is :folder { every_command[..1] } else { every_command[..] }
    commands = names.map(name => start_command("idx {name}", piped_input: "".bytes))
    expect commands[0].wait_for_exit(3m) is none
    expect commands.all(command => command.exit_code() is none)

    _ = take busy
    for command in commands {
      expect command.wait_for_exit(1s) == 0 and command.stderr() == ""
    }
  })
}

// Otherwise a slow one could empty an index that another had made and filled meanwhile.
test "init waits until it has the folder to itself" with scenarios {
  with_machine(() => {
    io.make_folders("idx")
    other = io.lock("idx/", shared: true)
    init = start_command("idx init")
    expect init.wait_for_exit(1s) is none and read_file_bytes("idx/pages") is none

    _ = take other
    expect init.wait_for_exit(1s) == 0
  })
}

test "a change that's under way leaves alone an index that takes its folder's name" with scenarios {
  with_index(() => {
    change("add red 1")
    expect run_command("next init") == CommandResult {}
    expect run_command("next add red 2") == CommandResult {}

    // The change has opened its index, and is waiting for a long search.
    reading = hold_index(:search)
    add = start_command("idx add blue 3")
    expect add.wait_for_exit(1s) is none

    io.rename("idx", "retired")
    io.rename("next", "idx")
    simulate(() => {
      reading.unlock()
      _ = add.wait_for_exit(1m)
    })

    expect output_of("find red") == "2\n" and output_of("find blue") == ""
    expect run_command("retired find red") == CommandResult { stdout: "1\n" }
    if add.wait_for_exit(1s) == 0 {
      expect run_command("retired find blue") == CommandResult { stdout: "3\n" }
    }
  })
}
