// Commands that run at the same time, and the order in which they take their turns.
import io
import server/scenarios {
  CommandResult, check_concurrent, read_file_bytes, run_command, start_command,
}
import ../main { change, every_command, lines_of, output_of, with_index, with_machine }
import ../pager
import ../turns
import ./bad_input { bad_change }
import ./samples { long_tag, long_tags_batch, with_busy_index, with_long_tags }

table Concurrent | arguments: Str {
  add            | "idx add grows 2 36"
  remove         | "idx remove grows 2 3"
  drain          | "idx drain"
  find           | "idx find grows shrinks fills large"
  check          | "idx check"
  init           | "idx init"
}

test "two commands at once act as if one ran after the other" with scenarios {
  set_time_limit(120s)
  (first, second) = (each(Concurrent.all), each(Concurrent.all))
  with_busy_index(() => check_concurrent(first.arguments, second.arguments, reads: [
    "idx find grows", "idx show",
  ]))
}

test "a batch that splits the tree of tags can run beside another command" with scenarios {
  set_time_limit(120s)
  other = each("idx find {long_tag(1)} {long_tag(9)}", "idx remove {long_tag(9)} 1", "idx check")
  batch = long_tags_batch("+", 5, 9)
  with_long_tags(4, () => if each(true, false) {
    check_concurrent("idx batch", other, reads: ["idx show"], first_input: batch)
  } else {
    check_concurrent(other, "idx batch", reads: ["idx show"], second_input: batch)
  })
}

test "a search sees a record that's moving between tags as of one moment" with scenarios {
  set_time_limit(120s)
  search = each("here --or there", "here there --count")

  // The longer batch drains too.
  batch = "-7 here\n+7 there\n" + each("", long_tags_batch("+", 1, 5))
  with_index(() => {
    change("add here 7")
    change("drain")
    check_concurrent("idx batch", "idx find {search}", first_input: batch)
  })
}

test "two batches that skip lines act as if one ran after the other" with scenarios {
  with_index(
    () => check_concurrent(
      "idx batch --skip-bad",
      "idx batch --skip-bad",
      reads: ["idx find a", "idx find b"],
      first_input: "+1 a\nbad\n-1 b\n",
      second_input: "-1 a\nbad\n+1 b\nbad\n",
    )
  )
}

test "two runs of init at once make one index" with scenarios {
  with_machine(() => check_concurrent("idx init", "idx init"))
}

// This stands for a long search or a long change, until it's unlocked or dropped.
fn hold_index(access: turns.Access) -> io.File {
  file = if access is :search { io.open("idx/pages") } else { io.open_to_write("idx/pages") }
  file.lock(shared: access is :search)
  file
}

test "a change that's waiting goes before the searches that come after it" with scenarios {
  with_index(() => {
    // More searches could share this one's lock without end.
    reading = hold_index(:search)
    expect output_of("find a") == ""

    add = start_command("idx add a 1")
    expect add.wait_for_exit(1s) is none
    search = start_command("idx find a")
    expect search.wait_for_exit(1s) is none

    reading.unlock()
    expect add.wait_for_exit(1s) == 0 and search.wait_for_exit(1s) == 0
    expect search.stdout() == "1\n"
  })
}

test "changes that have waited for long aren't overtaken by one that has just come" with scenarios {
  with_index(() => {
    busy = hold_index(:change)
    adds = List.filled_by(6, record => start_command("idx add a {record}"))
    expect adds[0].wait_for_exit(5s) is none
    remove = start_command("idx remove a 0 1 2 3 4 5")
    expect remove.wait_for_exit(10ms) is none

    _ = take busy
    for command in adds + [remove] { expect command.wait_for_exit(1s) == 0 }
    expect output_of("find a") == ""
  })
}

type Errand = change | search | check | drain | init

// Even a short gap lets a command read its input, and start to wait.
table Gap | time: Duration {
  short   | 50ms
  long    | 3s
}

// A command that finds the index busy, and how long it is until the next one comes.
data Arrival { errand: Errand, gap: Gap, is_killed: Bool }
type Arrivals = List<Arrival> where 5 <= it.size <= 10

// A change adds its number to "seen", and makes it the only record of "last".
fn Errand.start(self, number: Int) -> scenarios.HostProcess {
  match self {
    :change => {
      removals = List.filled_by(10, other => "-{other} last\n").join("")
      start_command("idx batch", piped_input: "{removals}+{number} last\n+{number} seen\n".bytes)
    }
    :search => start_command("idx find seen")
    :check | :drain | :init => start_command("idx {@name}")
  }
}

test "commands take their turns as they came, and one that's killed holds nobody up" (
  arrivals: Arrivals,
) with scenarios {
  set_time_limit(120s)
  with_index(() => {
    busy = hold_index(:change)
    var commands = List<scenarios.HostProcess>()
    for number, arrival in arrivals {
      commands.push(arrival.errand.start(number))
      expect commands[number].wait_for_exit(arrival.gap.time) is none
    }

    for number, arrival in arrivals {
      if arrival.is_killed { commands[number].signal(:kill) }
    }

    _ = take busy
    var seen = List<Int>()
    for number, arrival in arrivals {
      expect commands[number].wait_for_exit(1s) == if arrival.is_killed { 137 } else { 0 }
      if arrival.is_killed { continue }
      if arrival.errand is :change { seen.push(number) }
      if arrival.errand is :search { expect commands[number].stdout() == lines_of(seen) }
    }

    expect output_of("find seen") == lines_of(seen)
    expect output_of("find last") == lines_of(seen.last_items(1))
  })
}

test "a search in line doesn't wait for the searches that are ahead of it" with scenarios {
  with_index(() => {
    change_under_way = pager.open("idx", :change)
    slow = start_command("idx find a")
    expect slow.wait_for_exit(1s) is none
    slow.signal(:stop)
    search = start_command("idx find a")
    expect search.wait_for_exit(1s) is none

    _ = take change_under_way
    expect search.wait_for_exit(1s) == 0 and slow.exit_code() is none
    slow.signal(:cont)
    expect slow.wait_for_exit(1s) == 0
  })
}

test "a batch that has to wait has only its reports on standard error" with scenarios {
  with_index(() => {
    busy = hold_index(:change)
    batch = start_command("idx batch --skip-bad", piped_input: "+1 a\nbad\n".bytes)
    expect batch.wait_for_exit(15s) is none

    _ = take busy
    expect batch.wait_for_exit(1s) == 0 and batch.stdout() == "skipped 1\n"
    expect batch.stderr() == "tagindex: line 2: {bad_change}\n"
  })
}

type Obstacle = line | file | folder

test "every command waits in silence, however long and for whatever" with scenarios {
  set_time_limit(120s)
  obstacle = each(Obstacle.all)
  with_machine(() => {
    io.make_folders("idx")
    if obstacle is not :folder { change("init") }
    busy = (
      if obstacle is :line { some(pager.open("idx", :change)) } else { none },
      if obstacle is :file { some(hold_index(:change)) } else { none },
      if obstacle is :folder { some(io.lock("idx/")) } else { none },
    )

    names = if obstacle is :folder { every_command[..1] } else { every_command[..] }
    commands = names.map(name => start_command("idx {name}", piped_input: "".bytes))
    expect commands[0].wait_for_exit(3m) is none
    expect commands.all(command => command.exit_code() is none)

    _ = take busy
    for command in commands {
      expect command.wait_for_exit(1s) == 0 and command.stderr() == ""
    }
  })
}

// Otherwise a slow one could empty an index that another had made and filled meanwhile.
test "init waits until it has the folder to itself" with scenarios {
  with_machine(() => {
    io.make_folders("idx")
    other = io.lock("idx/", shared: true)
    init = start_command("idx init")
    expect init.wait_for_exit(1s) is none and read_file_bytes("idx/pages") is none

    _ = take other
    expect init.wait_for_exit(1s) == 0
  })
}

test "a change that's under way leaves alone an index that takes its folder's name" with scenarios {
  with_index(() => {
    change("add red 1")
    expect run_command("next init") == CommandResult {}
    expect run_command("next add red 2") == CommandResult {}

    // The change has opened its index, and is waiting for a long search.
    reading = hold_index(:search)
    add = start_command("idx add blue 3")
    expect add.wait_for_exit(1s) is none

    io.rename("idx", "retired")
    io.rename("next", "idx")
    simulate(() => {
      reading.unlock()
      _ = add.wait_for_exit(1m)
    })

    expect output_of("find red") == "2\n" and output_of("find blue") == ""
    expect run_command("retired find red") == CommandResult { stdout: "1\n" }
    if add.wait_for_exit(1s) == 0 {
      expect run_command("retired find blue") == CommandResult { stdout: "3\n" }
    }
  })
}
