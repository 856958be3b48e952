// What `batch --skip-bad` skips, reports and counts.
import server/scenarios { CommandResult, run_command, write_file }
import ../main { change, failure, found_by, index_files, output_of, pages_file, with_index }
import ./bad_input { bad_change, bad_record, bad_tag, unfinished_line }

pub fn run_skipping(input: [u8]) -> CommandResult {
  run_command("idx batch --skip-bad", input: input)
}

// Returns the result of a batch that skips the lines with these numbers, for these reasons.
pub fn skipping(bad: [(Int, Str)]) -> CommandResult {
  CommandResult {
    stdout: "skipped {bad.size}\n",
    stderr: bad.map(((number, reason)) => "tagindex: line {number}: {reason}\n").join(""),
  }
}

test "with --skip-bad, a batch reports and counts its bad lines, and makes the others"
    with scenarios {
  with_index(() => {
    expect run_skipping("+1 cat\n+x cat\n+2 cat\n\n+3 a\tb\n+2 dog\n")
      == skipping([(2, bad_record), (5, bad_tag)])
    expect run_command("idx batch", input: "+9 cat\n+x cat\n") == failure(2, "line 2: {bad_record}")
    expect run_skipping("record tag\n \n-2\n+7 \n")
      == skipping([(1, bad_change), (2, bad_change), (3, bad_change), (4, bad_tag)])
    expect run_skipping(
      "+4 cat\r\n-1 cat\r\n-4\r\n\r\n-18446744073709551616 cat\r\n+18446744073709551615 cat\r\n"
    ) == skipping([(3, bad_change), (5, bad_record)])

    for input in ["-2 dog\n+5 dog\n", "", "\u{feff}\n\r\n"] {
      expect run_skipping(input) == CommandResult { stdout: "skipped 0\n" }
    }

    expect output_of("find cat") == "2\n4\n18446744073709551615\n"
    expect output_of("show")
      == "cat: nothing stored; pending +3 -1\ndog: nothing stored; pending +1 -1\n"
  })
}

// A line of a generated batch. Most of the bad ones are close to a change that would show.
table Line    | sign: Str | rest: Str              | reason: Str {
  adds        | "+"       | " a"                   | ""
  removes     | "-"       | " a"                   | ""
  adds_other  | "+"       | " très grand"          | ""
  no_sign     | ""        | " a"                   | bad_change
  indented    | " +"      | " a"                   | bad_change
  no_tag      | "-"       | ""                     | bad_change
  two_signs   | "+-"      | " unused"              | bad_record
  huge_record | "+1"      | "000000000000000000 a" | ""
  over_limit  | "+2"      | "000000000000000000 a" | bad_record
  empty_tag   | "+"       | " "                    | bad_tag
  tab         | "-"       | " a\t"                 | bad_tag
  inner_cr    | "+"       | " a\r+1 b"             | bad_tag
}

type Digit = Int where 0 <= it <= 3

// Each line has a digit between its sign and the rest. `none` is an empty line.
type Lines = List<(Line, Digit)?> where it.size <= 12

test "the index ends up as if the skipped lines hadn't been there" (given: Lines, has_cr: Bool)
    with scenarios {
  ending = if has_cr { "\r\n" } else { "\n" }
  var input = "", good = "", bad = List<(Int, Str)>()
  for at, entry in given {
    some((line, record)) = entry else {
      input.add(ending)
      continue
    }

    text = "{line.sign}{record}{line.rest}{ending}"
    input.add(text)
    if line.reason.is_empty() { good.add(text) } else { bad.push((at + 1, line.reason)) }
  }

  with_index(() => {
    change("add a 1 2")
    before = pages_file()
    change("batch", good)
    expected = index_files()

    write_file("idx/pages", before)
    expect run_skipping(input) == skipping(bad)
    expect index_files() == expected
  })
}

test "a line of any bytes or length is skipped by itself" with scenarios {
  with_index(() => {
    longest = "x".repeat(1000)
    input = concat([
      "\u{feff}record,tag\n+1 caf",
      [0xe9],
      "\n+2 {longest}\n-2 {longest}x\n+3 {longest.repeat(200)}\n",
      [0, 0xff],
      "\n\u{feff}-2 {longest}\n+4 {longest}\n",
    ])

    expect run_skipping(input) == skipping([
      (1, bad_change),
      (2, bad_tag),
      (4, bad_tag),
      (5, bad_tag),
      (6, bad_change),
      (7, bad_change),
    ])
    expect output_of("show") == "{longest}: nothing stored; pending +2 -0\n"
  })
}

test "a batch that fails prints no count, and says why after its reports" with scenarios {
  with_index(() => {
    (input, report) = ("+1 a\n+x a\n", "line 2: {bad_record}\ntagindex:")
    expect run_command("other batch --skip-bad", input: input)
      == failure(1, "{report} there's no index there (make one with `init`)")

    write_file("idx/pages", pages_file()[..4096])
    expect run_skipping(input) == failure(3, "{report} the index is damaged at page 1")
  })
}

test "--skip-bad doesn't skip an unfinished line, whatever it holds" with scenarios {
  with_index(() => {
    files = index_files()
    for last in ["+2 gold", "+2", "+x a", " ", "\r"] {
      expect run_skipping("+1 a\n+x a\n{last}")
        == failure(2, "line 2: {bad_record}\ntagindex: line 3: {unfinished_line}")
      expect index_files() == files
    }

    expect run_skipping("+7 late\n+x late\n+8 late")
      == failure(2, "line 2: {bad_record}\ntagindex: line 3: {unfinished_line}")
    expect found_by("late --count") == "0"
  })
}

test "only batch has --skip-bad, and its help says so" with scenarios {
  with_index(() => {
    for command in ["add", "remove"] {
      result = run_command("idx {command} a - --skip-bad", input: "1\n")
      expect result.exit_code == 2 and result.stdout == ""
    }

    expect output_of("show") == "" and output_of("batch --help").contains("\n  --skip-bad ")
    expect output_of("--help").contains("--skip-bad")
  })
}
