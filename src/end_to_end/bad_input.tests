// Input that's bad, or that stops in the middle of a line.
import server/scenarios { CommandResult, run_command, start_command }
import ../main { change, failure, index_files, output_of, with_index }

pub const bad_record = "a record is a whole number from 0 to 18446744073709551615"
pub const bad_tag = "a tag is 1 to 1,000 bytes of UTF-8, with no control characters"
pub const bad_change = "expected +RECORD TAG or -RECORD TAG"
pub const unfinished_line = "the input doesn't end with a newline, so it may have been cut short"

test "a command with any bad input changes nothing" with scenarios {
  with_index(() => {
    for word in ["x", "-1", "+1", "1.5", "''", "18446744073709551616"] {
      expect run_command("idx add a 1 {word}") == failure(2, bad_record)
    }

    expect run_command("idx add a -", input: "1\n2x\n") == failure(2, "line 2: {bad_record}")
    for line in ["1 a", "+1", " +1 a"] {
      expect run_command("idx batch", input: "+1 a\n{line}\n")
        == failure(2, "line 2: expected +RECORD TAG or -RECORD TAG")
    }

    expect run_command("idx batch", input: "+ a\n") == failure(2, "line 1: {bad_record}")
    expect run_command("idx batch", input: "+1 \n") == failure(2, "line 1: {bad_tag}")
    expect run_command("idx add '' 1") == failure(2, bad_tag)
    expect run_command("idx find {"a".repeat(1001)}") == failure(2, bad_tag)
    expect run_command("idx add a").exit_code == 2 and run_command("idx find").exit_code == 2
    expect output_of("find a") == ""
  })
}

test "input that stops in the middle of a line changes nothing" with scenarios {
  with_index(() => {
    expect run_command("idx batch", input: "+22 sunset\n+23 gold")
      == failure(2, "line 2: {unfinished_line}")
    expect run_command("idx add photo 7 -", input: "100\n20")
      == failure(2, "line 2: {unfinished_line}")

    change("batch", "")
    change("batch", "+24 sunset\r\n\n+23 golden hour\n")
    for (command, input) in [("remove sunset -", "24"), ("batch", "-23 golden hour\r")] {
      expect run_command("idx {command}", input: input) == failure(2, "line 1: {unfinished_line}")
    }

    expect output_of("show").lines()
      == ["golden hour: nothing stored; pending +1 -0", "sunset: nothing stored; pending +1 -0"]
  })
}

test "wherever input is cut, it's only taken if that's between lines" with scenarios {
  (command, text) = each(
    ("batch", "+22 très\r\n\n-1 a\n+23 golden hour\n"),
    ("add a 7 -", "100 200\r\n\n 300 \n"),
    ("remove a - 2", "1\r\n\r\n10\n"),
  )

  whole = concat([each("", "\u{feff}"), text])
  with_index(() => {
    change("add a 1 2")
    for size in 0..=whole.size {
      (input, files) = (whole[..size], index_files())
      result = run_command("idx {command}", input: input)
      if input.is_empty() or input.ends_with("\n") {
        expect result == CommandResult {}
      } else {
        expect result == failure(2, "line {input.split('\n').count()}: {unfinished_line}")
        expect index_files() == files
      }
    }
  })
}

test "a bad line is reported before an unfinished one that follows it" with scenarios {
  with_index(() => {
    expect run_command("idx add a -", input: "1\nx\n3") == failure(2, "line 2: {bad_record}")
    expect run_command("idx batch", input: "+1 \n+2 a") == failure(2, "line 1: {bad_tag}")
  })
}

test "a line that arrives in pieces isn't unfinished" with scenarios {
  with_index(() => {
    add = start_command("idx add a -")
    for byte in "\u{feff}100\r\n200\n".bytes {
      add.type_bytes([byte])
      expect add.wait_for_exit(1s) is none
    }

    add.close_input()
    expect add.wait_for_exit(1s) == 0 and output_of("find a") == "100\n200\n"
  })
}
