// The options of `find`, and the searches that it refuses.
import server/scenarios { run_command }
import ../main { change, failure, found_by, output_of, with_index }
import ./bad_input { bad_tag }

// Runs a scene on a few tagged photos, whose changes are either pending or drained.
fn with_photos(scene: fn()) {
  with_index(() => {
    change("add cat 0 2 3 5 9 10 18446744073709551615")
    change("add dog 3 4 6 7 10 12")
    change("add 2025 0 2 3 4")
    change("add 2026 5 6 9 10 11 18446744073709551615")
    change("add hidden 2 9 11")
    change("batch", "+3 -raw\n+6 -raw\n+8 -raw\n+1 --or\n+6 --or\n")
    if each(false, true) { change("drain") }
    change("batch", "-9 hidden\n-4 dog\n")
    scene()
  })
}

test "a match has a tag of every group, and none of the --not tags" with scenarios {
  with_photos(() => {
    expect output_of("find cat --or dog 2025 --or 2026 --not hidden")
      == "0\n3\n5\n6\n9\n10\n18446744073709551615\n"
    expect found_by("--not 2025 dog --not hidden --and 2026 --or -raw --not cat") == "6"
    expect found_by("dog --or dog --or unused dog --not unused --not unused") == "3 6 7 10 12"
    expect found_by("dog --or 2025 --not dog") == "0 2 4" and found_by("dog --not dog") == ""
    expect found_by("unused --or missing") == "" and found_by("dog --not=cat") == "6 7 12"
  })
}

test "an option takes any word as its tag, and each word after -- is a plain tag" with scenarios {
  with_photos(() => {
    expect found_by("--and -raw --or --or --not cat") == "1 6 8"
    expect found_by("dog -- -raw --or") == "6" and found_by("dog -- --not cat") == ""
    for tag in ["--", "-h", "--help", "--not", "--and=x", "-", "-5"] {
      change("add -- {tag} 7 8")
      expect found_by("--and {tag}") == "7 8" and found_by("-- {tag}") == "7 8"
      expect found_by("hidden --or {tag} dog") == "7"
      expect found_by("--not {tag} dog") == "3 6 10 12"
    }

    expect found_by("-5 - dog") == "7"
  })
}

test "bounds leave out their own records, and a limit counts what's left" with scenarios {
  with_photos(() => {
    expect output_of("find cat --after 0 --not dog --limit 3 --not hidden")
      == "5\n9\n18446744073709551615\n"
    expect found_by("--before 10 cat --after 2") == "3 5 9"
    expect found_by("cat --limit 002 2026") == "5 9" and found_by("dog --limit=1") == "3"
    expect found_by("cat --before 1 --limit 18446744073709551615") == "0"
    expect found_by("cat --after 18446744073709551614") == "18446744073709551615"
    for options in [
      "--limit 0",
      "--before 0",
      "--after 18446744073709551615",
      "--after 2 --before 3",
      "--after 3 --before 3",
      "--after 9 --before 2",
    ] {
      expect found_by("cat {options}") == "" and found_by("cat {options} --reverse") == ""
    }
  })
}

test "a reversed search falls from its upper bound, and its limit keeps the highest"
    with scenarios {
  with_photos(() => {
    expect output_of("find --reverse --limit 4 --not hidden cat --or dog --or unused --before 12")
      == "10\n9\n7\n6\n"
    expect output_of("find --and -raw --or --or --not cat --reverse") == "8\n6\n1\n"
    expect found_by("cat --reverse 2025 --or 2026") == "18446744073709551615 10 9 5 3 2 0"
    expect found_by("cat --reverse --after 2 --before 10") == "9 5 3"
  })
}

test "a count is the number of records that the same search would have printed" with scenarios {
  with_photos(() => {
    bounds = "--after 2 --before 18446744073709551615"
    expect output_of("find cat --or dog --or cat --count {bounds} --limit 100") == "7\n"
    expect found_by("--count cat") == "7" and found_by("cat --count --reverse --limit 3") == "3"
    for search in ["unused", "cat --limit 0", "cat --before 0", "cat --not cat"] {
      expect output_of("find {search} --count") == "0\n"
    }
  })
}

// Returns the option with each of the authors from `first` to 299.
fn authors(option: Str, first: Int, step: Int = 1) -> Text {
  var text = ""
  for number in first..300 by step { text.add(" {option} u{number}") }
  text
}

test "a search may have hundreds of tags" with scenarios {
  with_index(() => {
    change("batch", List.filled_by(1200, i => "+{i + 1} all\n+{i + 1} u{(i + 1) % 300}\n").join(""))
    change(
      "batch",
      "+300 u7\n-301 u1\n+5 u0\n+18446744073709551615 all\n+0 u298\n-1198 u298\n+1196 u2\n",
    )

    expect found_by("all {authors("--not", 1)}") == "301 600 900 1198 1200 18446744073709551615"
    expect found_by("u0 {authors("--or", 1)} --or u0 --or unused --count") == "1199"
    mixed = "u0 {authors("--or", 2, step: 2)} {authors("--not", 0, step: 3)}"
    expect found_by("{mixed} --reverse --before 1200 --limit 4") == "1196 1192 1190 1186"
  })
}

test "the help for find has every option, and doesn't say that --limit can be repeated"
    with scenarios {
  with_index(() => {
    help = output_of("find --help")
    for option in [
      "and TAG", "or TAG", "not TAG", "after N", "before N", "reverse", "limit N", "count",
    ] {
      expect help.contains("\n  --{option} ")
    }

    expect not help.contains("repeated") and output_of("--help").contains("find --help")
  })
}

const misplaced_or = "--or has to come directly after a tag of its group"

fn expect_refused(search: Str) {
  result = run_command("idx find {search}")
  expect result.exit_code == 2 and result.stdout == ""
}

test "a search with no group, a misplaced --or or a bad tag is refused" with scenarios {
  with_photos(() => {
    for search in ["", "--", "--not cat"] {
      expect run_command("idx find {search}")
        == failure(2, "a search needs a tag that isn't after --not")
    }

    for search in ["--or cat", "--or cat dog", "cat --not hidden --or dog"] {
      expect run_command("idx find {search}") == failure(2, misplaced_or)
    }

    for option in ["--and", "--or", "--not"] {
      expect run_command("idx find cat {option} ''") == failure(2, bad_tag)
      expect_refused("cat {option}")
    }

    expect_refused("cat -raw")
  })
}

test "a bad or missing N is refused, as is an option that's given twice or splits a group"
    with scenarios {
  with_index(() => {
    for option in ["--after", "--before", "--limit"] {
      for word in ["x", "-1", "+1", "1.5", "''", "' 1'", "18446744073709551616"] {
        expect run_command("idx find cat {option} {word}")
          == failure(2, "N is a whole number from 0 to 18446744073709551615")
      }

      expect_refused("cat {option}")
      expect_refused("cat {option} --not dog")
    }

    for option in ["--after 1", "--before 1", "--reverse", "--limit 1", "--count"] {
      expect run_command("idx find {option} cat {option}")
        == failure(2, "only --and, --or and --not can be given more than once")
      expect run_command("idx find cat {option} --or dog") == failure(2, misplaced_or)
    }
  })
}
