// Files that are damaged, cut short or partly put back as they were.
import io
import server/scenarios { CommandResult, read_file_bytes, run_command, write_file }
import ../journal
import ../main {
  change, every_command, failure, found_by, index_files, lines, output_of, pages_file, with_index,
}
import ./generated { Steps }
import ./layouts { save_in_first_layout }
import ./samples { make_busy, searches, with_busy_index }

test "damage to any page is reported, and never gives a wrong answer" with scenarios {
  with_index(() => {
    change("add few 1 2 3")
    change("add many -", lines(1, 100))
    change("add gone -", lines(1, 100))
    change("add most -", lines(1, 5000))
    change("remove gone -", lines(1, 100))
    change("drain")
    change("remove most 2")
    expect output_of("check") == "ok: stored tags 3, pending changes 1, pages 8, free pages 1\n"

    sound = pages_file()
    for page in 0..8 {
      var flipped = copy sound
      flipped[page * 4096 + 9] ^= 4
      for damaged in [flipped, sound[..page * 4096].list()] {
        write_file("idx/pages", damaged)
        expect run_command("idx check").exit_code == 3
        result = run_command("idx find few many most")
        expect result == CommandResult { stdout: "1\n3\n" }
          or (result.exit_code == 3 and result.stdout == "")
      }

      write_file("idx/pages", flipped)
      expect run_command("idx check") == failure(3, "the index is damaged at page {page}")
    }
  })
}

test "a search that meets damage prints none of what it had found" with scenarios {
  with_index(() => {
    change("add long -", lines(1, 12_000))
    change("add ends 1 6000 12000")

    // This is the second of the long list's three leaves.
    var flipped = pages_file()
    flipped[3 * 4096 + 9] ^= 4
    write_file("idx/pages", flipped)
    for search in ["long", "long --reverse", "long --count", "ends --or long", "ends --not long"] {
      expect run_command("idx find {search}") == failure(3, "the index is damaged at page 3")
    }

    expect found_by("long --limit 2") == "1 2" and found_by("long --after 11999") == "12000"
  })
}

// Returns the file with one of its pages taken from another.
fn with_page_of(current: [u8], other: [u8], page: Int) -> List<u8> {
  (start, end) = (page * 4096, (page + 1) * 4096)
  concat([current[..start], other[start..end], current[end..]])
}

test "an older copy of the header or of the pending page is reported" with scenarios {
  with_index(() => {
    empty = pages_file()
    change("add a 1")
    if each(true, false) { change("drain") }
    write_file("idx/pages", with_page_of(pages_file(), empty, page: each(0, 1)))
    for command in ["find a", "show", "check", "add a 2", "drain", "init"] {
      expect run_command("idx {command}") == failure(3, "the index is damaged at page 1")
    }
  })
}

test "an older copy of a list's page is reported, though its count is the same" with scenarios {
  with_index(() => {
    change("add a -", lines(1, 100))
    change("drain")
    earlier = pages_file()
    change("remove a 50")
    change("add a 500")
    change("drain")

    write_file("idx/pages", with_page_of(pages_file(), earlier, page: 2))
    expect run_command("idx find a") == failure(3, "the index is damaged at page 2")
    expect run_command("idx check") == failure(3, "the index is damaged at page 2")
  })
}

test "an older copy of any page is reported, and never gives a wrong answer" with scenarios {
  with_busy_index(() => {
    if each(false, true) { save_in_first_layout() }
    earlier = pages_file()
    change("add small -", lines(1, 40))
    change("drain")
    change("remove large 7")
    current = pages_file()
    answers = searches.map(search => run_command(search))

    for page in 0..earlier.size / 4096 {
      mixed = with_page_of(current, earlier, page)
      write_file("idx/pages", mixed)
      expect run_command("idx check").exit_code == if mixed == current { 0 } else { 3 }
      for at, search in searches {
        result = run_command(search)
        expect result == answers[at] or (result.exit_code == 3 and result.stdout == "")
      }
    }
  })
}

test "a page from another index is reported, though both had as many changes" with scenarios {
  with_index(() => {
    change("add a -", lines(1, 100))
    change("drain")
    for command in ["init", "add a -", "drain"] {
      expect run_command("other {command}", input: lines(101, 200)) == CommandResult {}
    }

    other = read_file_bytes("other/pages") else panic("there's no other index")
    write_file("idx/pages", with_page_of(pages_file(), other, page: 2))
    expect run_command("idx find a") == failure(3, "the index is damaged at page 2")
  })
}

test "the first two pages of an empty index don't pass for those of a full one" with scenarios {
  with_index(() => {
    empty = pages_file()
    change("add a -", lines(1, 9000))
    damaged = concat([empty, pages_file()[empty.size..]])
    write_file("idx/pages", damaged)
    for command in ["find a", "show", "check", "add b 1", "drain", "init"] {
      expect run_command("idx {command}")
        == failure(3, "the index is damaged: it has more than the 2 pages that its header counts")
    }

    expect pages_file() == damaged
  })
}

// A copy that's made in place, and is cut off, leaves one file's first pages and another's last.
test "check only passes a file that was once the index, and no change shortens one" (steps: Steps)
    with scenarios {
  set_time_limit(120s)
  with_index(() => {
    var history: List<List<u8>> = [pages_file()]
    for step in steps {
      step.run()
      history.push(pages_file())
    }

    current = pages_file()
    for earlier in history {
      for page_count in [1, 2, earlier.size / 4096] {
        mixed = concat([earlier[..page_count * 4096], current[page_count * 4096..]])
        write_file("idx/pages", mixed)
        expect run_command("idx check").exit_code == if history.has(mixed) { 0 } else { 3 }
        _ = run_command("idx add red 1")
        expect pages_file().size >= mixed.size
      }
    }
  })
}

test "a change to a file that's cut short is refused, and doesn't pad it" with scenarios {
  with_index(() => {
    change("add photo -", lines(1, 100_000))
    cut = pages_file()[..40_960].list()
    write_file("idx/pages", cut)
    for command in ["add sunset 8", "init"] {
      expect run_command("idx {command}")
        == failure(3, "the index is damaged: it's cut short, and should have 29 pages")
      expect pages_file() == cut
    }
  })
}

fn expect_damage_reported(damaged: [u8]) {
  write_file("idx/pages", damaged)
  files = index_files()
  for command in every_command {
    result = run_command("idx {command}")
    expect result.exit_code == 3 and result.stdout == ""
    expect index_files() == files
  }
}

// Returns the sizes below this one that are at the edge of a page, or a byte from it.
fn sizes_below(size: Int) -> List<Int> {
  List.filled_by(size / 4096, page => page * 4096).flat_map(at => [at, at + 1, at + 4095].list())
}

test "wherever a file is cut, every command reports it and leaves it alone" with scenarios {
  with_index(() => {
    if each(false, true) { make_busy() }
    if each(false, true) { save_in_first_layout() }
    sound = pages_file()
    for size in sizes_below(sound.size) { expect_damage_reported(sound[..size]) }
  })
}

// Leaves the journal of a change from one file to the other.
fn leave_journal(before: [u8], after: [u8]) {
  var new_pages = Map<u32, List<u8>>()
  for number, page in after.chunks(4096).list() {
    if before.slice(number * 4096, (number + 1) * 4096) != page { new_pages[u32(number)] = page }
  }

  to_save = journal.Journal { old_page_count: u32(before.size / 4096), new_pages }
  read_only = io.open("idx/pages")
  expect to_save.commit(io.Folder.open_to_edit("idx"), read_only) fails journal.Unfinished { .. }
}

test "beside a journal, a file may only lack the pages that its change adds" with scenarios {
  set_time_limit(120s)
  (command, grows_file) = each(("add grows 40", false), ("drain", true))
  has_begun = each(false, true)
  with_busy_index(() => {
    before = pages_file()
    change(command)
    (after, summary) = (pages_file(), output_of("check"))
    expect (after.size > before.size) == grows_file

    written = if has_begun { after } else { before }
    for size in sizes_below(written.size) + [written.size] {
      write_file("idx/pages", before)
      leave_journal(before, after)
      if size < before.size {
        expect_damage_reported(written[..size])
      } else {
        write_file("idx/pages", written[..size])
        expect output_of("init") == "" and output_of("check") == summary
        change("batch")
        expect pages_file()[8192..] == after[8192..] and output_of("check") == summary
      }
    }
  })
}
