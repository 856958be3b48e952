// Files that earlier releases saved.
import crc
import io
import server/scenarios { run_command, write_file }
import ../main { pages_file, with_index }
import ../pager
import ../pages
import ./crashes { expect_drain_not_to_show }
import ./samples { make_busy, searches, with_busy_index }

// If this fails, see whether files that were saved earlier can still be read. If they can't, change
// the signature in the header.
test "the file's layout hasn't changed" with scenarios {
  with_index(() => {
    write_file("idx/pages", pager.empty_file(version: 0))
    make_busy()
    expect crc.crc32(0, pages_file()) == 4145177910
  })
}

// Rewrites the index as it would have been saved before pages had versions.
pub fn save_in_first_layout() {
  io.sync("idx")  // Otherwise a power cut could bring back a journal in today's layout.
  var file = pages_file()
  header = concat(["tagindex 1\n", file[19..32]])
  file[..4096].copy_from(pages.seal(0, 0, :header, header))
  for number in 1..file.size / 4096 {
    edit page = file[number * 4096..(number + 1) * 4096]
    page.store_le32(0, crc.crc32c(crc.crc32c(0, u32(number).le_bytes()), page[4..]))
  }

  write_file("idx/pages", file)
}

test "a file in the first layout can still be searched and changed" with scenarios {
  with_busy_index(() => {
    reads = searches + ["idx show", "idx check"]
    before = reads.map(command => run_command(command))
    save_in_first_layout()
    expect crc.crc32(0, pages_file()) == 3135501612  // This is what the first release saved.
    expect reads.map(command => run_command(command)) == before
    expect_drain_not_to_show(searches)
  })
}
