import system { FakeDisk }

with Fs, Disk, FileInfo, FileControl = FakeDisk.new()

fn add(tag: Tag, records: [Record]) {
  change("index", Map.of_pairs([(copy tag, Delta.new(copy records, []))]))
}

// Returns how many reads the search makes beyond those for a tag that's inline.
fn extra_reads(wanted: [Tag], expected: [Record]) -> Int {
  start = Disk.read_at.calls.size
  _ = find("index", ["inline"])
  middle = Disk.read_at.calls.size
  expect find("index", wanted) == expected.list()
  (Disk.read_at.calls.size - middle) - (middle - start)
}

test "a search reads its shortest list, and only the leaves of the others that could match" {
  // The long tag comes both before and after the short one, by name and on the command line.
  long: Tag = each("a long", "z long")
  pager.create("index")
  add("inline", [7, 9, 39_000, 50_000])
  add("packed", List.filled_by(100, i => Record(39_950 + i)))
  add(long, List.filled_by(40_000, i => Record(i)))

  // The tree has a branch and ten leaves.
  expect extra_reads([long], List.filled_by(40_000, i => Record(i))) == 11
  expect extra_reads([long, "inline"], [7, 9, 39_000]) == 3
  expect extra_reads(["inline", long], [7, 9, 39_000]) == 3
  expect extra_reads([long, "packed"], List.filled_by(50, i => Record(39_950 + i))) == 3
  expect extra_reads([long, "unknown"], []) == 0
}
