import system { FakeDisk }

with Fs, Disk, FileInfo, FileControl = FakeDisk.new()

fn Pager.text_at(self, number: PageNumber) -> Text {
  @load(number, :packed, payload => payload.utf8_lossy())
}

// Makes an index whose pages 2 and 3 hold "a" and "b".
fn make_index() {
  create("index")
  var pager = open("index", :change)
  expect pager.add(:packed, "a") == 2 and pager.add(:packed, "b") == 3
  pager.set_directory(Root { page: 3, height: 1 })
  pager.commit()
}

test "only what's committed is kept" {
  make_index()
  var pager = open("index", :change)
  pager.write(2, :packed, "c")
  expect pager.text_at(2) == "c"
  _ = take pager

  create("index")
  reopened = open("index", :search)
  expect reopened.text_at(2) == "a" and reopened.directory() == Root { page: 3, height: 1 }
}

test "freed pages are used again before the file grows" {
  make_index()
  var pager = open("index", :change)
  pager.free(2)
  expect pager.add(:packed, "in place") == 2
  pager.free(2)
  pager.free(3)
  pager.commit()

  pager = open("index", :change)
  expect pager.free_pages() == [2, 3]
  expect List.filled_by(3, _ => pager.add(:packed, "new")) == [2, 3, 4]
}

// Saves a change to page 2 in the journal, but fails to put it in place.
fn leave_journal(text: Str) {
  var pager = open("index", :change)
  pager.write(2, :packed, text)
  pager.file = io.open("index/pages")
  expect pager.commit() fails journal.Unfinished { .. }
}

test "a search reads through a leftover journal, and leaves the files alone" {
  make_index()
  leave_journal("c")

  files = copy Fs.files
  expect open("index", :search).text_at(2) == "c"
  expect Fs.files == files
  expect open("index", :change).text_at(2) == "c"
  expect io.list_names("index") == ["pages"]
}

test "a header that a cut-off commit has torn is read from the journal" {
  make_index()
  leave_journal("c")
  io.open_to_write("index/pages")
    .write_at(0, List.filled(each(512, 2 * page_size), each(u8(0), 0xff)))
  for access in Access.all { expect open("index", access).text_at(2) == "c" }
}

test "a journal that comes back after a later commit is damage, and isn't applied" {
  make_index()
  leave_journal("c")
  saved = io.read("index/journal")

  // It's harmless until then.
  _ = open("index", :change)
  io.save("index/journal", saved)
  var pager = open("index", :change)
  pager.write(2, :packed, "d")
  pager.commit()

  io.save("index/journal", saved)
  files = copy Fs.files
  expect open("index", each(Access.all)) fails Damaged.journal
  expect Fs.files == files
}

fn flip_header_byte(at: Int) {
  io.open_to_write("index/pages").write_at(at, [io.read("index/pages")[at] ^ 1])
}

test "an older journal isn't taken to mend a damaged header" {
  make_index()
  leave_journal("c")
  saved = io.read("index/journal")
  var pager = open("index", :change)
  pager.write(2, :packed, "d")
  pager.commit()

  io.save("index/journal", saved)
  flip_header_byte(3000)
  expect open("index", each(Access.all)) fails Damaged.journal
}

// Where the header names its version. Without that, only the file's length shows a later commit.
fn is_version_byte(at: Int) -> Bool { 32 <= at < 36 }

type Later = pending_only | in_place | growing
type Laters = List<Later> where it.size <= 3

test "whichever byte of the header is damaged, only the latest journal mends it" (laters: Laters) {
  make_index()
  leave_journal("c")
  saved = io.read("index/journal")
  for later in laters {
    var pager = open("index", :change)
    match later {
      :pending_only => pager.write(pending_page, :pending, "d")
      :in_place => pager.write(2, :packed, "d")
      :growing => _ = pager.add(:packed, "d")
    }

    pager.commit()
  }

  sound = io.read("index/pages")
  for at in List.filled_by(80, i => i) + [page_size - 1] {
    io.save("index/pages", sound)
    io.save("index/journal", saved)
    flip_header_byte(at)
    files = copy Fs.files
    for access in Access.all {
      if laters.is_empty() {
        expect open("index", access).text_at(2) == "c"
      } else if not is_version_byte(at) or laters.has(:growing) {
        expect open("index", access) fails Damaged.journal
        expect Fs.files == files
      }
    }
  }
}

// Makes an index anew, and returns its file and the journal of one more commit.
fn rebuild_index(commits: Int) -> (List<u8>, List<u8>) {
  io.remove_tree("index")
  make_index()
  for _ in 0..commits {
    var pager = open("index", :change)
    pager.write(2, :packed, "b")
    pager.commit()
  }

  leave_journal("c")
  saved = io.read("index/journal")
  io.remove("index/journal")
  (io.read("index/pages"), saved)
}

fn read_every_page() {
  pager = open("index", :search)
  _ = pager.text_at(2) + pager.text_at(3)
}

test "no page or journal of one index passes in another" {
  (other_file, other_journal) = rebuild_index(each(0..4))
  (own_file, _) = rebuild_index(each(0..4))
  read_every_page()

  for at in 0..own_file.size by page_size {
    io.open_to_write("index/pages").write_at(at, other_file[at..at + page_size])
    expect read_every_page() fails Damaged.page(_)
    io.save("index/pages", own_file)
  }

  io.save("index/journal", other_journal)
  for access in Access.all { expect open("index", access) fails Damaged.journal }
  expect io.read("index/pages") == own_file
}

test "a journal isn't applied to an older copy of the file" {
  create("index")
  empty = io.read("index/pages")
  make_index()
  leave_journal("c")
  io.save("index/pages", empty)
  expect open("index", each(Access.all)) fails Damaged.journal
}

test "a page that the file doesn't have is damage" {
  make_index()
  pager = open("index", :search)
  io.open_to_write("index/pages").resize(3 * page_size + 100)
  expect pager.text_at(3) fails Damaged.page(3)
  expect pager.text_at(4) fails Damaged.page(4)
  expect open("index", :search) fails Damaged.cut_short(4)
}

test "a file that's cut while a change is being worked out is left alone" {
  make_index()
  var pager = open("index", :change)
  pager.write(2, :packed, "c")
  io.open_to_write("index/pages").resize(4 * page_size - 1)

  files = copy Fs.files
  expect pager.commit() fails Damaged.cut_short(4)
  expect Fs.files == files
}

test "a sound page that's past the header's count is damage" {
  make_index()
  pager = open("index", :search)
  io.open_to_write("index/pages").write_at(4 * page_size, pages.seal(4, 0, :packed, "left over"))
  expect pager.text_at(4) fails Damaged.page(4)
  expect open("index", :search) fails Damaged.too_long(4)
}

test "a file that has all the pages it can have refuses another" {
  make_index()
  var pager = open("index", :change)
  pager.header.page_count = PageNumber.max_value()
  expect pager.add(:packed, "c") fails io.Error { reason: :too_large, .. }
}

test "an index isn't made by accident, or over other files" {
  expect open("index", each(Access.all)) fails NoIndex {}
  io.make_folders("index")
  io.save("index/journal", "mine")
  expect create("index") fails Damaged.journal
  io.rename("index/journal", "index/pages")
  expect create("index") fails Damaged.page(0)
  expect io.read_text("index/pages") == "mine"
}

test "a free list that leads back into itself is damage" {
  make_index()
  var pager = open("index", :change)
  target = each(PageNumber(2), 3)
  pager.header.first_free = 2
  pager.write(2, :free, PageNumber(3).le_bytes())
  pager.write(3, :free, target.le_bytes())
  pager.commit()

  expect open("index", :search).free_pages() fails Damaged.page(number) and number == target
}

fn make_first_layout() {
  io.make_folders("index")
  header = pages.seal(0, 0, :header, concat(["tagindex 1\n", [2, 0, 0, 0, 0, 0, 0, 0]]))
  io.save("index/pages", header + pages.seal(1, 0, :pending, []))
}

test "an empty index in the first layout can be opened" {
  make_first_layout()
  expect open("index", :search).header == Header {}
}

test "an older copy of a page is damage, even if it holds the same" {
  make_index()
  earlier = io.read("index/pages")[2 * page_size..3 * page_size].list()
  var pager = open("index", :change)
  pager.write(2, :packed, "a")
  pager.commit()

  io.open_to_write("index/pages").write_at(2 * page_size, earlier)
  expect open("index", :search).text_at(2) fails Damaged.page(2)
  expect open("index", :search).text_at(3) == "b"
}

// Page numbers on each side of where the ledger needs another node or another level.
const far_pages: List<PageNumber> = [
  2, 499, 500, 999, 1000, 249_999, 250_000, 124_999_999, 125_000_000, 4_000_000_000,
]

type FarPage = Int where 0 <= it < 10
type Commits = List<List<FarPage>> where it.size <= 6

test "the ledger agrees with a Map, at every height" (commits: Commits) {
  create("index")
  var pager = open("index", :change), model = Map<PageNumber, Version>()
  pager.header.page_count = 4_000_000_001
  for commit in commits {
    // Such a file would be too large to save, so this does the rest of a commit in memory.
    written = Set.of(commit.map(at => far_pages[at])).keys().sorted()
    pager.update_ledger(written)
    pager.header.version = pager.new_version()
    expect decode_header(pager.header.encode()) == pager.header
    pager.saved_header = pager.header

    for number in written { model[number] = pager.header.version }
    for number in far_pages {
      expect pager.saved_version(number) == (model.get(number) else 0)
    }

    expect pager.ledger_pages().sorted() == pager.new_pages.keys().sorted()
  }
}

// Makes an index whose ledger has just outgrown the header, in its second commit.
fn make_long_index() {
  create("index")
  for count in [498, 2] {
    var pager = open("index", :change)
    for _ in 0..count { _ = pager.add(:packed, "old") }
    pager.commit()
  }
}

test "an older copy of a ledger page is damage, even along with the page that it lists" {
  make_long_index()
  earlier = io.read("index/pages")
  var pager = open("index", :change)
  expect pager.ledger_pages() == [502, 503]
  pager.write(7, :packed, "new")
  pager.commit()

  for number in [7, 502] {
    at = number * page_size
    io.open_to_write("index/pages").write_at(at, earlier[at..at + page_size])
    expect open("index", :search).text_at(7) fails Damaged.page(found) and Int(found) == number
    expect open("index", :search).text_at(500) == "old"
  }

  expect open("index", :search).ledger_pages() fails Damaged.page(502)
}

test "after a power cut at any point, the ledger agrees with the pages" {
  make_long_index()
  var pager = open("index", :change)
  for number in [PageNumber(7), 500] { pager.write(number, :packed, "new") }
  Disk.power_loss_after = each(0..16)
  var is_done = true
  pager.commit() catch _ { is_done = false }
  Disk.restart(each(0..4))

  for access in Access.all {
    reopened = open("index", access)
    texts = [7, 8, 500].map(number => reopened.text_at(PageNumber(number)))
    expect texts == ["new", "old", "new"] or (not is_done and texts == ["old", "old", "old"])
  }
}

test "versions wrap around" {
  create("index")
  var pager = open("index", :change)
  pager.saved_header.version = Version.max_value() - 1
  pager.write(pending_page, :pending, [])
  pager.commit()

  for number in [PageNumber(2), 3] {
    pager = open("index", :change)
    expect pager.add(:packed, "a") == number
    pager.commit()
  }

  pager = open("index", :search)
  expect pager.header.version == 1 and pager.text_at(2) == "a" and pager.text_at(3) == "a"
}

test "a journal in the first layout is still finished" {
  make_first_layout()
  new_pages = Map.of_pairs([(pending_page, pages.seal(pending_page, 0, :pending, "new"))])
  change = Journal { old_page_count: 2, new_pages }
  folder = io.Folder.open_to_edit("index")
  expect change.commit(folder, io.open("index/pages")) fails journal.Unfinished { .. }
  for access in Access.all {
    expect open("index", access).pending_payload() == "new".bytes
  }
}
