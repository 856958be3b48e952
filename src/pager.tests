import system { FakeDisk }

with Fs, Disk, FileInfo, FileControl = FakeDisk.new()

fn Pager.text_at(self, number: PageNumber) -> Text {
  @load(number, :packed, payload => payload.utf8_lossy())
}

// Makes an index whose pages 2 and 3 hold "a" and "b".
fn make_index() {
  create("index")
  var pager = open("index", :change)
  expect pager.add(:packed, "a") == 2 and pager.add(:packed, "b") == 3
  pager.set_directory(Root { page: 3, height: 1 })
  pager.commit()
}

test "only what's committed is kept" {
  make_index()
  var pager = open("index", :change)
  pager.write(2, :packed, "c")
  expect pager.text_at(2) == "c"
  _ = take pager

  create("index")
  reopened = open("index", :search)
  expect reopened.text_at(2) == "a" and reopened.directory() == Root { page: 3, height: 1 }
}

test "freed pages are used again before the file grows" {
  make_index()
  var pager = open("index", :change)
  pager.free(2)
  expect pager.add(:packed, "in place") == 2
  pager.free(2)
  pager.free(3)
  pager.commit()

  pager = open("index", :change)
  expect pager.free_pages() == [2, 3]
  expect List.filled_by(3, _ => pager.add(:packed, "new")) == [2, 3, 4]
}

test "a search reads through an unfinished journal, and leaves the files alone" {
  make_index()
  new_pages = Map.of_pairs([(PageNumber(2), pages.seal(2, 0, :packed, "c"))])
  read_only = io.open("index/pages")
  expect Journal { old_page_count: 4, new_pages }.commit(
    "index",
    read_only,
  ) fails journal.Unfinished { .. }

  files = copy Fs.files
  expect open("index", :search).text_at(2) == "c"
  expect Fs.files == files
  expect open("index", :change).text_at(2) == "c"
  expect io.list_names("index") == ["pages"]
}

test "a page that the file doesn't have is damage" {
  make_index()
  io.open_to_write("index/pages").resize(3 * page_size + 100)
  pager = open("index", :search)
  expect pager.text_at(3) fails Damaged.page(3)
  expect pager.text_at(4) fails Damaged.page(4)
}

test "an index isn't made by accident, or over other files" {
  expect open("index", each(Access.all)) fails NoIndex {}
  io.make_folders("index")
  io.save("index/journal", "mine")
  expect create("index") fails Damaged.journal
  io.rename("index/journal", "index/pages")
  expect create("index") fails Damaged.page(0)
  expect io.read_text("index/pages") == "mine"
}

test "a free list that leads back into itself is damage" {
  make_index()
  var pager = open("index", :change)
  target = each(PageNumber(2), 3)
  pager.header.first_free = 2
  pager.write(2, :free, PageNumber(3).le_bytes())
  pager.write(3, :free, target.le_bytes())
  pager.commit()

  expect open("index", :search).free_pages() fails Damaged.page(number) and number == target
}

test "an empty index in the first layout can be opened" {
  io.make_folders("index")
  header = pages.seal(0, 0, :header, concat(["tagindex 1\n", [2, 0, 0, 0, 0, 0, 0, 0]]))
  io.save("index/pages", header + pages.seal(1, 0, :pending, []))
  expect open("index", :search).header == Header {}
}
