import system { FakeDisk }
import ./directory { Entry }
import ./fixtures { new_file }
import ./lists { Stored }
import ./packing
import ./pager { Pager }
import ./records { Record }

with Fs, Disk, FileInfo, FileControl = FakeDisk.new()

// Makes an index with a tag for each list that `build` returns. Its pages all have good checksums.
fn make_index<E>(build: fn(edit Pager) -> List<Stored> fails E) {
  var file = new_file()
  stored = build(edit file)
  directory.put(edit file, List.filled_by(stored.size, i => Entry {
    tag: i.zero_pad(3),
    list: stored[i],
  }))

  file.commit()
}

fn add_page(edit file: Pager, count: Size) -> Stored {
  :page(count, file.add(:packed, packing.pack(List.filled_by(count, i => Record(i)))))
}

test "a sound index passes" {
  make_index((edit file) => [add_page(edit file, 17), :inline([1])])
  expect check("index") == Summary { tag_count: 2, page_count: 4, free_count: 0, pending_count: 0 }
}

test "the ledger's pages are accounted for" {
  make_index((edit file) => List.filled_by(500, _ => add_page(edit file, 17)))
  expect pager.open("index", :search).ledger_pages().size == 2
  expect check("index").tag_count == 500
}

test "a page that nothing uses is found" {
  make_index((edit file) => [add_page(edit file, 40), add_page(edit file, 40)][..1].list())
  expect check("index") fails Damaged.page(3)
}

test "a page that two tags share is found" {
  make_index((edit file) => List.filled(2, add_page(edit file, 40)))
  expect check("index") fails Damaged.page(2)
}

test "a list that's too short for its form is found" {
  make_index((edit file) => [add_page(edit file, 16)])
  expect check("index") fails Damaged.page(2)
}

test "a wrong count is found" {
  make_index((edit file) => {
    _ = add_page(edit file, 40)
    [:page(41, 2)]
  })

  expect check("index") fails Damaged.page(2)
}
