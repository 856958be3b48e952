import system { FakeDisk }
import ./fixtures { new_file }
import ./pages
import ./records { Record }

with Fs, Disk, FileInfo, FileControl = FakeDisk.new()

// The tags are long, so that few fit on a page, and half of them start outside ASCII.
fn tag_of(number: u8) -> Tag {
  "{if number % 2 == 0 { "z" } else { "é" }}{number}".pad_end(900)
}

fn entry_of(tag: Tag, record: Record?) -> Entry {
  Entry { tag, list: :inline(if record is some(only) { [only] } else { [] }) }
}

type Batch = List<(u8, Record?)> where it.size <= 40
type Batches = List<Batch> where it.size <= 8

test "the directory agrees with a Map" (batches: Batches, probes: Batch) {
  var file = new_file(), model = Map<Tag, Record?>()
  for batch in batches {
    changes = Map.of(batch, ((number, record)) => (tag_of(number), record))
    put(edit file, changes.keys().sorted().map(tag => entry_of(tag, changes[tag])))
    for tag, record in changes { model[tag] = record }
  }

  known = model.keys().sorted().filter(tag => model[tag] is not none)
  expect read_all(file).items == known.map(tag => entry_of(tag, model[tag]))

  wanted = Set.of(known + probes.map(probe => tag_of(probe.0))).keys().sorted()
  expect look_up(file, wanted) == wanted.map(tag => entry_of(tag, model.get(tag) else none))
}

test "the largest entry takes under a third of a page" {
  list = List.filled_by(32, i => Record(i) << 59)
  entries = [Entry { tag: "x".repeat(tags.max_tag_size), list: :inline(list) }]
  expect Entry.encode(entries).size == Entry.size_at(entries, 0)
  expect Entry.size_at(entries, 0) < pages.capacity / 3
}
