// The tree of tags, each with its stored list. A tag that has no records has no entry.
import ./lists { Stored }
import ./nodes { Item, Keyed }
import ./packing
import ./pager { Pager }
import ./tags { Tag }
import ./trees { Contents }

pub data Entry { tag: Tag, list: Stored }

pub Entry is Keyed {
  fn key(self) -> List<u8> { @tag.bytes }
}

pub Entry is Item {
  kind = :tag_leaf

  fn size_at(entries: [Entry], at: Int) -> Int {
    packing.field_size(entries[at].tag.size) + packing.field_size(entries[at].list.encode().size)
  }

  fn encode(entries: [Entry]) -> List<u8> {
    var out = List<u8>()
    for entry in entries {
      packing.put_field(edit out, entry.tag)
      packing.put_field(edit out, entry.list.encode())
    }

    out
  }

  fn decode(payload: [u8]) -> List<Entry>? {
    var entries = List<Entry>(), at = 0
    while at < payload.size {
      tag = try tags.parse(try packing.read_field(payload, edit at))
      list = try lists.decode(try packing.read_field(payload, edit at))
      entries.push(Entry { tag, list })
    }

    entries
  }
}

// Returns an entry for each of the tags, which have to be in order. An unknown tag's list is empty.
pub fn look_up(file: Pager, wanted: [Tag]) -> List<Entry> {
  root = file.directory() else return wanted.map(tag => entry_in([], tag))
  var found = List<Entry>()
  trees.search<Entry, Tag>(file, root, wanted, (leaf, share) => {
    for tag in share { found.push(entry_in(leaf, tag)) }
  })

  found
}

fn entry_in(leaf: [Entry], tag: Tag) -> Entry {
  at = leaf.partition_point(entry => entry.tag < tag)
  if at < leaf.size and leaf[at].tag == tag { leaf[at] } else { Entry { tag, list: :inline([]) } }
}

pub fn read_all(file: Pager) -> Contents<Entry> {
  root = file.directory() else return Contents { items: [], pages: [] }
  trees.read_all<Entry>(file, root)
}

// Adds, replaces or removes the entries' tags. The entries have to be in order.
pub fn put(edit file: Pager, entries: [Entry]) {
  root = trees.update<Entry, Entry>(edit file, file.directory(), entries, merge)
  file.set_directory(root)
}

fn merge(leaf: [Entry], changed: [Entry]) -> List<Entry> {
  var merged = List<Entry>(), at = 0
  for entry in changed {
    while at < leaf.size and leaf[at].tag <= entry.tag {
      if leaf[at].tag != entry.tag { merged.push(leaf[at]) }
      at += 1
    }

    if entry.list.count() > 0 { merged.push(entry) }
  }

  merged.extend(leaf[at..])
  merged
}
