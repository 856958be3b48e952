// The tree of tags, each with its stored list. A tag that has no records has no entry.
import ./lists { Stored }
import ./nodes { Item, Keyed }
import ./packing
import ./pager { Pager }
import ./tags { Tag }
import ./trees { Contents }

pub data Entry { tag: Tag, list: Stored }

pub Entry is Keyed {
  fn key(self) -> List<u8> { @tag.bytes }
}

pub Entry is Item {
  kind = :tag_leaf

  fn size_at(entries: [Entry], at: Int) -> Int {
    packing.field_size(entries[at].tag.size) + packing.field_size(entries[at].list.encode().size)
  }

  fn encode(entries: [Entry]) -> List<u8> {
    var out = List<u8>()
    for entry in entries {
      packing.put_field(edit out, entry.tag)
      packing.put_field(edit out, entry.list.encode())
    }

    out
  }

  fn decode(payload: [u8]) -> List<Entry>? {
    var entries = List<Entry>(), at = 0
    while at < payload.size {
      tag = try tags.parse(try packing.read_field(payload, edit at))
      list = try lists.decode(try packing.read_field(payload, edit at))
      entries.push(Entry { tag, list })
    }

    entries
  }
}

spec fn is_in_order(entries: [Entry]) -> Bool {
  every i in 0..entries.size {
    every j in i + 1..entries.size { entries[i].tag < entries[j].tag }
  }
}

// Returns an entry for each of the tags, which have to be in order. An unknown tag's list is empty.
pub fn look_up(file: Pager, wanted: [Tag]) -> List<Entry> {
  root = file.directory() else return wanted.map(tag => entry_in([], tag))
  var found = List<Entry>()
  trees.search<Entry, Tag>(file, root, wanted, (leaf, share) => {
    for tag in share { found.push(entry_in(leaf, tag)) }
  })

  found
}

fn entry_in(leaf: [Entry], tag: Tag) -> Entry {
  claim result.tag == tag and (leaf.has(result) or result.list == :inline([]))
  claim if is_in_order(leaf) {
    every entry in leaf {
      if entry.tag == tag { result == entry }
    }
  }

  at = leaf.partition_point(entry => entry.tag < tag)
  if at < leaf.size and leaf[at].tag == tag { leaf[at] } else { Entry { tag, list: :inline([]) } }
}

pub fn read_all(file: Pager) -> Contents<Entry> {
  root = file.directory() else return Contents { items: [], pages: [] }
  trees.read_all<Entry>(file, root)
}

// Adds, replaces or removes the entries' tags. The entries have to be in order.
pub fn put(edit file: Pager, entries: [Entry]) {
  root = trees.update<Entry, Entry>(edit file, file.directory(), entries, merge)
  file.set_directory(root)
}

// A changed tag has its new list, or no entry if that's empty. The other tags keep theirs.
spec fn belongs(entry: Entry, leaf: [Entry], changed: [Entry]) -> Bool {
  (changed.has(entry) and entry.list.count() > 0)
    or (leaf.has(entry) and every other in changed { other.tag != entry.tag })
}

spec fn is_merged(merged: [Entry], leaf: [Entry], changed: [Entry]) -> Bool {
  is_in_order(merged) and every entry: Entry { merged.has(entry) == belongs(entry, leaf, changed) }
}

fn merge(leaf: [Entry], changed: [Entry]) -> List<Entry> {
  claim if is_in_order(leaf) and is_in_order(changed) { is_merged(result, leaf, changed) }

  var merged = List<Entry>(), at = 0
  for done, entry in changed {
    invariant if is_in_order(leaf) and is_in_order(changed) {
      is_merged(merged, leaf[..at], changed[..done])
        and (every kept in merged { done > 0 and kept.tag <= changed[done - 1].tag })
        and (every k in 0..leaf.size {
          (k < at) == (done > 0 and leaf[k].tag <= changed[done - 1].tag)
        })
    }

    while at < leaf.size and leaf[at].tag <= entry.tag {
      invariant if is_in_order(leaf) and is_in_order(changed) {
        is_in_order(merged)
          and (every other: Entry {
            merged.has(other)
              == (belongs(other, leaf[..at], changed[..done]) and other.tag != entry.tag)
          })
          and (every kept in merged {
            kept.tag < entry.tag and (at == leaf.size or kept.tag < leaf[at].tag)
          })
          and (every k in 0..at { leaf[k].tag <= entry.tag })
          and (at == leaf.size or done == 0 or changed[done - 1].tag < leaf[at].tag)
      }

      if leaf[at].tag != entry.tag { merged.push(leaf[at]) }
      at += 1
    }

    if entry.list.count() > 0 { merged.push(entry) }
  }

  merged.extend(leaf[at..])
  merged
}
