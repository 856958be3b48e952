// One tag's list of records, in whichever form it's stored.
import leb128
import ./deltas { Delta }
import ./forms { Extent, Form }
import ./packing
import ./pager { Pager, Root }
import ./pages { Damaged, PageNumber }
import ./records { Record }
import ./trees { Contents }

// This is what's kept beside the tag. A tag with no records has an empty inline list.
pub type Stored =
  | inline(List<Record>)
  | page(count: Size, number: PageNumber)
  | tree(count: Size, root: Root)

pub fn Stored.form(self) -> Form {
  match self {
    :inline(_) => :inline
    :page(_, _) => :page
    :tree(_, _) => :tree
  }
}

pub fn Stored.count(self) -> Size {
  match self {
    :inline(list) => list.size
    :page(count, _) | :tree(count, _) => count
  }
}

pub fn Stored.encode(self) -> List<u8> {
  var out: List<u8> = [u8(Int(@form()))]
  match self {
    :inline(list) => out.append(packing.pack(list))
    :page(count, number) => {
      out.put_le32(number)
      leb128.put(edit out, u64(count))
    }
    :tree(count, root) => {
      out.put_le32(root.page)
      out.push(root.height)
      leb128.put(edit out, u64(count))
    }
  }

  out
}

pub fn decode(bytes: [u8]) -> Stored? {
  match try Form.all.get(try bytes.first()) {
    :inline => Stored.inline(try packing.unpack(bytes[1..]))
    :page => Stored.page(try count_at(bytes, 5), try bytes.le32(1))
    :tree => {
      root = Root { page: try bytes.le32(1), height: try bytes.get(5) }
      Stored.tree(try count_at(bytes, 6), root)
    }
  }
}

fn count_at(bytes: [u8], start: Int) -> Size? {
  var at = start
  Size.of(try leb128.read(bytes, edit at))
}

// Returns the records, and the pages that the list has to itself.
pub fn Stored.read_all(self, file: Pager) -> Contents<Record> {
  contents: Contents<Record> = match self {
    :inline(list) => Contents { items: copy list, pages: [] }
    :page(_, number) => Contents {
      items: file.load(number, :packed, packing.unpack),
      pages: [number],
    }
    :tree(_, root) => trees.read_all<Record>(file, root)
  }

  if contents.items.size != @count() { fail Damaged.page(contents.pages[0]) }
  contents
}

// Changes the list's pages, and returns what's now to be kept beside the tag.
pub fn Stored.change(self, edit file: Pager, delta: Delta) -> Stored {
  // Either `store` asks the rule, or the rule would give this form to any list of this length.
  claim if succeeds {
    any store(_, old_form, _) returned stored { old_form == @form() and stored == result }
      or every extent: Extent {
        if extent.count == result.count() { forms.next_form(@form(), extent) == result.form() }
      }
  }

  // Whichever way it goes, the form suits the count of records.
  claim if succeeds {
    match result {
      :inline(list) => list.size <= 32
      :page(count, _) => 16 < count <= 4088
      :tree(count, _) => count > 204
    }
  }

  :tree(old_count, old_root) =
    self else return store(edit file, @form(), delta.apply(@dissolve(edit file)))

  var count: Int = old_count, root: Root? = old_root
  root = trees.update<Record, Record>(edit file, root, delta.removed, (leaf, share) => {
    kept = records.difference(leaf, share)
    count -= leaf.size - kept.size
    kept
  })

  root = trees.update<Record, Record>(edit file, root, delta.added, (leaf, share) => {
    grown = records.union(leaf, share)
    count += grown.size - leaf.size
    grown
  })

  changed = Stored.tree(count, root else return :inline([]))

  // A record takes at least a byte, so a longer list needn't be read to know that it stays a tree.
  if count > forms.back_to_page_bytes { return changed }
  store(edit file, :tree, changed.dissolve(edit file))
}

// Returns the records, and frees the list's pages.
fn Stored.dissolve(self, edit file: Pager) -> List<Record> {
  contents = @read_all(file)
  for number in contents.pages { file.free(number) }
  contents.items
}

pub fn extent_of(list: [Record]) -> Extent {
  claim result.measures(list)

  Extent { count: list.size, bytes: packing.packed_size(list) }
}

fn store(edit file: Pager, old_form: Form, take list: List<Record>) -> Stored {
  claim if succeeds {
    result.form() == forms.next_form(old_form, extent_of(old list))
  }

  claim if succeeds { result.count() == old list.size }

  match forms.next_form(old_form, extent_of(list)) {
    :inline => :inline(list)
    :page => :page(list.size, file.add(:packed, packing.pack(list)))
    :tree => {
      root = trees.update<Record, Record>(edit file, none, list, records.union)
      :tree(list.size, root else panic("an empty list is inline"))
    }
  }
}
