// A tree's nodes. Each is a page of items in the order of their keys, and is never empty.
import ./packing
import ./pager { Pager }
import ./pages { Kind, PageNumber, capacity }
import ./records { Record }

pub trait Keyed { key(self) -> List<u8> }

// No item may take more than a third of a page.
pub trait Item: Keyed + Owned + Copy {
  const kind: Kind

  // Returns the bytes that items[at] takes in a node that begins with items[0].
  size_at(items: [Self], at: Int) -> Int
  encode(items: [Self]) -> List<u8>
  decode(payload: [u8]) -> List<Self>?
}

// A branch's item. It has the first key of the node that it leads to.
pub data Link { first_key: List<u8>, page: PageNumber }

pub Link is Keyed {
  fn key(self) -> List<u8> { @first_key }
}

pub Link is Item {
  kind = :branch

  fn size_at(links: [Link], at: Int) -> Int { packing.field_size(links[at].first_key.size) + 4 }

  fn encode(links: [Link]) -> List<u8> {
    var out = List<u8>()
    for link in links {
      packing.put_field(edit out, link.first_key)
      out.put_le32(link.page)
    }

    out
  }

  fn decode(payload: [u8]) -> List<Link>? {
    var links = List<Link>(), at = 0
    while at < payload.size {
      first_key = try packing.read_field(payload, edit at)
      links.push(Link { first_key, page: try payload.le32(at) })
      at += 4
    }

    links
  }
}

pub Text is Keyed {
  fn key(self) -> List<u8> { @bytes }
}

pub Record is Keyed {
  fn key(self) -> List<u8> { @be_bytes().list() }
}

pub Record is Item {
  kind = :record_leaf

  fn size_at(list: [Record], at: Int) -> Int {
    packing.gap_size(if at == 0 { 0 } else { list[at - 1] }, list[at])
  }

  fn encode(list: [Record]) -> List<u8> { packing.pack(list) }
  fn decode(payload: [u8]) -> List<Record>? { packing.unpack(payload) }
}

pub fn load<T: Item>(file: Pager, page: PageNumber) -> List<T> {
  file.load(page, T.kind, payload => if payload.is_empty() { none } else { T.decode(payload) })
}

// Returns a node's items, and frees its page.
pub fn dissolve<T: Item>(edit file: Pager, page: PageNumber) -> List<T> {
  items = load<T>(file, page)
  file.free(page)
  items
}

// Writes the items to as many new nodes as they need, and returns a link to each.
pub fn write<T: Item>(edit file: Pager, items: [T]) -> List<Link> {
  split(items)
    .map(part => Link { first_key: part[0].key(), page: file.add(T.kind, T.encode(part)) })
}

// These items would fill so little of a page that they should join a neighbor. A split leaves
// nodes about half full, so they don't qualify again at once.
pub fn is_thin<T: Item>(items: [T]) -> Bool { 0 < size_of(items) < capacity / 4 }

fn size_of<T: Item>(items: [T]) -> Int {
  var size = 0
  for at in 0..items.size { size += T.size_at(items, at) }
  size
}

// Divides the items about evenly among pages, so that the last one isn't left nearly empty.
fn split<T: Item>(items: [T]) -> List<[T]> {
  var parts = List<[T]>(), start = 0, bytes_left = size_of(items)
  while start < items.size {
    rest = items[start..]
    share = bytes_left.ceil_div(bytes_left.ceil_div(capacity))
    var count = 1, size = T.size_at(rest, 0)
    while count < rest.size and size < share and size + T.size_at(rest, count) <= capacity {
      size += T.size_at(rest, count)
      count += 1
    }

    parts.push(rest[..count])
    start += count
    bytes_left -= size

    // The next item may be larger at the start of a node than it was after this one's last.
    if count < rest.size {
      bytes_left += T.size_at(rest[count..], 0) - T.size_at(rest, count)
    }
  }

  parts
}
