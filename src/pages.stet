// The layout that every page has:
//
//     bytes 0-3  a CRC-32C of the page's number and of the rest of the page, xor its version
//     bytes 4-5  its kind
//     bytes 6-7  the size of its payload
//     bytes 8-   the payload, and then zeros
//
// The checksum covers the number, so a sound page that's in the wrong place counts as damaged.
// The version isn't stored apart from it. A reader says which one it expects, so an older copy of
// the page counts as damaged too.
import crc
import io

pub const page_size = 4096
pub const head_size = 8
pub const capacity = page_size - head_size

pub type PageNumber = u32

// Which commit wrote a page. The count starts anywhere, and wraps around.
pub type Version = u32

// A kind is saved as its position here, so add new ones at the end.
pub type Kind = header | free | pending | branch | tag_leaf | record_leaf | packed | ledger

pub type Damaged =
  | page(PageNumber)
  | cut_short(page_count: PageNumber)
  | too_long(page_count: PageNumber)
  | journal

pub Damaged is Shown {
  fn text(self) -> LogLine {
    match self {
      :page(number) => "the index is damaged at page {number}"
      :cut_short(page_count) => {
        "the index is damaged: it's cut short, and should have {page_count} pages"
      }
      :too_long(page_count) => {
        "the index is damaged: it has more than the {page_count} pages that its header counts"
      }
      :journal => "the index's journal is damaged"
    }
  }
}

// Fails unless the file's length is within these counts of pages.
pub fn check_length(file: io.File, at_least: PageNumber = 0, at_most: PageNumber? = none) {
  size = file.size()
  if at_most is some(count) and size > Int(count) * page_size { fail Damaged.too_long(count) }
  if size < Int(at_least) * page_size { fail Damaged.cut_short(at_least) }
}

fn checksum(number: PageNumber, version: Version, page: [u8]) -> u32 {
  crc.crc32c(crc.crc32c(0, number.le_bytes()), page[4..]) ^ version
}

// Returns the whole page that holds this payload.
pub fn seal(number: PageNumber, version: Version, kind: Kind, payload: [u8]) -> List<u8> {
  require payload.size <= capacity

  var page = List.filled(page_size, u8(0))
  page.store_le16(4, u16(Int(kind)))
  page.store_le16(6, u16(payload.size))
  page[head_size..head_size + payload.size].copy_from(payload)
  page.store_le32(0, checksum(number, version, page))
  page
}

// Returns the page's payload, or none unless it's a sound page with this number, version and kind.
pub fn unseal(number: PageNumber, version: Version, kind: Kind, page: [u8]) -> [u8]? {
  if page.size != page_size or page.load_le32(0) != checksum(number, version, page) { return none }
  if Int(page.load_le16(4)) != Int(kind) { return none }
  page.slice(head_size, head_size + Int(page.load_le16(6)))
}

pub proof fn reads_back(number: PageNumber, version: Version, kind: Kind, payload: [u8]) {
  require payload.size <= capacity

  claim unseal(number, version, kind, seal(number, version, kind, payload)) == payload
}

// Whatever a page holds, it never passes for two versions or for two kinds.
pub proof fn has_one_version(
  number: PageNumber,
  page: [u8],
  a: (Version, Kind),
  b: (Version, Kind),
) {
  require a != b

  claim unseal(number, a.0, a.1, page) is none or unseal(number, b.0, b.1, page) is none
}
