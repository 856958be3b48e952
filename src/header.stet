// The header, which is page 0. Its payload is a signature, and then the fields at the places below.
//
// A file in the first layout was saved before pages had versions. Its header ends after the root,
// or before it if there are no tags.
part of pager

const signature = "tagindex 2\n"
const first_signature = "tagindex 1\n"

const page_count_at = signature.size
const first_free_at = page_count_at + 4
const root_page_at = first_free_at + 4  // This is 0 if there are no tags.
const root_height_at = root_page_at + 4
const version_at = root_height_at + 1
const ledger_at = version_at + 4

// The header's own page always has this version, and so does everything in the first layout.
const unversioned: Version = 0

data Header {
  page_count: PageNumber = 2,
  first_free: PageNumber = 0,
  directory: Root? = none,
  version: Version = unversioned,  // that of the last commit
  ledger: Ledger = Ledger {},
}

fn Header.encode(self) -> List<u8> {
  var out = copy signature.bytes
  out.grow_to(ledger_at, 0)
  out.store_le32(page_count_at, @page_count)
  out.store_le32(first_free_at, @first_free)
  if @directory is some(root) {
    out.store_le32(root_page_at, root.page)
    out[root_height_at] = root.height
  }

  out.store_le32(version_at, @version)
  out + @ledger.encode()
}

fn decode_header(payload: [u8]) -> Header? {
  if payload.starts_with(first_signature) { return decode_first_fields(payload) }
  if not payload.starts_with(signature) { return none }

  var header = try decode_first_fields(payload)
  header.version = try payload.le32(version_at)
  header.ledger = try decode_ledger(payload[ledger_at..])
  header
}

// Reads the fields that both layouts have.
fn decode_first_fields(payload: [u8]) -> Header? {
  var header = Header {
    page_count: try payload.le32(page_count_at),
    first_free: try payload.le32(first_free_at),
  }

  if payload.le32(root_page_at) is some(page) and page != header_page {
    header.directory = Root { page, height: try payload.get(root_height_at) }
  }

  header
}

// Returns none unless the page is a sound header.
fn header_in(page: [u8]) -> Header? {
  decode_header(try pages.unseal(header_page, unversioned, :header, page))
}

// Returns what's in the version's place, in a header's page that may be damaged.
fn unchecked_version_in(page: [u8]) -> Version? { page.le32(pages.head_size + version_at) }
