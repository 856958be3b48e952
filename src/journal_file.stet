// Writes and reads a journal's file. That's a checksum of the rest, and then a Journal in Stet's
// format (`stet doc BYTES.binary`):
//
//     a record's head    with the names of its two fields
//     a map's head       with twice the number of new pages
//     for each of those  an integer, which is its number, then a head of bytes, and the page
//     an integer         the old page count
//
// The library writes all of this, but only decodes what's wholly in memory. So the map is read by
// hand, which leaves its pages on the disk.
part of journal

import crc

const checksum_size = 4
const record_head_size = 5
const map_at = checksum_size + record_head_size

// Any other head is written as an integer is, with one of these marks in its first byte.
table Head | mark: u8 {
  integer  | 0x00
  bytes    | 0x40
  map      | 0x60
}

const max_head_size = 9

fn Journal.encode(self) -> List<u8> {
  var out = List.filled(checksum_size, u8(0))
  bytes.encode_to(self, edit out)
  out.store_le32(0, crc.crc32c(0, out[checksum_size..]))
  out
}

// Returns none unless the file has the right checksum and layout.
fn decode(take file: io.File) -> Leftover? {
  if not has_right_checksum(file) { return none }
  (places, map_end) = try find_pages(file)
  old_page_count = (try decode_around_map(file, map_end)).old_page_count
  Leftover { file, old_page_count, places }
}

fn has_right_checksum(file: io.File) -> Bool {
  var checksum: u32 = 0
  file.read_with(at: checksum_size, chunk => { checksum = crc.crc32c(checksum, chunk) })
  file.read_exact(0, checksum_size)?.le32(0) == checksum
}

// Steps through the map. Returns where each of its pages is, and where it ends.
fn find_pages(file: io.File) -> (Map<PageNumber, Int>, Int)? {
  var places = Map<PageNumber, Int>(), at = map_at
  for _ in 0..(try read_head(file, edit at, :map)) / 2 {
    number = try PageNumber.of(try read_head(file, edit at, :integer))
    if read_head(file, edit at, :bytes) != page_size { return none }
    places[number] = at
    at += page_size
  }

  (places, at)
}

// Returns the journal without its pages. This can't be read by hand too, since `stet check` refuses
// a program in which the library no longer decodes a type that it has saved.
fn decode_around_map(file: io.File, map_end: Int) -> Journal? {
  size_after = file.size() - map_end
  if not 0 < size_after <= max_head_size { return none }
  before = try file.read_exact(checksum_size, record_head_size)
  after = try file.read_exact(map_end, size_after)
  bytes.try_decode<Journal>(concat([before, [Head.map.mark], after]))
}

// Returns the head's number, and moves `at` past it. Returns none if it's another kind of head.
fn read_head(file: io.File, edit at: Int, expected: Head) -> u64? {
  var head = [u8(0); max_head_size], size = 0
  count = file.read_at(at, edit head)
  head[0] ^= expected.mark
  number = try bytes.try_decode_at<u64>(head[..count], edit size)
  at += size
  number
}

// A journal that an interrupted change has left, and that has been checked. Its pages stay in its
// file until they're needed, so it takes little memory to finish.
pub type Leftover {
  file: io.File,
  pub readonly old_page_count: PageNumber,
  places: Map<PageNumber, Int>,  // This says where each new page is in the file.
}

// Returns how many pages the index has after the change.
pub fn Leftover.new_page_count(self) -> PageNumber {
  @old_page_count + PageNumber(@places.count((number, _) => number >= @old_page_count))
}

pub fn Leftover.has(self, number: PageNumber) -> Bool { @places.has(number) }

pub fn Leftover.page(self, number: PageNumber) -> List<u8> {
  @file.read_exact(@places[number], page_size) else fail Damaged.journal
}

pub fn Leftover.all_pages(self) -> Map<PageNumber, List<u8>> {
  Map.of(@places.keys(), number => (number, @page(number)))
}
