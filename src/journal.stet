// Changes pages in place, all or nothing. The new pages are saved whole in a journal, then written
// over the old ones, and the journal is removed once they're durable.
//
// A journal only gets its name when it's complete. So one that exists always counts, and one that
// fails its checksum is damage, and never a write that was cut short.
import bytes { Bytes }
import crc
import file_details
import io
import ./pages { Damaged, PageNumber, page_size }

// A change that's about to be made, with its pages in memory.
pub data Journal {
  old_page_count: PageNumber,
  new_pages: Map<PageNumber, List<u8>>,  // This has every page that's past the old ones.
}

Journal is Bytes { is_saved = true }

// A journal that an interrupted change has left, and that has been checked. Its pages stay in its
// file until they're needed, so it takes little memory to finish.
pub type Leftover {
  file: io.File,
  pub readonly old_page_count: PageNumber,
  places: Map<PageNumber, Int>,  // This says where each new page is in the file.
}

// Returns how many pages the index has after the change.
pub fn Leftover.new_page_count(self) -> PageNumber {
  @old_page_count + PageNumber(@places.count((number, _) => number >= @old_page_count))
}

pub fn Leftover.has(self, number: PageNumber) -> Bool { @places.has(number) }

pub fn Leftover.page(self, number: PageNumber) -> List<u8> {
  @file.read_exact(@places[number], page_size) else fail Damaged.journal
}

pub fn Leftover.all_pages(self) -> Map<PageNumber, List<u8>> {
  Map.of(@places.keys(), number => (number, @page(number)))
}

// The change was saved and searches see it, but its pages aren't all in place yet.
pub data Unfinished { cause: io.Error }

pub Unfinished is Shown {
  fn text(self) -> LogLine {
    "the change is saved in the journal, but couldn't be put in place: {@cause}"
  }
}

pub const file_name = "journal"
const checksum_size = 4

// Returns the journal of a change that was interrupted, if there is one.
pub fn load(folder: io.Folder) -> Leftover? {
  claim if succeeds and result is not none { io.Folder.sync returned _ }

  file = folder.open(file_name) catch io.Error { reason: :missing, .. } { return none }
  var checksum: u32 = 0
  file.read_with(at: checksum_size, chunk => { checksum = crc.crc32c(checksum, chunk) })
  if file.read_exact(0, checksum_size)?.le32(0) != checksum { fail Damaged.journal }
  leftover = find_pages(file) else fail Damaged.journal

  // Its writer may have been killed before the name was durable.
  folder.sync()
  leftover
}

// In Stet's format (`stet doc BYTES.binary`), a Journal is its fields' names, twice the number of
// its pages, each page's number and bytes, and then the old page count.
const names_size = 5
const integer_kind: u8 = 0
const bytes_kind: u8 = 2
const map_kind: u8 = 3
const max_head_size = 9

// Returns none unless the file holds a Journal after its checksum. The library only decodes what's
// all in memory, so this steps over the pages, and has it decode the rest as a Journal that has
// none.
fn find_pages(take file: io.File) -> Leftover? {
  names = try file.read_exact(checksum_size, names_size)
  var at = checksum_size + names_size, places = Map<PageNumber, Int>()
  for _ in 0..(try read_head(file, edit at, map_kind)) / 2 {
    number = try PageNumber.of(try read_head(file, edit at, integer_kind))
    if read_head(file, edit at, bytes_kind) != page_size { return none }
    places[number] = at
    at += page_size
  }

  end_size = file.size() - at
  if not 0 < end_size <= max_head_size { return none }
  end = try file.read_exact(at, end_size)
  rest = try bytes.try_decode<Journal>(concat([names, [map_kind << 5], end]))
  Leftover { file, old_page_count: rest.old_page_count, places }
}

// Reads the number that a value starts with, and moves `at` past it. It's written as an integer is,
// but with the value's kind in the top three bits of the first byte.
fn read_head(file: io.File, edit at: Int, kind: u8) -> u64? {
  var head = [u8(0); max_head_size], size = 0
  count = file.read_at(at, edit head)
  head[0] ^= kind << 5
  number = try bytes.try_decode_at<u64>(head[..count], edit size)
  at += size
  number
}

// Makes the change to `file`. The caller holds the exclusive lock, and has finished any change
// that was interrupted.
pub fn Journal.commit(self, folder: io.Folder, file: io.File) {
  claim before io.File.write_at(_, _, _) { io.Folder.save returned _ }
  claim before io.File.resize(_, _) { io.Folder.save returned _ }
  claim if succeeds { io.Folder.save returned _ and io.File.sync returned _ }

  // The journal is made with no permission that the pages lack.
  claim before io.Folder.save(_, _, _, mode, _) {
    mode is some(bits)
      and last file_details.metadata_of returned found
      and bits & found.mode == bits
  }

  pages.check_length(file, at_least: @old_page_count)  // It may have been cut while it was open.
  folder.save(file_name, @encode(), mode: mode_for(file))
  {
    overwrite(folder, file, @old_page_count, @new_pages.keys(), number => @new_pages[number])
  } catch io.Error(cause) {
    fail Unfinished { cause }
  }
}

// Returns the journal's mode, before the umask: that of any new file, less what `file` lacks.
fn mode_for(file: io.File) -> Int {
  mode = file_details.metadata_of(file).mode & 0o666

  // A save can't make a file with no permissions. Only root gets this far with such pages.
  if mode == 0 { fail file.error(:denied) }
  mode
}

// Finishes a change that was interrupted. The caller holds the exclusive lock.
pub fn Leftover.recover(self, folder: io.Folder, file: io.File) {
  overwrite(folder, file, @old_page_count, @places.keys(), number => @page(number))
}

fn Journal.encode(self) -> List<u8> {
  var out = List.filled(checksum_size, u8(0))
  bytes.encode_to(self, edit out)
  out.store_le32(0, crc.crc32c(0, out[checksum_size..]))
  out
}

// Writes a saved journal's pages over the old ones, and removes it. This can be repeated any number
// of times.
fn overwrite<E>(
  folder: io.Folder,
  file: io.File,
  old_page_count: PageNumber,
  numbers: [PageNumber],
  new_page: fn(PageNumber) -> List<u8> fails E,
) {
  claim before io.Folder.remove(_, _, _) {
    io.File.sync returned _ and io.File.write_at never failed
  }

  claim before io.File.write_at(_, _, _) { io.File.sync never called }

  pages.check_length(file, at_least: old_page_count)

  // Blocks that were added before a failed sync may never reach the disk, even if they're written
  // again. Cutting them off makes the file system start them afresh.
  file.resize(Int(old_page_count) * page_size)
  for number in numbers.sorted() { file.write_at(Int(number) * page_size, new_page(number)) }

  file.sync()

  // If a power cut brings the journal back, it's harmless to repeat. No page changes again until
  // the next journal has durably taken its name.
  folder.remove(file_name, durable: false)
}
