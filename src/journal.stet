// Changes pages in place, all or nothing. The new pages are saved whole in a journal, then written
// over the old ones, and the journal is removed once they're durable.
//
// A journal only gets its name when it's complete. So one that exists always counts, and one that
// fails its checksum is damage, and never a write that was cut short.
import bytes { Bytes }
import crc
import file_details
import io
import ./pages { Damaged, PageNumber, page_size }

pub data Journal {
  old_page_count: PageNumber,
  new_pages: Map<PageNumber, List<u8>>,  // This has every page that's past the old ones.
}

Journal is Bytes { is_saved = true }

// Returns how many pages the file has after the change.
pub fn Journal.new_page_count(self) -> PageNumber {
  @old_page_count + PageNumber(@new_pages.count((number, _) => number >= @old_page_count))
}

// The change was saved and searches see it, but its pages aren't all in place yet.
pub data Unfinished { cause: io.Error }

pub Unfinished is Shown {
  fn text(self) -> LogLine {
    "the change is saved in the journal, but couldn't be put in place: {@cause}"
  }
}

pub const file_name = "journal"

// Returns the journal of a change that was interrupted, if there is one.
pub fn load(folder: io.Folder) -> Journal? {
  claim if succeeds and result is not none { io.Folder.sync returned _ }

  saved = folder.read(file_name) catch io.Error { reason: :missing, .. } { return none }
  if saved.size < 4 or saved.load_le32(0) != crc.crc32c(0, saved[4..]) { fail Damaged.journal }
  journal = bytes.try_decode<Journal>(saved[4..]) else fail Damaged.journal

  // Its writer may have been killed before the name was durable.
  folder.sync()
  journal
}

// Makes the change to `file`. The caller holds the exclusive lock, and has called `recover`.
pub fn Journal.commit(self, folder: io.Folder, file: io.File) {
  claim before io.File.write_at(_, _, _) { io.Folder.save returned _ }
  claim before io.File.resize(_, _) { io.Folder.save returned _ }
  claim if succeeds { io.Folder.save returned _ and io.File.sync returned _ }

  // The journal is made with no permission that the pages lack.
  claim before io.Folder.save(_, _, _, mode, _) {
    mode is some(bits)
      and last file_details.metadata_of returned found
      and bits & found.mode == bits
  }

  pages.check_length(file, @old_page_count)  // It may have been cut since it was opened.
  folder.save(file_name, @encode(), mode: mode_for(file))
  @put_in_place(folder, file) catch io.Error(cause) { fail Unfinished { cause } }
}

// Returns the journal's mode, before the umask: that of any new file, less what `file` lacks.
fn mode_for(file: io.File) -> Int {
  mode = file_details.metadata_of(file).mode & 0o666

  // A save can't make a file with no permissions. Only root gets this far with such pages.
  if mode == 0 { fail file.error(:denied) }
  mode
}

// Finishes a change that was interrupted. The caller holds the exclusive lock.
pub fn recover(folder: io.Folder, file: io.File) {
  claim before io.File.write_at(_, _, _) { io.Folder.sync returned _ }
  claim before io.File.resize(_, _) { io.Folder.sync returned _ }

  if load(folder) is some(journal) { journal.put_in_place(folder, file) }
}

fn Journal.encode(self) -> List<u8> {
  var out = List.filled(4, u8(0))
  bytes.encode_to(self, edit out)
  out.store_le32(0, crc.crc32c(0, out[4..]))
  out
}

// This can be repeated any number of times.
fn Journal.put_in_place(self, folder: io.Folder, file: io.File) {
  claim before io.Folder.remove(_, _, _) {
    io.File.sync returned _ and io.File.write_at never failed
  }

  claim before io.File.write_at(_, _, _) { io.File.sync never called }

  pages.check_length(file, @old_page_count)

  // Blocks that were added before a failed sync may never reach the disk, even if they're written
  // again. Cutting them off makes the file system start them afresh.
  file.resize(Int(@old_page_count) * page_size)
  for number in @new_pages.keys().sorted() {
    file.write_at(Int(number) * page_size, @new_pages[number])
  }

  file.sync()

  // If a power cut brings the journal back, it's harmless to repeat. No page changes again until
  // the next journal has durably taken its name.
  folder.remove(file_name, durable: false)
}
