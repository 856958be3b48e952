// Changes pages in place, all or nothing. The new pages are saved whole in a journal, then written
// over the old ones, and the journal is removed once they're durable.
//
// A journal only gets its name when it's complete. So one that exists always counts, and one that
// fails its checksum is damage, and never a write that was cut short.
part journal_file

import bytes { Bytes }
import file_details
import io
import ./pages { Damaged, PageNumber, page_size }

// A change that's about to be made, with its pages in memory. Once it's saved, it can be read back
// as a Leftover.
pub data Journal {
  old_page_count: PageNumber,
  new_pages: Map<PageNumber, List<u8>>,  // This has every page that's past the old ones.
}

Journal is Bytes { is_saved = true }

// The change was saved and searches see it, but its pages aren't all in place yet.
pub data Unfinished { cause: io.Error }

pub Unfinished is Shown {
  fn text(self) -> LogLine {
    "the change is saved in the journal, but couldn't be put in place: {@cause}"
  }
}

pub const file_name = "journal"

// Returns the journal of a change that was interrupted, if there is one.
pub fn load(folder: io.Folder) -> Leftover? {
  claim if succeeds and result is not none { io.Folder.sync returned _ }

  file = folder.open(file_name) catch io.Error { reason: :missing, .. } { return none }
  leftover = decode(file) else fail Damaged.journal

  // Its writer may have been killed before the name was durable.
  folder.sync()
  leftover
}

// Makes the change to `file`. The caller holds the exclusive lock, and has finished any change
// that was interrupted.
pub fn Journal.commit(self, folder: io.Folder, file: io.File) {
  claim before io.File.write_at(_, _, _) { io.Folder.save returned _ }
  claim before io.File.resize(_, _) { io.Folder.save returned _ }
  claim if succeeds { io.Folder.save returned _ and io.File.sync returned _ }

  // The journal is made with no permission that the pages lack.
  claim before io.Folder.save(_, _, _, mode, _) {
    mode is some(bits)
      and last file_details.metadata_of returned found
      and bits & found.mode == bits
  }

  pages.check_length(file, at_least: @old_page_count)  // It may have been cut while it was open.
  folder.save(file_name, @encode(), mode: mode_for(file))
  {
    overwrite(folder, file, @old_page_count, @new_pages.keys(), number => @new_pages[number])
  } catch io.Error(cause) {
    fail Unfinished { cause }
  }
}

// Returns the journal's mode, before the umask: that of any new file, less what `file` lacks.
fn mode_for(file: io.File) -> Int {
  mode = file_details.metadata_of(file).mode & 0o666

  // A save can't make a file with no permissions. Only root gets this far with such pages.
  if mode == 0 { fail file.error(:denied) }
  mode
}

// Finishes a change that was interrupted. The caller holds the exclusive lock.
pub fn Leftover.recover(self, folder: io.Folder, file: io.File) {
  overwrite(folder, file, @old_page_count, @places.keys(), number => @page(number))
}

// Writes a saved journal's pages over the old ones, and removes it. This can be repeated any number
// of times.
fn overwrite<E>(
  folder: io.Folder,
  file: io.File,
  old_page_count: PageNumber,
  numbers: [PageNumber],
  new_page: fn(PageNumber) -> List<u8> fails E,
) {
  claim before io.Folder.remove(_, _, _) {
    io.File.sync returned _ and io.File.write_at never failed
  }

  claim before io.File.write_at(_, _, _) { io.File.sync never called }

  pages.check_length(file, at_least: old_page_count)

  // Blocks that were added before a failed sync may never reach the disk, even if they're written
  // again. Cutting them off makes the file system start them afresh.
  file.resize(Int(old_page_count) * page_size)
  for number in numbers.sorted() { file.write_at(Int(number) * page_size, new_page(number)) }

  file.sync()

  // If a power cut brings the journal back, it's harmless to repeat. No page changes again until
  // the next journal has durably taken its name.
  folder.remove(file_name, durable: false)
}
