// An index's file of pages, locked for one command. Changes stay in memory until `commit`.
//
// Page 0 is the header, and page 1 is the pending area. The rest are handed out as they're needed.
// Each free page holds the number of the next one, or 0 at the end.
//
// Every commit writes the header and the pending page. The header says which version the pending
// page has, so neither can be replaced by an older copy unnoticed. Its own is always 0. The ledger
// has the versions of the other pages.
part header, ledger, opening

import io
import ./journal { Journal }
import ./pages { Damaged, Kind, PageNumber, Version, page_size }
import ./turns { Access }

const header_page: PageNumber = 0
pub const pending_page: PageNumber = 1
pub const fixed_pages = [header_page, pending_page]

// The top of a tree. At height 0 it's a leaf.
pub data Root { page: PageNumber, height: u8 }

pub type Pager {
  // This is still the same folder, if its name has gone to another. It keeps our place in line.
  folder: io.Folder,
  file: io.File,
  access: Access,
  saved_header: Header = Header {},
  header: Header = Header {},
  new_pages: Map<PageNumber, List<u8>> = Map(),  // These are read in place of the file's.
  freed: List<PageNumber> = [],                  // These only join the free list at the commit.
}

pub fn Pager.page_count(self) -> PageNumber { @header.page_count }
pub fn Pager.directory(self) -> Root? { @header.directory }
pub fn Pager.set_directory(edit self, root: Root?) { @header.directory = root }

fn Pager.pending_payload(self) -> List<u8> {
  @load(pending_page, :pending, payload => copy payload)
}

// Returns the version of the new pages. Those that a search has are the last commit's.
fn Pager.new_version(self) -> Version {
  if @access is :change { @saved_header.version +% 1 } else { @saved_header.version }
}

// Returns the version that a page has to have.
fn Pager.version_of(self, number: PageNumber) -> Version {
  if number == header_page { return unversioned }
  if @new_pages.has(number) { return @new_version() }
  if number == pending_page { @saved_header.version } else { @saved_version(number) }
}

// Reads a page. It counts as damaged if `decode` refuses its payload.
pub fn Pager.load<T: Owned>(self, number: PageNumber, kind: Kind, decode: fn([u8]) -> T?) -> T {
  @load_version(number, @version_of(number), kind, decode)
}

fn Pager.load_version<T: Owned>(
  self,
  number: PageNumber,
  version: Version,
  kind: Kind,
  decode: fn([u8]) -> T?,
) -> T {
  if number >= @header.page_count { fail Damaged.page(number) }
  page: List<u8> = if @new_pages.get(number) is some(changed) {
    changed
  } else {
    @file.read_exact(Int(number) * page_size, page_size) else fail Damaged.page(number)
  }

  payload = pages.unseal(number, version, kind, page) else fail Damaged.page(number)
  decode(payload) else fail Damaged.page(number)
}

pub fn Pager.write(edit self, number: PageNumber, kind: Kind, payload: [u8]) {
  version = if number == header_page { unversioned } else { @new_version() }
  @new_pages[number] = pages.seal(number, version, kind, payload)
}

// Writes to an unused page, and returns its number. The page that was freed last is used first, so
// freeing a page and adding its new version changes it in place.
pub fn Pager.add(edit self, kind: Kind, payload: [u8]) -> PageNumber {
  number = @freed.pop() else @allocate()
  @write(number, kind, payload)
  number
}

pub fn Pager.free(edit self, number: PageNumber) { @freed.push(number) }

fn Pager.allocate(edit self) -> PageNumber {
  if @header.first_free != 0 {
    return replace(edit @header.first_free, @next_free(@header.first_free))
  }

  @grow()
}

// Returns the number of a new page at the end of the file.
fn Pager.grow(edit self) -> PageNumber {
  count = @header.page_count.checked_add(1) else fail @file.error(:too_large)
  replace(edit @header.page_count, count)
}

fn Pager.next_free(self, number: PageNumber) -> PageNumber {
  @load(number, :free, payload => payload.le32(0))
}

// Returns the pages that were free at the last commit, and haven't been used since.
pub fn Pager.free_pages(self) -> List<PageNumber> {
  var found = Set<PageNumber>(), number = @header.first_free
  while number != 0 {
    if found.has(number) { fail Damaged.page(number) }
    found.add(number)
    number = @next_free(number)
  }

  found.keys()
}

// Saves every change, or none, and gives up the lock.
pub fn Pager.commit(take self) {
  require @access is :change

  var pager = take self
  while pager.freed.pop() is some(number) {
    pager.write(number, :free, pager.header.first_free.le_bytes())
    pager.header.first_free = number
  }

  if pager.new_pages.is_empty() and pager.header == pager.saved_header { return }

  pager.update_ledger(pager.new_pages.keys().filter(number => number > pending_page).sorted())
  pager.header.version = pager.new_version()
  pager.write(pending_page, :pending, pager.pending_payload())
  pager.write(header_page, :header, pager.header.encode())

  old_page_count = pager.saved_header.page_count
  Journal { old_page_count, new_pages: take pager.new_pages }.commit(pager.folder, pager.file)
}
