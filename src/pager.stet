// An index's file of pages, locked for one command. Changes stay in memory until `commit`.
//
// Page 0 is the header, and page 1 is the pending area. The rest are handed out as they're needed.
// Each free page holds the number of the next one, or 0 at the end.
//
// Every commit writes the header and the pending page. The header says which version the pending
// page has, so neither can be replaced by an older copy unnoticed. Its own is always 0. The ledger
// has the versions of the other pages.
part header, ledger

import io
import ./journal { Journal }
import ./pages { Damaged, Kind, PageNumber, Version, page_size }
import ./turns { Access }

const file_name = "pages"
const header_page: PageNumber = 0
pub const pending_page: PageNumber = 1
pub const fixed_pages = [header_page, pending_page]

// The top of a tree. At height 0 it's a leaf.
pub data Root { page: PageNumber, height: u8 }

pub data NoIndex {}

pub NoIndex is Shown {
  fn text(self) -> LogLine { "there's no index there (make one with `init`)" }
}

pub type Pager {
  // This is still the same folder, if its name has gone to another. It keeps our place in line.
  folder: io.Folder,
  file: io.File,
  access: Access,
  saved_header: Header,
  header: Header,
  new_pages: Map<PageNumber, List<u8>>,  // These are read in place of the file's.
  freed: List<PageNumber> = [],          // These only join the free list at the commit.
}

// Makes an empty index, or else makes sure of the one that's there.
pub fn create(path: Path) {
  io.make_folders(path)
  folder = io.Folder.open_to_edit(path)
  if not folder.exists(file_name) and create_first(folder) { return }

  folder.sync()  // Its maker may have been killed before the name was durable.
  _ = open_in(folder, :search)
}

// Returns false if another command made the index first.
fn create_first(folder: io.Folder) -> Bool {
  _alone = turns.lock_folder(folder)
  if folder.exists(file_name) { return false }

  // A journal that has lost its pages would be applied to the new ones.
  if folder.exists(journal.file_name) { fail Damaged.journal }

  // Each index counts from a version of its own, so that another's pages and journals don't pass.
  folder.save(file_name, empty_file(Version(Random.below(1 << 32))))
  true
}

pub fn empty_file(version: Version) -> List<u8> {
  pages.seal(header_page, unversioned, :header, Header { version }.encode())
    + pages.seal(pending_page, version, :pending, [])
}

fn is_within(file: io.File, page_count: PageNumber) -> Bool {
  file.size() <= Int(page_count) * page_size
}

// Returns the version of the file's last commit, or none if it's too damaged to tell.
fn last_version_of(file: io.File) -> Version? {
  page = try file.read_exact(0, page_size)
  if header_in(page) is some(header) { return header.version }

  // The version in a damaged header still counts, if the pending page has it too.
  named = try unchecked_version_in(page)
  _ = try pages.unseal(pending_page, named, :pending, try file.read_exact(page_size, page_size))
  named
}

// Returns the version of the journal's commit. One in the first layout needn't have a header.
fn version_of_journal(unfinished: journal.Saved) -> Version {
  if not unfinished.has(header_page) { return unversioned }
  header_in(unfinished.page(header_page))?.version else unversioned
}

// Whether the journal is that of the file's last commit or of its next. An older one would undo the
// commits that came after it.
fn is_journal_of(file: io.File, unfinished: journal.Saved) -> Bool {
  if not is_within(file, unfinished.new_page_count()) { return false }

  // A commit that's cut off can tear the first two pages, and then only its journal can mend them.
  in_file = last_version_of(file) else return true
  in_journal = version_of_journal(unfinished)
  in_journal == in_file or in_journal == in_file +% 1
}

pub fn open(path: Path, access: Access) -> Pager {
  folder = io.Folder.open_to_edit(path) catch io.Error { reason: :missing, .. } { fail NoIndex {} }
  open_in(folder, access)
}

// If a commit was interrupted, a change first finishes it. A search reads through its journal
// instead, and so never has to write.
fn open_in(take folder: io.Folder, access: Access) -> Pager {
  claim if succeeds {
    last io.File.size returned size
      and (size >= Int(result.page_count()) * page_size or any journal.load(_) returned loaded {
        loaded is some(change) and size >= Int(change.old_page_count) * page_size
      })
  }

  // A journal's name is durable before any page is overwritten from it.
  claim before io.File.write_at(_, _, _) { io.Folder.sync returned _ }
  claim before io.File.resize(_, _) { io.Folder.sync returned _ }

  file = turns.open_locked(folder, file_name, access) catch io.Error { reason: :missing, .. } {
    fail NoIndex {}
  }

  var new_pages = Map<PageNumber, List<u8>>(), old_page_count: PageNumber? = none
  if journal.load(folder) is some(unfinished) {
    if not is_journal_of(file, unfinished) { fail Damaged.journal }
    match access {
      :change => unfinished.recover(folder, file)
      :search => {
        old_page_count = unfinished.old_page_count
        new_pages = unfinished.all_pages()
      }
    }
  }

  var pager = Pager { folder, file, access, saved_header: Header {}, header: Header {}, new_pages }
  pager.header = pager.load(header_page, :header, decode_header)
  pager.saved_header = pager.header
  _ = pager.pending_payload()  // This is what shows that the header isn't an older copy.

  // If both are older copies, a commit would cut off the pages that were added since.
  page_count = pager.page_count()
  if not is_within(pager.file, page_count) { fail Damaged.too_long(page_count) }

  // The only pages that the file may lack are those that an unfinished commit adds.
  pages.check_length(pager.file, old_page_count else page_count)
  pager
}

pub fn Pager.page_count(self) -> PageNumber { @header.page_count }
pub fn Pager.directory(self) -> Root? { @header.directory }
pub fn Pager.set_directory(edit self, root: Root?) { @header.directory = root }

fn Pager.pending_payload(self) -> List<u8> {
  @load(pending_page, :pending, payload => copy payload)
}

// Returns the version of the new pages. Those that a search has are the last commit's.
fn Pager.new_version(self) -> Version {
  if @access is :change { @saved_header.version +% 1 } else { @saved_header.version }
}

// Returns the version that a page has to have.
fn Pager.version_of(self, number: PageNumber) -> Version {
  if number == header_page { return unversioned }
  if @new_pages.has(number) { return @new_version() }
  if number == pending_page { @saved_header.version } else { @saved_version(number) }
}

// Reads a page. It counts as damaged if `decode` refuses its payload.
pub fn Pager.load<T: Owned>(self, number: PageNumber, kind: Kind, decode: fn([u8]) -> T?) -> T {
  @load_version(number, @version_of(number), kind, decode)
}

fn Pager.load_version<T: Owned>(
  self,
  number: PageNumber,
  version: Version,
  kind: Kind,
  decode: fn([u8]) -> T?,
) -> T {
  if number >= @header.page_count { fail Damaged.page(number) }
  page: List<u8> = if @new_pages.get(number) is some(changed) {
    changed
  } else {
    @file.read_exact(Int(number) * page_size, page_size) else fail Damaged.page(number)
  }

  payload = pages.unseal(number, version, kind, page) else fail Damaged.page(number)
  decode(payload) else fail Damaged.page(number)
}

pub fn Pager.write(edit self, number: PageNumber, kind: Kind, payload: [u8]) {
  version = if number == header_page { unversioned } else { @new_version() }
  @new_pages[number] = pages.seal(number, version, kind, payload)
}

// Writes to an unused page, and returns its number. The page that was freed last is used first, so
// freeing a page and adding its new version changes it in place.
pub fn Pager.add(edit self, kind: Kind, payload: [u8]) -> PageNumber {
  number = @freed.pop() else @allocate()
  @write(number, kind, payload)
  number
}

pub fn Pager.free(edit self, number: PageNumber) { @freed.push(number) }

fn Pager.allocate(edit self) -> PageNumber {
  if @header.first_free != 0 {
    return replace(edit @header.first_free, @next_free(@header.first_free))
  }

  @grow()
}

// Returns the number of a new page at the end of the file.
fn Pager.grow(edit self) -> PageNumber {
  count = @header.page_count.checked_add(1) else fail @file.error(:too_large)
  replace(edit @header.page_count, count)
}

fn Pager.next_free(self, number: PageNumber) -> PageNumber {
  @load(number, :free, payload => payload.le32(0))
}

// Returns the pages that were free at the last commit, and haven't been used since.
pub fn Pager.free_pages(self) -> List<PageNumber> {
  var found = Set<PageNumber>(), number = @header.first_free
  while number != 0 {
    if found.has(number) { fail Damaged.page(number) }
    found.add(number)
    number = @next_free(number)
  }

  found.keys()
}

// Saves every change, or none, and gives up the lock.
pub fn Pager.commit(take self) {
  require @access is :change

  var pager = take self
  while pager.freed.pop() is some(number) {
    pager.write(number, :free, pager.header.first_free.le_bytes())
    pager.header.first_free = number
  }

  if pager.new_pages.is_empty() and pager.header == pager.saved_header { return }

  pager.update_ledger(pager.new_pages.keys().filter(number => number > pending_page).sorted())
  pager.header.version = pager.new_version()
  pager.write(pending_page, :pending, pager.pending_payload())
  pager.write(header_page, :header, pager.header.encode())

  change = Journal {
    old_page_count: pager.saved_header.page_count,
    new_pages: take pager.new_pages,
  }

  change.commit(pager.folder, pager.file)
}
