// Makes an index's file, or opens one and sees that it can be trusted.
part of pager

const file_name = "pages"

pub data NoIndex {}

pub NoIndex is Shown {
  fn text(self) -> LogLine { "there's no index there (make one with `init`)" }
}

// Makes an empty index, or else makes sure of the one that's there.
pub fn create(path: Path) {
  io.make_folders(path)
  folder = io.Folder.open_to_edit(path)
  if not folder.exists(file_name) and create_first(folder) { return }

  folder.sync()  // Its maker may have been killed before the name was durable.
  _ = open_in(folder, :search)
}

// Returns false if another command made the index first.
fn create_first(folder: io.Folder) -> Bool {
  _alone = turns.lock_folder(folder)
  if folder.exists(file_name) { return false }

  // A journal that has lost its pages would be applied to the new ones.
  if folder.exists(journal.file_name) { fail Damaged.journal }

  // Each index counts from a version of its own, so that another's pages and journals don't pass.
  folder.save(file_name, empty_file(Version(Random.below(1 << 32))))
  true
}

pub fn empty_file(version: Version) -> List<u8> {
  pages.seal(header_page, unversioned, :header, Header { version }.encode())
    + pages.seal(pending_page, version, :pending, [])
}

pub fn open(path: Path, access: Access) -> Pager {
  folder = io.Folder.open_to_edit(path) catch io.Error { reason: :missing, .. } { fail NoIndex {} }
  open_in(folder, access)
}

fn open_in(take folder: io.Folder, access: Access) -> Pager {
  claim if succeeds {
    last io.File.size returned size
      and (size >= Int(result.page_count()) * page_size or any journal.load(_) returned loaded {
        loaded is some(leftover) and size >= Int(leftover.old_page_count) * page_size
      })
  }

  // A journal's name is durable before any page is overwritten from it.
  claim before io.File.write_at(_, _, _) { io.Folder.sync returned _ }
  claim before io.File.resize(_, _) { io.Folder.sync returned _ }

  file = turns.open_locked(folder, file_name, access) catch io.Error { reason: :missing, .. } {
    fail NoIndex {}
  }

  var pager = Pager { folder, file, access }
  leftover = pager.catch_up()
  pager.load_header()

  // The only pages that the file may lack are those that an interrupted commit adds. It has more
  // than the header counts if the first two are older copies, and a commit would cut those off.
  count = pager.page_count()
  pages.check_length(pager.file, at_least: leftover?.old_page_count else count, at_most: count)
  pager
}

// Takes in a commit that was interrupted. A change finishes it. A search reads through its journal
// instead, and so never has to write. Returns the journal, if it's still there.
fn Pager.catch_up(edit self) -> journal.Leftover? {
  leftover = try journal.load(@folder)
  check_journal(@file, leftover)
  match @access {
    :change => {
      leftover.recover(@folder, @file)
      none
    }
    :search => {
      @new_pages = leftover.all_pages()
      leftover
    }
  }
}

// Fails unless the journal is that of the file's last commit or of its next. An older one would
// undo the commits that came after it.
fn check_journal(file: io.File, leftover: journal.Leftover) {
  pages.check_length(file, at_most: leftover.new_page_count()) catch Damaged(_) {
    fail Damaged.journal
  }

  // A commit that's cut off can tear the first two pages, and then only its journal can mend them.
  in_file = version_of_file(file) else return
  in_journal = version_of_journal(leftover)
  if in_journal != in_file and in_journal != in_file +% 1 { fail Damaged.journal }
}

// Returns the version of the file's last commit, or none if it's too damaged to tell.
fn version_of_file(file: io.File) -> Version? {
  page = try file.read_exact(0, page_size)
  if header_in(page) is some(header) { return header.version }

  // The version in a damaged header still counts, if the pending page has it too.
  named = try unchecked_version_in(page)
  _ = try pages.unseal(pending_page, named, :pending, try file.read_exact(page_size, page_size))
  named
}

// Returns the version of the journal's commit. One in the first layout needn't have a header.
fn version_of_journal(leftover: journal.Leftover) -> Version {
  if not leftover.has(header_page) { return unversioned }
  header_in(leftover.page(header_page))?.version else unversioned
}

fn Pager.load_header(edit self) {
  @header = @load(header_page, :header, decode_header)
  @saved_header = @header
  _ = @pending_payload()  // This is what shows that the header isn't an older copy.
}
