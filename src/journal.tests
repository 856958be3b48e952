import file_details
import system { FakeDisk }

with Fs, Disk, FileInfo, FileControl = FakeDisk.new()

fn page_of(byte: u8) -> List<u8> { List.filled(page_size, byte) }

const old_file = page_of(1) + page_of(2)
const new_file = page_of(1) + page_of(3) + page_of(4)

fn make_old_file() {
  io.make_folders("index")
  io.save("index/pages", old_file)
}

fn open_folder() -> io.Folder { io.Folder.open_to_edit("index") }
fn open_file() -> io.File { io.open_to_write("index/pages", create: false) }

fn recover(folder: io.Folder, file: io.File) {
  if load(folder) is some(leftover) { leftover.recover(folder, file) }
}

fn old_to_new() -> Journal {
  new_pages = Map.of_pairs([(PageNumber(2), page_of(4)), (PageNumber(1), page_of(3))])
  Journal { old_page_count: 2, new_pages }
}

fn commit_change() { old_to_new().commit(open_folder(), open_file()) }

test "a commit changes the file, and leaves no journal" {
  make_old_file()
  commit_change()
  expect io.read("index/pages") == new_file
  expect io.list_names("index") == ["pages"]
}

test "after a power cut at any point, recovery gives the old file or the new one" {
  make_old_file()
  Disk.power_loss_after = each(0..20)
  var is_done = true
  commit_change() catch _ { is_done = false }
  Disk.restart(each(0..10))

  recover(open_folder(), open_file())
  contents = io.read("index/pages")
  expect contents == new_file or (not is_done and contents == old_file)
}

test "a change whose pages fail to sync is finished by the next run" {
  make_old_file()
  Disk.syncs_before_failure = 2
  expect commit_change() fails Unfinished { .. }
  Disk.syncs_before_failure = none

  recover(open_folder(), open_file())
  Disk.restart(each(0..10))
  expect io.read("index/pages") == new_file
}

test "a damaged journal is reported, and isn't applied" {
  make_old_file()
  var saved = Journal { old_page_count: 1, new_pages: Map() }.encode()
  saved[each(0, saved.size - 1)] ^= 1
  io.save("index/journal", saved)

  expect recover(open_folder(), open_file()) fails Damaged.journal
  expect io.read("index/pages") == old_file
}

test "a journal that's cut short is reported" {
  make_old_file()
  saved = Journal { old_page_count: 1, new_pages: Map() }.encode()
  io.save("index/journal", saved[..each(0, 3, 4, saved.size - 1)])
  expect load(open_folder()) fails Damaged.journal
}

type Fills = Map<PageNumber, u8> where it.size <= 30

test "a journal reads back as it was saved" (old_page_count: PageNumber, fills: Fills) {
  make_old_file()
  new_pages = Map.of(fills.keys(), number => (number, page_of(fills[number])))
  io.save("index/journal", Journal { old_page_count, new_pages }.encode())
  expect load(open_folder()) is some(leftover)
    and leftover.old_page_count == old_page_count
    and leftover.all_pages() == new_pages
}

fn save_with_checksum(body: [u8]) {
  io.save("index/journal", concat([crc.crc32c(0, body).le_bytes(), body]))
}

// This is how every release has written `old_to_new`.
const saved_change = concat([
  [0x82, 0x57, 0x56, 0x5b, 0xcd, 0x64, 2, 0x59, 0, 0x10],
  page_of(4),
  [1, 0x59, 0, 0x10],
  page_of(3),
  [2],
])

test "a journal is written as earlier releases wrote it" {
  expect old_to_new().encode() == concat([crc.crc32c(0, saved_change).le_bytes(), saved_change])
}

test "a journal that an earlier release left is finished" {
  make_old_file()
  save_with_checksum(saved_change)
  recover(open_folder(), open_file())
  expect io.read("index/pages") == new_file and io.list_names("index") == ["pages"]
}

test "a journal that's malformed is reported before any page is written, whatever its checksum" {
  make_old_file()
  last = saved_change.size - 1
  var body = copy saved_change
  match each(0..3) {
    0 => body.truncate(each(0, 5, 6, 8, 4106, last - 1, last))
    1 => body.push(0)
    else => body[each(0, 1, 4, 5, 6, 7, 9, 4106, 4107, last)] ^= 0x20
  }

  save_with_checksum(body)
  expect recover(open_folder(), open_file()) fails Damaged.journal
  expect io.read("index/pages") == old_file
}

test "damage late in a long journal is reported before any page is written" {
  make_old_file()
  new_pages = Map.of_pairs(List.filled_by(300, i => (PageNumber(i), page_of(5))))
  var saved = Journal { old_page_count: 2, new_pages }.encode()
  saved[saved.size - 2] ^= 1
  io.save("index/journal", saved)

  expect recover(open_folder(), open_file()) fails Damaged.journal
  expect io.read("index/pages") == old_file
}

test "a journal that can't be read isn't taken to be missing" {
  make_old_file()
  io.save("index/journal", Journal { old_page_count: 2, new_pages: Map() }.encode())
  Fs.denied = ["index/journal"]
  expect load(open_folder()) fails io.Error { reason: :denied, .. }
}

fn mode_of(name: Str) -> Int? { file_details.metadata_in(open_folder(), name)?.mode }

fn leave_journal(file: io.File) {
  Disk.syncs_before_failure = 2
  expect Journal { old_page_count: 2, new_pages: Map() }.commit(
    open_folder(),
    file,
  ) fails Unfinished { .. }
  Disk.syncs_before_failure = none
}

test "a private index gets a private journal" {
  make_old_file()
  file_details.chmod("index/pages", 0o600)
  leave_journal(open_file())
  expect mode_of("journal") == 0o600
}

test "a journal has the permissions of any new file, less those that the pages lack" {
  make_old_file()
  Fs.ignores_modes = true  // This is how root finds them.
  Fs.default_umask = each(0, 0o022, 0o077)
  io.save("index/plain", "")
  usual = mode_of("plain") else panic("it was just saved")

  for mode in 0..=0o777 {
    if mode & 0o666 == 0 { continue }
    file_details.chmod("index/pages", mode)
    leave_journal(open_file())
    expect mode_of("journal") == usual & mode
    recover(open_folder(), open_file())
  }
}

test "pages that nobody may read or write get no journal" {
  make_old_file()
  Fs.ignores_modes = true
  file_details.chmod("index/pages", each(0, 0o111))
  expect commit_change() fails io.Error { reason: :denied, .. }
  expect io.list_names("index") == ["pages"] and io.read("index/pages") == old_file
}
