// All of a command's waiting. The file's lock keeps commands apart, but the system gives that to
// whoever asks at the right moment. So they stand in line, and each only asks for it in its turn.
//
// A place in line is a shared lock on one byte of the folder, at the place's number. That writes
// nothing, and the system gives it up when the folder is closed, even by a kill. Commands that join
// at the same moment may get the same number, and then the file's lock decides between them.
import io
import system { Disk }

pub type Access = search | change

// Opens the file in this command's turn. Searches share its lock, and a change has it alone.
pub fn open_locked(folder: io.Folder, name: Str, access: Access) -> io.File {
  wait(folder, access)
  file = match access {
    :search => folder.open(name)
    :change => folder.open_to_write(name, create: false)
  }

  in_silence(patience => file.lock(patience, shared: access is :search))
  file
}

// Keeps apart the commands that would make the file. They don't join the line.
pub fn lock_folder(folder: io.Folder) -> io.Lock { in_silence(patience => folder.lock(patience)) }

// Waits for a lock, however long that takes. Given a wait with no end, the library would print
// advice to end the other command.
fn in_silence<T: Owned>(lock: fn(Duration) -> T fails io.Error) -> T {
  loop {
    return lock(1m) catch io.Error { reason: :busy, .. } { continue }
  }
}

// The numbers start again from 0 whenever the line is empty, so they never get this far.
const max_place = 1 << 60

// A waiting command sleeps for about a tick for each place that's ahead of it.
const tick = 500us
const max_ticks = 64

// Everyone has their place in the first lane, and a change has it in the second too.
table Lane | start: Int {
  everyone | 0
  changes  | 1 << 61
}

// Joins the end of the line, until the folder is closed. A change then waits until everyone who's
// ahead of it has left, and a search until the changes among those have.
fn wait(folder: io.Folder, access: Access) {
  place = end_of_line(folder)
  if access is :change { Lane.changes.join(folder, place) }
  Lane.everyone.join(folder, place)

  lane: Lane = if access is :change { :everyone } else { :changes }
  var looks = 0
  while lane.has_anyone(folder, 0, place) {
    // Those who have waited long, or are far from the front, look less often.
    looks += 1
    var ticks = (looks / 16).clamp(1, max_ticks)
    while ticks < max_ticks and lane.has_anyone(folder, 0, place - ticks) { ticks *= 2 }
    if Timer.sleep(tick * min(ticks, max_ticks)) is not :woke { fail folder.error("", :canceled) }
  }
}

// Returns a place that's behind everyone who was in line before the call, and still is.
fn end_of_line(folder: io.Folder) -> Int {
  var taken = -1, free = 0
  while Lane.everyone.has_anyone(folder, free, max_place) { (taken, free) = (free, 2 * free + 1) }
  while free - taken > 1 {
    middle = taken + (free - taken) / 2
    if Lane.everyone.has_anyone(folder, middle, max_place) { taken = middle } else { free = middle }
  }

  free
}

fn Lane.join(self, folder: io.Folder, place: Int) {
  if Disk.lock(folder.handle, @start + place, 1, :shared) is :failed(reason) {
    fail folder.error("", reason)
  }
}

// Whether another command has a place from `first` to just below `end`.
fn Lane.has_anyone(self, folder: io.Folder, first: Int, end: Int) -> Bool {
  if first >= end { return false }
  match Disk.is_locked(folder.handle, @start + first, end - first) {
    :locked => true
    :unlocked => false
    :failed(reason) => fail folder.error("", reason)
  }
}
