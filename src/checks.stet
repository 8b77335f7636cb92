// Reads one list's file and checks it, even if the read fails or the check runs out of memory.
import io
import system { FsError }
import tasks
import xxh
import ./report { Report }

// What a check got from its file. The digest is of the very bytes that were checked, since another
// read could find others. A read is `unfinished` if memory ran out before it ended.
pub type Reading = bytes(digest: u64) | failed(FsError) | unfinished

pub data Checked { report: Report, reading: Reading }

// This keeps a check's reading even if the check is then stopped.
shared port LastReading = ReadingSlot { set, get }

type ReadingSlot { reading: Reading = :unfinished }

fn ReadingSlot.set(edit self, reading: Reading) { @reading = reading }

fn ReadingSlot.get(self) -> Reading { @reading }

const out_of_memory = "can't be checked: it needs more memory than there is"

// Returns none if there's no longer such a file.
pub fn check(top: Path, name: Str) -> Checked? {
  claim read_and_check.calls.size <= 1
  claim if result is some(checked) {
    read_and_check(top, name) returned some(checked.report)
      or (checked.report is :problems([problem], []) and problem == out_of_memory)
  } else {
    read_and_check(top, name) returned none
  }

  with LastReading = ReadingSlot {} {
    // A list that isn't a group can lack as many products as the square of its length. If they
    // don't fit in memory, the other files still have to be checked.
    found = tasks.isolated(() => read_and_check(top, name)) catch stop {
      if stop.reason is not :memory { panic("the check of a list was stopped: {stop}") }
      :problems([out_of_memory], [])
    }

    Checked { report: try found, reading: LastReading.get() }
  }
}

fn read_and_check(top: Path, name: Str) -> Report? {
  claim io.Folder.read.calls.size <= 1
  claim before io.Folder.open_to_read(opened) { opened == top }
  claim before io.Folder.read(_, path) { path == name }
  claim every io.Folder.read returned contents { result == report.check(contents) }
  claim if result is some(found) { io.Folder.read returned _ or unreadable returned found }

  // A Folder doesn't wait on a named pipe, or follow a link to a file whose saves we wouldn't see.
  // It isn't kept open, because Linux would then put off reporting that the folder was removed.
  contents = io.Folder.open_to_read(top).read(name) catch e {
    if e.reason is :missing | :not_folder | :is_folder { return none }

    // A read also fails this way if a folder above the list has become a link.
    if e.reason is :link and not may_be_link(top, name) { return none }
    LastReading.set(:failed(e.reason))
    return unreadable(e.reason)
  }

  LastReading.set(:bytes(xxh.xxh64(contents)))
  report.check(contents)
}

fn may_be_link(top: Path, name: Str) -> Bool {
  stat = io.Folder.open_to_read(top).stat(name) catch e { return e.reason is not :link }
  stat?.kind == :link
}

pub fn unreadable(reason: FsError) -> Report {
  claim result is :problems([_], [])

  :problems(["can't be read: {reason}"], [])
}
