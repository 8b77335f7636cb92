// Finds and reads the lists in a folder. A name here is a path below that folder, such as a/b.sym.
import file_details
import io
import system { FileTime, FsError }
import tasks
import unix { Metadata }
import xxh
import ./report { Report }

pub data Contents { lists: List<Text>, unreadable_folders: List<(Text, FsError)> }

pub fn is_hidden(name: Str) -> Bool { name.split('/').any(part => part.starts_with(".")) }

// This leaves out editors' swap, lock and backup files.
pub fn is_list(name: Str) -> Bool { name.ends_with(".sym") and not is_hidden(name) }

// The top folder's name is empty.
pub fn is_below(name: Str, folder: Str) -> Bool {
  folder.is_empty() or name.starts_with("{folder}/")
}

pub fn is_at_or_below(name: Str, folder: Str) -> Bool { name == folder or is_below(name, folder) }

pub fn scan(top: Path) -> Contents { scan_part(top, "") }

// Finds the lists below `folder`, and enters no other folders but those on the way to it.
pub fn scan_part(top: Path, folder: Str) -> Contents {
  var unreadable_folders = List<(Text, FsError)>()
  entries = io.walk(
    top,
    enter: name => not is_hidden(name) and (is_below(name, folder) or is_at_or_below(folder, name)),
    on_failure: (name, e) => unreadable_folders.push((name, e.reason)),
  )

  lists = entries.filter(
    entry => entry.stat.kind != :folder and is_list(entry.name) and is_below(entry.name, folder)
  )
  Contents { lists: lists.map(entry => entry.name), unreadable_folders }
}

// Says whether `scan` would find a folder's path too long, without reading the folder.
pub fn is_too_deep(top: Path, folder: Str) -> Bool {
  path = top.inside(folder) else return false
  _ = io.stat(path) catch e { return e.reason is :invalid }
  false
}

pub fn describe_top(top: Path) -> Metadata { file_details.metadata_of(io.Folder.open_to_read(top)) }

// Returns true if `top` no longer leads to the folder that it did.
pub fn is_gone(top: Path, earlier: Metadata) -> Bool {
  // After any other failure, such as a folder on the way being closed off, it may still be there.
  now = describe_top(top) catch e { return e.reason is :missing | :not_folder }

  // A removed folder has no links, but can still be reached as ".".
  (now.device, now.inode) != (earlier.device, earlier.inode)
    or (now.links == 0 and earlier.links > 0)
}

// A list has to be checked again if this has changed. Unlike the time of a file's last write,
// `changed` also follows its mode, and can't be put back.
pub type Stamp = file(device: Int, inode: Int, size: Int, changed: FileTime) | out_of_reach(FsError)

pub fn stamp(top: Path, name: Str) -> Stamp {
  found = file_details.metadata_in(io.Folder.open_to_read(top), name) catch e {
    return :out_of_reach(e.reason)
  }

  file = found else return :out_of_reach(:missing)
  :file(file.device, file.inode, file.size, file.changed)
}

// Returns a digest of what's in a list now, or none if it can't be read.
pub fn digest(top: Path, name: Str) -> u64? {
  // Opening a file waits for another program to give up its lease, which may take 45 s.
  file = tasks.limit_waits(100ms, () => io.Folder.open_to_read(top).open(name)) catch _ {
    return none
  }

  var hash = xxh.Xxh64.new()
  file.read_with(chunk => hash.add(chunk)) catch _ { return none }
  hash.digest()
}

// What a check got from its file. The digest is of the very bytes that were checked, since another
// read could find others.
pub type Reading = bytes(digest: u64) | failed(FsError) | too_large

pub data Checked { report: Report, reading: Reading }

// This keeps a check's reading even if the check is then stopped.
shared port LastReading = ReadingSlot { set, get }

type ReadingSlot { reading: Reading = :too_large }

fn ReadingSlot.set(edit self, reading: Reading) { @reading = reading }

fn ReadingSlot.get(self) -> Reading { @reading }

const out_of_memory = "can't be checked: it needs more memory than there is"

// Returns none if there's no longer such a file.
pub fn check(top: Path, name: Str) -> Checked? {
  claim read_and_check.calls.size <= 1
  claim if result is some(checked) {
    read_and_check(top, name) returned some(checked.report)
      or (checked.report is :problems([problem], []) and problem == out_of_memory)
  } else {
    read_and_check(top, name) returned none
  }

  with LastReading = ReadingSlot {} {
    // A list that isn't a group can lack as many products as the square of its length. If they
    // don't fit in memory, the other files still have to be checked.
    found = tasks.isolated(() => read_and_check(top, name)) catch stop {
      if stop.reason is not :memory { panic("the check of a list was stopped: {stop}") }
      :problems([out_of_memory], [])
    }

    Checked { report: try found, reading: LastReading.get() }
  }
}

fn read_and_check(top: Path, name: Str) -> Report? {
  claim io.Folder.read.calls.size <= 1
  claim before io.Folder.open_to_read(opened) { opened == top }
  claim before io.Folder.read(_, path) { path == name }
  claim every io.Folder.read returned contents { result == report.check(contents) }
  claim if result is some(found) { io.Folder.read returned _ or unreadable returned found }

  // A Folder doesn't wait on a named pipe, or follow a link to a file whose saves we wouldn't see.
  // It isn't kept open, because Linux would then put off reporting that the folder was removed.
  contents = io.Folder.open_to_read(top).read(name) catch e {
    if e.reason is :missing | :not_folder | :is_folder { return none }

    // A read also fails this way if a folder above the list has become a link.
    if e.reason is :link and not may_be_link(top, name) { return none }
    LastReading.set(:failed(e.reason))
    return unreadable(e.reason)
  }

  LastReading.set(:bytes(xxh.xxh64(contents)))
  report.check(contents)
}

fn may_be_link(top: Path, name: Str) -> Bool {
  stat = io.Folder.open_to_read(top).stat(name) catch e { return e.reason is not :link }
  stat?.kind == :link
}

pub fn unreadable(reason: FsError) -> Report {
  claim result is :problems([_], [])

  :problems(["can't be read: {reason}"], [])
}
