// Tells whether a list has changed since its last check, for the changes that Linux doesn't report.
import file_details
import io
import system { FileTime, FsError }
import tasks
import xxh
import ./checks { Reading }

// A file as it was at its last check.
pub data Seen { stamp: Stamp, reading: Reading }

// A list has to be checked again if this has changed. Unlike the time of a file's last write,
// `changed` also follows its mode, and can't be put back.
pub type Stamp = file(device: Int, inode: Int, size: Int, changed: FileTime) | out_of_reach(FsError)

pub fn stamp(top: Path, name: Str) -> Stamp {
  found = file_details.metadata_in(io.Folder.open_to_read(top), name) catch e {
    return :out_of_reach(e.reason)
  }

  file = found else return :out_of_reach(:missing)
  :file(file.device, file.inode, file.size, file.changed)
}

// Returns a digest of what's in a list now, or none if it can't be read.
fn digest(top: Path, name: Str) -> u64? {
  // Opening a file waits for another program to give up its lease, which may take 45 s.
  file = tasks.limit_waits(100ms, () => io.Folder.open_to_read(top).open(name)) catch _ {
    return none
  }

  var hash = xxh.Xxh64.new()
  file.read_with(chunk => hash.add(chunk)) catch _ { return none }
  hash.digest()
}

pub fn needs_check(top: Path, name: Str, seen: Seen) -> Bool {
  if stamp(top, name) != seen.stamp { return true }

  match seen.reading {
    // A write through a memory map may leave the stamp as it was, so only the bytes show it.
    :bytes(checked) => digest(top, name) is some(now) and now != checked
    :failed(_) => true
    :unfinished => false
  }
}

// The read has failed as it did before, and the file isn't known to have changed since.
pub fn is_same_failure(last: Seen, now: Seen) -> Bool {
  has_changed =
    last.stamp is :file(_, _, _, _) and now.stamp is :file(_, _, _, _) and now.stamp != last.stamp
  now.reading is :failed(_) and now.reading == last.reading and not has_changed
}
