// Finds the lists in a folder, and tells whether the folder is still there. A name here is a path
// below that folder, such as a/b.sym.
import file_details
import io
import system { FsError }
import unix { Metadata }

pub data Contents { lists: List<Text>, unreadable_folders: List<(Text, FsError)> }

pub fn is_hidden(name: Str) -> Bool { name.split('/').any(part => part.starts_with(".")) }

// This leaves out editors' swap, lock and backup files.
pub fn is_list(name: Str) -> Bool { name.ends_with(".sym") and not is_hidden(name) }

// The top folder's name is empty.
pub fn is_below(name: Str, folder: Str) -> Bool {
  folder.is_empty() or name.starts_with("{folder}/")
}

pub fn is_at_or_below(name: Str, folder: Str) -> Bool { name == folder or is_below(name, folder) }

pub fn scan(top: Path) -> Contents { scan_part(top, "") }

// Finds the lists below `folder`, and enters no other folders but those on the way to it.
pub fn scan_part(top: Path, folder: Str) -> Contents {
  var unreadable_folders = List<(Text, FsError)>()
  entries = io.walk(
    top,
    enter: name => not is_hidden(name) and (is_below(name, folder) or is_at_or_below(folder, name)),
    on_failure: (name, e) => unreadable_folders.push((name, e.reason)),
  )

  lists = entries.filter(
    entry => entry.stat.kind != :folder and is_list(entry.name) and is_below(entry.name, folder)
  )
  Contents { lists: lists.map(entry => entry.name), unreadable_folders }
}

// Says whether `scan` would find a folder's path too long, without reading the folder.
pub fn is_too_deep(top: Path, folder: Str) -> Bool {
  path = top.inside(folder) else return false
  _ = io.stat(path) catch e { return e.reason is :invalid }
  false
}

pub fn describe_top(top: Path) -> Metadata { file_details.metadata_of(io.Folder.open_to_read(top)) }

// Returns true if `top` no longer leads to the folder that it did.
pub fn is_gone(top: Path, earlier: Metadata) -> Bool {
  // After any other failure, such as a folder on the way being closed off, it may still be there.
  now = describe_top(top) catch e { return e.reason is :missing | :not_folder }

  // A removed folder has no links, but can still be reached as ".".
  (now.device, now.inode) != (earlier.device, earlier.inode)
    or (now.links == 0 and earlier.links > 0)
}
