// Looks after the subfolders that the watcher can't read: it reports them, tries them again, and
// forgets them when they leave.
import system { FsError }
import ./checks
import ./folders { Contents, is_at_or_below, is_below }
import ./output

// Why a folder can't be read, which decides how the watcher finds out that it can.
type Obstacle =
  | denied          // The watch says when the folder's mode changes.
  | too_deep        // The path stays too long for as long as the folder is there.
  | fault(FsError)  // Nothing says when this ends, so the folder has to be tried again.

table obstacle_of(reason: FsError) -> Obstacle {
  :denied  => :denied
  :invalid => :too_deep
  else     => :fault(reason)
}

table reason_for(obstacle: Obstacle) -> FsError {
  :denied        => :denied
  :too_deep      => :invalid
  :fault(reason) => reason
}

pub type UnreadableFolders { top: Path, obstacles: Map<Text, Obstacle> = Map() }

pub fn UnreadableFolders.new(top: Path) -> UnreadableFolders { UnreadableFolders { top } }

// Starts afresh from a scan of the whole tree, and reports each folder that it couldn't read.
pub fn UnreadableFolders.note_scan(edit self, contents: Contents) {
  @obstacles.clear()
  for (folder, reason) in contents.unreadable_folders { @report(folder, obstacle_of(reason)) }
}

pub fn UnreadableFolders.note_denied(edit self, folder: Str) { @report(folder, :denied) }

// The watch passes over a folder whose path is too long, and may announce a folder twice.
pub fn UnreadableFolders.note_arrival(edit self, folder: Str) {
  if @obstacles.get(folder) != :too_deep and folders.is_too_deep(@top, folder) {
    @report(folder, :too_deep)
  }
}

pub fn UnreadableFolders.note_departure(edit self, folder: Str) {
  @obstacles.retain((name, _) => not is_at_or_below(name, folder))
}

pub fn UnreadableFolders.has_any_below(self, folder: Str) -> Bool {
  @obstacles.any((name, _) => is_below(name, folder))
}

// Tries each folder that had a fault again, and returns the lists that it finds in them.
pub fn UnreadableFolders.retry(edit self) -> List<Text> {
  var lists = List<Text>()
  for folder, obstacle in copy @obstacles {
    if obstacle is not :fault(_) { continue }
    contents = folders.scan_part(@top, folder) catch _ { continue }
    for (name, reason) in contents.unreadable_folders {
      if @obstacles.get(name) != obstacle_of(reason) { @report(name, obstacle_of(reason)) }
    }

    was_read = contents.unreadable_folders.all(((name, _)) => is_below(name, folder))
    if was_read { @obstacles.swap_remove(folder) }
    lists.append(contents.lists)
  }

  lists
}

fn UnreadableFolders.report(edit self, folder: Str, obstacle: Obstacle) {
  @obstacles[folder] = obstacle
  output.show(folder, checks.unreadable(reason_for(obstacle)))
}
