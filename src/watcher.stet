// Checks every list in a folder, and then checks each one again whenever it changes.
import file_watch
import system
import tasks
import unix { Change }
import ./folders
import ./output
import ./schedule { Schedule }

pub type FolderGone {}

// `reported` has the files that the user last heard of as being there.
type Watcher { top: Path, schedule: Schedule, reported: Set<Text> }

pub fn run(top: Path) {
  // The watch starts before the first look, so that no save can fall between them.
  claim before folders.scan(scanned) {
    scanned == top and file_watch.watch_tree_filtered(top) returned _
  }

  var watch = file_watch.watch_tree_filtered(top, [], is_ignored)
  var watcher = Watcher { top, schedule: Schedule(), reported: Set() }
  watcher.note_all()
  Log.line("symwatch: watching the .sym files in {top.display()}")

  while not tasks.is_canceled() {
    for name in watcher.schedule.take_due(Clock.monotonic()) { watcher.recheck(name) }

    time_limit = watcher.schedule.time_to_next(Clock.monotonic())
    changes = tasks.limit_waits(time_limit, () => watch.next_skipping(is_ignored)) else continue
    for change in changes { watcher.note(change) }
  }
}

fn is_ignored(path: [u8], is_folder: Bool) -> Bool {
  name = system.decode_file_name(path)
  if is_folder { folders.is_hidden(name) } else { not folders.is_list(name) }
}

fn Watcher.note(edit self, change: Change) {
  name = system.decode_file_name(change.name)
  now = Clock.monotonic()
  match change.kind {
    :watch_ended => fail FolderGone {}
    :events_lost => @note_all()
    :unreadable => output.show(name, folders.unreadable(:denied))

    // One change stands for all that was in a folder.
    :removed | :moved_away if change.is_folder => for list in @reported {
      if list.starts_with("{name}/") { @schedule.note(list, change.kind, now) }
    }
    else => if not change.is_folder and folders.is_list(name) {
      @schedule.note(name, change.kind, now)
    }
  }
}

// Any file may have been saved or removed without our being told.
fn Watcher.note_all(edit self) {
  contents = folders.scan(@top)
  for (name, reason) in contents.unreadable_folders {
    output.show(name, folders.unreadable(reason))
  }

  now = Clock.monotonic()
  for name in contents.lists + @reported.keys() { @schedule.note(name, :events_lost, now) }
}

fn Watcher.recheck(edit self, name: Str) {
  if folders.check(@top, name) is some(result) {
    @reported.add(name)
    output.show(name, result)
  } else if @reported.swap_remove(name) {
    output.show_removed(name)
  }
}
