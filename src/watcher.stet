// Checks every list in a folder, and then checks each one again whenever it changes.
import file_watch { TreeWatch }
import system
import tasks
import unix { Change, ChangeKind, Metadata }
import ./changes { Seen }
import ./checks
import ./folders { is_below }
import ./output
import ./schedule { Schedule }
import ./unreadable { UnreadableFolders }

pub type FolderGone {}

// How often the watcher looks for the changes that Linux doesn't report.
const poll_interval = 1s

// `reported` has the files that the user last heard of as being there.
type Watcher {
  top: Path,
  top_at_start: Metadata,
  watch: TreeWatch,
  schedule: Schedule,
  unreadable_folders: UnreadableFolders,
  reported: Map<Text, Seen> = Map(),
}

pub fn run(top: Path) {
  // The watch starts before the first look, so that no save can fall between them.
  claim before folders.scan(scanned) {
    scanned == top and file_watch.watch_tree_filtered(top) returned _
  }

  top_at_start = folders.describe_top(top)
  watch = file_watch.watch_tree_filtered(top, [], is_ignored)
  var watcher = Watcher {
    top,
    top_at_start,
    watch,
    schedule: Schedule(),
    unreadable_folders: UnreadableFolders(top),
  }

  watcher.note_all()
  Log.line("symwatch: watching the .sym files in {top.display()}")

  var next_poll = Clock.monotonic() + poll_interval
  while not tasks.is_canceled() {
    for name in watcher.schedule.take_due(Clock.monotonic()) { watcher.recheck(name) }

    if Clock.monotonic() >= next_poll {
      watcher.poll()
      next_poll = Clock.monotonic() + poll_interval
    }

    now = Clock.monotonic()
    time_limit = min(watcher.schedule.time_to_next(now), max(next_poll - now, 0s))
    batch =
      tasks.limit_waits(time_limit, () => watcher.watch.next_skipping(is_ignored)) else continue
    for change in batch { watcher.note(change) }
  }
}

fn is_ignored(path: [u8], is_folder: Bool) -> Bool {
  name = system.decode_file_name(path)
  if is_folder { folders.is_hidden(name) } else { not folders.is_list(name) }
}

fn Watcher.note(edit self, change: Change) {
  name = system.decode_file_name(change.name)
  now = Clock.monotonic()
  match change.kind {
    :watch_ended => fail FolderGone {}
    :events_lost => @note_all()
    :unreadable => @unreadable_folders.note_denied(name)
    :created | :moved_here if change.is_folder => @unreadable_folders.note_arrival(name)
    :removed | :moved_away if change.is_folder => {
      @note_lists_below(name, change.kind, now)
      @unreadable_folders.note_departure(name)
    }
    :metadata_changed if change.is_folder => {
      @note_lists_below(name, change.kind, now)

      // The watch only tries a folder again when its own mode changes, and not its parent's.
      if @unreadable_folders.has_any_below(name) { @watch.rescan() }
    }
    else => if not change.is_folder and folders.is_list(name) {
      @schedule.note(name, change.kind, now)
    }
  }
}

// One change stands for all that was in a folder, and a folder's mode decides whether that can be
// read.
fn Watcher.note_lists_below(edit self, folder: Str, kind: ChangeKind, now: MonotonicTime) {
  for name, _ in @reported {
    if is_below(name, folder) { @schedule.note(name, kind, now) }
  }
}

// Any file may have been saved or removed without our being told.
fn Watcher.note_all(edit self) {
  contents = folders.scan(@top)
  @unreadable_folders.note_scan(contents)

  now = Clock.monotonic()
  for name in contents.lists + @reported.keys() { @schedule.check_soon(name, now) }
}

fn Watcher.poll(edit self) {
  // The watch stays on its folder when one above is moved, or a link on the way is repointed. It
  // also hears nothing of the folder's removal while some process is in it.
  if folders.is_gone(@top, @top_at_start) { fail FolderGone {} }

  // Nor does it hear of a write through another hard link, or of the mode of a folder above its
  // own.
  for name, seen in @reported {
    if changes.needs_check(@top, name, seen) {
      @schedule.check_soon_unless_waiting(name, Clock.monotonic())
    }
  }

  for name in @unreadable_folders.retry() {
    @schedule.check_soon_unless_waiting(name, Clock.monotonic())
  }
}

fn Watcher.recheck(edit self, name: Str) {
  // The stamp is taken first, so that a change during the check makes it out of date.
  claim before checks.check(top, checked) { changes.stamp(top, checked) returned _ }
  claim changes.stamp.calls.size <= 1

  stamp = changes.stamp(@top, name)
  if checks.check(@top, name) is some(checked) {
    now = Seen { stamp, reading: checked.reading }
    is_repeat = @reported.get(name) is some(last) and changes.is_same_failure(last, now)
    @reported[name] = now
    if not is_repeat { output.show(name, checked.report) }
  } else if @reported.swap_remove(name) is not none {
    output.show_removed(name)
  }
}
