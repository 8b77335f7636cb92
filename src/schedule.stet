// Decides when a file that has changed is ready to be checked.
import unix { ChangeKind }

// Many editors save in steps, such as moving the old file aside and then writing a new one.
const after_save = 50ms

// A file that's being written waits for its close. But that may never come, as when a program keeps
// the file open or makes a hard link, so the file is also checked once it has been left alone.
const after_unfinished_change = 1s

pub type Schedule { due_times: Map<Text, MonotonicTime> = Map() }

pub fn Schedule.new() -> Schedule { Schedule {} }

pub fn Schedule.note(edit self, name: Str, kind: ChangeKind, now: MonotonicTime) {
  // The file is checked within a second, or when it was going to be. No other file is put off.
  claim @due_times.get(name) is some(time)
    and (time <= now + 1s or (old @due_times).get(name) == time)
  claim every other: Text {
    other == name or @due_times.get(other) == (old @due_times).get(other)
  }

  match kind {
    :created | :written => @due_times[name] = now + after_unfinished_change

    // This comes both during a save and after one, so it neither hurries a check nor delays it.
    :metadata_changed => if not @due_times.has(name) { @due_times[name] = now + after_save }
    :closed_after_write | :moved_here | :moved_away | :removed | :events_lost | :unreadable
      | :watch_ended => @due_times[name] = now + after_save
  }
}

// Removes and returns the files whose time has come, in order of name.
pub fn Schedule.take_due(edit self, now: MonotonicTime) -> List<Text> {
  // No file is dropped without being returned.
  claim every name, time in old @due_times {
    if time <= now {
      result.has(name) and not @due_times.has(name)
    } else {
      @due_times.get(name) == time
    }
  }

  claim every name in result { (old @due_times).get(name) is some(time) and time <= now }

  names = @due_times.filter_map((name, time) => if time <= now { copy name } else { none })
  @due_times.retain((_, time) => time > now)
  names.sorted()
}

pub fn Schedule.time_to_next(self, now: MonotonicTime) -> Duration {
  // The watcher never sleeps past a file's time.
  claim every _, time in @due_times { result <= max(time - now, 0s) }

  next = @due_times.values().min() else return forever
  max(next - now, 0s)
}
