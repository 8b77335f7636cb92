// Decides when a file that has changed is ready to be checked.
import unix { ChangeKind }

// Many editors save in steps, such as moving the old file aside and then writing a new one.
const after_save = 50ms

// A file that's being written waits for its close. But that may never come, as when a program keeps
// the file open or makes a hard link, so the file is also checked once it has been left alone.
const after_unfinished_change = 1s

type DueTimes = Map<Text, MonotonicTime>

pub type Schedule { due_times: DueTimes = Map() }

pub fn Schedule.new() -> Schedule { Schedule {} }

// Takes in a change that the watch has reported.
pub fn Schedule.note(edit self, name: Str, kind: ChangeKind, now: MonotonicTime) {
  claim is_scheduled(old @due_times, @due_times, name, now)

  match kind {
    :created | :written => @due_times[name] = now + after_unfinished_change

    // This comes both during a save and after one, so it neither hurries a check nor delays it.
    :metadata_changed => @check_soon_unless_waiting(name, now)
    :closed_after_write | :moved_here | :moved_away | :removed | :events_lost | :unreadable
      | :watch_ended => @check_soon(name, now)
  }
}

// Checks a file as if it had just been saved, even if it was waiting for its close.
pub fn Schedule.check_soon(edit self, name: Str, now: MonotonicTime) {
  claim is_scheduled(old @due_times, @due_times, name, now)

  @due_times[name] = now + after_save
}

// A file that's already waiting keeps its time, so one that's half written isn't checked early.
pub fn Schedule.check_soon_unless_waiting(edit self, name: Str, now: MonotonicTime) {
  claim is_scheduled(old @due_times, @due_times, name, now)

  if not @due_times.has(name) { @check_soon(name, now) }
}

// The file is checked within a second, or when it was going to be. No other file is put off.
spec fn is_scheduled(before: DueTimes, after: DueTimes, name: Str, now: MonotonicTime) -> Bool {
  after.get(name) is some(time)
    and (time <= now + 1s or before.get(name) == time)
    and every other: Text { other == name or after.get(other) == before.get(other) }
}

// Removes and returns the files whose time has come, in order of name.
pub fn Schedule.take_due(edit self, now: MonotonicTime) -> List<Text> {
  // No file is dropped without being returned.
  claim every name, time in old @due_times {
    if time <= now {
      result.has(name) and not @due_times.has(name)
    } else {
      @due_times.get(name) == time
    }
  }

  claim every name in result { (old @due_times).get(name) is some(time) and time <= now }

  names = @due_times.filter_map((name, time) => if time <= now { copy name } else { none })
  @due_times.retain((_, time) => time > now)
  names.sorted()
}

pub fn Schedule.time_to_next(self, now: MonotonicTime) -> Duration {
  // The watcher never sleeps past a file's time.
  claim every _, time in @due_times { result <= max(time - now, 0s) }

  next = @due_times.values().min() else return forever
  max(next - now, 0s)
}
