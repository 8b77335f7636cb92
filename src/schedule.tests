fn wait_after(kinds: [ChangeKind]) -> Duration {
  now = Clock.monotonic()
  var schedule = Schedule()
  for kind in kinds { schedule.note("a.sym", kind, now) }
  schedule.time_to_next(now)
}

test "a finished save is checked soon, and an unfinished one later" {
  expect wait_after([]) == forever
  expect wait_after([:created, :written, :closed_after_write, :metadata_changed]) == 50ms
  expect wait_after([:moved_here]) == 50ms
  expect wait_after([:metadata_changed]) == 50ms
  expect wait_after([:moved_away, :created, :metadata_changed]) == 1s
  expect wait_after([:closed_after_write, :written]) == 1s
}

test "asking for a check may hurry a file that's being written, or leave it waiting" {
  now = Clock.monotonic()
  var schedule = Schedule()
  for name in ["hurried.sym", "left.sym"] { schedule.note(name, :written, now) }
  schedule.check_soon("hurried.sym", now)
  for name in ["left.sym", "new.sym"] { schedule.check_soon_unless_waiting(name, now) }

  expect schedule.take_due(now + 50ms) == ["hurried.sym", "new.sym"]
  expect schedule.take_due(now + 1s) == ["left.sym"]
}

test "a busy file doesn't hold up the others, and each is taken once" {
  start = Clock.monotonic()
  var schedule = Schedule()
  for name in ["c.sym", "b.sym", "a.sym", "c.sym"] { schedule.note(name, :moved_here, start) }
  schedule.note("b.sym", :written, start + 40ms)

  expect schedule.take_due(start + 49ms).is_empty()
  expect schedule.take_due(start + 50ms) == ["a.sym", "c.sym"]
  expect schedule.time_to_next(start + 1h) == 0s
  expect schedule.take_due(start + 1h) == ["b.sym"]
  expect schedule.take_due(start + 2h).is_empty()
}

test "every change leads to a check within a second" (kinds: List<ChangeKind>, last: ChangeKind) {
  expect wait_after(kinds + [last]) <= 1s
}
