// The watcher recovers from file operations that fail.
import file_details
import io
import server/scenarios { HostProcess, main_host, start_command, write_file }
import ./machine { Session, as_editor, expect_current, inversion, no_identity, with_folder }

const io_error = "1 problem\n  can't be read: the system reported an error\n"

// Each test lets every number of file operations through, up to this, before the failure. The poll
// never ends, so no number covers them all. This covers a test's first two seconds, which have its
// change, the check of that and a whole poll, and `outlast_failures` makes sure of it.
const max_passing = 90

// Lets `passing` file operations through, and then fails `failing` in a row.
fn fail_operations(passing: Int, failing: Size) {
  main_host().edit_disk(disk => {
    disk.failing_calls = List.filled_by(failing, at => if at == 0 { passing } else { 0 })
  })
}

// Gives the watcher four seconds to meet the failures, and then two without them.
fn outlast_failures(passing: Int) {
  scenarios.wait(2s)
  if passing == max_passing {
    var still_to_pass = 0
    main_host().edit_disk(disk => { still_to_pass = disk.failing_calls.sum() })
    expect still_to_pass > 0  // So no operation was left out.
  }

  scenarios.wait(2s)
  fail_operations(0, 0)
  scenarios.wait(2s)
}

test "whichever operations fail after a save, the failure is told once, and then the list"
    with scenarios {
  with_folder(() => {
    var session = Session()
    write_file("lists/a.sym", no_identity)
    passing = each(0..=max_passing)
    fail_operations(passing, each(1, 2, 1000))
    outlast_failures(passing)
    expect_current(session.process)
    expect session.output_within(0s).count(io_error) <= 1
  })
}

test "whichever operation fails, a link ends up reported as a link" with scenarios {
  with_folder(() => {
    process = Session().process
    as_editor(() => file_details.make_symlink("a.sym", "lists/link.sym"))
    passing = each(0..=max_passing)
    fail_operations(passing, 1)
    outlast_failures(passing)
    expect_current(process)
  })
}

test "whichever operation fails as the watcher starts, it reports every list or else stops"
    with scenarios {
  with_folder(() => {
    write_file("lists/sub/deep/b.sym", no_identity)
    passing = each(0..=max_passing)
    fail_operations(passing, each(1, 2))
    process = start_command("lists")
    outlast_failures(passing)
    expect_current_or_stopped(process)
  })
}

test "whichever operation fails as a folder arrives, the watcher reports its list or else stops"
    with scenarios {
  with_folder(() => {
    process = Session().process
    write_file("drafts/deep/b.sym", no_identity)
    process.signal(:stop)
    as_editor(() => io.rename("drafts", "lists/sub"))
    passing = each(0..=max_passing)
    fail_operations(passing, each(1, 2))
    process.signal(:cont)
    outlast_failures(passing)
    expect_current_or_stopped(process)
  })
}

// The watcher can't go on if it fails to watch a folder.
fn expect_current_or_stopped(watcher: HostProcess) {
  if watcher.exit_code() is some(code) {
    expect code == 2 and watcher.stderr().ends_with(": the system reported an error\n")
    return
  }

  // It also has to notice what's saved next.
  write_file("lists/sub/deep/c.sym", inversion)
  scenarios.wait(200ms)
  expect_current(watcher, excused: ["sub: {io_error}", "sub/deep: {io_error}"])
}
