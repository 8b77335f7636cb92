// These tests run the real main on a simulated machine.
import file_details
import io
import sim
import tasks
import server/scenarios {
  CommandResult, HostProcess, main_host, run_command, start_command, write_file,
}

const inversion = "x,y,z\n-x,-y,-z\n"
const inversion_report = "closed group (2 operations, 0 centering vectors)\n"
const no_identity = "-x,-y,-z\n"
const no_identity_report = "1 problem\n  missing: x,y,z  # line 1, then line 1\n  fix: add x,y,z\n"
const denied = "1 problem\n  can't be read: access is denied\n"

fn with_folder(scene: fn()) {
  scenarios.run(main, autostart: false, files: [("lists/a.sym", inversion)], scene)
}

// Changes files as another program on the machine would.
fn as_editor(change: fn() fails io.Error) {
  main_host().run_function(() => change() catch e { panic("{e}") })
}

fn set_mode(path: Path, mode: Int) { as_editor(() => file_details.chmod(path, mode)) }

test "the exit code says whether every list is a group" with scenarios {
  with_folder(() => {
    expect run_command("--once lists") == CommandResult { stdout: "a.sym: {inversion_report}" }

    write_file("lists/0/b.sym", no_identity)
    expect run_command("--once lists") == CommandResult {
      exit_code: 1,
      stdout: "0/b.sym: {no_identity_report}a.sym: {inversion_report}",
    }
  })
}

test "other files and hidden ones are left alone" with scenarios {
  with_folder(() => {
    for name in ["notes.txt", "a.sym~", ".#a.sym", ".git/a.sym", "old.sym/notes.txt"] {
      write_file("lists/{name}", "nonsense")
    }

    expect run_command("--once lists") == CommandResult { stdout: "a.sym: {inversion_report}" }
  })
}

test "what can't be read is a problem, and the rest is still checked" with scenarios {
  with_folder(() => {
    write_file("lists/0.sym", inversion)
    write_file("lists/private/b.sym", inversion)
    set_mode("lists/0.sym", 0)
    set_mode("lists/private", 0)
    expect run_command("--once lists") == CommandResult {
      exit_code: 1,
      stdout: "private: {denied}0.sym: {denied}a.sym: {inversion_report}",
    }
  })
}

test "one thing that can't be read is enough to fail, though every other list is a group"
    with scenarios {
  with_folder(() => {
    write_file("lists/b.sym", inversion)
    write_file("lists/c/d.sym", inversion)
    (a, b, d) =
      ("a.sym: {inversion_report}", "b.sym: {inversion_report}", "c/d.sym: {inversion_report}")
    (name, stdout) = each(("b.sym", "{a}b.sym: {denied}{d}"), ("c", "c: {denied}{a}{b}"))
    set_mode("lists/{name}", 0)
    expect run_command("--once lists") == CommandResult { exit_code: 1, stdout }
  })
}

test "a folder that's missing or has no lists doesn't pass" with scenarios {
  with_folder(() => {
    write_file("other/notes.txt", "")
    expect run_command("--once other")
      == CommandResult { exit_code: 2, stderr: "symwatch: there are no .sym files in other\n" }
    expect run_command(each("--once absent", "absent"))
      == CommandResult { exit_code: 2, stderr: "symwatch: \"absent\": no such file or folder\n" }
  })
}

// A running watcher, and how much of its output the test has seen.
type Session { process: HostProcess, seen: Size = 0 }

fn Session.new() -> Session {
  var session = Session { process: start_command("lists") }
  expect session.output_within(500ms) == "a.sym: {inversion_report}"
  session
}

fn Session.output_within(edit self, time: Duration) -> Text {
  scenarios.wait(time)
  output = @process.stdout()
  copy output[replace(edit @seen, output.size)..]
}

test "a saved file is checked again, once, and the others aren't" with scenarios {
  with_folder(() => {
    var session = Session()
    as_editor(() => io.save("lists/b.sym", no_identity))
    expect session.output_within(200ms) == "b.sym: {no_identity_report}"

    as_editor(() => {
      io.rename("lists/b.sym", "lists/b.sym~")
      io.create_new("lists/b.sym", replacing: none).add(inversion)
      io.save("lists/.b.sym", "nonsense")
    })

    expect session.output_within(200ms) == "b.sym: {inversion_report}"
    expect session.output_within(1m) == ""
  })
}

test "decimals are read while watching and with --once, and rounded ones are pointed out"
    with scenarios {
  with_folder(() => {
    var session = Session()
    write_file("lists/a.sym", "X, Y, Z\n-X, 0.5+Y, 0.5-Z\n")
    group = "a.sym: closed group (2 operations, 0 centering vectors)\n"
    expect session.output_within(200ms) == group
    expect run_command("--once lists") == CommandResult { stdout: group }

    write_file("lists/a.sym", "X, Y, Z\n-Y, X-Y, 0.33333+Z\n-X+Y, -X, 2/3+Z\n")
    refusal = "a.sym: 1 problem\n  line 2: a translation has to be a whole number of twelfths\n"
    expect session.output_within(200ms) == refusal
    expect run_command("--once lists") == CommandResult { exit_code: 1, stdout: refusal }
  })
}

test "a file that's being written waits for its close, but not forever" with scenarios {
  with_folder(() => {
    var session = Session()
    as_editor(() => {
      file = io.create_new("lists/b.sym", replacing: none)
      file.add("-x,-y")
      expect session.output_within(500ms) == ""
      file.add(",-z\n")
      expect session.output_within(2s) == "b.sym: {no_identity_report}"
      file.add("x,y,z\n")
      file.close()
    })

    expect session.output_within(200ms) == "b.sym: {inversion_report}"
  })
}

test "files and subfolders are followed as they come and go" with scenarios {
  with_folder(() => {
    var session = Session()
    write_file("drafts/deep/b.sym", no_identity)
    as_editor(() => io.rename("drafts", "lists/a"))
    expect session.output_within(2s) == "a/deep/b.sym: {no_identity_report}"

    as_editor(() => io.rename("lists/a", "lists/.a"))
    expect session.output_within(2s) == "a/deep/b.sym: removed\n"

    as_editor(() => io.rename("lists/a.sym", "lists/c.sym"))
    expect session.output_within(2s) == "a.sym: removed\nc.sym: {inversion_report}"
  })
}

test "a list is removed when its folder is moved and a link is left in its place" with scenarios {
  with_folder(() => {
    var session = Session()
    write_file("lists/sub/b.sym", inversion)
    expect session.output_within(2s) == "sub/b.sym: {inversion_report}"

    as_editor(() => {
      io.rename("lists/sub", "lists/moved")
      file_details.make_symlink("moved", "lists/sub")
    })

    expect session.output_within(2s) == "moved/b.sym: {inversion_report}sub/b.sym: removed\n"
  })
}

test "what can't be read is reported, and is checked once it can be" with scenarios {
  with_folder(() => {
    var session = Session()
    set_mode("lists/a.sym", 0)
    expect session.output_within(2s) == "a.sym: {denied}"
    set_mode("lists/a.sym", 0o644)
    expect session.output_within(2s) == "a.sym: {inversion_report}"

    write_file("private/b.sym", inversion)
    set_mode("private", 0o300)
    as_editor(() => io.rename("private", "lists/private"))
    expect session.output_within(2s) == "private: {denied}"
    set_mode("lists/private", 0o755)
    expect session.output_within(2s) == "private/b.sym: {inversion_report}"
  })
}

test "a list that couldn't be reached is checked again when its folder's mode changes"
    with scenarios {
  with_folder(() => {
    var session = Session()
    write_file("lists/sub/b.sym", inversion)
    expect session.output_within(2s) == "sub/b.sym: {inversion_report}"

    as_editor(() => {
      io.save("lists/sub/b.sym", no_identity)
      file_details.chmod("lists/sub", 0o600)
    })

    expect session.output_within(2s) == "sub/b.sym: {denied}"
    set_mode("lists/sub", 0o755)
    expect session.output_within(2s) == "sub/b.sym: {no_identity_report}"
    set_mode("lists", 0o700)
    expect session.output_within(2s) == "a.sym: {inversion_report}sub/b.sym: {no_identity_report}"
  })
}

test "a list that's deleted as its folder is closed off is reported as removed in the end"
    with scenarios {
  with_folder(() => {
    var session = Session()
    write_file("lists/sub/b.sym", inversion)
    expect session.output_within(2s) == "sub/b.sym: {inversion_report}"

    as_editor(() => {
      io.remove("lists/sub/b.sym")
      file_details.chmod("lists/sub", 0o600)
    })

    expect session.output_within(2s) == "sub/b.sym: {denied}"
    set_mode("lists/sub", 0o755)
    expect session.output_within(2s) == "sub/b.sym: removed\n"
  })
}

test "a folder that arrives as the one above it is closed off is checked once that's opened"
    with scenarios {
  with_folder(() => {
    write_file("lists/sub/notes.txt", "")
    write_file("drafts/b.sym", inversion)
    var session = Session()
    session.process.signal(:stop)
    as_editor(() => {
      io.rename("drafts", "lists/sub/deep")
      file_details.chmod("lists/sub", each(0, 0o600))
    })

    session.process.signal(:cont)
    expect session.output_within(2s) == "sub/deep: {denied}sub: {denied}a.sym: {inversion_report}"
    set_mode("lists/sub", 0o755)
    expect session.output_within(2s) == "sub/deep/b.sym: {inversion_report}"
    write_file("lists/sub/deep/b.sym", no_identity)
    expect session.output_within(2s) == "sub/deep/b.sym: {no_identity_report}"
  })
}

test "a folder that couldn't be read at the start is checked once it can be" with scenarios {
  with_folder(() => {
    write_file("lists/sub/b.sym", inversion)
    write_file("lists/sub/deep/c.sym", inversion)
    set_mode("lists/sub", each(0, 0o300, 0o600))
    var session = Session { process: start_command("lists") }
    expect session.output_within(2s) == "sub: {denied}a.sym: {inversion_report}"

    set_mode("lists/sub", 0o755)
    expect session.output_within(2s)
      == "sub/b.sym: {inversion_report}sub/deep/c.sym: {inversion_report}"
    write_file("lists/sub/deep/c.sym", no_identity)
    expect session.output_within(2s) == "sub/deep/c.sym: {no_identity_report}"
  })
}

test "a list is checked again once the way to the watched folder is open again" with scenarios {
  with_folder(() => {
    write_file("project/lists/a.sym", inversion)
    var session = Session { process: start_command("project/lists") }
    expect session.output_within(2s) == "a.sym: {inversion_report}"

    as_editor(() => {
      io.save("project/lists/a.sym", no_identity)
      file_details.chmod("project", 0)
    })

    expect session.output_within(2s) == "a.sym: {denied}"
    set_mode("project", 0o755)
    expect session.output_within(2s) == "a.sym: {no_identity_report}"
  })
}

test "the watcher stops if it can't reach its folder to watch a new one below it" with scenarios {
  with_folder(() => {
    write_file("project/lists/a.sym", inversion)
    process = start_command("project/lists")
    scenarios.wait(2s)
    process.signal(:stop)
    as_editor(() => io.make_folders("project/lists/sub"))
    set_mode(each("project", "project/lists"), 0)
    process.signal(:cont)

    expect process.wait_for_exit(2s) == 2
    expect process.stderr().ends_with("symwatch: \"project/lists\": access is denied\n")
  })
}

test "the watcher stops when its folder is gone" with scenarios {
  with_folder(() => {
    process = Session().process
    as_editor(() => if each(true, false) {
      io.remove_tree("lists")
    } else {
      io.rename("lists", "old")
    })

    expect process.wait_for_exit(2s) == 2
    expect process.stderr().ends_with("symwatch: lists was removed or moved\n")
  })
}

test "the watcher stops when the folder above its own is replaced" with scenarios {
  with_folder(() => {
    write_file("project/lists/a.sym", inversion)
    process = start_command("project/lists")
    scenarios.wait(2s)
    as_editor(() => io.rename("project", "backup"))
    write_file("project/lists/a.sym", no_identity)

    scenarios.wait(2s)
    expect process.exit_code() == 2
    expect process.stderr().ends_with("symwatch: project/lists was removed or moved\n")
  })
}

type Action =
  | save_group
  | save_mistake
  | write_slowly
  | remove
  | move_to_b
  | move_folder
  | pause
  | overwrite
  | hide
  | replace_with_folder
  | replace_with_link
  | replace_folder_with_link
  | replace_folder_with_file
  | unblock_folder
  | forbid_listing
  | forbid_entering
  | allow
  | rest

fn act(action: Action, name: Str) {
  path: Path = "lists/sub/{name}"
  if action != :unblock_folder { io.make_folders("lists/sub") }
  match action {
    :save_group => io.save(path, inversion)
    :save_mistake => io.save(path, no_identity)
    :write_slowly => {
      io.remove(path)
      file = io.create_new(path, replacing: none)
      file.add(no_identity)
      _ = tasks.sleep(1020ms)
      file.add("x,y,z\n")
      file.close()
    }
    :remove => io.remove(path)
    :move_to_b => io.rename(path, "lists/sub/b.sym")
    :move_folder => move_folder()
    :pause => _ = tasks.sleep(50ms)
    :overwrite => {
      file = io.open_to_write(path)
      file.resize(0)
      file.add("x,y\n")
      file.close()
    }
    :hide => io.rename(path, "lists/sub/.{name}")
    :replace_with_folder => {
      io.remove(path)
      io.make_folders(path)
    }
    :replace_with_link => {
      io.remove(path)
      file_details.make_symlink("../a.sym", path)
    }
    :replace_folder_with_link => {
      move_folder()
      file_details.make_symlink("moved", "lists/sub")
    }
    :replace_folder_with_file => {
      move_folder()
      io.save("lists/sub", inversion)
    }
    :unblock_folder => io.remove("lists/sub")
    :forbid_listing => file_details.chmod("lists/sub", 0o300)
    :forbid_entering => file_details.chmod("lists/sub", 0o600)
    :allow => file_details.chmod("lists/sub", 0o755)
    :rest => _ = tasks.sleep(2s)
  }
}

fn move_folder() {
  io.remove_tree("lists/moved")
  io.rename("lists/sub", "lists/moved")
}

fn edit_in_turn(actions: [Action], name: Str) {
  // An action fails if its file is missing or another editor gets in its way. That's a change too.
  for action in actions {
    act(action, name) catch _ {}
  }
}

// The last report on each file that hasn't been reported as removed, in order of name. A report
// that a folder can't be read is never withdrawn, so that's left out for the names in
// `folder_names`.
fn standing_reports(output: Str, folder_names: [Text] = []) -> Text {
  var reports = Map<Text, Text>(), name = ""
  for line in output.lines() {
    if not line.starts_with(" ") {
      name = line.cut(':').0
      reports[name] = ""
    }

    reports[name] += "{line}\n"
  }

  reports.retain((reported, text) => {
    not text.ends_with(": removed\n")
      and not (folder_names.has(reported) and text.ends_with(denied))
  })

  reports.values().sorted().join("")
}

test "after several editors work at once, the last reports match the files" (
  first: List<Action>,
  second: List<Action>,
) with scenarios {
  with_folder(() => {
    process = Session().process
    as_editor(() => {
      _ = tasks.all(() => edit_in_turn(first, "a.sym"), () => edit_in_turn(second, "b.sym"))
      for folder in ["sub", "moved"] {
        file_details.chmod("lists/{folder}", 0o755) catch _ {}
      }
    })

    scenarios.wait(2s)
    var folder_names: List<Text> = ["sub", "moved"]
    if (first + second).has(:replace_with_folder) {
      folder_names += ["sub/a.sym", "sub/b.sym", "moved/a.sym", "moved/b.sym"]
    }

    expect process.exit_code() is none
    expect standing_reports(process.stdout(), folder_names) == run_command("--once lists").stdout
  })
}

// A change to the way to a list, where `current` is a link to a project's folder.
type Detour =
  | replace_folder
  | replace_project
  | move_project
  | repoint_link
  | remove_link
  | renew_link
  | touch_project
  | save_group
  | save_mistake
  | save_in_subfolder
  | remove_list

fn link_current_to(project: Path) {
  file_details.make_symlink(project, "next")
  io.rename("next", "current")
}

// Returns whether current/lists is still the same folder.
fn take_detour(detour: Detour) -> Bool {
  match detour {
    :replace_folder => {
      io.rename("project/lists", "project/old")
      io.make_folders("project/lists")
    }
    :replace_project => {
      io.rename("project", "old")
      io.make_folders("project/lists")
    }
    :move_project => io.rename("project", "old")
    :repoint_link => {
      io.make_folders("other/lists")
      link_current_to("other")
    }
    :remove_link => io.remove("current")
    :renew_link => link_current_to("project")
    :touch_project => io.save("project/notes.txt", "")
    :save_group => io.save("current/lists/a.sym", inversion)
    :save_mistake => io.save("current/lists/a.sym", no_identity)
    :save_in_subfolder => {
      io.make_folders("current/lists/sub")
      io.save("current/lists/sub/b.sym", inversion)
    }
    :remove_list => io.remove("current/lists/a.sym")
  }

  detour is not :replace_folder | :replace_project | :move_project | :repoint_link | :remove_link
}

test "the watcher keeps up while its path leads to the same folder, and stops once it doesn't" (
  detours: List<(Detour, Bool)>,
) with scenarios {
  with_folder(() => {
    write_file("project/lists/a.sym", inversion)
    as_editor(() => link_current_to("project"))
    process = start_command("current/lists")
    scenarios.wait(2s)
    for (detour, closes_project) in detours {
      var is_same_folder = true
      as_editor(() => {
        is_same_folder = take_detour(detour)
        if is_same_folder and closes_project {
          file_details.chmod("project", 0)
          _ = tasks.sleep(2s)
          file_details.chmod("project", 0o755)
        }
      })

      scenarios.wait(2s)
      if not is_same_folder {
        expect process.exit_code() == 2
        expect process.stderr().ends_with("symwatch: current/lists was removed or moved\n")
        return
      }

      expect process.exit_code() is none
      expect standing_reports(process.stdout()) == run_command("--once current/lists").stdout
    }
  })
}

// Holds the watcher before each of its file operations in turn, and saves a list just then. `work`
// sets the watcher going, and returns it.
fn save_during(name: Str, work: concurrent fn() -> HostProcess) {
  last_operation = 70
  operation = each(1..=last_operation)
  (process, saved) = sim.pause_at_file_operation(
    operation,
    1m,
    () => {
      watcher = work()
      scenarios.wait(2s)
      watcher
    },
    _ => write_file("lists/{name}", no_identity),
  )

  if operation == last_operation { expect saved is none }  // So no operation was left out.
  scenarios.wait(2s)
  expect standing_reports(process.stdout()) == run_command("--once lists").stdout
}

test "a list that's saved at any point of the watcher's start is reported" with scenarios {
  with_folder(() => {
    write_file("lists/sub/b.sym", inversion)
    save_during(
      each("a.sym", "new.sym", "sub/new.sym", "new/new.sym"),
      () => start_command("lists"),
    )
  })
}

test "a list that's saved at any point of a new folder's check is reported" with scenarios {
  with_folder(() => {
    process = Session().process
    save_during(each("sub/b.sym", "sub/new.sym"), () => {
      write_file("lists/sub/b.sym", inversion)
      process
    })
  })
}

// Changes a list's bytes as a write through a memory map can: with no event, and no new times.
fn write_unseen(name: Str, contents: Str) {
  main_host().edit_disk(disk => { disk.files["lists/{name}"] = copy contents.bytes })
}

// These are all of one size, and the last two get the same report.
table Draft | contents: Str {
  screw     | "x,y,z\n-x,y+1/2,-z\n#a"
  bad_line  | "x,y,z\n-x,y+1/5,-z\n#a"
  slip      | "x,y,z\n-x,y+1/4,-z\n#a"
  noted     | "x,y,z\n-x,y+1/4,-z\n#b"
}

test "however a list's bytes change, its last report is soon about them, and then it's quiet" (
  writes: List<(Draft, Bool, u8)>,
  last: Draft,
) with scenarios {
  with_folder(() => {
    var session = Session()
    for (draft, is_saved, pause) in writes + [(Draft.screw, true, 255)] {
      if is_saved {
        write_file("lists/a.sym", draft.contents)
      } else {
        write_unseen("a.sym", draft.contents)
      }

      scenarios.wait(10ms * pause)
      if pause >= 200 { expect_current(session.process) }
    }

    write_unseen("a.sym", last.contents)
    _ = session.output_within(2s)
    expect_current(session.process)
    expect session.output_within(5s) == ""
  })
}

fn expect_current(watcher: HostProcess) {
  expect standing_reports(watcher.stdout()) == run_command("--once lists").stdout
}

const io_error = "1 problem\n  can't be read: the system reported an error\n"

// Lets `passing` file operations through, and then fails `failing` in a row.
fn fail_operations(passing: Int, failing: Size) {
  main_host().edit_disk(disk => {
    disk.failing_calls = List.filled_by(failing, at => if at == 0 { passing } else { 0 })
  })
}

// Gives the watcher time to meet any failures that are set, and then two seconds without them.
fn outlast_failures() {
  scenarios.wait(4s)
  fail_operations(0, 0)
  scenarios.wait(2s)
}

test "whichever operations fail after a save, the failure is told once, and then the list"
    with scenarios {
  with_folder(() => {
    var session = Session()
    write_file("lists/a.sym", no_identity)
    fail_operations(each(0..40), each(1, 2, 1000))
    outlast_failures()
    expect_current(session.process)
    expect session.output_within(0s).count(io_error) <= 1
  })
}

test "whichever operation fails, a link ends up reported as a link" with scenarios {
  with_folder(() => {
    process = Session().process
    as_editor(() => file_details.make_symlink("a.sym", "lists/link.sym"))
    fail_operations(each(0..70), 1)
    outlast_failures()
    expect_current(process)
  })
}

test "whichever operation fails as the watcher starts, it reports every list or else stops"
    with scenarios {
  with_folder(() => {
    write_file("lists/sub/deep/b.sym", no_identity)
    fail_operations(each(0..90), each(1, 2))
    process = start_command("lists")
    outlast_failures()
    expect_current_or_stopped(process)
  })
}

test "whichever operation fails as a folder arrives, the watcher reports its list or else stops"
    with scenarios {
  with_folder(() => {
    process = Session().process
    write_file("drafts/deep/b.sym", no_identity)
    process.signal(:stop)
    as_editor(() => io.rename("drafts", "lists/sub"))
    fail_operations(each(0..70), each(1, 2))
    process.signal(:cont)
    outlast_failures()
    expect_current_or_stopped(process)
  })
}

// The watcher can't go on if it fails to watch a folder.
fn expect_current_or_stopped(watcher: HostProcess) {
  if watcher.exit_code() is some(code) {
    expect code == 2 and watcher.stderr().ends_with(": the system reported an error\n")
    return
  }

  // It also has to notice what's saved next.
  write_file("lists/sub/deep/c.sym", inversion)
  scenarios.wait(200ms)
  output = watcher.stdout().replace("sub: {io_error}", "").replace("sub/deep: {io_error}", "")
  expect standing_reports(output) == run_command("--once lists").stdout
}
