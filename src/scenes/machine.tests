// Helpers for the scenes, which are tests that run the real main on a simulated machine.
import file_details
import io
import server/scenarios { HostProcess, main_host, run_command, start_command }
import ../main

pub const inversion = "x,y,z\n-x,-y,-z\n"
pub const inversion_report = "closed group (2 operations, 0 centering vectors)\n"
pub const no_identity = "-x,-y,-z\n"

pub const no_identity_report =
  "1 problem\n  missing: x,y,z  # line 1, then line 1\n  fix: add x,y,z\n"

pub const denied = "1 problem\n  can't be read: access is denied\n"

// Runs a scene on a machine whose only file is lists/a.sym, which is a group.
pub fn with_folder(scene: fn()) {
  scenarios.run(main.main, autostart: false, files: [("lists/a.sym", inversion)], scene)
}

// Changes files as another program on the machine would.
pub fn as_editor(change: fn() fails io.Error) {
  main_host().run_function(() => change() catch e { panic("{e}") })
}

pub fn set_mode(path: Path, mode: Int) { as_editor(() => file_details.chmod(path, mode)) }

// A running watcher, and how much of its output the test has seen.
pub data Session { process: HostProcess, seen: Size = 0 }

// Starts watching lists, and waits for the report on a.sym.
pub fn Session.new() -> Session {
  var session = Session { process: start_command("lists") }
  expect session.output_within(500ms) == "a.sym: {inversion_report}"
  session
}

pub fn Session.output_within(edit self, time: Duration) -> Text {
  scenarios.wait(time)
  output = @process.stdout()
  copy output[replace(edit @seen, output.size)..]
}

// Expects the watcher's last report on each file that's still there to be what a fresh --once
// prints. A report that a folder can't be read is never withdrawn, so `excused` has those that may
// be left over.
pub fn expect_current(watcher: HostProcess, folder: Str = "lists", excused: [Text] = []) {
  standing = last_reports(watcher.stdout())
    .filter(report => not report.ends_with(": removed\n") and not excused.has(report))
  expect standing.sorted().join("") == run_command("--once {folder}").stdout
}

fn last_reports(output: Str) -> List<Text> {
  var reports = Map<Text, Text>(), name = ""
  for line in output.lines() {
    if not line.starts_with(" ") {
      name = line.cut(':').0
      reports[name] = ""
    }

    reports[name] += "{line}\n"
  }

  reports.values()
}
