// These tests run the real main on a simulated machine.
import file_details
import server/scenarios { CommandResult, main_host, run_command, write_file }

const inversion = "x,y,z\n-x,-y,-z\n"
const inversion_report = "closed group (2 operations, 0 centering vectors)\n"
const no_identity = "-x,-y,-z\n"
const no_identity_report = "1 problem\n  missing: x,y,z  # line 1, then line 1\n"

fn with_folder(scene: fn()) {
  scenarios.run(main, autostart: false, files: [("lists/a.sym", inversion)], scene)
}

fn set_mode(path: Path, mode: Int) {
  main_host().run_function(() => file_details.chmod(path, mode) catch e { panic("{e}") })
}

test "the exit code says whether every list is a group" with scenarios {
  with_folder(() => {
    expect run_command("lists") == CommandResult { stdout: "a.sym: {inversion_report}" }

    write_file("lists/0/b.sym", no_identity)
    expect run_command("lists") == CommandResult {
      exit_code: 1,
      stdout: "0/b.sym: {no_identity_report}a.sym: {inversion_report}",
    }
  })
}

test "other files and hidden ones are left alone" with scenarios {
  with_folder(() => {
    for name in ["notes.txt", "a.sym~", ".#a.sym", ".git/a.sym", "old.sym/notes.txt"] {
      write_file("lists/{name}", "nonsense")
    }

    expect run_command("lists") == CommandResult { stdout: "a.sym: {inversion_report}" }
  })
}

test "what can't be read is a problem, and the rest is still checked" with scenarios {
  with_folder(() => {
    write_file("lists/0.sym", inversion)
    write_file("lists/private/b.sym", inversion)
    set_mode("lists/0.sym", 0)
    set_mode("lists/private", 0)
    denied = "1 problem\n  can't be read: access is denied\n"
    expect run_command("lists") == CommandResult {
      exit_code: 1,
      stdout: "private: {denied}0.sym: {denied}a.sym: {inversion_report}",
    }
  })
}

test "a folder that's missing or has no lists doesn't pass" with scenarios {
  with_folder(() => {
    write_file("other/notes.txt", "")
    expect run_command("other")
      == CommandResult { exit_code: 2, stderr: "symwatch: there are no .sym files in other\n" }
    expect run_command("absent")
      == CommandResult { exit_code: 2, stderr: "symwatch: \"absent\": no such file or folder\n" }
  })
}
