// What --once prints, and its exit code.
import server/scenarios { CommandResult, run_command, write_file }
import ./machine {
  denied, inversion, inversion_report, no_identity, no_identity_report, set_mode, with_folder,
}

test "the exit code says whether every list is a group" with scenarios {
  with_folder(() => {
    expect run_command("--once lists") == CommandResult { stdout: "a.sym: {inversion_report}" }

    write_file("lists/0/b.sym", no_identity)
    expect run_command("--once lists") == CommandResult {
      exit_code: 1,
      stdout: "0/b.sym: {no_identity_report}a.sym: {inversion_report}",
    }
  })
}

test "hidden files, and those that aren't named like lists, are left alone" with scenarios {
  with_folder(() => {
    for name in ["notes.txt", "a.sym~", ".#a.sym", ".git/a.sym", "old.sym/notes.txt"] {
      write_file("lists/{name}", "nonsense")
    }

    expect run_command("--once lists") == CommandResult { stdout: "a.sym: {inversion_report}" }
  })
}

test "what can't be read is a problem, and the rest is still checked" with scenarios {
  with_folder(() => {
    write_file("lists/0.sym", inversion)
    write_file("lists/private/b.sym", inversion)
    set_mode("lists/0.sym", 0)
    set_mode("lists/private", 0)
    expect run_command("--once lists") == CommandResult {
      exit_code: 1,
      stdout: "private: {denied}0.sym: {denied}a.sym: {inversion_report}",
    }
  })
}

test "one thing that can't be read is enough to fail, though every other list is a group"
    with scenarios {
  with_folder(() => {
    write_file("lists/b.sym", inversion)
    write_file("lists/c/d.sym", inversion)
    (a, b, d) =
      ("a.sym: {inversion_report}", "b.sym: {inversion_report}", "c/d.sym: {inversion_report}")
    (name, stdout) = each(("b.sym", "{a}b.sym: {denied}{d}"), ("c", "c: {denied}{a}{b}"))
    set_mode("lists/{name}", 0)
    expect run_command("--once lists") == CommandResult { exit_code: 1, stdout }
  })
}

test "a folder that's missing or has no lists doesn't pass" with scenarios {
  with_folder(() => {
    write_file("other/notes.txt", "")
    expect run_command("--once other")
      == CommandResult { exit_code: 2, stderr: "symwatch: there are no .sym files in other\n" }
    expect run_command(each("--once absent", "absent"))
      == CommandResult { exit_code: 2, stderr: "symwatch: \"absent\": no such file or folder\n" }
  })
}
