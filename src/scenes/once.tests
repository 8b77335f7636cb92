// What --once prints, and its exit code.
import server/scenarios { CommandResult, run_command, write_file }
import ./machine {
  denied, inversion, inversion_report, no_identity, no_identity_report, set_mode, with_folder,
}

test "the exit code says whether every list is a group" with scenarios {
  with_folder(() => {
    expect run_command("--once lists") == CommandResult { stdout: "a.sym: {inversion_report}" }

    write_file("lists/0/b.sym", no_identity)
    expect run_command("--once lists") == CommandResult {
      exit_code: 1,
      stdout: "0/b.sym: {no_identity_report}a.sym: {inversion_report}",
    }
  })
}

test "hidden files, and those that aren't named like lists, are left alone" with scenarios {
  with_folder(() => {
    for name in ["notes.txt", "a.sym~", ".#a.sym", ".git/a.sym", "old.sym/notes.txt"] {
      write_file("lists/{name}", "nonsense")
    }

    expect run_command("--once lists") == CommandResult { stdout: "a.sym: {inversion_report}" }
  })
}

test "lists at any depth are reported in order of name, and nothing else is" with scenarios {
  with_folder(() => {
    write_file("all/p1.sym", "x,y,z\n")
    write_file("all/mono/p21.sym", "x,y,z\n-x,y+1/2,-z\n")
    write_file("all/mono/old/pm.sym", "x,y,z\nx,-y,z\n")
    for name in ["notes.txt", "p1.sym~", ".p1.sym", ".drafts/p2.sym"] {
      write_file("all/{name}", "nonsense\n")
    }

    expect run_command("--once all") == CommandResult {
      stdout: """
        mono/old/pm.sym: closed group (2 operations, 0 centering vectors)
        mono/p21.sym: closed group (2 operations, 0 centering vectors)
        p1.sym: closed group (1 operation, 0 centering vectors)

        """,
    }
  })
}

test "a name that ends in .SYM, in capitals, isn't a list's" with scenarios {
  with_folder(() => {
    write_file("other/notes.txt", "x,y,z\n")
    write_file("other/P21.SYM", "x,y,z\n-x,y+1/2,-z\n")
    expect run_command("--once other")
      == CommandResult { exit_code: 2, stderr: "symwatch: there are no .sym files in other\n" }
  })
}

test "what can't be read is a problem, and the rest is still checked" with scenarios {
  with_folder(() => {
    write_file("lists/0.sym", inversion)
    write_file("lists/private/b.sym", inversion)
    set_mode("lists/0.sym", 0)
    set_mode("lists/private", 0)
    expect run_command("--once lists") == CommandResult {
      exit_code: 1,
      stdout: "private: {denied}0.sym: {denied}a.sym: {inversion_report}",
    }
  })
}

test "one thing that can't be read is enough to fail, though every other list is a group"
    with scenarios {
  with_folder(() => {
    write_file("lists/b.sym", inversion)
    write_file("lists/c/d.sym", inversion)
    (a, b, d) =
      ("a.sym: {inversion_report}", "b.sym: {inversion_report}", "c/d.sym: {inversion_report}")
    (name, stdout) = each(("b.sym", "{a}b.sym: {denied}{d}"), ("c", "c: {denied}{a}{b}"))
    set_mode("lists/{name}", 0)
    expect run_command("--once lists") == CommandResult { exit_code: 1, stdout }
  })
}

test "a folder that's missing or has no lists doesn't pass" with scenarios {
  with_folder(() => {
    write_file("other/notes.txt", "")
    expect run_command("--once other")
      == CommandResult { exit_code: 2, stderr: "symwatch: there are no .sym files in other\n" }
    expect run_command(each("--once absent", "absent"))
      == CommandResult { exit_code: 2, stderr: "symwatch: \"absent\": no such file or folder\n" }
  })
}
