// The watcher reports a list whenever it changes, however it was written.
import io
import server/scenarios { CommandResult, main_host, run_command, write_file }
import ./machine {
  Session, as_editor, expect_current, inversion, inversion_report, no_identity, no_identity_report,
  with_folder,
}

test "a saved file is checked again, once, and the others aren't" with scenarios {
  with_folder(() => {
    var session = Session()
    as_editor(() => io.save("lists/b.sym", no_identity))
    expect session.output_within(200ms) == "b.sym: {no_identity_report}"

    as_editor(() => {
      io.rename("lists/b.sym", "lists/b.sym~")
      io.create_new("lists/b.sym", replacing: none).add(inversion)
      io.save("lists/.b.sym", "nonsense")
    })

    expect session.output_within(200ms) == "b.sym: {inversion_report}"
    expect session.output_within(1m) == ""
  })
}

test "decimals are read while watching and with --once, and rounded ones are pointed out"
    with scenarios {
  with_folder(() => {
    var session = Session()
    write_file("lists/a.sym", "X, Y, Z\n-X, 0.5+Y, 0.5-Z\n")
    group = "a.sym: closed group (2 operations, 0 centering vectors)\n"
    expect session.output_within(200ms) == group
    expect run_command("--once lists") == CommandResult { stdout: group }

    write_file("lists/a.sym", "X, Y, Z\n-Y, X-Y, 0.33333+Z\n-X+Y, -X, 2/3+Z\n")
    refusal = "a.sym: 1 problem\n  line 2: a translation has to be a whole number of twelfths\n"
    expect session.output_within(200ms) == refusal
    expect run_command("--once lists") == CommandResult { exit_code: 1, stdout: refusal }
  })
}

test "a file that's being written waits for its close, but not forever" with scenarios {
  with_folder(() => {
    var session = Session()
    as_editor(() => {
      file = io.create_new("lists/b.sym", replacing: none)
      file.add("-x,-y")
      expect session.output_within(500ms) == ""
      file.add(",-z\n")
      expect session.output_within(2s) == "b.sym: {no_identity_report}"
      file.add("x,y,z\n")
      file.close()
    })

    expect session.output_within(200ms) == "b.sym: {inversion_report}"
  })
}

// Changes a list's bytes as a write through a memory map can: with no event, and no new times.
fn write_unseen(name: Str, contents: Str) {
  main_host().edit_disk(disk => { disk.files["lists/{name}"] = copy contents.bytes })
}

// These are all of one size, and the last two get the same report.
table Draft | contents: Str {
  screw     | "x,y,z\n-x,y+1/2,-z\n#a"
  bad_line  | "x,y,z\n-x,y+1/5,-z\n#a"
  slip      | "x,y,z\n-x,y+1/4,-z\n#a"
  noted     | "x,y,z\n-x,y+1/4,-z\n#b"
}

test "however a list's bytes change, its last report is soon about them, and then it's quiet" (
  writes: List<(Draft, Bool, u8)>,
  last: Draft,
) with scenarios {
  with_folder(() => {
    var session = Session()
    for (draft, is_saved, pause) in writes + [(Draft.screw, true, 255)] {
      if is_saved {
        write_file("lists/a.sym", draft.contents)
      } else {
        write_unseen("a.sym", draft.contents)
      }

      scenarios.wait(10ms * pause)
      if pause >= 200 { expect_current(session.process) }
    }

    write_unseen("a.sym", last.contents)
    _ = session.output_within(2s)
    expect_current(session.process)
    expect session.output_within(5s) == ""
  })
}
