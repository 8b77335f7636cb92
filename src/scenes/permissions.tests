// The watcher reports what it may not read, and checks it once it may.
import file_details
import io
import server/scenarios { start_command, write_file }
import ./machine {
  Session, as_editor, denied, inversion, inversion_report, no_identity, no_identity_report,
  set_mode, with_folder,
}

test "what can't be read is reported, and is checked once it can be" with scenarios {
  with_folder(() => {
    var session = Session()
    set_mode("lists/a.sym", 0)
    expect session.output_within(2s) == "a.sym: {denied}"
    set_mode("lists/a.sym", 0o644)
    expect session.output_within(2s) == "a.sym: {inversion_report}"

    write_file("private/b.sym", inversion)
    set_mode("private", 0o300)
    as_editor(() => io.rename("private", "lists/private"))
    expect session.output_within(2s) == "private: {denied}"
    set_mode("lists/private", 0o755)
    expect session.output_within(2s) == "private/b.sym: {inversion_report}"
  })
}

test "a list that couldn't be reached is checked again when its folder's mode changes"
    with scenarios {
  with_folder(() => {
    var session = Session()
    write_file("lists/sub/b.sym", inversion)
    expect session.output_within(2s) == "sub/b.sym: {inversion_report}"

    as_editor(() => {
      io.save("lists/sub/b.sym", no_identity)
      file_details.chmod("lists/sub", 0o600)
    })

    expect session.output_within(2s) == "sub/b.sym: {denied}"
    set_mode("lists/sub", 0o755)
    expect session.output_within(2s) == "sub/b.sym: {no_identity_report}"
    set_mode("lists", 0o700)
    expect session.output_within(2s) == "a.sym: {inversion_report}sub/b.sym: {no_identity_report}"
  })
}

test "a list that's deleted as its folder is closed off is reported as removed in the end"
    with scenarios {
  with_folder(() => {
    var session = Session()
    write_file("lists/sub/b.sym", inversion)
    expect session.output_within(2s) == "sub/b.sym: {inversion_report}"

    as_editor(() => {
      io.remove("lists/sub/b.sym")
      file_details.chmod("lists/sub", 0o600)
    })

    expect session.output_within(2s) == "sub/b.sym: {denied}"
    set_mode("lists/sub", 0o755)
    expect session.output_within(2s) == "sub/b.sym: removed\n"
  })
}

test "a folder that arrives as the one above it is closed off is checked once that's opened"
    with scenarios {
  with_folder(() => {
    write_file("lists/sub/notes.txt", "")
    write_file("drafts/b.sym", inversion)
    var session = Session()
    session.process.signal(:stop)
    as_editor(() => {
      io.rename("drafts", "lists/sub/deep")
      file_details.chmod("lists/sub", each(0, 0o600))
    })

    session.process.signal(:cont)
    expect session.output_within(2s) == "sub/deep: {denied}sub: {denied}a.sym: {inversion_report}"
    set_mode("lists/sub", 0o755)
    expect session.output_within(2s) == "sub/deep/b.sym: {inversion_report}"
    write_file("lists/sub/deep/b.sym", no_identity)
    expect session.output_within(2s) == "sub/deep/b.sym: {no_identity_report}"
  })
}

test "a folder that couldn't be read at the start is checked once it can be" with scenarios {
  with_folder(() => {
    write_file("lists/sub/b.sym", inversion)
    write_file("lists/sub/deep/c.sym", inversion)
    set_mode("lists/sub", each(0, 0o300, 0o600))
    var session = Session { process: start_command("lists") }
    expect session.output_within(2s) == "sub: {denied}a.sym: {inversion_report}"

    set_mode("lists/sub", 0o755)
    expect session.output_within(2s)
      == "sub/b.sym: {inversion_report}sub/deep/c.sym: {inversion_report}"
    write_file("lists/sub/deep/c.sym", no_identity)
    expect session.output_within(2s) == "sub/deep/c.sym: {no_identity_report}"
  })
}

test "a list is checked again once the way to the watched folder is open again" with scenarios {
  with_folder(() => {
    write_file("project/lists/a.sym", inversion)
    var session = Session { process: start_command("project/lists") }
    expect session.output_within(2s) == "a.sym: {inversion_report}"

    as_editor(() => {
      io.save("project/lists/a.sym", no_identity)
      file_details.chmod("project", 0)
    })

    expect session.output_within(2s) == "a.sym: {denied}"
    set_mode("project", 0o755)
    expect session.output_within(2s) == "a.sym: {no_identity_report}"
  })
}

test "the watcher stops if it can't reach its folder to watch a new one below it" with scenarios {
  with_folder(() => {
    write_file("project/lists/a.sym", inversion)
    process = start_command("project/lists")
    scenarios.wait(2s)
    process.signal(:stop)
    as_editor(() => io.make_folders("project/lists/sub"))
    set_mode(each("project", "project/lists"), 0)
    process.signal(:cont)

    expect process.wait_for_exit(2s) == 2
    expect process.stderr().ends_with("symwatch: \"project/lists\": access is denied\n")
  })
}
