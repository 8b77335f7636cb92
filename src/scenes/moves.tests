// The watcher follows files and subfolders as they move, and stops if its own folder does.
import file_details
import io
import tasks
import server/scenarios { start_command, write_file }
import ./machine {
  Session, as_editor, expect_current, inversion, inversion_report, no_identity, no_identity_report,
  with_folder,
}

test "files and subfolders are followed as they come and go" with scenarios {
  with_folder(() => {
    var session = Session()
    write_file("drafts/deep/b.sym", no_identity)
    as_editor(() => io.rename("drafts", "lists/a"))
    expect session.output_within(2s) == "a/deep/b.sym: {no_identity_report}"

    as_editor(() => io.rename("lists/a", "lists/.a"))
    expect session.output_within(2s) == "a/deep/b.sym: removed\n"

    as_editor(() => io.rename("lists/a.sym", "lists/c.sym"))
    expect session.output_within(2s) == "a.sym: removed\nc.sym: {inversion_report}"
  })
}

test "a list is removed when its folder is moved and a link is left in its place" with scenarios {
  with_folder(() => {
    var session = Session()
    write_file("lists/sub/b.sym", inversion)
    expect session.output_within(2s) == "sub/b.sym: {inversion_report}"

    as_editor(() => {
      io.rename("lists/sub", "lists/moved")
      file_details.make_symlink("moved", "lists/sub")
    })

    expect session.output_within(2s) == "moved/b.sym: {inversion_report}sub/b.sym: removed\n"
  })
}

test "the watcher stops when its folder is gone" with scenarios {
  with_folder(() => {
    process = Session().process
    as_editor(() => if each(true, false) {
      io.remove_tree("lists")
    } else {
      io.rename("lists", "old")
    })

    expect process.wait_for_exit(2s) == 2
    expect process.stderr().ends_with("symwatch: lists was removed or moved\n")
  })
}

test "the watcher stops when the folder above its own is replaced" with scenarios {
  with_folder(() => {
    write_file("project/lists/a.sym", inversion)
    process = start_command("project/lists")
    scenarios.wait(2s)
    as_editor(() => io.rename("project", "backup"))
    write_file("project/lists/a.sym", no_identity)

    scenarios.wait(2s)
    expect process.exit_code() == 2
    expect process.stderr().ends_with("symwatch: project/lists was removed or moved\n")
  })
}

// A change to the way to a list, where `current` is a link to a project's folder.
type Detour =
  | replace_folder
  | replace_project
  | move_project
  | repoint_link
  | remove_link
  | renew_link
  | touch_project
  | save_group
  | save_mistake
  | save_in_subfolder
  | remove_list

fn link_current_to(project: Path) {
  file_details.make_symlink(project, "next")
  io.rename("next", "current")
}

// Returns whether current/lists is still the same folder.
fn take_detour(detour: Detour) -> Bool {
  match detour {
    :replace_folder => {
      io.rename("project/lists", "project/old")
      io.make_folders("project/lists")
    }
    :replace_project => {
      io.rename("project", "old")
      io.make_folders("project/lists")
    }
    :move_project => io.rename("project", "old")
    :repoint_link => {
      io.make_folders("other/lists")
      link_current_to("other")
    }
    :remove_link => io.remove("current")
    :renew_link => link_current_to("project")
    :touch_project => io.save("project/notes.txt", "")
    :save_group => io.save("current/lists/a.sym", inversion)
    :save_mistake => io.save("current/lists/a.sym", no_identity)
    :save_in_subfolder => {
      io.make_folders("current/lists/sub")
      io.save("current/lists/sub/b.sym", inversion)
    }
    :remove_list => io.remove("current/lists/a.sym")
  }

  detour is not :replace_folder | :replace_project | :move_project | :repoint_link | :remove_link
}

test "the watcher keeps up while its path leads to the same folder, and stops once it doesn't" (
  detours: List<(Detour, Bool)>,
) with scenarios {
  with_folder(() => {
    write_file("project/lists/a.sym", inversion)
    as_editor(() => link_current_to("project"))
    process = start_command("current/lists")
    scenarios.wait(2s)
    for (detour, closes_project) in detours {
      var is_same_folder = true
      as_editor(() => {
        is_same_folder = take_detour(detour)
        if is_same_folder and closes_project {
          file_details.chmod("project", 0)
          _ = tasks.sleep(2s)
          file_details.chmod("project", 0o755)
        }
      })

      scenarios.wait(2s)
      if not is_same_folder {
        expect process.exit_code() == 2
        expect process.stderr().ends_with("symwatch: current/lists was removed or moved\n")
        return
      }

      expect process.exit_code() is none
      expect_current(process, "current/lists")
    }
  })
}
