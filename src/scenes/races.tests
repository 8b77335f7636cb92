// The watcher's reports end up current, whatever happens at the same time.
import file_details
import io
import sim
import tasks
import server/scenarios { HostProcess, start_command, write_file }
import ./machine { Session, as_editor, denied, expect_current, inversion, no_identity, with_folder }

type Action =
  | save_group
  | save_mistake
  | write_slowly
  | remove
  | move_to_b
  | move_folder
  | pause
  | overwrite
  | hide
  | replace_with_folder
  | replace_with_link
  | replace_folder_with_link
  | replace_folder_with_file
  | unblock_folder
  | forbid_listing
  | forbid_entering
  | allow
  | rest

fn act(action: Action, name: Str) {
  path: Path = "lists/sub/{name}"
  if action != :unblock_folder { io.make_folders("lists/sub") }
  match action {
    :save_group => io.save(path, inversion)
    :save_mistake => io.save(path, no_identity)
    :write_slowly => {
      io.remove(path)
      file = io.create_new(path, replacing: none)
      file.add(no_identity)
      _ = tasks.sleep(1020ms)
      file.add("x,y,z\n")
      file.close()
    }
    :remove => io.remove(path)
    :move_to_b => io.rename(path, "lists/sub/b.sym")
    :move_folder => move_folder()
    :pause => _ = tasks.sleep(50ms)
    :overwrite => {
      file = io.open_to_write(path)
      file.resize(0)
      file.add("x,y\n")
      file.close()
    }
    :hide => io.rename(path, "lists/sub/.{name}")
    :replace_with_folder => {
      io.remove(path)
      io.make_folders(path)
    }
    :replace_with_link => {
      io.remove(path)
      file_details.make_symlink("../a.sym", path)
    }
    :replace_folder_with_link => {
      move_folder()
      file_details.make_symlink("moved", "lists/sub")
    }
    :replace_folder_with_file => {
      move_folder()
      io.save("lists/sub", inversion)
    }
    :unblock_folder => io.remove("lists/sub")
    :forbid_listing => file_details.chmod("lists/sub", 0o300)
    :forbid_entering => file_details.chmod("lists/sub", 0o600)
    :allow => file_details.chmod("lists/sub", 0o755)
    :rest => _ = tasks.sleep(2s)
  }
}

fn move_folder() {
  io.remove_tree("lists/moved")
  io.rename("lists/sub", "lists/moved")
}

fn edit_in_turn(actions: [Action], name: Str) {
  // An action fails if its file is missing or another editor gets in its way. That's a change too.
  for action in actions {
    act(action, name) catch _ {}
  }
}

test "after several editors work at once, the last reports match the files" (
  first: List<Action>,
  second: List<Action>,
) with scenarios {
  with_folder(() => {
    process = Session().process
    as_editor(() => {
      _ = tasks.all(() => edit_in_turn(first, "a.sym"), () => edit_in_turn(second, "b.sym"))
      for folder in ["sub", "moved"] {
        file_details.chmod("lists/{folder}", 0o755) catch _ {}
      }
    })

    scenarios.wait(2s)
    var folder_names: List<Text> = ["sub", "moved"]
    if (first + second).has(:replace_with_folder) {
      folder_names += ["sub/a.sym", "sub/b.sym", "moved/a.sym", "moved/b.sym"]
    }

    expect process.exit_code() is none
    expect_current(process, excused: folder_names.map(name => "{name}: {denied}"))
  })
}

// Holds the watcher before each of its file operations in turn, and saves a list just then. `work`
// sets the watcher going, and returns it.
fn save_during(name: Str, work: concurrent fn() -> HostProcess) {
  last_operation = 70
  operation = each(1..=last_operation)
  (process, saved) = sim.pause_at_file_operation(
    operation,
    1m,
    () => {
      watcher = work()
      scenarios.wait(2s)
      watcher
    },
    _ => write_file("lists/{name}", no_identity),
  )

  if operation == last_operation { expect saved is none }  // So no operation was left out.
  scenarios.wait(2s)
  expect_current(process)
}

test "a list that's saved at any point of the watcher's start is reported" with scenarios {
  with_folder(() => {
    write_file("lists/sub/b.sym", inversion)
    save_during(
      each("a.sym", "new.sym", "sub/new.sym", "new/new.sym"),
      () => start_command("lists"),
    )
  })
}

test "a list that's saved at any point of a new folder's check is reported" with scenarios {
  with_folder(() => {
    process = Session().process
    save_during(each("sub/b.sym", "sub/new.sym"), () => {
      write_file("lists/sub/b.sym", inversion)
      process
    })
  })
}
