// symwatch FOLDER
//
// Checks the lists of symmetry operations in a folder.
import cli
import io
import system
import ./folders
import ./output

// Checks that each .sym file in a folder lists a closed group of symmetry operations.
data Options { folder: cli.File }

Options is cli.Cli { folder as "FOLDER" }

fn check_once(top: Path) -> u8 {
  contents = folders.scan(top)
  for (name, reason) in contents.unreadable_folders {
    output.show(name, folders.unreadable(reason))
  }

  if contents.lists.is_empty() { return stop("there are no .sym files in {top.display()}") }

  var all_are_groups = contents.unreadable_folders.is_empty()
  for name in contents.lists {
    result = folders.check(top, name) else folders.unreadable(:missing)
    output.show(name, result)
    if result is :problems(_) { all_are_groups = false }
  }

  if all_are_groups { 0 } else { 1 }
}

fn stop(message: Str) -> u8 { io.report(2, "symwatch: {system.unquoted_line(message)}") }

fn main() -> u8 {
  options = cli.read<Options>("symwatch") catch e { return cli.report(e) }
  check_once(options.folder.path()) catch e { stop("{e}") }
}
