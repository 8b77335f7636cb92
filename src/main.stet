// symwatch [--once] FOLDER
//
// Watches a folder of symmetry-operation lists, and checks each one whenever it's saved.
import cli
import io
import system
import ./checks { Checked }
import ./folders
import ./output
import ./watcher

must only panic explicitly

// The user's files are never changed.
claim never uses files except [files.read]
claim never uses programs

// Whatever is printed about a file is what the latest check of that file found. The only other
// reports are on what couldn't be read.
claim never uses Stdout except [output.show, output.show_removed, cli.read, cli.report]

claim before output.show(name, shown) {
  (last checks.check(_, name) returned checked and checked is some(found) and found.report == shown)
    or checks.unreadable returned shown
}

claim before output.show_removed(name) { last checks.check(_, name) returned none }

// Watches the .sym files in a folder, and says whether each lists a closed group of operations.
data Options {
  folder: cli.File,
  once: Bool,  // check each file once, and exit with 1 if any has a problem
}

Options is cli.Cli { folder as "FOLDER" }

fn check_once(top: Path) -> u8 {
  // A pass means that there are lists, that nothing was out of reach, and that each is a group.
  claim if succeeds and result == 0 {
    any folders.scan(scanned) returned found {
      scanned == top
        and not found.lists.is_empty()
        and found.unreadable_folders.is_empty()
        and every name in found.lists {
          checks.check(top, name) returned some(Checked { report: :group(_, _), .. })
        }
    }
  }

  // And a failure is always explained.
  claim if succeeds and result == 1 {
    any output.show(_, shown) returned _ { shown is :problems(_, _) }
  }

  contents = folders.scan(top)
  for (name, reason) in contents.unreadable_folders { output.show(name, checks.unreadable(reason)) }

  if contents.lists.is_empty() { return stop("there are no .sym files in {top.display()}") }

  var all_are_groups = contents.unreadable_folders.is_empty()
  for at, name in contents.lists {
    invariant if all_are_groups {
      contents.unreadable_folders.is_empty() and every i in 0..at {
        checks.check(top, contents.lists[i]) returned some(Checked { report: :group(_, _), .. })
      }
    }

    result = checks.check(top, name)?.report else checks.unreadable(:missing)
    output.show(name, result)
    if result is :problems(_, _) { all_are_groups = false }
  }

  if all_are_groups { 0 } else { 1 }
}

fn watch(top: Path) -> u8 {
  watcher.run(top) catch watcher.FolderGone(_) {
    return stop("{top.display()} was removed or moved")
  }

  0
}

fn stop(message: Str) -> u8 { io.report(2, "symwatch: {system.unquoted_line(message)}") }

fn main() -> u8 {
  // With --once, the check is run, and it decides the exit code.
  claim cli.read<Options> called
  claim after cli.read<Options> returned given { not given.once or check_once called }
  claim every check_once returned code { result == code }
  claim every check_once failed _ { result == 2 }

  options = cli.read<Options>("symwatch") catch e { return cli.report(e) }
  top = options.folder.path()
  (if options.once { check_once(top) } else { watch(top) }) catch e { stop("{e}") }
}
