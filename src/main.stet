// available-since [--check] [--diff] [--keep-older] HISTORY SOURCE
// available-since --list NAME SOURCE
import cli
import diff
import io
import system
import ./history_folder { BadHistory, read_history }
import ./names
import ./plan { Change, NothingFound, Plan }
import ./python/library { BadSource }
import ./survey { NoSuchPackage, Survey }

const program = "available-since"

// Writes added-in and deprecated-since notes into a Python library's source.
data Options {
  // a folder that lists each release's names, in files such as 1.4.7.txt
  history_or_name: cli.File,
  source: cli.File,  // the folder that holds the library's top package
  check: Bool,       // change nothing, and exit with 1 if a note is outdated or not borne out
  diff: Bool,        // change nothing, and print the changes as a patch
  // keep notes dated before the oldest release (true of every release, or explained deprecations)
  keep_older: Bool,
  list: Bool,  // with NAME in place of HISTORY, print that package's listing
}
  where not (list and (check or diff)), "--list can't be used with --check or --diff",
    not (list and keep_older), "--list can't be used with --keep-older"

Options is cli.Cli { history_or_name as "HISTORY", source as "SOURCE" }

fn source_path(root: Path, file: Str) -> Path {
  root.inside(file) else panic("a walk gives relative paths")
}

// Enters the folders that Python could import. If `top` is given, it enters no other package.
fn source_files(root: Path, top: Str? = none) -> List<Text> {
  entries = io.walk(root, folder => {
    (top is none or top == folder.cut('/').0)
      and folder.split('/').all(part => names.is_identifier(part))
  })

  entries.filter(entry => entry.stat.kind is :file).map(entry => entry.name)
}

fn make_plan(history_path: Path, root: Path, keeps_older: Bool) -> Plan {
  history = read_history(history_path)
  Plan.of(history, source_files(root), file => io.read_text(source_path(root, file)), keeps_older)
}

fn make_survey(top: Str, root: Path) -> Survey {
  Survey.of(top, source_files(root, top), file => io.read_text(source_path(root, file)))
}

fn warn(warnings: [Text]) {
  for warning in warnings { io.print_error("{program}: warning: {warning}") }
}

fn print_listing(top: Str, root: Path) {
  // A listing that fails prints no part of itself.
  claim before io.with_stdout(_) { make_survey returned _ }
  claim never uses files except [files.read]

  found = make_survey(top, root)
  warn(found.warnings)
  io.with_stdout(add => for line in found.lines { add("{line}\n") })
}

// Fails if someone has edited the file since it was read.
fn save(root: Path, change: Change) {
  path = source_path(root, change.file)
  io.update(path, current => {
    contents = current else fail io.error(path, :missing)
    if contents != change.before.bytes and contents != change.after.bytes {
      fail io.error(path, :changed)
    }

    copy change.after.bytes
  })
}

fn patch(change: Change) -> List<u8> {
  hunks = diff.unified(change.before, change.after, 3)
  concat(["--- a/{change.file}\n+++ b/{change.file}\n", hunks])
}

fn run(options: Options) -> u8 {
  // No file is changed until all of the input has been read and accepted.
  claim before save(_, _) { make_plan returned _ }
  claim if options.check or options.diff or options.list { save never called }
  claim never uses files except [files.read, save]
  claim never uses programs

  root = options.source.path()
  if options.list {
    print_listing(options.history_or_name.text(), root)
    return 0
  }

  planned = make_plan(options.history_or_name.path(), root, options.keep_older)
  warn(planned.warnings)
  for change in planned.changes {
    if options.diff {
      io.with_stdout(add => add(patch(change)))
    } else if options.check {
      Console.print("out of date: {change.file}")
    } else {
      save(root, change)
      Console.print("updated {change.file}")
    }
  }

  needs_work = planned.has_doubted_note or not planned.changes.is_empty()
  if options.check and needs_work { 1 } else { 0 }
}

fn main() -> u8 {
  options = cli.read<Options>(program) catch e { return cli.report(e) }
  run(options) catch e {
    message = match e {
      io.Error(error) => "{error}"
      BadHistory(bad) => bad.message
      BadSource(bad) => "{bad.location}: {bad.reason}"
      NoSuchPackage(missing) => "SOURCE has no top package or lone module named {missing.name}"
      NothingFound(_) =>
        "SOURCE defines none of the listed names. Is it the folder above the package?"
    }

    io.report(2, "available-since: {system.unquoted_line(message)}")
  }
}
