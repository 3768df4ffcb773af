// The command line. Pages and reports go to standard output, and no file is ever written.
import cli
import io
import system
import ./archive { Archive }
import ./commands/check { FalseEntry, IgnoredFile }
import ./commands/list
import ./commands/record
import ./given_list
import ./ledger
import ./messages { warn, warn_of_ledger_lines }
import ./name { Ignored, escape }
import ./outcome { Outcome }
import ./shape { Tolerance }
import ./survey { Clash, Survey }
import ./tracing
import ./walk

// Condenses an archive into a page of checksums, from which a few changed files can be named.
type Command =
  | record(archive: cli.File, RecordOptions)                      // print the page for a folder
  | check(archive: cli.File, page: cli.FileOrDash, CheckOptions)  // compare it with its page
  | list(archive: cli.File, ListOptions)                          // print its numbered names

fn Command.folder(self) -> Path {
  match self {
    :record(folder, _) | :check(folder, _, _) | :list(folder, _) => folder.path()
  }
}

fn Command.ignored(self) -> Ignored {
  given = match self {
    :record(_, options) => options.ignore
    :check(_, _, options) => options.ignore
    :list(_, options) => options.ignore
  }

  Set.of(given.map(name => system.raw_name_bytes(name.text())))
}

fn Command.archive(self, ledger_file: cli.File?) -> Archive {
  Archive { path: @folder(), ignored: @ignored(), ledger_file: ledger_file?.path() }
}

spec fn Command.describes(self, given: Archive) -> Bool {
  given.path == @folder() and given.ignored == @ignored() and match self {
    :record(_, _) => given.ledger_file is none
    :check(_, _, options) => given.ledger_file == options.ledger?.path()
    :list(_, options) => given.ledger_file == options.ledger?.path()
  }
}

type OwnNames = List<cli.AnyText>
  where it.all(name => name.text() is not ("" | "." | "..") and not name.text().has('/')),
    "NAME can't be empty, . or .., or have a slash"

data RecordOptions {
  tolerance: Tolerance = 3,  // how many changed files the page can name
  ignore: OwnNames,          // pass over every file and folder of this name
}

data CheckOptions {
  list: cli.File?,    // what `list` printed, so that missing and added files can be named
  ledger: cli.File?,  // what has been moved or added since the page was printed
  ignore: OwnNames,   // pass over every file and folder of this name
}

data ListOptions {
  ledger: cli.File?,  // what has been moved or added, so that the recorded names are printed
  ignore: OwnNames,   // pass over every file and folder of this name
}

Command is cli.Cli
CheckOptions is cli.Cli { ignore as "--ignore NAME" }
ListOptions is cli.Cli { ignore as "--ignore NAME" }
RecordOptions is cli.Cli { tolerance as "-t --tolerance", ignore as "--ignore NAME" }

fn main() -> u8 {
  claim never uses files except [files.read]
  claim never uses Stdout except [run, cli.read, cli.report]

  // `run` gets the command that was given, and settles the exit code.
  claim before run(asked) { cli.read<Command>(_, _, _, _, _) returned asked }
  claim every run(_) returned outcome { result == outcome.exit_code }
  claim every run(_) failed _ { result == 2 }
  claim after run(_) failed _ { io.print_error called }
  claim run called
    or cli.read<Command>(_, _, _, _, _) failed _
    or (result == 2 and (io.is_within returned true or io.is_within failed _))

  // The archive isn't opened unless both the output and the messages go elsewhere.
  claim before io.Folder.open_to_read(path) {
    io.is_within(stdout_path(), path) returned false
      and io.is_within(stderr_path(), path) returned false
  }

  command = cli.read<Command>("onepage", reject_repeats: true) catch e { return cli.report(e) }
  outcome = run_if_safe(command) catch e {
    match e {
      io.Error(problem) => warn(problem.unquoted())
      walk.Changed(_) => warn("the archive changed while it was being listed")
      ledger.Malformed(malformed) => warn_of_ledger_lines(malformed.lines, "is malformed")
      Clash(clash) => warn(
        "{escape(clash.first)} and {escape(clash.second)} both trace to {escape(clash.origin)}"
      )
      FalseEntry(entry) => warn_of_ledger_lines([entry.line], "covers a recorded file")
      IgnoredFile(file) => warn("--ignore covers the recorded file {escape(file.name)}")
    }

    Outcome.couldnt_run
  }

  outcome.exit_code
}

// A command would take its own output for one of the archive's files.
fn run_if_safe(command: Command) -> Outcome {
  folder = command.folder()
  if io.is_within(stdout_path(), folder) or io.is_within(stderr_path(), folder) {
    warn("the output file is inside the archive; send it elsewhere, and remove it if it's new")
    return :couldnt_run
  }

  run(command)
}

// Each command has the claims on its own work. These carry them over to the whole program.
fn run(command: Command) -> Outcome {
  // The command that was asked for is run, on what the user gave.
  claim before record.run(path, ignored, tolerance) {
    command is :record(_, options)
      and path == command.folder()
      and ignored == command.ignored()
      and tolerance == options.tolerance
  }

  claim before list.run(given) { command is :list(_, _) and command.describes(given) }
  claim before check.run(given, page_file, list_file) {
    command is :check(_, page_operand, options)
      and command.describes(given)
      and page_file == page_operand.path()
      and list_file == options.list?.path()
  }

  // It's run once, and has the last word. Nothing else reads a file or prints.
  claim record.run.calls.size + list.run.calls.size + check.run.calls.size == 1
  claim if succeeds {
    record.run returned result or list.run returned result or check.run returned result
  } else {
    record.run failed _ or list.run failed _ or check.run failed _
  }

  claim never uses files except [record.run, list.run, check.run]
  claim never uses Stdout except [record.run, list.run, check.run]

  // Nor does anything else speak of a list, or hold one against the ledger or `--ignore`.
  claim never uses given_list.Warning.print except [check.run]
  claim never uses tracing.first_false_line except [check.by_list]
  claim never uses Survey.first_ignored except [check.by_list]

  match command {
    :record(_, options) => record.run(command.folder(), command.ignored(), options.tolerance)
    :list(_, options) => list.run(command.archive(options.ledger))
    :check(_, page_file, options) =>
      check.run(command.archive(options.ledger), page_file.path(), options.list?.path())
  }
}

// These are functions because a claim can't write out a Path.
fn stdout_path() -> Path { "/dev/stdout" }

fn stderr_path() -> Path { "/dev/stderr" }
