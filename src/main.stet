// The command line. Pages and reports go to standard output, and no file is ever written.
import cli
import io
import system
import ./archive { Archive, Opened }
import ./commands/list
import ./commands/record
import ./contents { Reading }
import ./design { Design }
import ./diagnosis
import ./given_list { Advice, Warning }
import ./ledger
import ./lines
import ./messages { warn, warn_of_ledger_lines }
import ./name { Ignored, Name, escape }
import ./outcome { Outcome }
import ./page { Page }
import ./report
import ./shape { Tolerance }
import ./survey { Clash, Survey }
import ./tracing
import ./walk

// Condenses an archive into a page of checksums, from which a few changed files can be named.
type Command =
  | record(archive: cli.File, RecordOptions)                      // print the page for a folder
  | check(archive: cli.File, page: cli.FileOrDash, CheckOptions)  // compare it with its page
  | list(archive: cli.File, ListOptions)                          // print its numbered names

fn Command.folder(self) -> Path {
  match self {
    :record(folder, _) | :check(folder, _, _) | :list(folder, _) => folder.path()
  }
}

spec fn Command.ledger_file(self) -> Path? {
  match self {
    :record(_, _) => none
    :check(_, _, options) => options.ledger?.path()
    :list(_, options) => options.ledger?.path()
  }
}

fn Command.ignored(self) -> Ignored {
  given = match self {
    :record(_, options) => options.ignore
    :check(_, _, options) => options.ignore
    :list(_, options) => options.ignore
  }

  Set.of(given.map(name => system.raw_name_bytes(name.text())))
}

type OwnNames = List<cli.AnyText>
  where it.all(name => name.text() is not ("" | "." | "..") and not name.text().has('/')),
    "NAME can't be empty, . or .., or have a slash"

data RecordOptions {
  tolerance: Tolerance = 3,  // how many changed files the page can name
  ignore: OwnNames,          // pass over every file and folder of this name
}

data CheckOptions {
  list: cli.File?,    // what `list` printed, so that missing and added files can be named
  ledger: cli.File?,  // what has been moved or added since the page was printed
  ignore: OwnNames,   // pass over every file and folder of this name
}

data ListOptions {
  ledger: cli.File?,  // what has been moved or added, so that the recorded names are printed
  ignore: OwnNames,   // pass over every file and folder of this name
}

Command is cli.Cli
CheckOptions is cli.Cli { ignore as "--ignore NAME" }
ListOptions is cli.Cli { ignore as "--ignore NAME" }
RecordOptions is cli.Cli { tolerance as "-t --tolerance", ignore as "--ignore NAME" }

// An entry of the ledger that the recorded names show to be false.
type FalseEntry { line: Int }

// A recorded file that `--ignore` covers. It can't be read or blamed, so there's no verdict.
type IgnoredFile { name: Name }

fn main() -> u8 {
  claim never uses files except [files.read]
  claim never uses Stdout except [run, cli.read, cli.report]

  // `run` gets the command that was given, and settles the exit code.
  claim before run(asked) { cli.read<Command>(_, _, _, _, _) returned asked }
  claim every run(_) returned outcome { result == outcome.exit_code }
  claim every run(_) failed _ { result == 2 }
  claim after run(_) failed _ { io.print_error called }
  claim run called
    or cli.read<Command>(_, _, _, _, _) failed _
    or (result == 2 and (io.is_within returned true or io.is_within failed _))

  // The archive isn't opened unless both the output and the messages go elsewhere.
  claim before io.Folder.open_to_read(path) {
    io.is_within(stdout_path(), path) returned false
      and io.is_within(stderr_path(), path) returned false
  }

  command = cli.read<Command>("onepage", reject_repeats: true) catch e { return cli.report(e) }
  outcome = run_if_safe(command) catch e {
    match e {
      io.Error(problem) => warn(problem.unquoted())
      walk.Changed(_) => warn("the archive changed while it was being listed")
      ledger.Malformed(malformed) => warn_of_ledger_lines(malformed.lines, "is malformed")
      Clash(clash) => warn(
        "{escape(clash.first)} and {escape(clash.second)} both trace to" + " {escape(clash.origin)}"
      )
      FalseEntry(entry) => warn_of_ledger_lines([entry.line], "covers a recorded file")
      IgnoredFile(file) => warn("--ignore covers the recorded file {escape(file.name)}")
    }

    Outcome.couldnt_run
  }

  outcome.exit_code
}

// A command would take its own output for one of the archive's files.
fn run_if_safe(command: Command) -> Outcome {
  folder = command.folder()
  if io.is_within(stdout_path(), folder) or io.is_within(stderr_path(), folder) {
    warn("the output file is inside the archive; send it elsewhere, and remove it if it's new")
    return :couldnt_run
  }

  run(command)
}

fn run(command: Command) -> Outcome {
  // `record` and `list` get what the user gave, and have their own claims.
  claim before record.run(path, ignored, tolerance) {
    command is :record(folder, options)
      and path == folder.path()
      and ignored == command.ignored()
      and tolerance == options.tolerance
  }

  claim before list.run(given) {
    command is :list(folder, _)
      and given.path == folder.path()
      and given.ignored == command.ignored()
      and given.ledger_file == command.ledger_file()
  }

  // No file is blamed except from a page that passed its checks, and under that page's names.
  claim before report.findings(used, _, _, _, _, _) { page.read returned used }
  claim before report.findings(used, _, names, _, _, _) { used.has_names(names) }

  // The diagnosis is made from that page's sums, and from what was read for those names.
  claim before report.findings(used, found, names, readings, _, _) {
    contents.read_all(_, names, _) returned readings
      and any Design.new(chosen) returned design {
        chosen == used.shape
          and diagnosis.diagnose(
            design,
            used.sums,
            readings.map(reading => reading.digest_or_none()),
          ) returned found
      }
  }

  // Files are read and reported where the ledger that was given leads, if there is one.
  claim before Archive.open(given) { given.ledger_file == command.ledger_file() }
  claim before contents.read_all(_, _, surveyed) {
    if command is :record(_, _) {
      not surveyed.has_ledger()
    } else {
      any Archive.open(_) returned opened { identical(surveyed, opened.survey) }
    }
  }

  claim before report.findings(_, _, _, _, _, surveyed) {
    any Archive.open(_) returned opened { identical(surveyed, opened.survey) }
  }

  // The walk passes over the names that were given, and no others.
  claim before walk.find_files(_, passed_over) { passed_over == command.ignored() }

  // A list's names aren't read or blamed until none of their files has been found to be ignored.
  claim before contents.read_all(_, names, surveyed) {
    command is :record(_, _)
      or are_names_the_same()
      or any Survey.first_ignored(known, listed, passed_over) returned none {
        listed == names and identical(known, surveyed) and passed_over == command.ignored()
      }
  }

  claim before Survey.first_ignored(_, _, _) { are_names_different() and is_list_good() }

  // Every other name in the archive is reported as added.
  claim before report.findings(_, _, names, _, added, _) {
    any Archive.open(_) returned opened { opened.survey.are_additions(names, added) }
  }

  // The findings are only withheld if the page is bad, or no names at hand are the page's.
  claim if succeeds and command is :check(_, _, options) {
    report.findings called
      or page.read failed _
      or (report.different_names called and (options.list is none or io.read returned _))
  }

  claim before report.different_names(used, _) {
    page.read returned used
      and (any Archive.open(_) returned opened { not used.has_names(opened.survey.names()) })
      and not given_list.is_good(used)
  }

  // The list that's read is the one that was given, and only after a good page.
  claim before io.read(path, _) {
    page.read returned _ and command is :check(_, _, options) and options.list?.path() == path
  }

  // Unless it turns out to be the page's, the user is told so, however the run ends.
  claim if command is :check(_, _, options) and options.list is not none {
    page.read never returned _
      or is_list_good()
      or Warning.print called
      or (fails and are_names_different() and given_list.is_unreadable())
  }

  // What's said of a list is so.
  claim before Warning.print(warning) {
    any page.read(_) returned recorded { given_list.has_fault(recorded, warning.fault) }
  }

  // A new list is only advised if the archive has the page's names, and none has gone since.
  claim before Warning.print(warning) {
    if warning.advice is some(advice) {
      are_names_the_same()
        and advice.has_ledger == (command.ledger_file() is not none)
        and advice.is_ignoring == not command.ignored().is_empty()
        and any contents.read_all(_, _, _) returned readings { not readings.has(:unread(:missing)) }
    }
  }

  // And only if, once the files had been read, it was seen to have the names that it began with.
  claim before Warning.print(warning) {
    warning.advice is none
      or after contents.read_all(_, _, _) returned _ { walk.still_has returned true }
  }

  claim before walk.still_has(_, passed_over, names) {
    passed_over == command.ignored()
      and any walk.find_files(_, _) returned listing { listing.names == names }
  }

  // If the archive has the page's names, the findings are made from those, and not from a list.
  claim before report.findings(used, _, names, _, _, _) {
    every Archive.open(_) returned opened {
      not used.has_names(opened.survey.names()) or names == opened.survey.names()
    }
  }

  // It reads the folder and the page that it was given.
  claim before io.Folder.open_to_read(path) { path == command.folder() }
  claim before walk.find_files(folder, _) { io.Folder.open_to_read(_) returned folder }
  claim before contents.read_all(folder, _, _) { io.Folder.open_to_read(_) returned folder }
  claim before page.read(typed) {
    command is :check(_, page_file, _) and any io.reader_or_stdin(path) returned input {
      path == page_file.path() and io.Reader.read_all(input, _) returned typed
    }
  }

  // A check's first word and its exit code agree.
  claim if succeeds and command is :check(_, _, _) {
    io.printed() is some(out) and match result.exit_code {
      0 => out.starts_with("INTACT: ")
      1 => out.starts_with("CHANGED: ")
      3 => out.starts_with("INCONCLUSIVE: ")
      4 => out.starts_with("BAD PAGE: ")
      else => false
    }
  }

  // The findings are printed as they are, and settle the exit code.
  claim every report.findings(_, _, _, _, _, _) returned findings {
    fails or (io.printed() == findings.text.bytes and result == findings.outcome)
  }

  claim if succeeds and command is :check(_, _, _) and result.exit_code <= 1 {
    report.findings called
  }

  // A file that can't be read may be unchanged. So there's no page, and no verdict of INTACT or
  // CHANGED, unless every file was read or is gone.
  claim every contents.read_all(_, _, _) returned readings {
    if succeeds and result.exit_code <= 1 {
      every reading in readings { reading is :digest(_) | :unread(:missing) }
    }
  }

  // No ledger hides damage. For INTACT, a file was read for each recorded name.
  claim every contents.read_all(_, _, _) returned readings {
    if succeeds and result.exit_code == 0 {
      every reading in readings { reading is :digest(_) }
    }
  }

  // A ledger is only held against a list if the names differ, and then against the page's names.
  claim before tracing.first_false_line(entries, _) {
    are_names_different() and archive.read_ledger returned entries
  }

  claim before tracing.first_false_line(_, names) {
    every page.read(_) returned recorded { recorded.has_names(names) }
  }

  claim before report.findings(_, _, _, _, _, surveyed) {
    not surveyed.has_ledger() or are_names_the_same() or tracing.first_false_line returned none
  }

  // A ledger that's refused stops the command before it reads a file or prints anything. So does a
  // recorded file that's ignored.
  claim if is_ledger_refused() or is_recorded_file_ignored() {
    contents.read_all never called and io.printed() == []
  }

  // A page that can't be read is reported as such, before the ledger or the archive is looked at.
  claim before archive.read_ledger(_) { command is not :check(_, _, _) or page.read returned _ }
  claim if succeeds { (result.exit_code == 4) == (page.read failed _) }
  claim before walk.find_files(_, _) { page.read never failed _ }
  claim before io.Folder.open_to_read(_) { command is not :check(_, _, _) or page.read returned _ }

  // All the damage that was found is printed.
  claim after page.read(_) failed e {
    if succeeds and e is lines.Damage(damage) {
      any report.damaged_lines(given) returned text {
        given == damage and io.printed() == text.bytes
      }
    }
  }

  // A command fails exactly when input that it needs is refused or can't be read, or its output
  // can't be written.
  claim fails
    == ((io.Folder.open_to_read failed _ and walk.still_has never called)
      or walk.find_files failed _
      or is_ledger_refused()
      or is_recorded_file_ignored()
      or io.reader_or_stdin failed _
      or io.Reader.read_all failed _
      or (are_names_different() and given_list.is_unreadable())
      or io.write_stdout failed _)

  // There's one pass over the files' contents.
  claim contents.read_all.calls.size <= 1

  ignored = command.ignored()
  match command {
    :record(folder, options) => record.run(folder.path(), ignored, options.tolerance)
    :list(folder, options) =>
      list.run(Archive { path: folder.path(), ignored, ledger_file: options.ledger?.path() })
    :check(folder, page_file, options) => {
      typed = io.reader_or_stdin(page_file.path()).read_all()
      recorded = page.read(typed) catch e {
        io.write_stdout(match e {
          lines.Damage(damage) => report.damaged_lines(damage)
          page.Flaw(flaw) => report.flawed_page(flaw)
        })

        return :bad_page
      }

      check(folder.path(), recorded, options.list?.path(), options.ledger?.path(), ignored)
    }
  }
}

spec fn are_names_the_same() -> Bool {
  any page.read(_) returned recorded {
    any Archive.open(_) returned opened { recorded.has_names(opened.survey.names()) }
  }
}

spec fn are_names_different() -> Bool { Archive.open returned _ and not are_names_the_same() }

spec fn is_list_good() -> Bool {
  any page.read(_) returned recorded { given_list.is_good(recorded) }
}

spec fn is_ledger_refused() -> Bool {
  archive.read_ledger failed _
    or Survey.with_ledger failed _
    or tracing.first_false_line returned some(_)
}

spec fn is_recorded_file_ignored() -> Bool { Survey.first_ignored returned some(_) }

fn check(
  archive_path: Path,
  recorded: Page,
  list_file: Path?,
  ledger_file: Path?,
  ignored: Ignored,
) -> Outcome {
  opened = Archive { path: archive_path, ignored, ledger_file }.open() catch e {
    if given_list.find_fault(recorded, list_file) is some(fault) { Warning { fault }.print() }
    fail e
  }

  Opened { folder, survey: surveyed, .. } = opened
  if recorded.is_for(surveyed.names()) {
    list_fault = given_list.find_fault(recorded, list_file)
    readings = contents.read_all(folder, surveyed.names(), surveyed)
    if list_fault is some(fault) {
      // Reading may take hours, and the names may have changed meanwhile.
      if readings.has(:unread(:missing))
          or not walk.still_has(archive_path, ignored, surveyed.present) {
        Warning { fault }.print()
      } else {
        advice = Advice { has_ledger: surveyed.has_ledger(), is_ignoring: not ignored.is_empty() }
        Warning { fault, advice }.print()
      }
    }

    return compare(recorded, surveyed.names(), readings, [], surveyed)
  }

  if list_file is some(path) {
    if given_list.load_names(recorded, path) is some(listed) {
      if surveyed.ledger is some(traced)
          and tracing.first_false_line(traced.entries, listed) is some(line) {
        fail FalseEntry { line }
      }

      if surveyed.first_ignored(listed, ignored) is some(name) { fail IgnoredFile { name } }

      added = surveyed.additions(listed)
      return compare(recorded, listed, contents.read_all(folder, listed, surveyed), added, surveyed)
    }

    Warning { fault: :mismatched }.print()
  }

  differs = report.different_names(recorded, surveyed.names().size)
  io.write_stdout(differs.text)
  differs.outcome
}

fn compare(
  recorded: Page,
  names: [Name],
  readings: [Reading],
  added: [Name],
  surveyed: Survey,
) -> Outcome {
  digests = readings.map(reading => reading.digest_or_none())
  found = diagnosis.diagnose(Design.new(recorded.shape), recorded.sums, digests)
  findings = report.findings(recorded, found, names, readings, added, surveyed)
  io.write_stdout(findings.text)
  findings.outcome
}

// These are functions because a claim can't write out a Path.
fn stdout_path() -> Path { "/dev/stdout" }

fn stderr_path() -> Path { "/dev/stderr" }
