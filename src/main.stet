// The command line. Pages and reports go to standard output, and no file is ever written.
import cli
import io
import time
import ./archive { Name }
import ./design { Design }
import ./page { Page }
import ./roster
import ./shape { FileCount, Tolerance }
import ./sums

// Condenses an archive into a page of checksums, from which a few changed files can be named.
type Command =
  | record(archive: cli.File, RecordOptions)  // print the page for a folder

data RecordOptions {
  tolerance: Tolerance = 3,  // how many changed files the page can name
}

Command is cli.Cli
RecordOptions is cli.Cli { tolerance as "-t --tolerance" }

table Outcome | exit_code: u8 {
  success     | 0
  couldnt_run | 2
}

fn main() -> u8 {
  command = cli.read<Command>("onepage") catch e { return cli.report(e) }
  outcome = run(command) catch e {
    warn(e.unquoted())
    Outcome.couldnt_run
  }

  outcome.exit_code
}

fn run(command: Command) -> Outcome {
  match command {
    :record(folder, options) => record(io.Folder.open_to_read(folder.path()), options.tolerance)
  }
}

fn record(folder: io.Folder, tolerance: Tolerance) -> Outcome {
  names = archive.list_names(folder)
  files = FileCount.of(names.size) else {
    warn("the archive has no files")
    return :couldnt_run
  }

  readings = archive.read_all(folder, names)
  digests = readings.filter_map(reading => reading.digest_or_none())
  if digests.size != files {
    for file, reading in readings {
      if reading is :unread(reason) { warn("can't read {roster.escape(names[file])}: {reason}") }
    }

    return :couldnt_run
  }

  smallest = shape.smallest(files, tolerance)
  printed = Page {
    recorded_on: time.date(Clock.now()),
    names: roster.fingerprint(names),
    shape: smallest,
    sums: sums.of_design(Design.new(smallest), digests),
  }.print()

  io.write_stdout(printed)
  sheets = printed.count("\n").ceil_div(page.lines_per_sheet)
  if sheets > 1 {
    warn("this page takes {sheets} sheets; a lower tolerance makes a shorter one")
  }

  :success
}

fn warn(message: Str) { io.print_error("onepage: {message}") }
