// Opens the archive that `check` or `list` was given, and finds the names that its files go by.
import io
import ./ledger
import ./memory
import ./messages { warn_of_ledger_lines }
import ./name { Ignored }
import ./survey { Survey }
import ./tracing
import ./walk

// What the command line says of an archive.
pub data Archive { path: Path, ignored: Ignored, ledger_file: Path? }

pub data Opened { given: Archive, folder: io.Folder, survey: Survey }

pub fn Archive.open(self) -> Opened {
  // It walks the folder that was given, and passes over the given names and no others.
  claim before io.Folder.open_to_read(path) { path == @path }
  claim before walk.find_files(folder, passed_over) {
    io.Folder.open_to_read(_) returned folder and passed_over == @ignored
  }

  claim if succeeds {
    result.given == self and io.Folder.open_to_read(_) returned result.folder
  }

  // The names are those that the walk found, traced through the ledger if there is one.
  claim if succeeds {
    any walk.find_files(_, _) returned files {
      match @ledger_file {
        some(file) => any read_ledger(asked) returned entries {
          asked == file and any tracing.trace(used, walked) returned traced {
            used == entries
              and walked == files.names
              and result.survey.is_traced(entries, files.names, traced.origins)
          }
        }
        none => result.survey.present == files.names and not result.survey.has_ledger()
      }
    }
  }

  // It fails exactly when the ledger is refused, or the archive can't be listed.
  claim fails
    == (read_ledger failed _
      or Survey.with_ledger failed _
      or io.Folder.open_to_read failed _
      or walk.find_files failed _)

  // The ledger comes first, since the walk may take minutes.
  ledger_entries = if @ledger_file is some(file) { read_ledger(file) } else { none }
  folder = io.Folder.open_to_read(@path)
  present = walk.find_files(folder, @ignored).names
  entries = ledger_entries
    else return Opened { given: self, folder, survey: Survey.without_ledger(present) }

  traced = tracing.trace(entries, present)
  warn_of_ledger_lines(traced.idle_lines, "covers no file")
  Opened { given: self, folder, survey: Survey.with_ledger(entries, present, traced.origins) }
}

fn read_ledger(path: Path) -> List<ledger.Entry> {
  claim if io.Reader.read_all failed _ { fails }

  ledger.read(memory.guard(path, () => io.reader(path).read_all()))
}
