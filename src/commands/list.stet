// The command `list`, which prints an archive's numbered names.
import io
import ../archive { Archive }
import ../list
import ../outcome { Outcome }

pub fn run(archive: Archive) -> Outcome {
  // It opens the archive that it was given, and reads nothing else.
  claim never uses files except [Archive.open]
  claim before Archive.open(given) { given == archive }

  // It prints that archive's names.
  claim before list.print(names) {
    any Archive.open(_) returned opened { names == opened.survey.names() }
  }

  claim if succeeds {
    result is :success and any list.print(_) returned text { io.printed() == text.bytes }
  }

  // It fails exactly when the archive can't be opened, or the list can't be written.
  claim fails == (Archive.open failed _ or io.write_stdout failed _)
  claim if Archive.open failed _ { io.printed() == [] }

  opened = archive.open()
  io.write_stdout(list.print(opened.survey.names()))
  :success
}
