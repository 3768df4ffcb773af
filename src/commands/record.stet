// The command `record`, which prints an archive's page.
import io
import time
import ../contents { Reading }
import ../design { Design }
import ../messages { warn }
import ../name { Ignored, Name, escape }
import ../outcome { Outcome }
import ../page { Page }
import ../shape { Tolerance }
import ../sums { Sum }
import ../survey { Survey }
import ../walk { Files }

pub fn run(path: Path, ignored: Ignored, tolerance: Tolerance) -> Outcome {
  // It walks the given folder, passing over the given names, and then reads its files in one pass.
  claim never uses files except [io.Folder.open_to_read, walk.find_files, contents.read_all]
  claim before io.Folder.open_to_read(opened) { opened == path }
  claim before walk.find_files(folder, passed_over) { is_opened(folder) and passed_over == ignored }
  claim before contents.read_all(folder, _, survey) {
    is_opened(folder) and not survey.has_ledger()
  }

  claim contents.read_all.calls.size <= 1

  // It prints one page, of what it found and read. It only refuses an empty archive, or a file that
  // it can't read, and then it prints nothing.
  claim before print_page(asked, names, digests, links) {
    asked == tolerance and are_found(names, links) and are_read(names, digests)
  }

  claim never uses Stdout except [print_page]
  claim never uses warn_of_links except [print_page]
  claim print_page.calls.size <= 1
  claim if succeeds {
    if is_empty() or is_any_unread() {
      result is :couldnt_run and print_page never called
    } else {
      result is :success and print_page returned _
    }
  }

  // It fails exactly when the archive can't be listed, or the page can't be written.
  claim fails
    == (io.Folder.open_to_read failed _ or walk.find_files failed _ or print_page failed _)

  folder = io.Folder.open_to_read(path)
  Files { names: present, links } = take walk.find_files(folder, ignored)
  survey = Survey.without_ledger(present)
  names = survey.names()
  if names.is_empty() {
    warn("the archive has no files")
    return :couldnt_run
  }

  readings = contents.read_all(folder, names, survey)
  digests = readings.filter_map(reading => reading.digest_or_none())
  if digests.size != names.size {
    for file, reading in readings {
      if reading is :unread(reason) { warn("can't read {escape(names[file])}: {reason}") }
    }

    return :couldnt_run
  }

  print_page(tolerance, names, digests, links)
  :success
}

spec fn is_opened(folder: io.Folder) -> Bool { io.Folder.open_to_read(_) returned folder }

spec fn are_found(names: [Name], links: [Name]) -> Bool {
  any walk.find_files(_, _) returned files { files.names == names and files.links == links }
}

spec fn are_read(names: [Name], digests: [Sum]) -> Bool {
  contents.read_all(_, names, _) returned digests.map(Reading.digest)
}

spec fn is_empty() -> Bool {
  any walk.find_files(_, _) returned files { files.names.is_empty() }
}

spec fn is_any_unread() -> Bool {
  any contents.read_all(_, _, _) returned readings {
    any reading in readings { reading is :unread(_) }
  }
}

fn print_page(tolerance: Tolerance, names: [Name], digests: [Sum], links: [Name]) {
  // The page has these names and the sums of these digests, in the smallest design for the
  // tolerance. It bears the date on which it was made.
  claim if succeeds {
    io.printed() is some(out)
      and any Page.new(_, _, _, _) returned made {
        page.spells(out, made)
          and made.is_sound()
          and made.shape.tolerance == tolerance
          and made.has_names(names)
          and (any Clock.now() returned now { made.recorded_on == time.date(now) })
          and any Design.new(chosen) returned design {
            chosen == made.shape and sums.are_all_right(made.sums, design, digests)
          }
      }
  }

  claim fails == (io.write_stdout failed _)

  // It comes with a warning if there are any links, and only then.
  claim if succeeds { links.is_empty() or warn_of_links called }
  claim before warn_of_links(count, _) { io.write_stdout returned _ and count == links.size > 0 }

  printed = Page.new(time.date(Clock.now()), tolerance, names, digests).print()
  io.write_stdout(printed)
  sheets = printed.count("\n").ceil_div(page.lines_per_sheet)
  if sheets > 1 {
    warn("this page takes {sheets} sheets; a lower tolerance makes a shorter one")
  }

  if links.min() is some(first) { warn_of_links(links.size, first) }
}

fn warn_of_links(count: Size, first: Name) {
  claim io.print_error.calls.size == 1

  warn(
    "symbolic links aren't followed, so what's beyond them isn't covered"
      + " ({count.with_commas()} found; the first is {escape(first)})"
  )
}
