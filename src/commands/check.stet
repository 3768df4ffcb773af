// The command `check`, which compares an archive with its page. Each function claims the rules for
// its own stage, and that the next stage gets the same page, archive and list.
import io
import ../archive { Archive, Opened }
import ../comparison { compare }
import ../given_list { Advice, Warning }
import ../lines
import ../name { Name }
import ../outcome { Outcome }
import ../page { Page }
import ../report { Report }
import ../survey { Survey }
import ../tracing
import ../walk

// An entry of the ledger that the recorded names show to be false.
pub data FalseEntry { line: Int }

// A recorded file that `--ignore` covers. It can't be read or blamed, so there's no verdict.
pub data IgnoredFile { name: Name }

// With no `page_file`, the page is on standard input.
pub fn run(archive: Archive, page_file: Path?, list_file: Path?) -> Outcome {
  // Nothing else is looked at unless the page is good, and then the archive is checked once.
  claim never uses files except [read_page, check_archive]
  claim read_page.calls.size == 1 and check_archive.calls.size <= 1
  claim (check_archive called) == (read_page returned some(_))
  claim before check_archive(recorded, given, listed) {
    read_page(page_file) returned some(recorded) and given == archive and listed == list_file
  }

  // That check's report is printed as it is. The first word and the exit code always agree.
  claim every check_archive(_, _, _) returned found {
    fails or (io.printed() == found.text.bytes and result == found.outcome)
  }

  claim if succeeds { io.printed() is some(out) and report.agrees(out, result) }
  claim if succeeds { (result is :bad_page) == (page.read failed _) }

  // It fails exactly when the page can't be read, the check is refused or its output is lost.
  claim fails == (read_page failed _ or check_archive failed _ or io.write_stdout failed _)
  claim if check_archive failed _ { io.printed() == [] }

  recorded = read_page(page_file) else return :bad_page
  found = check_archive(recorded, archive, list_file)
  io.write_stdout(found.text)
  found.outcome
}

// If the page is bad, this prints what's wrong with it, and returns none.
fn read_page(page_file: Path?) -> Page? {
  // It reads the page that it was given, and nothing else.
  claim never uses files except [io.reader_or_stdin, io.Reader.read_all]
  claim before page.read(typed) { is_read_from(page_file, typed) }
  claim fails == (is_page_unreadable() or io.write_stdout failed _)

  // Only a page that passed its checks is returned. Otherwise, all the damage is printed.
  claim if succeeds {
    match result {
      some(recorded) => is_good_page(recorded) and io.printed() == []
      none => page.read failed _ and io.printed() is some(out) and report.agrees(out, :bad_page)
    }
  }

  claim after page.read(_) failed e {
    if succeeds and e is lines.Damage(damage) { is_damage_printed(damage) }
  }

  typed = io.reader_or_stdin(page_file).read_all()
  page.read(typed) catch e {
    io.write_stdout(match e {
      lines.Damage(damage) => report.damaged_lines(damage)
      page.Flaw(flaw) => report.flawed_page(flaw)
    })

    return none
  }
}

spec fn is_read_from(page_file: Path?, typed: [u8]) -> Bool {
  any io.reader_or_stdin(path) returned input {
    path == page_file and io.Reader.read_all(input, _) returned typed
  }
}

spec fn is_good_page(recorded: Page) -> Bool {
  page.read returned recorded and page.read never failed _
}

spec fn is_page_unreadable() -> Bool { io.reader_or_stdin failed _ or io.Reader.read_all failed _ }

spec fn is_damage_printed(damage: lines.Damage) -> Bool {
  any report.damaged_lines(given) returned text { given == damage and io.printed() == text.bytes }
}

// What a check has to say, on standard output and on standard error.
data Answer { report: Report, list_warning: Warning? = none }

// Opens the archive, and has it checked. Only this function speaks of the list.
fn check_archive(recorded: Page, archive: Archive, list_file: Path?) -> Report {
  // The list that's read is the one that was given. Unless it turns out to be the page's, the user
  // is told so, however the check ends. If it fails for want of the list, that failure tells them.
  claim before io.read(path, _) { list_file == path }
  claim list_file is none
    or given_list.is_good(recorded)
    or Warning.print called
    or (by_list failed _ and given_list.is_unreadable())

  // What's said of it is so, and any advice comes from a check under the archive's own names.
  claim before Warning.print(warning) {
    given_list.has_fault(recorded, warning.fault)
      and (warning.advice is none
        or any by_own_names(_, _, _) returned answer { answer.list_warning == warning })
  }

  // The given archive is checked once, under its own names if they're the page's.
  claim never uses files except [Archive.open, given_list.find_fault, by_own_names, by_list]
  claim before Archive.open(given) { given == archive }
  claim by_own_names.calls.size + by_list.calls.size <= 1
  claim before by_own_names(used, opened, _) { used == recorded and is_opened(opened) }
  claim before by_list(used, opened, listed) {
    used == recorded and is_opened(opened) and listed == list_file
  }

  // That check's report is the answer.
  claim fails == (Archive.open failed _ or by_list failed _)
  claim if succeeds {
    (any by_own_names(_, _, _) returned answer { answer.report == result })
      or any by_list(_, _, _) returned answer { answer.report == result }
  }

  opened = archive.open() catch e {
    if given_list.find_fault(recorded, list_file) is some(fault) { Warning { fault }.print() }
    fail e
  }

  answer = if recorded.is_for(opened.survey.names()) {
    by_own_names(recorded, opened, list_file)
  } else {
    by_list(recorded, opened, list_file)
  }

  if answer.list_warning is some(warning) { warning.print() }
  answer.report
}

spec fn is_opened(opened: Opened) -> Bool {
  any Archive.open(_) returned found { identical(found, opened) }
}

// Checks an archive whose names are the page's. The list is only tested.
fn by_own_names(recorded: Page, opened: Opened, list_file: Path?) -> Answer {
  proved require recorded.has_names(opened.survey.names())

  // No list changes the report or stops the check.
  claim succeeds and is_compared(recorded, opened, opened.survey.names(), result.report)
  claim compare.calls.size <= 1
  claim never uses files except [given_list.find_fault, compare, walk.still_has]

  // A new list is only advised if no file was missing, and once the files had been read, the
  // archive was seen to have the names that it began with.
  claim if result.list_warning?.advice is some(advice) {
    advice == advice_for(opened.given) and after compare(_, _, _, _) returned compared {
      not compared.is_any_missing and walk.still_has returned true
    }
  }

  claim before walk.still_has(path, ignored, names) {
    path == opened.given.path and ignored == opened.given.ignored and names == opened.survey.present
  }

  list_fault = given_list.find_fault(recorded, list_file)
  compared = compare(recorded, opened, opened.survey.names(), added: [])
  fault = list_fault else return Answer { report: compared.report }

  // Reading may take hours, and the names may have changed meanwhile.
  has_all_names = not compared.is_any_missing
    and walk.still_has(opened.given.path, opened.given.ignored, opened.survey.present)
  advice = if has_all_names { advice_for(opened.given) } else { none }
  Answer { report: compared.report, list_warning: Warning { fault, advice } }
}

fn advice_for(given: Archive) -> Advice {
  claim result.has_ledger == (given.ledger_file is not none)
  claim result.is_ignoring == not given.ignored.is_empty()

  Advice { has_ledger: given.ledger_file is not none, is_ignoring: not given.ignored.is_empty() }
}

// Checks an archive whose names differ from the page's, which takes a good list.
fn by_list(recorded: Page, opened: Opened, list_file: Path?) -> Answer {
  proved require not recorded.has_names(opened.survey.names())

  // The files are compared under a good list's names. Without one, it says that the names differ.
  claim compare.calls.size <= 1
  claim never uses files except [given_list.load_names, compare]
  claim if succeeds {
    (any given_list.load_names(_, _) returned some(listed) {
      is_compared(recorded, opened, listed, result.report)
    })
      or (is_without_list(recorded, list_file)
        and report.different_names(recorded) returned result.report)
  }

  // No file is read until those names have shown no false entry, and no file to be ignored.
  claim before compare(_, _, listed, _) { is_cleared(opened, listed) }
  claim before tracing.first_false_line(entries, listed) {
    opened.survey.ledger?.entries == entries and recorded.has_names(listed)
  }

  claim before Survey.first_ignored(_, _, _) { given_list.is_good(recorded) }

  // It fails exactly when they show either, or the list can't be read, and then it reads no file.
  claim fails == (is_refused() or given_list.is_unreadable())
  claim if fails { compare never called }

  survey = opened.survey
  loaded = if list_file is some(path) { given_list.load_names(recorded, path) } else { none }
  listed = loaded else return Answer {
    report: report.different_names(recorded, survey.names().size),
    list_warning: if list_file is none { none } else { Warning { fault: :mismatched } },
  }

  if survey.ledger is some(traced)
      and tracing.first_false_line(traced.entries, listed) is some(line) {
    fail FalseEntry { line }
  }

  if survey.first_ignored(listed, opened.given.ignored) is some(name) { fail IgnoredFile { name } }
  Answer { report: compare(recorded, opened, listed, survey.additions(listed)).report }
}

// Whether this report came from comparing these names of the archive with the page.
spec fn is_compared(recorded: Page, opened: Opened, names: [Name], found: Report) -> Bool {
  any compare(used, where_read, asked, _) returned compared {
    used == recorded
      and identical(where_read, opened)
      and asked == names
      and compared.report == found
  }
}

spec fn is_without_list(recorded: Page, list_file: Path?) -> Bool {
  not given_list.is_good(recorded) and (list_file is none or io.read returned _)
}

spec fn is_cleared(opened: Opened, listed: [Name]) -> Bool {
  (not opened.survey.has_ledger() or tracing.first_false_line(_, listed) returned none)
    and any Survey.first_ignored(survey, asked, ignored) returned none {
      identical(survey, opened.survey) and asked == listed and ignored == opened.given.ignored
    }
}

spec fn is_refused() -> Bool {
  tracing.first_false_line returned some(_) or Survey.first_ignored returned some(_)
}
