// The wording of what a check finds.
import ./contents { Reading }
import ./diagnosis { Diagnosis, Verdict }
import ./lines
import ./list
import ./name { Name, escape }
import ./outcome { Outcome }
import ./page { Flaw, Page }
import ./survey { Survey }

// What a check prints about an archive, and how it then ends.
pub type Report { pub readonly outcome: Outcome, pub readonly text: Text }
  claim agrees(@text, @outcome) and @outcome is not :bad_page

// Whether a report's first word and its exit code agree.
pub spec fn agrees(text: [u8], outcome: Outcome) -> Bool {
  match outcome.exit_code {
    0 => text.starts_with("INTACT: ")
    1 => text.starts_with("CHANGED: ")
    3 => text.starts_with("INCONCLUSIVE: ")
    4 => text.starts_with("BAD PAGE: ")
    else => false
  }
}

// How a report begins.
pub spec fn opening(verdict: Verdict, unreadable: Int, added: Int) -> [u8] {
  if unreadable > 0 { return "INCONCLUSIVE: " }
  match verdict {
    :intact => if added == 0 { "INTACT: " } else { "CHANGED: " }
    :conclusive => "CHANGED: "
    :too_many_suspects | :contradictory => "INCONCLUSIVE: "
  }
}

// What a suspect is called. It's only "changed" in a conclusive list.
spec fn label(verdict: Verdict, reading: Reading) -> [u8] {
  if reading is :unread(reason) {
    if reason is :missing { "missing" } else { "unreadable" }
  } else {
    if verdict is :conclusive { "changed" } else { "suspect" }
  }
}

// A suspect's number and recorded name, and then any other name that it was found under.
spec fn naming(file: Size, name: Name, reading: Reading, survey: Survey) -> [u8] {
  list.entry(file, name).bytes + match survey.place_of(name) {
    some(place) if place != name and reading is not :unread(:missing) =>
      " -> ".bytes + escape(place)
    else => []
  }
}

// Returns the verdict on a line, and then a line for each suspect and each added file. With a
// ledger, a last line says what that accounted for.
pub fn findings(
  recorded: Page,
  found: Diagnosis,
  names: [Name],
  readings: [Reading],
  added: [Name],
  survey: Survey,
) -> Report {
  spec rows = result.text.bytes.parts('\n')
  claim result.outcome.exit_code == match found.verdict {
    _ if readings.count(Reading.is_unreadable) > 0 => 3
    :intact => if added.is_empty() { 0 } else { 1 }
    :conclusive => 1
    :too_many_suspects | :contradictory => 3
  }

  claim result.text.bytes.starts_with(
    opening(found.verdict, readings.count(Reading.is_unreadable), added.size)
  )
  claim rows.size
    == 1 + found.suspects.size + added.size + (if survey.has_ledger() { 1 } else { 0 }) + 1
  claim result.text.ends_with("\n")
  claim every at, file in found.suspects {
    file < min(names.size, readings.size)
      and rows[1 + at].starts_with(
        label(found.verdict, readings[file])
          + " "
          + naming(file, names[file], readings[file], survey)
      )
  }

  claim every at, name in added {
    rows[1 + found.suspects.size + at] == "added ".bytes + escape(name)
  }

  claim if survey.has_ledger() { rows[rows.size - 2].starts_with("ledger: ") }

  unreadable = readings.count(Reading.is_unreadable)
  outcome = outcome_of(found.verdict, unreadable, added.size)
  var report = ""
  add_line(edit report, headline(outcome, recorded, found, unreadable, added.size))
  for at, file in found.suspects {
    spec so_far = report.bytes.parts('\n')

    invariant so_far.size == at + 2
    invariant every done in 0..at {
      found.suspects[done] < min(names.size, readings.size)
        and so_far[1 + done].starts_with(
          label(found.verdict, readings[found.suspects[done]])
            + " "
            + naming(
              found.suspects[done],
              names[found.suspects[done]],
              readings[found.suspects[done]],
              survey,
            )
        )
    }

    entry = entry_of(file, names[file], readings[file], survey)
    add_line(edit report, suspect_line(found.verdict, entry, readings[file]))
  }

  for at, name in added {
    spec so_far = report.bytes.parts('\n')

    invariant so_far.size == found.suspects.size + at + 2
    invariant every done in 0..at {
      so_far[1 + found.suspects.size + done] == "added ".bytes + escape(added[done])
    }

    add_line(edit report, "added {escape(name)}")
  }

  if survey.has_ledger() {
    add_line(edit report, ledger_line(count_moved(survey, names, readings), survey.set_aside()))
  }

  Report { outcome, text: report }
}

fn outcome_of(verdict: Verdict, unreadable: Size, added: Size) -> Outcome {
  match verdict {
    _ if unreadable > 0 => :inconclusive
    :intact if added == 0 => :success
    :intact | :conclusive => :changed
    :too_many_suspects | :contradictory => :inconclusive
  }
}

// The other name that a recorded file was found under, if any.
fn new_name(survey: Survey, name: Name, reading: Reading) -> [u8]? {
  place = try survey.place_of(name)
  if place == name or reading is :unread(:missing) { none } else { place }
}

fn entry_of(file: Size, name: Name, reading: Reading, survey: Survey) -> Text {
  claim result == naming(file, name, reading, survey) and not result.has('\n')

  entry = list.entry(file, name)
  if new_name(survey, name, reading) is some(place) { "{entry} -> {escape(place)}" } else { entry }
}

fn count_moved(survey: Survey, names: [Name], readings: [Reading]) -> Int {
  var moved = 0
  for file, name in names {
    if new_name(survey, name, readings[file]) is not none { moved += 1 }
  }

  moved
}

fn ledger_line(moved: Int, set_aside: Int) -> Text {
  claim result.starts_with("ledger: ") and not result.has('\n')

  "ledger: {moved.with_commas()} moved, {set_aside.with_commas()} added"
}

fn add_line(edit report: Text, line: Str) {
  proved require not line.has('\n'), report.is_empty() or report.ends_with("\n")
  spec before = (old report).bytes.parts('\n')
  claim report == old report + line + "\n"
  claim report.bytes.parts('\n') == before[..before.size - 1] + [line.bytes, []]

  proof if report.size > 0 { parts_join(report.bytes[..report.size - 1], '\n', []) }

  report.add(line)
  report.push('\n')
}

fn suspect_line(verdict: Verdict, entry: Str, reading: Reading) -> Text {
  claim result.bytes.starts_with(label(verdict, reading) + " " + entry)
  claim result.has('\n') == entry.has('\n')

  match reading {
    :unread(:missing) => "missing {entry}"
    :unread(reason) => "unreadable {entry} ({reason})"
    :digest(_) if verdict is :conclusive => "changed {entry}"
    :digest(_) => "suspect {entry}"
  }
}

fn headline(
  outcome: Outcome,
  recorded: Page,
  found: Diagnosis,
  unreadable: Size,
  added: Size,
) -> Text {
  proved require outcome == outcome_of(found.verdict, unreadable, added)
  claim result.bytes.starts_with(opening(found.verdict, unreadable, added)) and not result.has('\n')

  files = recorded.shape.files.with_noun("file", "files")
  additions: Text = if added > 0 { ", and {added.with_commas()} added" } else { "" }
  if outcome is :success { return "INTACT: no change in {files}" }
  if outcome is :changed {
    return "CHANGED: {found.suspects.size.with_commas()} of {files}{additions}"
  }

  match found.verdict {
    :intact | :conclusive =>
      "INCONCLUSIVE: {unreadable.with_commas()} of {files} couldn't be read, and may be unchanged"
    :too_many_suspects =>
      "INCONCLUSIVE: {found.suspects.size.with_commas()} suspects remain, and the tolerance is"
        + " {recorded.shape.tolerance}; some may be unchanged"
    :contradictory =>
      "INCONCLUSIVE: a group fails with no suspect in it; a changed file may not be listed"
  }
}

pub fn different_names(recorded: Page, count: Size) -> Report {
  claim result.outcome is :inconclusive

  text = "INCONCLUSIVE: files were added, removed or renamed"
    + " (the page has {recorded.shape.files.with_commas()}, and the archive {count.with_commas()})\n"
  Report { outcome: :inconclusive, text }
}

pub fn damaged_lines(damage: lines.Damage) -> Text {
  claim damage is :failed_checks([]) or result.starts_with("BAD PAGE: ")
  claim if damage is :failed_checks(positions) {
    result == positions.flat_map(position => {
      "BAD PAGE: line ".bytes + signed_decimal(position) + " of the input fails its check\n"
    })
  }

  match damage {
    :failed_checks(positions) =>
      positions.map(position => bad_page("line {position} of the input fails its check")).join("")
    :out_of_place(number) => bad_page("line {number.zero_pad(3)} is missing or out of place")
  }
}

pub fn flawed_page(flaw: Flaw) -> Text {
  claim result.starts_with("BAD PAGE: ")

  bad_page(flaw.message)
}

fn bad_page(problem: Str) -> Text { "BAD PAGE: {problem}\n" }
