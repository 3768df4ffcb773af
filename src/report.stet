// The wording of what a check finds.
import ./archive { Name, Reading }
import ./diagnosis { Diagnosis }
import ./lines
import ./page { Flaw, Page }
import ./roster

// Returns the verdict on a line, and then a line for each suspect and each added file.
pub fn findings(
  recorded: Page,
  found: Diagnosis,
  names: [Name],
  readings: [Reading],
  added: [Name],
) -> Text {
  var report = "{headline(recorded, found, added.size)}\n"
  for file in found.suspects {
    entry = roster.entry(file, names[file])
    report.add(match readings[file] {
      :unread(:missing) => "missing {entry}\n"
      :unread(reason) => "unreadable {entry} ({reason})\n"
      :digest(_) if found.verdict is :conclusive => "changed {entry}\n"
      :digest(_) => "suspect {entry}\n"
    })
  }

  for name in added { report.add("added {roster.escape(name)}\n") }
  report
}

fn headline(recorded: Page, found: Diagnosis, added: Size) -> Text {
  files = recorded.shape.files.with_noun("file", "files")
  additions: Text = if added > 0 { ", and {added.with_commas()} added" } else { "" }
  match found.verdict {
    :intact if added == 0 => "INTACT: no change in {files}"
    :intact | :conclusive => "CHANGED: {found.suspects.size.with_commas()} of {files}{additions}"
    :too_many_suspects =>
      "INCONCLUSIVE: {found.suspects.size.with_commas()} suspects remain, and the tolerance is"
        + " {recorded.shape.tolerance}; some may be unchanged"
    :contradictory =>
      "INCONCLUSIVE: a group fails with no suspect in it; a changed file may not be listed"
  }
}

pub fn different_names(recorded: Page, count: Size) -> Text {
  "INCONCLUSIVE: files were added, removed or renamed"
    + " (the page has {recorded.shape.files.with_commas()}, and the archive {count.with_commas()})\n"
}

pub fn damaged_lines(damage: lines.Damage) -> Text {
  match damage {
    :failed_checks(positions) =>
      positions.map(position => bad_page("line {position} of the input fails its check")).join("")
    :out_of_place(number) => bad_page("line {number.zero_pad(3)} is missing or out of place")
  }
}

pub fn flawed_page(flaw: Flaw) -> Text { bad_page(flaw.message) }

fn bad_page(problem: Str) -> Text { "BAD PAGE: {problem}\n" }
