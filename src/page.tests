import crc
import random

fn sample(files: FileCount, tolerance: Tolerance, seed: u64) -> Page {
  smallest = shape.smallest(files, tolerance)
  var rng = random.new(seed)
  Page {
    recorded_on: time.Date { year: 2027, month: 1, day: 7 },
    names: seed,
    shape: smallest,
    sums: List.filled_by(smallest.rounds(), round => {
      List.filled_by(smallest.width(round), _ => Sum(rng.below(sums.modulus)))
    }),
  }
}

fn sealed(body: List<Text>) -> Text { lines.print(body + [seal_line(body)]) }

type LowTolerance = Int where 1 <= it <= 6

test "a page reads back" (files: FileCount, tolerance: LowTolerance, seed: u64) {
  page = sample(files, tolerance, seed)
  expect read(page.print()) == page
}

test "a hundred million files fit on a sheet at tolerance 2, and six million at 3" {
  (files, tolerance) = each((100_000_000, 2), (6_000_000, 3))
  printed = sample(files, tolerance, 1).print()
  expect printed.lines().size <= lines_per_sheet
  expect printed.lines().all(line => line.size == 79)
}

test "the most files that fit on a sheet, as README.md gives them" {
  (files, tolerance) = each((47_045_881, 3), (2_476_099, 4), (130_321, 5))
  expect sample(files, tolerance, 1).print().count("\n") <= lines_per_sheet
  expect sample(files + 1, tolerance, 1).print().count("\n") > lines_per_sheet
}

test "a page that's cut short is refused" {
  printed = sample(100, 2, 1).print()
  rows = printed.lines()
  for kept in 1..rows.size { expect read(rows[..kept].join("\n")) fails Flaw.unfinished }
  expect read("") fails Flaw.unknown_format
}

test "a line from another page of the same design breaks the seal" {
  ours = sample(100, 2, 1).print()
  theirs = sample(100, 2, 2).print()
  expect read(ours.replace(ours.lines()[4], theirs.lines()[4])) fails Flaw.wrong_seal
}

test "a sealed page that this program wouldn't print is refused" {
  (right, wrong) = each(
    ("format 1", "format 2"),
    ("2027-01-07", "2027-02-31"),
    ("files 100", "files 0"),
    ("files 100", "files 20"),
    ("files 100", "files 1 00"),
    ("files 100", "files 72057594037927936"),
    ("tolerance 2", "tolerance 0"),
    ("tolerance 2", "tolerance 9223372036854775807"),
    ("field 5", "field 6"),
    ("degree 2", "degree 1"),
  )

  body = sample(100, 2, 1).body().map(text => text.replace(right, wrong))
  expect read(sealed(body)) fails Flaw.unknown_format
}

test "a sealed page with too few sums or too many is refused" {
  body = sample(100, 2, 1).body()
  for kept in 1..body.size { expect read(sealed(body[..kept])) fails Flaw.unknown_format }
  expect read(sealed(body + ["0123456789"])) fails Flaw.unknown_format
}

test "a line that isn't UTF-8 is refused, though it passes its check" {
  numbered = concat(["001 onepage format 1 recorded ", [0xff]])
  typed = concat([numbered, " ", crc.crc32(0, numbered).hex(8)])
  expect read(typed) fails Flaw.unknown_format
}
