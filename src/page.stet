// The printed record. These are its lines, before lines.stet numbers and checks them:
//
//   onepage format 1 recorded 2027-01-07
//   files 1000000 names 0123456789abcdef        a fingerprint of the files' names
//   tolerance 3 field 16 degree 4 groups 208
//   0123456789 0123456789 …                     the groups' sums, round by round, six to a line
//   end seal 0123456789abcdef                   a hash of the lines above
//
// The seal catches a line from another page, which would pass its own check.
import codec
import sha256
import time
import ./archive { Name }
import ./lines
import ./roster
import ./shape { FileCount, Shape, Tolerance }
import ./sums { Sum, sum_bits }

pub const lines_per_sheet = 60

const title = "onepage format 1 recorded "
const ending = "end seal "
const header_lines = 3
const sums_per_line = 6

pub data Page { recorded_on: time.Date, names: u64, shape: Shape, sums: List<List<Sum>> }

// What can be wrong with a page whose lines all pass their checks.
pub table Flaw   | message: Str {
  unknown_format | "this isn't a page in onepage's format 1"
  unfinished     | "the page stops before its end line"
  wrong_seal     | "the lines don't all come from the same page"
}

// Whether these are the names that were recorded. Any others would number the files differently.
pub fn Page.is_for(self, names: [Name]) -> Bool {
  names.size == @shape.files and roster.fingerprint(names) == @names
}

pub fn Page.print(self) -> Text {
  body = @body()
  lines.print(body + [seal_line(body)])
}

pub fn read(input: [u8]) -> Page fails lines.Damage | Flaw {
  claim if succeeds { lines.all_pass(input) }

  var body = lines.read(input).map(text => text.utf8_lossy())
  if body.is_empty() or not body[0].starts_with(title) { fail Flaw.unknown_format }
  last = body.remove(body.size - 1)
  if not last.starts_with(ending) { fail Flaw.unfinished }
  if last != seal_line(body) { fail Flaw.wrong_seal }

  // Printing it again tests the words and numbers that `parse` passes over.
  page = parse(body) else fail Flaw.unknown_format
  if page.body() != body { fail Flaw.unknown_format }
  page
}

fn Page.body(self) -> List<Text> {
  var body: List<Text> = [
    "{title}{@recorded_on}",
    "files {@shape.files} names {@names.hex(16)}",
    "tolerance {@shape.tolerance} field {@shape.order} degree {@shape.degree}"
      + " groups {@shape.groups()}",
  ]

  words = @sums.flat_map(round => round.map(sum => sum.hex(sum_bits / 4)))
  for row in words.chunks(sums_per_line) { body.push(row.join(" ")) }
  body
}

fn seal_line(body: [Text]) -> Text { ending + codec.hex(sha256.sha256(body.join("\n"))[..8]) }

fn parse(body: [Text]) -> Page? {
  [title_line, files_line, design_line, ..] = body else return none
  [_, files_word, _, names_word] = files_line.words().list() else return none
  recorded_on = try time.Date.parse(title_line.trim_prefix(title))
  files = try FileCount.of(try files_word.to_int())
  names = try (try codec.from_hex(names_word)).be64(0)
  tolerance = try Tolerance.of(try (try design_line.words().get(1)).to_int())

  var all_sums = List<Sum>()
  for row in body[header_lines..] {
    for word in row.words() { all_sums.push(try Sum.of(try word.parse_digits(16))) }
  }

  // No design is this small, and absurd numbers shouldn't get to start a long search.
  if all_sums.size < min(files, tolerance) { return none }
  smallest = shape.smallest(files, tolerance)
  Page { recorded_on, names, shape: smallest, sums: try split_rounds(smallest, all_sums) }
}

fn split_rounds(dimensions: Shape, all_sums: [Sum]) -> List<List<Sum>>? {
  var rounds = List<List<Sum>>(), rest = all_sums
  for round in 0..dimensions.rounds() {
    width = dimensions.width(round)
    if rest.size < width { return none }
    rounds.push(rest[..width])
    rest = rest[width..]
  }

  rounds
}
