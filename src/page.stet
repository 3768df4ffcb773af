// The printed record. These are its lines, before lines.stet numbers and checks them:
//
//   onepage format 1 recorded 2027-01-07
//   files 1000000 names 0123456789abcdef        a fingerprint of the files' names
//   tolerance 3 field 16 degree 4 groups 208
//   0123456789 0123456789 …                     the groups' sums, round by round, six to a line
//   end seal 0123456789abcdef                   a hash of the lines above
//
// The seal catches a line from another page, which would pass its own check.
part page_format, proofs/page

import codec
import sha256
import time
import ./design { Design }
import ./lines
import ./name { Name, fingerprint }
import ./proofs/words { is_tidy, is_word }
import ./shape { FileCount, Shape, Tolerance }
import ./sums { Sum, sum_bits }

pub const lines_per_sheet = 60

const title = "onepage format 1 recorded "
const ending = "end seal "
const header_lines = 3
const sums_per_line = 6

pub data Page { recorded_on: time.Date, names: u64, shape: Shape, sums: List<List<Sum>> }

// What can be wrong with a page whose lines all pass their checks.
pub table Flaw   | message: Str {
  unknown_format | "this isn't a page in onepage's format 1"
  unfinished     | "the page stops before its end line"
  wrong_seal     | "the lines don't all come from the same page"
}

// Makes the page for an archive, given each file's name and digest.
pub fn Page.new(
  recorded_on: time.Date,
  tolerance: Tolerance,
  names: [Name],
  digests: [Sum],
) -> Page {
  require names.size > 0, digests.size == names.size
  claim result.recorded_on == recorded_on and result.shape.tolerance == tolerance
  claim result.is_sound() and result.has_names(names) and result.has_sums_of(digests)

  smallest = shape.smallest(names.size, tolerance)
  Page {
    recorded_on,
    names: fingerprint(names),
    shape: smallest,
    sums: sums.of_design(Design.new(smallest), digests),
  }
}

// Whether these are the names that were recorded. Any others would number the files differently.
pub fn Page.is_for(self, names: [Name]) -> Bool {
  claim result == @has_names(names)

  names.size == @shape.files and fingerprint(names) == @names
}

pub spec fn Page.has_names(self, names: [Name]) -> Bool {
  names.size == @shape.files and fingerprint(names) == @names
}

// Whether each sum is the total of these digests, over its group in the page's design.
pub spec fn Page.has_sums_of(self, digests: [Sum]) -> Bool {
  digests.size == @shape.files
    and Design.new(@shape) returns _
    and sums.are_all_right(@sums, Design.new(@shape), digests)
}

// Whether it has the smallest design, and a sum for each group.
pub spec fn Page.is_sound(self) -> Bool { @shape.is_smallest() and sums.fit(@sums, @shape) }

// A page reads back as it was printed. This is here to be proved, and the command doesn't call it.
pub fn reads_back(page: Page) -> Bool {
  claim if page.is_sound() { succeeds and result }

  read(page.print()) == page
}

pub fn Page.print(self) -> Text {
  claim spells(result, self)

  body = @body()
  proof body_is_tidy(self)
  proof seal_is_tidy(body_of(self))
  lines.print(body + [seal_line(body)])
}

pub fn read(input: [u8]) -> Page fails lines.Damage | Flaw {
  claim if succeeds {
    lines.all_pass(input) and result.is_sound() and spells(input, result)
  }

  claim every page: Page {
    if page.is_sound() and spells(input, page) { succeeds and result == page }
  }

  claim never fails lines.Damage.failed_checks([])
  claim (fails lines.Damage.failed_checks(_)) == not lines.all_pass(input)
  claim if fails lines.Damage.failed_checks(positions) {
    positions == lines.failing(input.parts('\n'))
  }

  from_texts(lines.read(input))
}

fn from_texts(texts: [List<u8>]) -> Page fails Flaw {
  claim if succeeds { result.is_sound() and texts == texts_of(result) }
  claim every page: Page {
    if page.is_sound() and texts == texts_of(page) { succeeds and result == page }
  }

  prove every page: Page {
    if texts == texts_of(page) {
      every text in texts { is_utf8(text) }
    }
  } by {
    texts_are_utf8(page)
  }

  var body = List<Text>()
  for index, text in texts {
    invariant body == texts[..index]

    body.push(text.utf8() else fail Flaw.unknown_format)
  }

  if body.is_empty() or not body[0].starts_with(title) { fail Flaw.unknown_format }
  last = body.remove(body.size - 1)

  if not last.starts_with(ending) { fail Flaw.unfinished }
  if last != seal_line(body) { fail Flaw.wrong_seal }

  // Printing it again tests the words and numbers that `parse` passes over.
  parsed = parse(body) else fail Flaw.unknown_format
  if parsed.body() != body { fail Flaw.unknown_format }
  parsed
}

fn Page.body(self) -> List<Text> {
  claim result == body_of(self)

  @header() + print_sums(@sums.flatten())
}

fn Page.header(self) -> List<Text> {
  claim result == header_of(self)

  names = @names.hex(16)
  prove names == in_hex(Int(@names), 8)
  ["{title}{@recorded_on}", "files {@shape.files} names {names}", print_design(@shape)]
}

fn print_design(chosen: Shape) -> Text {
  claim result == design_of(chosen)

  "tolerance {chosen.tolerance} field {chosen.order} degree {chosen.degree}"
    + " groups {chosen.groups()}"
}

fn print_sums(all_sums: [Sum]) -> List<Text> {
  claim result == rows_of(all_sums)

  all_sums.chunks(sums_per_line).map(print_row)
}

fn print_row(row: [Sum]) -> Text {
  claim result == row_of(row)

  row.map(print_sum).join(" ")
}

fn print_sum(sum: Sum) -> Text {
  claim result == in_hex(sum, 5)

  sum.hex(sum_bits / 4)
}

fn seal_line(body: [Text]) -> Text {
  claim result == seal_of(body.map(text => text.bytes))

  ending + codec.hex(sha256.sha256(body.join("\n"))[..8])
}

fn parse(body: [Text]) -> Page? {
  claim if result is some(page) { page.is_sound() }
  claim every page: Page {
    if page.is_sound() and body == body_of(page) { result == page }
  }

  spec bytes = body.map(text => text.bytes)
  prove every page: Page {
    if page.is_sound() and body == body_of(page) {
      has_header(bytes, page)
        and body[3..] == rows_of(in_order(page.sums))
        and in_order(page.sums).size >= min(page.shape.files, page.shape.tolerance)
    }
  } by {
    body_is_readable(page)
  }

  Header { recorded_on, files, names, tolerance } = try parse_header(body)
  all_sums = try parse_sums(body[header_lines..])

  // No design is this small, and absurd numbers shouldn't get to start a long search.
  if all_sums.size < min(files, tolerance) { return none }
  smallest = shape.smallest(files, tolerance)
  prove every page: Page {
    if page.is_sound() and body == body_of(page) {
      page.shape == smallest and all_sums == in_order(page.sums) and sums.fit(page.sums, smallest)
    }
  } by {
    shape.smallest_is_unique(page.shape, smallest)
  }

  Page { recorded_on, names, shape: smallest, sums: try split_rounds(smallest, all_sums) }
}

data Header { recorded_on: time.Date, files: FileCount, names: u64, tolerance: Tolerance }

fn parse_header(body: [Text]) -> Header? {
  claim every page: Page {
    if has_header(body.map(text => text.bytes), page) {
      result == Header {
        recorded_on: page.recorded_on,
        files: page.shape.files,
        names: page.names,
        tolerance: page.shape.tolerance,
      }
    }
  }

  [title_line, files_line, design_line, ..] = body else return none
  [_, files_word, _, names_word] = files_line.words().list() else return none
  Header {
    recorded_on: try time.Date.parse(title_line.trim_prefix(title)),
    files: try FileCount.of(try files_word.to_int()),
    names: try (try codec.from_hex(names_word)).be64(0),
    tolerance: try Tolerance.of(try (try design_line.words().get(1)).to_int()),
  }
}

fn parse_sums(rows: [Text]) -> List<Sum>? {
  claim every page: Page {
    if rows == rows_of(in_order(page.sums)) { result == in_order(page.sums) }
  }

  var all_sums = List<Sum>()
  for index, row in rows {
    invariant every page: Page {
      if rows == rows_of(in_order(page.sums)) {
        all_sums == in_order(page.sums)[..min(6 * index, in_order(page.sums).size)]
      }
    }

    all_sums.append(try parse_row(row))
  }

  all_sums
}

fn parse_row(row: Str) -> List<Sum>? {
  claim every printed: List<Sum> {
    if printed.size > 0 and row == row_of(printed) { result == printed }
  }

  typed = row.words().list()
  prove every printed: List<Sum> {
    if printed.size > 0 and row == row_of(printed) {
      are_spelled(typed.map(word => word.bytes), printed)
    }
  } by {
    row_is_readable(printed)
  }

  var found = List<Sum>()
  for index, word in typed {
    invariant found.size == index
      and every done in 0..index { typed[done].bytes.parse_digits(16) == found[done] }

    found.push(try Sum.of(try word.parse_digits(16)))
  }

  found
}

fn split_rounds(dimensions: Shape, all_sums: [Sum]) -> List<List<Sum>>? {
  claim if result is some(rounds) { sums.fit(rounds, dimensions) }
  claim every printed: List<List<Sum>> {
    if sums.fit(printed, dimensions) and all_sums == in_order(printed) { result == printed }
  }

  var rounds = List<List<Sum>>(), rest = all_sums
  for round in 0..dimensions.rounds() {
    invariant rounds.size == round
      and every done in 0..round { rounds[done].size == dimensions.exact_width(done) }
    invariant every printed: List<List<Sum>> {
      if sums.fit(printed, dimensions) and all_sums == in_order(printed) {
        rounds == printed[..round] and rest == in_order(printed[round..])
      }
    }

    width = dimensions.width(round)
    if rest.size < width { return none }
    rounds.push(rest[..width])
    rest = rest[width..]
  }

  rounds
}
