// Printed lines that carry their own checks. A line is its number, its text, and the CRC-32 of
// both.
//
// A page comes back from paper by typing or scanning, so letter case, blank lines and the amount of
// space between words don't count.
part proofs/lines

import crc
import ./proofs/words { is_tidy, is_word }

const check_column = 71
const check_digits = 8
const byte_order_mark = "\u{feff}"  // Some editors begin a file with this, unseen.

pub type Damage =
  | failed_checks(List<Size>)  // The positions of those lines in the input, counting from 1.
  | out_of_place(Size)         // The first line number that isn't where it should be.

// These say what a line is, for the claims. They call none of the code below, and mustn't.

// A row is a line that isn't blank, in lower case and with single spaces between its words.
pub spec fn rows(input: [u8]) -> [[u8]] {
  opaque
  input.parts('\n').map(as_row).filter(row => row.size > 0)
}

spec fn as_row(line: [u8]) -> [u8] {
  opaque
  (line.strip_prefix([0xef, 0xbb, 0xbf]) else line).lower_ascii().word_list().join(" ")
}

// Whether a row ends with a space and eight hex digits, which are the CRC-32 of the rest.
spec fn passes(row: [u8]) -> Bool {
  opaque
  row.size >= 9
    and row[row.size - 9] == ' '
    and row[row.size - 8..].parse_digits(16) == Int(crc.crc32_of(0, row[..row.size - 9]))
}

pub spec fn all_pass(input: [u8]) -> Bool {
  every row in rows(input) { passes(row) }
}

// The positions of the lines that fail their checks, counting from 1 and counting blank lines.
pub spec fn failing(typed: [[u8]]) -> [Int] {
  last = typed.last() else return []
  earlier = failing(typed[..typed.size - 1])
  if as_row(last).size == 0 or passes(as_row(last)) { earlier } else { earlier + [typed.size] }
}

// Whether the input is these texts, numbered from 001, and every line passes its check.
pub spec fn spells(input: [u8], texts: [[u8]]) -> Bool {
  rows(input).size == texts.size
    and every index, row in rows(input) { is_line(row, index + 1, texts[index]) }
}

spec fn is_line(row: [u8], number: Int, text: [u8]) -> Bool {
  passes(row) and row.size >= 9 and row[..row.size - 9] == zero_padded(number, 3) + " " + text
}

// One wrong character, anywhere in a row, always fails its check. Rows have no capitals.
pub proof fn a_wrong_character_fails(row: [u8], at: Size, wrong: u8) {
  require passes(row), at < row.size, wrong != row[at]
  require not 'A' <= wrong <= 'Z', not 'A' <= row[at] <= 'Z'
  claim not passes(row.with_item_at(at, wrong))

  spec typed = row.with_item_at(at, wrong)
  spec end = row.size - 9
  if at < end {
    crc.crc32_shows_change(0, row[..end], at, wrong)
  } else if at > end {
    digits_decide(row[end + 1..], typed[end + 1..])
  }
}

pub fn print(texts: [Text]) -> Text {
  claim if every text in texts { is_tidy(text) } { spells(result, texts.map(text => text.bytes)) }

  var output = ""
  for index, text in texts {
    // Each text so far has become its own row.
    invariant if every text in texts { is_tidy(text) } {
      rows(output).size == index
        and every done, row in rows(output) { is_line(row, done + 1, texts[done]) }
    }

    line = print_line(index + 1, text)
    proof a_line_adds_a_row(output, line)
    output.add("{line}\n")
  }

  output
}

fn print_line(number: Size, text: Str) -> Text {
  claim if is_tidy(text) {
    not result.has('\n') and is_line(as_row(result), number, text)
  }

  numbered = number_prefix(number) + text
  check = check_of(numbered).hex(check_digits)
  line = "{numbered.pad_end(check_column - 1)} {check}"
  proof if is_tidy(text) {
    prove is_word(check)
      and check.size == 8
      and check.bytes.parse_digits(16) == Int(crc.crc32_of(0, numbered))
    padding_is_ignored(numbered, check_column - 1 - numbered.char_count(), check)
  }

  line
}

// Returns the lines' texts, if every line passes its check and they're numbered in order.
pub fn read(input: [u8]) -> List<List<u8>> fails Damage {
  claim if succeeds { spells(input, result) }
  claim every texts: List<List<u8>> {
    if spells(input, texts) { succeeds and result == texts }
  }

  claim (fails :failed_checks(_)) == not all_pass(input)
  claim never fails :failed_checks([])
  claim if fails :failed_checks(positions) { positions == failing(input.parts('\n')) }

  without_numbers(without_checks(input))
}

fn without_checks(input: [u8]) -> List<List<u8>> fails Damage {
  claim succeeds == all_pass(input)
  claim if fails { fails :failed_checks(_) and not fails :failed_checks([]) }
  claim if fails :failed_checks(positions) { positions == failing(input.parts('\n')) }
  claim if succeeds { are_checked(result, rows(input)) }

  var passed = List<List<u8>>(), failed = List<Size>()
  typed = input.split('\n').list()
  for index, line in typed {
    spec seen = typed[..index].map(as_row).filter(row => row.size > 0)

    invariant failed.is_empty() == every row in seen { passes(row) }
    invariant failed == failing(typed[..index])
    invariant if failed.is_empty() { are_checked(passed, seen) }

    row = tidy(line)
    if row.is_empty() { continue }
    if checked(row) is some(numbered) { passed.push(numbered) } else { failed.push(index + 1) }
  }

  if not failed.is_empty() { fail :failed_checks(failed) }
  passed
}

fn without_numbers(passed: [List<u8>]) -> List<List<u8>> fails Damage {
  claim succeeds
    == every index, numbered in passed { numbered.starts_with(zero_padded(index + 1, 3) + " ") }
  claim if fails { fails :out_of_place(_) }
  claim if succeeds {
    result.size == passed.size
      and every index, text in result { passed[index] == zero_padded(index + 1, 3) + " " + text }
  }

  var texts = List<List<u8>>()
  for index, numbered in passed {
    texts.push(numbered.strip_prefix(number_prefix(index + 1)) else fail :out_of_place(index + 1))
  }

  texts
}

fn tidy(line: [u8]) -> List<u8> {
  claim result == as_row(line)

  visible = line.strip_prefix(byte_order_mark) else line
  visible.lower_ascii().words().list().join(" ".bytes)
}

// Returns a row without its check, or none if it fails that check.
fn checked(row: [u8]) -> [u8]? {
  claim (result is not none) == passes(row)
  claim if result is some(numbered) { row.size >= 9 and numbered == row[..row.size - 9] }

  (numbered, some(check)) = row.cut_last(' ') else return none
  if check.size == check_digits and check.parse_digits(16) == check_of(numbered) {
    numbered
  } else {
    none
  }
}

fn check_of(numbered: [u8]) -> Int { Int(crc.crc32(0, numbered)) }

fn number_prefix(number: Int) -> Text { "{number.zero_pad(3)} " }
