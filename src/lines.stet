// Printed lines that carry their own checks. A line is its number, its text, and the CRC-32 of
// both.
//
// A page comes back from paper by typing or scanning, so letter case, blank lines and the amount of
// space between words don't count.
import crc

const check_column = 71
const byte_order_mark = "\u{feff}"  // Some editors begin a file with this, unseen.

pub type Damage =
  | failed_checks(List<Size>)  // The positions of those lines in the input, counting from 1.
  | out_of_place(Size)         // The first line number that isn't where it should be.

// Each text has to be in lower case, with single spaces between its words.
pub fn print(texts: [Text]) -> Text {
  var output = ""
  for index, text in texts {
    numbered = number_prefix(index + 1) + text
    output.add("{numbered.pad_end(check_column - 1)} {check_of(numbered)}\n")
  }

  output
}

// Returns the lines' texts, if every line passes its check and they're numbered in order.
pub fn read(input: [u8]) -> List<List<u8>> fails Damage {
  claim if succeeds { all_pass(input) }

  var passed = List<List<u8>>(), failed = List<Size>()
  for index, line in input.split('\n').list() {
    if visible(line).is_empty() { continue }
    if checked(line) is some(numbered) { passed.push(numbered) } else { failed.push(index + 1) }
  }

  if not failed.is_empty() { fail :failed_checks(failed) }

  var texts = List<List<u8>>()
  for index, numbered in passed {
    texts.push(numbered.strip_prefix(number_prefix(index + 1)) else fail :out_of_place(index + 1))
  }

  texts
}

pub spec fn all_pass(input: [u8]) -> Bool {
  every line in input.parts('\n') { visible(line).is_empty() or checked(line) is not none }
}

// Returns a line as it was printed, without its check, or none if it fails that check.
fn checked(line: [u8]) -> List<u8>? {
  tidy = visible(line).words().map(word => word.lower_ascii()).join(" ".bytes)
  (numbered, check) = tidy.cut_last(' ')
  if (try check) == check_of(numbered).bytes { numbered } else { none }
}

fn visible(line: [u8]) -> [u8] { (line.strip_prefix(byte_order_mark) else line).trim() }

fn check_of(numbered: [u8]) -> Text { Int(crc.crc32(0, numbered)).hex(8) }

fn number_prefix(number: Int) -> Text { "{number.zero_pad(3)} " }
