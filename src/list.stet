// The list of an archive's names, which the command `list` prints and `check --list` reads.
import ./name { Name, escape, unescape }

const blank = ascii_set(" \t\r")

// Returns a line for each file, with its number and its name.
pub fn print(names: [Name]) -> Text {
  claim result == range_list(0, names.size).flat_map(file => entry(file, names[file]).bytes + "\n")

  var text = ""
  for file, name in names { text.add("{entry(file, name)}\n") }
  text
}

// Reads what `print` wrote, passing over blank lines. Only the page's fingerprint can say whether
// the list is the right one.
pub fn read(input: [u8]) -> List<Name>? {
  var names = List<Name>()
  for line in (try input.utf8()).lines() {
    if is_blank(line) { continue }
    (_, name) = line.cut(' ')
    names.push(try unescape(try name))
  }

  names
}

pub fn is_blank(line: [u8]) -> Bool { line.skip(0, blank) == line.size }

// People count files from 1.
pub fn entry(file: Size, name: Name) -> Text {
  claim result == signed_decimal(file + 1) + " " + escape(name) and not result.has('\n')

  "{file + 1} {escape(name)}"
}
