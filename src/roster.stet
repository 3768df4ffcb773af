// The names of an archive's files, in the order that numbers them.
import codec
import sha256
import ./archive { Name }

const blank = ascii_set(" \t\r")

// The page keeps this in place of the names.
pub fn fingerprint(names: [Name]) -> u64 {
  spec message = names.flat_map(with_size)
  claim if message.size < 1 << 60 { result == big_endian(sha256.sha256_of(message)[..8]) }

  var hash = sha256.Sha256.new()
  for file, name in names {
    spec earlier = names[..file].flat_map(with_size)

    invariant if earlier.size < 1 << 60 { hash.has_input(earlier) }

    hash.add(u64(name.size).be_bytes())
    prove if earlier.size + 8 < 1 << 60 { hash.has_input(earlier + big_endian_bytes(name.size, 8)) }
    hash.add(name)
  }

  hash.digest().load_be64(0)
}

spec fn with_size(name: Name) -> [u8] { big_endian_bytes(name.size, 8) + name }

// Returns a line for each file, with its number and its name.
pub fn print(names: [Name]) -> Text {
  claim result == range_list(0, names.size).flat_map(file => entry(file, names[file]).bytes + "\n")

  var text = ""
  for file, name in names { text.add("{entry(file, name)}\n") }
  text
}

// Reads what `print` wrote, passing over blank lines. Only the page's fingerprint can say whether
// the list is the right one.
pub fn read(input: [u8]) -> List<Name>? {
  var names = List<Name>()
  for line in (try input.utf8()).lines() {
    if is_blank(line) { continue }
    (_, name) = line.cut(' ')
    names.push(try unescape(try name))
  }

  names
}

pub fn is_blank(line: [u8]) -> Bool { line.skip(0, blank) == line.size }

// People count files from 1.
pub fn entry(file: Size, name: Name) -> Text {
  claim result == signed_decimal(file + 1) + " " + escape(name) and not result.has('\n')

  "{file + 1} {escape(name)}"
}

// Returns the names that are present but aren't listed.
pub fn additions(listed: [Name], present: [Name]) -> List<Name> {
  claim result == present.filter(name => not listed.has(name))

  known = Set.of(listed)
  present.filter(name => not known.has(name))
}

// Writes \xNN for each byte of a backslash, of invalid UTF-8, or of a character that could break
// the line or control a terminal.
pub fn escape(name: [u8]) -> Text {
  // No name can add a line to a report or a list.
  claim not result.has('\n')

  // Nor can it control the terminal that shows one.
  claim every point in utf8_chars(result) { not controls_terminal(point) }

  var text = "", at = 0
  while at < name.size {
    if name.decode_char(at) is some((char, size))
        and char != '\\'
        and not char.is_unsafe_to_print() {
      text.push_char(char)
      at += size
    } else {
      text.add("\\x{Int(name[at]).hex(2)}")
      at += 1
    }
  }

  text
}

// This is written out from Unicode's tables, so that it doesn't depend on `is_unsafe_to_print`.
spec fn controls_terminal(point: Int) -> Bool {
  point is 0..=0x1f | 0x7f..=0x9f  // control characters
    or point is 0x2028 | 0x2029  // line and paragraph separators
    or point is 0x61c | 0x200e | 0x200f | 0x202a..=0x202e | 0x2066..=0x2069  // text direction
}

pub fn unescape(text: [u8]) -> Name? {
  var name = List<u8>(), rest = text
  while rest.find('\\') is some(at) {
    digits = try (try rest.slice(at + 1, at + 4)).strip_prefix("x")
    name.extend(rest[..at])
    name.extend(try codec.from_hex(digits))
    rest = rest[at + 4..]
  }

  name.extend(rest)
  name
}
