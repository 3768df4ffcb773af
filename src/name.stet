// Files' names: how a page remembers them, and how they're spelled for people.
import codec
import sha256

// A file's path below the archive's folder. It needn't be UTF-8.
pub type Name = List<u8>

// Names without a slash. A file or folder that has one as its own is passed over, at any depth.
pub type Ignored = Set<List<u8>>

// The page keeps this in place of the names.
pub fn fingerprint(names: [Name]) -> u64 {
  spec message = names.flat_map(with_size)
  claim if message.size < 1 << 60 { result == big_endian(sha256.sha256_of(message)[..8]) }

  var hash = sha256.Sha256.new()
  for file, name in names {
    spec earlier = names[..file].flat_map(with_size)

    invariant if earlier.size < 1 << 60 { hash.has_input(earlier) }

    hash.add(u64(name.size).be_bytes())
    prove if earlier.size + 8 < 1 << 60 { hash.has_input(earlier + big_endian_bytes(name.size, 8)) }
    hash.add(name)
  }

  hash.digest().load_be64(0)
}

spec fn with_size(name: Name) -> [u8] { big_endian_bytes(name.size, 8) + name }

// Writes \xNN for each byte of a backslash, of invalid UTF-8, or of a character that could break
// the line or control a terminal.
pub fn escape(name: [u8]) -> Text {
  // No name can add a line to a report or a list.
  claim not result.has('\n')

  // Nor can it control the terminal that shows one.
  claim every point in utf8_chars(result) { not controls_terminal(point) }

  var text = "", at = 0
  while at < name.size {
    if name.decode_char(at) is some((char, size))
        and char != '\\'
        and not char.is_unsafe_to_print() {
      text.push_char(char)
      at += size
    } else {
      text.add("\\x{Int(name[at]).hex(2)}")
      at += 1
    }
  }

  text
}

// This is written out from Unicode's tables, so that it doesn't depend on `is_unsafe_to_print`.
spec fn controls_terminal(point: Int) -> Bool {
  point is 0..=0x1f | 0x7f..=0x9f  // control characters
    or point is 0x2028 | 0x2029  // line and paragraph separators
    or point is 0x61c | 0x200e | 0x200f | 0x202a..=0x202e | 0x2066..=0x2069  // text direction
}

pub fn unescape(text: [u8]) -> Name? {
  var name = List<u8>(), rest = text
  while rest.find('\\') is some(at) {
    digits = try (try rest.slice(at + 1, at + 4)).strip_prefix("x")
    name.extend(rest[..at])
    name.extend(try codec.from_hex(digits))
    rest = rest[at + 4..]
  }

  name.extend(rest)
  name
}
