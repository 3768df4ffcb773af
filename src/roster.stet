// The names of an archive's files, in the order that numbers them.
import sha256
import ./archive { Name }

// The page keeps this in place of the names.
pub fn fingerprint(names: [Name]) -> u64 {
  var hash = sha256.Sha256.new()
  for name in names {
    hash.add(u64(name.size).be_bytes())
    hash.add(name)
  }

  hash.digest().load_be64(0)
}

// Writes \xNN for each byte of a backslash, of invalid UTF-8, or of a character that could break
// the line or control a terminal.
pub fn escape(name: [u8]) -> Text {
  var text = "", at = 0
  while at < name.size {
    if name.decode_char(at) is some((char, size))
        and char != '\\'
        and not char.is_unsafe_to_print() {
      text.push_char(char)
      at += size
    } else {
      text.add("\\x{Int(name[at]).hex(2)}")
      at += 1
    }
  }

  text
}
