// The user's account of what was done to an archive since its page was printed, oldest first:
//
//   moved 1950/box3 -> 1950/box03
//   added 1950/Thumbs.db
import ./list
import ./name { Name, unescape }

const arrow = " -> "

pub type Action = moved(from: Name, to: Name) | added(Name)

// Lines are counted from 1, and the ignored ones count too.
pub data Entry { line: Int, action: Action }

pub data Malformed { lines: List<Int> }

pub fn read(input: [u8]) -> List<Entry> fails Malformed {
  claim never fails Malformed { lines: [] }

  var entries = List<Entry>(), malformed = List<Int>()
  for index, typed in input.split('\n').list() {
    line = typed.strip_suffix("\r") else typed
    if list.is_blank(line) or line.starts_with("#") { continue }
    if parse_action(line) is some(action) {
      entries.push(Entry { line: index + 1, action })
    } else {
      malformed.push(index + 1)
    }
  }

  if not malformed.is_empty() { fail Malformed { lines: malformed } }
  entries
}

fn parse_action(line: [u8]) -> Action? {
  if line.utf8() is none { return none }
  if line.strip_prefix("added ") is some(name) { return :added(try parse_name(name)) }

  names = try line.strip_prefix("moved ")
  at = try names.find_bytes(arrow)
  if names.find_last_bytes(arrow) != at { return none }
  :moved(try parse_name(names[..at]), try parse_name(names[at + arrow.size..]))
}

fn parse_name(spelled: [u8]) -> Name? {
  unescaped = try unescape(spelled)
  name = unescaped.strip_suffix("/") else unescaped[..]
  if name.split('/').any(part => part is "" | "." | "..") { none } else { name }
}
