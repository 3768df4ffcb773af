import ./name { escape }

fn moved(line: Int, from: [u8], to: [u8]) -> Entry { Entry { line, action: :moved(from, to) } }

fn added(line: Int, name: [u8]) -> Entry { Entry { line, action: :added(name) } }

test "comments, blank lines and line endings are ignored, but every line is counted" {
  expect read("# tidied in May\r\nmoved box1/ -> box01/\r\n\r\n \t\nadded Thumbs.db\r")
    == [moved(2, "box1", "box01"), added(5, "Thumbs.db")]
  expect read(each("", "\n", "#")) == []
}

test "only the entries have to be UTF-8" {
  expect read(concat(["# caf", [0xe9]])) == []
  expect read(concat(["added caf", [0xe9]])) fails Malformed { lines: [1] }
  expect read(`added caf\xe9`) == [added(1, concat(["caf", [0xe9]]))]
}

test "any byte of a name may be escaped" {
  expect read(`moved b\x09\x5C -> x -\x3e y\x2fz\x2f`) == [moved(1, "b\t\\", "x -> y/z")]
}

test "spaces, dots and other marks are part of a name" {
  expect read("moved  a  ->  b \r\r\nadded .../.a/#b -> c")
    == [moved(1, " a ", " b \r"), added(2, ".../.a/#b -> c")]
}

test "a name can be copied from a list" (bytes: List<u8>) {
  name = concat(["a", bytes.replace("/", "/a"), "z"])
  expect read("added {escape(name)}\n") == [added(1, name)]
}

test "a line that isn't blank, a comment or an entry is malformed" {
  line = each(
    "added",
    "Added a",
    " added a",
    "added\ta",
    "\u{feff}added a",
    " # note",
    "removed a",
    "moved a b",
    "moved a->b",
    "moved a -> b -> c",
    "moved a -> -> b",
  )
  expect read(line) fails Malformed { lines: [1] }
}

test "a name with a bad escape, or an empty, . or .. part, is malformed" {
  name = each("", "/", "/a", "a//", "a//b", ".", "./a", "a/..", `\x2e\x2e/a`, `a\`, `\x4`, `\xzz`)
  line = each("added {name}", "moved {name} -> a", "moved a -> {name}")
  expect read(line) fails Malformed { lines: [1] }
}

test "every malformed line is found" {
  expect read("# slips\nmoved box1 box01\nadded a\n\nadded ../outside\n") fails Malformed {
    lines: [2, 5],
  }
}
