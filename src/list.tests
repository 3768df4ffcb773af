fn names_of(texts: [Str]) -> List<Name> { texts.map(text => copy text.bytes) }

test "a list numbers its files from 1, as a report does" {
  expect print(names_of(["a", "b c"])) == "1 a\n2 b c\n"
}

test "a list reads back, whatever bytes its names have" (names: List<Name>) {
  expect read(print(names)) == names
}

test "names that look like escapes, or have spaces at their ends, read back" {
  names = names_of([`\x41`, " a ", "b\r"])
  expect read(print(names)) == names
}

test "blank lines don't count, wherever they are" (names: List<Name>) {
  gap = each("", " ", "\t", "\r", " \t \r")
  expect read("{gap}\n" + print(names).replace("\n", "\n{gap}\n") + gap) == names
}

test "a name that's all spaces isn't a blank line" {
  expect read("1  \n\n2   \r\n") == names_of([" ", "  "])
}

test "only spaces, tabs and carriage returns make a line blank" {
  expect read(each("\u{b}", "\u{c}", "\u{a0}", "\u{200b}") + "\n1 a\n") is none
}

test "a broken line is refused" {
  expect read(each("1", `1 a\`, `1 \x4`, `1 \y41`, `1 \xzz`)) is none
}
