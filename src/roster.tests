fn names_of(texts: [Str]) -> List<Name> { texts.map(text => copy text.bytes) }

test "the fingerprint sees where one name ends" {
  expect fingerprint(names_of(["a", "bc"])) != fingerprint(names_of(["ab", "c"]))
}

test "only awkward bytes are escaped" {
  expect escape("1998/café menu.pdf") == "1998/café menu.pdf"
  expect escape(['a', '\n', '\\', 0xff]) == `a\x0a\x5c\xff`
}

test "a character that could control a terminal is written as its bytes" {
  expect escape("\u{0}\u{7}\u{8}\t\r\u{1b}\u{7f}") == `\x00\x07\x08\x09\x0d\x1b\x7f`
  expect escape("\u{85}\u{9b}\u{61c}") == `\xc2\x85\xc2\x9b\xd8\x9c`
  expect escape("\u{2028}\u{202e}\u{2066}") == `\xe2\x80\xa8\xe2\x80\xae\xe2\x81\xa6`
}

test "a list numbers its files from 1, as a report does" {
  expect print(names_of(["a", "b c"])) == "1 a\n2 b c\n"
}

test "a list reads back, whatever bytes its names have" (names: List<Name>) {
  expect read(print(names)) == names
}

test "names that look like escapes, or have spaces at their ends, read back" {
  names = names_of([`\x41`, " a ", "b\r"])
  expect read(print(names)) == names
}

test "blank lines don't count, wherever they are" (names: List<Name>) {
  gap = each("", " ", "\t", "\r", " \t \r")
  expect read("{gap}\n" + print(names).replace("\n", "\n{gap}\n") + gap) == names
}

test "a name that's all spaces isn't a blank line" {
  expect read("1  \n\n2   \r\n") == names_of([" ", "  "])
}

test "only spaces, tabs and carriage returns make a line blank" {
  expect read(each("\u{b}", "\u{c}", "\u{a0}", "\u{200b}") + "\n1 a\n") is none
}

test "a broken line is refused" {
  expect read(each("1", `1 a\`, `1 \x4`, `1 \y41`, `1 \xzz`)) is none
}
