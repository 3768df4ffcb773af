fn names_of(texts: [Str]) -> List<Name> { texts.map(text => copy text.bytes) }

test "the fingerprint sees where one name ends" {
  expect fingerprint(names_of(["a", "bc"])) != fingerprint(names_of(["ab", "c"]))
}

test "only awkward bytes are escaped" {
  expect escape("1998/café menu.pdf") == "1998/café menu.pdf"
  expect escape(['a', '\n', '\\', 0xff]) == `a\x0a\x5c\xff`
}
