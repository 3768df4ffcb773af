test "the fingerprint sees where one name ends" {
  expect fingerprint([concat(["a"]), concat(["bc"])])
    != fingerprint([concat(["ab"]), concat(["c"])])
}

test "only awkward bytes are escaped" {
  expect escape("1998/café menu.pdf") == "1998/café menu.pdf"
  expect escape(['a', '\n', '\\', 0xff]) == `a\x0a\x5c\xff`
}

test "a character that could control a terminal is written as its bytes" {
  expect escape("\u{0}\u{7}\u{8}\t\r\u{1b}\u{7f}") == `\x00\x07\x08\x09\x0d\x1b\x7f`
  expect escape("\u{85}\u{9b}\u{61c}") == `\xc2\x85\xc2\x9b\xd8\x9c`
  expect escape("\u{2028}\u{202e}\u{2066}") == `\xe2\x80\xa8\xe2\x80\xae\xe2\x81\xa6`
}
