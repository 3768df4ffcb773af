const sample: List<Text> = ["files 12", "00a1b2c3d4 99e8f7a6b5", "end"]

fn read_texts(input: [u8]) -> List<Text> { read(input).map(text => text.utf8_lossy()) }

test "a line ends with zlib's CRC-32 of its number and text" {
  expect print(["files 12"]) == "001 files 12".pad_end(71) + "2b555864\n"
}

test "lines read back, whatever their case and spacing" {
  printed = print(sample)
  expect read_texts(printed) == sample
  expect read_texts(printed.upper_ascii().replace(" ", " \t").replace("\n", "\r\n\r\n ")) == sample
}

test "an editor's byte order mark isn't a mistake" {
  expect read_texts(each("\u{feff}", "\u{feff}\n") + print(sample)) == sample
}

test "any one wrong character fails its own line's check" {
  printed = print(sample)
  for at in 80..159 {
    for wrong in u8('!')..=u8('~') {
      if wrong.lower_ascii() == printed[at] { continue }
      var typed = copy printed.bytes
      typed[at] = wrong
      expect read(typed) fails :failed_checks([2])
    }
  }
}

test "two neighbors that are swapped fail their line's check" {
  printed = print(sample)
  for at in 80..158 {
    if printed[at] == printed[at + 1] { continue }
    var typed = copy printed.bytes
    typed.swap(at, at + 1)
    expect read(typed) fails :failed_checks([2])
  }
}

test "a dropped or doubled character fails its line's check, unless it's a spare space" {
  printed = print(sample)
  for at in 80..159 {
    if printed[at] == ' ' { continue }
    expect read(printed[..at] + printed[at + 1..]) fails :failed_checks([2])
    expect read(printed[..at + 1] + printed[at..]) fails :failed_checks([2])
  }
}

test "a check needs all eight of its digits, and no more" {
  printed = print(["files 3"])
  check = printed[71..79]
  expect check.starts_with("0")
  expect read(printed.replace(check, each(check[1..], "0{check}"))) fails :failed_checks([1])
}

test "lines read back past number 9999, which fills the padding" {
  texts = List.filled(10_001, "0123456789 ".repeat(5) + "0123456789")
  expect read_texts(print(texts)) == texts
}

test "every bad line is reported, by its place in the input" {
  typed = "\n" + print(sample).replace("files", "flies").replace("end", "and")
  expect read(typed) fails :failed_checks([2, 4])
}

test "a lost, repeated or moved line is noticed" {
  printed = print(sample)
  [a, b, c] = printed.lines() else panic("the sample has three lines")
  expect read("{a}\n{c}") fails :out_of_place(2)
  expect read("{a}\n{b}\n{b}\n{c}") fails :out_of_place(3)
  expect read("{b}\n{a}\n{c}") fails :out_of_place(1)
}

test "every line that fails is reported by its place in the input, counting blank lines" {
  printed = print(sample)
  expect read("\nsmudge\n" + printed.replace("end", "emd")) fails :failed_checks([2, 5])
}
