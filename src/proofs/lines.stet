// Why a printed line reads back, and why a wrong digit changes a check.
part of lines

// Whether these are the rows without their checks.
spec fn are_checked(passed: [[u8]], whole: [[u8]]) -> Bool {
  passed.size == whole.size
    and every index, row in whole { row.size >= 9 and passed[index] == row[..row.size - 9] }
}

proof fn digits_decide(a: [u8], b: [u8]) {
  require a.size == b.size
  claim if (every at in 0..a.size { digit_of(a[at]) < 16 and digit_of(b[at]) < 16 })
      and value_of_digits(a, 16) == value_of_digits(b, 16) {
    every at in 0..a.size { digit_of(a[at]) == digit_of(b[at]) }
  }

  if a.size > 0 { digits_decide(a[..a.size - 1], b[..b.size - 1]) }
}

proof fn a_line_adds_a_row(output: [u8], line: [u8]) {
  require output.size == 0 or output.ends_with("\n")
  claim if not line.has('\n') and as_row(line).size > 0 {
    rows(output + line + "\n") == rows(output) + [as_row(line)]
  }

  rows_split(line, [])
  prove as_row([]) == []
  prove rows([]) == []
  if not line.has('\n') { parts_one(line, '\n') }
  if output.size > 0 {
    spec earlier = output[..output.size - 1]
    prove output == earlier + "\n" + []
    prove output + line + "\n" == earlier + "\n" + (line + "\n" + [])
    rows_split(earlier, [])
    rows_split(earlier, line + "\n" + [])
  }
}

proof fn rows_split(a: [u8], b: [u8]) {
  claim rows(a + "\n" + b) == rows(a) + rows(b)

  parts_join(a, '\n', b)
}

proof fn padding_is_ignored(numbered: [u8], padding: Int, check: [u8]) {
  spec line = numbered + repeated_byte(' ', padding) + " " + check

  require is_tidy(numbered), is_word(check)

  claim as_row(line) == numbered + " " + check and not line.has('\n')

  prove line.lower_ascii() == line
  prove not line.starts_with([0xef, 0xbb, 0xbf])
  words.spaces_are_skipped(repeated_byte(' ', padding), check)
  words.one_word(check)
  words.tidy_words_rejoin(numbered)
}
