// Why a printed page reads back: its lines are tidy, and their words give back its numbers.
part of page

proof fn hex_is_readable(number: Int, bytes: Size) {
  require 0 <= number < pow256(bytes), bytes > 0
  claim is_word(in_hex(number, bytes))
  claim codec.hex_decoded(in_hex(number, bytes)) == big_endian_bytes(number, bytes)

  codec.hex_digits_match_bytes(big_endian_bytes(number, bytes))
}

proof fn sum_is_readable(sum: Sum) {
  claim is_word(in_hex(sum, 5)) and in_hex(sum, 5).parse_digits(16) == sum

  hex_is_readable(sum, 5)
  codec.hex_digits_match_bytes(big_endian_bytes(sum, 5))
}

proof fn decimal_is_readable(number: Int) {
  require number >= 0
  claim is_word(signed_decimal(number)) and parsed_int(signed_decimal(number)) == number
}

spec fn are_spelled(typed: [[u8]], printed: [Sum]) -> Bool {
  typed.size == printed.size
    and every index, word in typed { word.parse_digits(16) == printed[index] }
}

proof fn row_is_readable(row: [Sum]) {
  require row.size > 0
  claim is_tidy(row_of(row)) and are_spelled(row_of(row).word_list(), row)

  prove every sum in row {
    is_word(in_hex(sum, 5)) and in_hex(sum, 5).parse_digits(16) == sum
  } by {
    sum_is_readable(sum)
  }

  words.joined_words_split(row.map(sum => in_hex(sum, 5)))
}

spec fn files_words(page: Page) -> [[u8]] {
  ["files", signed_decimal(page.shape.files), "names", in_hex(Int(page.names), 8)]
}

spec fn design_words(design: Shape) -> [[u8]] {
  ["tolerance", signed_decimal(design.tolerance), "field", signed_decimal(design.order)]
    + ["degree", signed_decimal(design.degree), "groups", signed_decimal(design.exact_groups())]
}

proof fn header_is_words(page: Page) {
  claim header_of(page)[1] == files_words(page).join(" ")
  claim design_of(page.shape) == design_words(page.shape).join(" ")
}

proof fn header_is_readable(page: Page) {
  claim every text in header_of(page) { is_tidy(text) }
  claim header_of(page)[1].word_list() == files_words(page)
  claim header_of(page)[2].word_list() == design_words(page.shape)

  header_is_words(page)
  decimal_is_readable(page.shape.files)
  decimal_is_readable(page.shape.tolerance)
  decimal_is_readable(page.shape.order)
  decimal_is_readable(page.shape.degree)
  decimal_is_readable(page.shape.exact_groups())
  hex_is_readable(Int(page.names), 8)
  words.joined_words_split(files_words(page))
  words.joined_words_split(design_words(page.shape))
  words.one_word(time.date_text(page.recorded_on))
}

proof fn body_is_tidy(page: Page) {
  claim every text in body_of(page) { is_tidy(text) }

  spec all_sums = in_order(page.sums)
  header_is_readable(page)
  prove every row in 0..(all_sums.size + 5) / 6 { is_tidy(row_of(sums_in_row(all_sums, row))) } by {
    row_is_readable(sums_in_row(all_sums, row))
  }
}

proof fn seal_is_tidy(body: [[u8]]) { claim is_tidy(seal_of(body)) }

proof fn texts_are_utf8(page: Page) {
  claim every text in texts_of(page) { is_utf8(text) }

  body_is_tidy(page)
}

// What `parse_header` takes from each line.
spec fn has_header(body: [[u8]], page: Page) -> Bool {
  opaque
  body.size >= 3
    and body[0].strip_prefix("onepage format 1 recorded ") is some(date)
    and time.parsed_date(date) == page.recorded_on
    and body[1].word_list().size == 4
    and parsed_int(body[1].word_list()[1]) == page.shape.files
    and codec.hex_decoded(body[1].word_list()[3]) == big_endian_bytes(Int(page.names), 8)
    and body[2].word_list().size == 8
    and parsed_int(body[2].word_list()[1]) == page.shape.tolerance
}

proof fn body_is_readable(page: Page) {
  require page.is_sound()
  claim has_header(body_of(page), page) and body_of(page)[3..] == rows_of(in_order(page.sums))
  claim in_order(page.sums).size >= min(page.shape.files, page.shape.tolerance)

  header_is_readable(page)
  time.date_text_round_trip(page.recorded_on, [])
  decimal_is_readable(page.shape.files)
  hex_is_readable(Int(page.names), 8)
  no_round_is_empty(page.sums)
}

proof fn no_round_is_empty(rounds: [List<Sum>]) {
  require every round in rounds { round.size > 0 }
  claim in_order(rounds).size >= rounds.size
}
