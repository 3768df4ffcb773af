// Format 1, as the claims state it. This uses none of page.stet's functions or constants, so that
// no slip can change both. Printed pages depend on it, so it must never change.
part of page

// Whether the input is this page in format 1, apart from letter case and spacing.
pub spec fn spells(input: [u8], page: Page) -> Bool {
  opaque
  lines.spells(input, texts_of(page))
}

spec fn texts_of(page: Page) -> [[u8]] { body_of(page) + [seal_of(body_of(page))] }

spec fn body_of(page: Page) -> [[u8]] {
  opaque
  header_of(page) + rows_of(in_order(page.sums))
}

spec fn in_order(rounds: [List<Sum>]) -> List<Sum> { rounds.flat_map(round => round) }

spec fn header_of(page: Page) -> [[u8]] {
  [
    "onepage format 1 recorded ".bytes + time.date_text(page.recorded_on),
    "files ".bytes + signed_decimal(page.shape.files) + " names " + in_hex(Int(page.names), 8),
    design_of(page.shape),
  ]
}

spec fn design_of(design: Shape) -> [u8] {
  "tolerance ".bytes
    + signed_decimal(design.tolerance)
    + " field "
    + signed_decimal(design.order)
    + " degree "
    + signed_decimal(design.degree)
    + " groups "
    + signed_decimal(design.exact_groups())
}

spec fn rows_of(all_sums: [Sum]) -> [[u8]] {
  range_list(0, (all_sums.size + 5) / 6).map(row => row_of(sums_in_row(all_sums, row)))
}

spec fn sums_in_row(all_sums: [Sum], row: Int) -> [Sum] {
  if 0 <= 6 * row < all_sums.size { all_sums[6 * row..min(6 * row + 6, all_sums.size)] } else { [] }
}

spec fn row_of(row: [Sum]) -> [u8] {
  opaque
  row.map(sum => in_hex(sum, 5)).join(" ")
}

spec fn seal_of(body: [[u8]]) -> [u8] {
  "end seal ".bytes + codec.hex_of(sha256.sha256_of(body.join("\n"))[..8])
}

spec fn in_hex(number: Int, bytes: Size) -> [u8] {
  opaque
  codec.hex_of(big_endian_bytes(number.abs(), bytes))
}
