// A page that was miscopied is reported as such, and blames no file.
import server/scenarios { run_command, write_file }
import ./scenes {
  check_with_list, deed, page_of_twelve, page_of_twelve_at_2, verdict, with_page, with_twelve_deeds,
}

test "a damaged page blames no file, even one that changed" with scenarios {
  with_page(printed => {
    write_file(deed(1), "")
    rows = printed.lines()
    expect run_command("check deeds -", input: printed.replace("\n005 ", "\n005 0"))
      == verdict(4, ["BAD PAGE: line 5 of the input fails its check"])
    expect run_command("check deeds -", input: printed.replace(rows[4], ""))
      == verdict(4, ["BAD PAGE: line 005 is missing or out of place"])
    expect run_command("check deeds -", input: rows[..5].join("\n"))
      == verdict(4, ["BAD PAGE: the page stops before its end line"])
  })
}

test "a page with a line that's lost, or from another page, blames no file" with scenarios {
  rows = page_of_twelve_at_2.lines()
  foreign = "004 91ee29cf18 76a9058916 cffb44d796 92e50dee01 e210438379 48ae9557ac  8ba1e508"
  (row, instead, problem) = each(
    (3, "", "line 004 is missing or out of place"),
    (5, "", "the page stops before its end line"),
    (3, foreign, "the lines don't all come from the same page"),
  )
  with_twelve_deeds(() => {
    write_file(deed(104), "oops\n")
    write_file("page.txt", page_of_twelve_at_2.replace(rows[row], instead))
    expect run_command("check deeds page.txt") == verdict(4, ["BAD PAGE: {problem}"])
  })
}

test "two miscopied lines are reported in one run, and a lost list isn't" with scenarios {
  with_twelve_deeds(() => {
    write_file("page.txt", page_of_twelve.replace("files 12", "files 21").replace("91ee", "01ee"))
    expect run_command(check_with_list) == verdict(4, [
      "BAD PAGE: line 2 of the input fails its check",
      "BAD PAGE: line 4 of the input fails its check",
    ])
  })
}

test "any number of miscopied lines are reported in one run" (slips: List<Bool>) with scenarios {
  if not slips.has(true) { return }
  var typed = "", expected = List<Text>()
  for index, is_slip in slips {
    line = page_of_twelve.lines()[index % 6]
    typed.add(if is_slip { "1{line}\n" } else { "{line}\n" })
    if is_slip {
      expected.push("BAD PAGE: line {index + 1} of the input fails its check")
    }
  }

  with_twelve_deeds(() => {
    expect run_command("check deeds -", input: typed) == verdict(4, expected)
  })
}
