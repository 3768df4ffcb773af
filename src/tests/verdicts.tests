// What a check says of the files, and how it spells their names.
import server/scenarios { remove_file, run_command, write_file }
import ../main { on_machine }
import ../page
import ./scenes {
  check_with_list, deed, deny, move_file, page_of_twelve_at_2, refusal, save_list, save_page,
  verdict, with_page, with_twelve_deeds,
}

test "an unchanged archive is intact" with scenarios {
  with_page(printed => {
    intact = verdict(0, ["INTACT: no change in 100 files"])
    expect run_command("check deeds page.txt") == intact
    expect run_command("check deeds -", input: printed.upper_ascii()) == intact
  })
}

test "a page that's retyped in capitals, with tabs and CR LF, still names changes" with scenarios {
  with_twelve_deeds(() => {
    write_file(deed(102), "deed 111\n")
    write_file(deed(111), "deed 102\n")
    var typed = "\r\n"
    for line in page_of_twelve_at_2.lines() {
      typed.add("  {line.words().list().join("\t ").upper_ascii()} \r\n\r\n")
    }

    expect run_command("check deeds -", input: typed)
      == verdict(1, ["CHANGED: 2 of 12 files", "changed 2 102.txt", "changed 11 111.txt"])
  })
}

type DeedNumber = Int where 1 <= it <= 100

test "two files that swap their contents are named" (a: DeedNumber, b: DeedNumber) with scenarios {
  if a == b { return }
  with_page(_ => {
    write_file(deed(a), "deed {b}")
    write_file(deed(b), "deed {a}")
    rows = [a, b].sorted().map(number => "changed {number} {number.zero_pad(3)}.txt")
    expect run_command("check deeds page.txt")
      == verdict(1, ["CHANGED: 2 of 100 files", rows[0], rows[1]])
  })
}

test "a change in a hidden folder is found" with scenarios {
  on_machine(() => {
    write_file("deeds/.old/1998.txt", "ledgar\n")
    write_file("deeds/.old/.keep/1997.txt", "older\n")
    write_file("deeds/box/.drafts/a.txt", "draft\n")
    write_file("deeds/box/b.txt", "deed\n")
    write_file(
      "page.txt",
      """
        001 onepage format 1 recorded 2027-01-08                               08b79420
        002 files 4 names f3524c2757f05cd4                                     520e03fe
        003 tolerance 1 field 2 degree 0 groups 4                              50dfe0e9
        004 cfa4485502 15276cb502 ba692c8b40 53f544ea38                        217e3c26
        005 end seal c9e9562397b5221b                                          9ceeb295
        """,
    )
    expect run_command("check deeds page.txt")
      == verdict(1, ["CHANGED: 1 of 4 files", "changed 2 .old/1998.txt"])
  })
}

test "a file that can't be read is named, but isn't said to have changed" with scenarios {
  with_page(_ => {
    deny(deed(7))
    headline = "INCONCLUSIVE: 1 of 100 files couldn't be read, and may be unchanged"
    unreadable = "unreadable 7 007.txt (access is denied)"
    expect run_command("check deeds page.txt") == verdict(3, [headline, unreadable])

    // Within the tolerance, a file that did change is still named for certain.
    write_file(deed(60), "")
    expect run_command("check deeds page.txt")
      == verdict(3, [headline, unreadable, "changed 60 060.txt"])
  })
}

test "whatever fails, a check gives the true verdict or none" with scenarios {
  on_machine(() => {
    for name in ["a", "box/b"] { write_file("deeds/{name}", "deed") }
    save_page()
    write_file("deeds/box/b", each("deed", "dead"))
    truth = run_command("check deeds page.txt")
    found = simulate(() => run_command("check deeds page.txt"))
    expect found.exit_code is not (0 | 1 | 4)
      or (found.exit_code, found.stdout) == (truth.exit_code, truth.stdout)
  })
}

test "one change more than the tolerance is inconclusive" with scenarios {
  with_page(_ => {
    for number in 1..=3 { write_file(deed(number), "") }
    expect run_command("check deeds page.txt") == verdict(3, [
      "INCONCLUSIVE: 3 suspects remain, and the tolerance is 2; some may be unchanged",
      "suspect 1 001.txt",
      "suspect 2 002.txt",
      "suspect 3 003.txt",
    ])
  })
}

test "beyond the tolerance, an unchanged file may be a suspect" with scenarios {
  with_twelve_deeds(() => {
    for number in [101, 106] { write_file(deed(number), "oops\n") }
    expect run_command("check deeds page.txt") == verdict(3, [
      "INCONCLUSIVE: 4 suspects remain, and the tolerance is 1; some may be unchanged",
      "suspect 1 101.txt",
      "suspect 2 102.txt",
      "suspect 5 105.txt",
      "suspect 6 106.txt",
    ])
  })
}

test "a wrong sum on a well-formed page is inconclusive" with scenarios {
  with_page(printed => {
    var forged = page.read(printed)
    forged.sums[0].swap(0, 1)
    expect run_command("check deeds -", input: forged.print()) == verdict(3, [
      "INCONCLUSIVE: a group fails with no suspect in it; a changed file may not be listed",
    ])
  })
}

test "a sealed page with one wrong sum blames no file" with scenarios {
  with_twelve_deeds(() => {
    write_file(
      "page.txt",
      """
        001 onepage format 1 recorded 2027-01-08                               08b79420
        002 files 12 names 58c9430b5e05ad2d                                    0ef072aa
        003 tolerance 1 field 4 degree 1 groups 7                              bbc8d17e
        004 91ee29cf19 76a9058916 cffb44d796 076d66c86f c0b690dcde b32dac3e1c  3fb2d042
        005 6c1b9ddd39                                                         3d7c36d6
        006 end seal 12797fef1ff84add                                          dfe2bd2c
        """,
    )
    expect run_command("check deeds page.txt") == verdict(3, [
      "INCONCLUSIVE: a group fails with no suspect in it; a changed file may not be listed",
    ])
  })
}

test "a removed or renamed file doesn't get its neighbors blamed" with scenarios {
  with_page(_ => {
    differs = "INCONCLUSIVE: files were added, removed or renamed"
    remove_file(deed(99))
    expect run_command("check deeds page.txt")
      == verdict(3, ["{differs} (the page has 100, and the archive 99)"])
    write_file(deed(101), "deed 99")
    expect run_command("check deeds page.txt")
      == verdict(3, ["{differs} (the page has 100, and the archive 100)"])
  })
}

test "with the list, added and missing files are named beside changed ones" with scenarios {
  with_page(_ => {
    save_list()
    expect run_command(check_with_list).exit_code == 0
    write_file(deed(0), "")
    expect run_command(check_with_list)
      == verdict(1, ["CHANGED: 0 of 100 files, and 1 added", "added 000.txt"])
    remove_file(deed(5))
    write_file(deed(60), "")
    expect run_command(check_with_list) == verdict(1, [
      "CHANGED: 2 of 100 files, and 1 added",
      "missing 5 005.txt",
      "changed 60 060.txt",
      "added 000.txt",
    ])
  })
}

test "a file whose place a folder has taken is missing" with scenarios {
  with_page(_ => {
    save_list()
    remove_file(deed(5))
    write_file("{deed(5)}/scan", "deed 5")
    expect run_command(check_with_list) == verdict(1, [
      "CHANGED: 1 of 100 files, and 1 added",
      "missing 5 005.txt",
      "added 005.txt/scan",
    ])
  })
}

test "a file that's moved into a folder of its own name is missing" with scenarios {
  with_twelve_deeds(() => {
    save_list()
    move_file("105.txt", "105.txt/scan")
    expect run_command(check_with_list) == verdict(1, [
      "CHANGED: 1 of 12 files, and 1 added",
      "missing 5 105.txt",
      "added 105.txt/scan",
    ])
  })
}

test "list escapes names that could control a terminal" with scenarios {
  on_machine(() => {
    for name in ["a\u{1b}[2Jb", "c\u{202e}d", "t\tu"] { write_file("deeds/{name}", "x") }
    expect run_command("list deeds") == verdict(0, [`1 a\x1b[2Jb`, `2 c\xe2\x80\xaed`, `3 t\x09u`])
  })
}

test "every line of a report and every message escapes its names" with scenarios {
  odd = "\u{1b}[8m\t\u{202e}"
  shown = `\x1b[8m\x09\xe2\x80\xae`
  on_machine(() => {
    for letter in ["a", "b", "c"] { write_file("deeds/{letter}{odd}", "deed") }
    tolerance = each(1, 3)
    save_page("-t {tolerance}")
    save_list()
    write_file("deeds/a{odd}", "oops")
    remove_file("deeds/b{odd}")
    deny("deeds/c{odd}")
    write_file("deeds/d{odd}/e", "")
    expect run_command(check_with_list).stdout.lines()[1..] == [
      "{if tolerance == 3 { "changed" } else { "suspect" }} 1 a{shown}",
      "missing 2 b{shown}",
      "unreadable 3 c{shown} (access is denied)",
      "added d{shown}/e",
    ]
    expect run_command("record deeds") == refusal(2, "can't read c{shown}: access is denied")

    deny("deeds/d{odd}")
    expect run_command("list deeds")
      == refusal(2, `deeds/d\u{1b}[8m\u{9}\u{202e}: access is denied`)
  })
}
