// These tests run the real main on a simulated machine.
import server/scenarios {
  CommandResult, main_host, remove_file, run_command, start_command, wait, write_file,
}

// Runs a scene on a machine whose folder `deeds` has the files 001.txt to 100.txt.
fn with_archive(scene: fn()) {
  scenarios.run(main, autostart: false, () => {
    for number in 1..=100 { write_file(deed(number), "deed {number}") }
    scene()
  })
}

fn deed(number: Int) -> Text { "deeds/{number.zero_pad(3)}.txt" }

fn refusal(exit_code: Int, message: Str) -> CommandResult {
  CommandResult { exit_code, stderr: "onepage: {message}\n" }
}

test "record prints the smallest page for the tolerance" with scenarios {
  with_archive(() => {
    expect page.read(run_command("record deeds -t 2").stdout).shape == shape.smallest(100, 2)
    expect page.read(run_command("record deeds").stdout).shape == shape.smallest(100, 3)
  })
}

test "record warns of a page that's longer than a sheet" with scenarios {
  with_archive(() => {
    for number in 101..=336 { write_file(deed(number), "") }
    expect run_command("record deeds -t 50").stderr == ""
    write_file(deed(337), "")
    long = run_command("record deeds -t 50")
    expect long.exit_code == 0 and long.stdout.lines().size == 61
    expect long.stderr
      == "onepage: this page takes 2 sheets; a lower tolerance makes a shorter one\n"
  })
}

test "record prints no page unless it can read the whole archive" with scenarios {
  with_archive(() => {
    expect run_command("record nowhere") == refusal(2, "nowhere: no such file or folder")
    expect run_command("record deeds -t 0").exit_code == 2
    main_host().edit_disk((edit disk) => { disk.denied = [deed(7)] })
    expect run_command("record deeds") == refusal(2, "can't read 007.txt: access is denied")
  })
}

// Also records the archive at tolerance 2 in the file `page`, and gives the scene that page's text.
fn with_page(scene: fn(Str)) {
  with_archive(() => {
    printed = run_command("record deeds -t 2").stdout
    write_file("page", printed)
    scene(printed)
  })
}

fn verdict(exit_code: Int, rows: [Str]) -> CommandResult {
  CommandResult { exit_code, stdout: rows.join("\n") + "\n" }
}

test "an unchanged archive is intact" with scenarios {
  with_page(printed => {
    intact = verdict(0, ["INTACT: no change in 100 files"])
    expect run_command("check deeds page") == intact
    expect run_command("check deeds -", input: printed.upper_ascii()) == intact
  })
}

type DeedNumber = Int where 1 <= it <= 100

test "two files that swap their contents are named" (a: DeedNumber, b: DeedNumber) with scenarios {
  if a == b { return }
  with_page(_ => {
    write_file(deed(a), "deed {b}")
    write_file(deed(b), "deed {a}")
    rows = [a, b].sorted().map(number => "changed {number} {number.zero_pad(3)}.txt")
    expect run_command("check deeds page")
      == verdict(1, ["CHANGED: 2 of 100 files", rows[0], rows[1]])
  })
}

test "a file that can't be read is named, but isn't said to have changed" with scenarios {
  with_page(_ => {
    main_host().edit_disk((edit disk) => { disk.denied = [deed(7)] })
    headline = "INCONCLUSIVE: 1 of 100 files couldn't be read, and may be unchanged"
    unreadable = "unreadable 7 007.txt (access is denied)"
    expect run_command("check deeds page") == verdict(3, [headline, unreadable])

    // Within the tolerance, a file that did change is still named for certain.
    write_file(deed(60), "")
    expect run_command("check deeds page")
      == verdict(3, [headline, unreadable, "changed 60 060.txt"])
  })
}

test "whatever fails, a check gives the true verdict or none" with scenarios {
  scenarios.run(main, autostart: false, () => {
    for name in ["a", "box/b"] { write_file("deeds/{name}", "deed") }
    write_file("page", run_command("record deeds").stdout)
    write_file("deeds/box/b", each("deed", "dead"))
    truth = run_command("check deeds page")
    found = simulate(() => run_command("check deeds page"))
    expect found.exit_code is not (0 | 1 | 4)
      or (found.exit_code, found.stdout) == (truth.exit_code, truth.stdout)
  })
}

test "one change more than the tolerance is inconclusive" with scenarios {
  with_page(_ => {
    for number in 1..=3 { write_file(deed(number), "") }
    expect run_command("check deeds page") == verdict(3, [
      "INCONCLUSIVE: 3 suspects remain, and the tolerance is 2; some may be unchanged",
      "suspect 1 001.txt",
      "suspect 2 002.txt",
      "suspect 3 003.txt",
    ])
  })
}

test "a wrong sum on a well-formed page is inconclusive" with scenarios {
  with_page(printed => {
    var forged = page.read(printed)
    forged.sums[0].swap(0, 1)
    expect run_command("check deeds -", input: forged.print()) == verdict(3, [
      "INCONCLUSIVE: a group fails with no suspect in it; a changed file may not be listed",
    ])
  })
}

test "a damaged page blames no file, even one that changed" with scenarios {
  with_page(printed => {
    write_file(deed(1), "")
    rows = printed.lines()
    expect run_command("check deeds -", input: printed.replace("\n005 ", "\n005 0"))
      == verdict(4, ["BAD PAGE: line 5 of the input fails its check"])
    expect run_command("check deeds -", input: printed.replace(rows[4], ""))
      == verdict(4, ["BAD PAGE: line 005 is missing or out of place"])
    expect run_command("check deeds -", input: rows[..5].join("\n"))
      == verdict(4, ["BAD PAGE: the page stops before its end line"])
  })
}

test "a removed or renamed file doesn't get its neighbors blamed" with scenarios {
  with_page(_ => {
    differs = "INCONCLUSIVE: files were added, removed or renamed"
    remove_file(deed(99))
    expect run_command("check deeds page")
      == verdict(3, ["{differs} (the page has 100, and the archive 99)"])
    write_file(deed(101), "deed 99")
    expect run_command("check deeds page")
      == verdict(3, ["{differs} (the page has 100, and the archive 100)"])
  })
}

test "with the list, added and missing files are named beside changed ones" with scenarios {
  with_page(_ => {
    write_file("list", run_command("list deeds").stdout)
    expect run_command("check deeds page --list list").exit_code == 0
    write_file(deed(0), "")
    expect run_command("check deeds page --list list")
      == verdict(1, ["CHANGED: 0 of 100 files, and 1 added", "added 000.txt"])
    remove_file(deed(5))
    write_file(deed(60), "")
    expect run_command("check deeds page --list list") == verdict(1, [
      "CHANGED: 2 of 100 files, and 1 added",
      "missing 5 005.txt",
      "changed 60 060.txt",
      "added 000.txt",
    ])
  })
}

test "a list that the page doesn't vouch for isn't used" with scenarios {
  with_page(_ => {
    write_file("list", run_command("list deeds").stdout.replace("009.txt", "009.text"))
    remove_file(deed(5))
    expect run_command("check deeds page --list list") == CommandResult {
      ..run_command("check deeds page"),
      stderr: "onepage: the list doesn't match the page, so it wasn't used\n",
    }
  })
}

test "a file whose place a folder has taken is missing" with scenarios {
  with_page(_ => {
    write_file("list", run_command("list deeds").stdout)
    remove_file(deed(5))
    write_file("{deed(5)}/scan", "deed 5")
    expect run_command("check deeds page --list list") == verdict(1, [
      "CHANGED: 1 of 100 files, and 1 added",
      "missing 5 005.txt",
      "added 005.txt/scan",
    ])
  })
}

// Runs a scene on a machine with the files 101.txt to 112.txt, and a page that was printed for
// them.
fn with_twelve_deeds(scene: fn()) {
  scenarios.run(main, autostart: false, () => {
    for number in 101..=112 { write_file(deed(number), "deed {number}\n") }
    write_file("page.txt", page_of_twelve)
    scene()
  })
}

const page_of_twelve = """
  001 onepage format 1 recorded 2027-01-08                               08b79420
  002 files 12 names 58c9430b5e05ad2d                                    0ef072aa
  003 tolerance 1 field 4 degree 1 groups 7                              bbc8d17e
  004 91ee29cf18 76a9058916 cffb44d796 076d66c86f c0b690dcde b32dac3e1c  2227c395
  005 6c1b9ddd39                                                         3d7c36d6
  006 end seal 5b0361f5ef986851                                          ed61c8c3
  """

const check_with_list = "check deeds page.txt --list names.txt"

// These lines of the right list for the twelve files.
fn list_lines(first: Int, last: Int) -> Text {
  var text = ""
  for number in first..=last { text.add("{number} {100 + number}.txt\n") }
  text
}

test "a list with blank lines still names a lost file" with scenarios {
  with_twelve_deeds(() => {
    write_file("names.txt", "\n{list_lines(1, 6)} \t \r\n{list_lines(7, 12)}\n")
    remove_file(deed(107))
    expect run_command(check_with_list)
      == verdict(1, ["CHANGED: 1 of 12 files", "missing 7 107.txt"])
  })
}

const advice = "make a new one with `onepage list` while the names still match"

test "a list that's cut short is reported while the archive is intact" with scenarios {
  with_twelve_deeds(() => {
    write_file("names.txt", list_lines(1, each(0, 6, 11)))
    expect run_command(check_with_list) == CommandResult {
      stdout: "INTACT: no change in 12 files\n",
      stderr: "onepage: the list doesn't match the page; {advice}\n",
    }
  })
}

test "a lost list is reported beside a changed file" with scenarios {
  with_twelve_deeds(() => {
    write_file(deed(104), "oops\n")
    name = each("names.txt", "./old lists/../names.txt")
    expect run_command("check deeds page.txt --list '{name}'") == CommandResult {
      ..verdict(1, ["CHANGED: 1 of 12 files", "changed 4 104.txt"]),
      stderr: "onepage: can't read the list {name}: no such file or folder; {advice}\n",
    }
  })
}

test "a lost list stops the check once the names differ, with no advice" with scenarios {
  with_twelve_deeds(() => {
    if each(true, false) { remove_file(deed(107)) } else { write_file(deed(113), "") }
    expect run_command(check_with_list) == refusal(2, "names.txt: no such file or folder")
  })
}

// Puts each kind of list at names.txt in turn, and returns what's wrong with it.
fn each_list() -> Str? {
  right = list_lines(1, 12)
  match each(0..5) {
    0 => {
      write_file("names.txt", each(right, right.replace("\n", "\r\n\r\n"), "\u{feff}{right}"))
      none
    }
    1 => {
      write_file(
        "names.txt",
        each(
          right + "13 113.txt\n",
          right.replace("107.txt", "107.txt "),
          right.replace("107.txt", `107\`),
          list_lines(7, 12) + list_lines(1, 6),
        ),
      )
      "the list doesn't match the page"
    }
    2 => {
      write_file("names.txt", concat([right, [0xff]]))
      "the list doesn't match the page"
    }
    3 => {
      write_file("names.txt/inner", right)
      "can't read the list names.txt: it's a folder"
    }
    else => {
      write_file("names.txt", right)
      main_host().edit_disk((edit disk) => disk.denied.push("names.txt"))
      "can't read the list names.txt: access is denied"
    }
  }
}

test "while the names match, no list changes the report or the exit code" with scenarios {
  with_twelve_deeds(() => {
    for number in 1..=each(0, 1, 2) { write_file(deed(100 + number), "oops") }
    if each(true, false) {
      main_host().edit_disk((edit disk) => disk.denied.push(deed(112)))
    }

    stderr: Text = if each_list() is some(problem) { "onepage: {problem}; {advice}\n" } else { "" }
    expect run_command(check_with_list)
      == CommandResult { ..run_command("check deeds page.txt"), stderr }
  })
}

test "a bad page comes before any list" with scenarios {
  with_twelve_deeds(() => {
    _ = each_list()
    write_file("page.txt", page_of_twelve.replace("files 12", "files 21"))
    expect run_command(check_with_list)
      == verdict(4, ["BAD PAGE: line 2 of the input fails its check"])
  })
}

test "a bad list is reported with no advice if the archive can't be listed" with scenarios {
  with_twelve_deeds(() => {
    write_file("deeds/locked/a", "")
    main_host().edit_disk((edit disk) => disk.denied.push("deeds/locked"))
    without_list = "check {each("deeds", "nowhere")} page.txt"
    stopped = run_command(without_list)
    expect stopped.exit_code == 2

    expect run_command("{without_list} --list names.txt") == CommandResult {
      ..stopped,
      stderr: "onepage: names.txt: no such file or folder\n" + stopped.stderr,
    }

    write_file("names.txt", list_lines(1, 6))
    expect run_command("{without_list} --list names.txt") == CommandResult {
      ..stopped,
      stderr: "onepage: the list doesn't match the page, so it wasn't used\n" + stopped.stderr,
    }

    write_file("names.txt", list_lines(1, 12))
    expect run_command("{without_list} --list names.txt") == stopped
  })
}

test "a new list isn't advised if a file is lost during the check" with scenarios {
  with_twelve_deeds(() => {
    write_file("names.txt", list_lines(1, 6))
    expect main_host().edit_disk((edit disk) => disk.stall(deed(107)))
    running = start_command(check_with_list)
    wait(1s)
    remove_file(deed(107))
    _ = main_host().edit_disk((edit disk) => disk.stall(none))
    expect running.wait_for_exit(1m) == 1
    expect running.stdout() == "CHANGED: 1 of 12 files\nmissing 7 107.txt\n"
    expect running.stderr() == "onepage: the list doesn't match the page, so it wasn't used\n"
  })
}

test "once the names differ, a bad list is reported and a new one isn't advised" with scenarios {
  with_twelve_deeds(() => {
    if each(true, false) { remove_file(deed(107)) }
    write_file(deed(113), "")
    is_bad = each_list() is not none
    found = run_command(check_with_list)
    expect (found.exit_code == 1) == not is_bad
    expect found.stderr.is_empty() == not is_bad
    expect not found.stderr.contains("new")
  })
}

test "a change in a hidden folder is found" with scenarios {
  scenarios.run(main, autostart: false, () => {
    write_file("deeds/.old/1998.txt", "ledgar\n")
    write_file("deeds/.old/.keep/1997.txt", "older\n")
    write_file("deeds/box/.drafts/a.txt", "draft\n")
    write_file("deeds/box/b.txt", "deed\n")
    write_file(
      "page.txt",
      """
        001 onepage format 1 recorded 2027-01-08                               08b79420
        002 files 4 names f3524c2757f05cd4                                     520e03fe
        003 tolerance 1 field 2 degree 0 groups 4                              50dfe0e9
        004 cfa4485502 15276cb502 ba692c8b40 53f544ea38                        217e3c26
        005 end seal c9e9562397b5221b                                          9ceeb295
        """,
    )
    expect run_command("check deeds page.txt")
      == verdict(1, ["CHANGED: 1 of 4 files", "changed 2 .old/1998.txt"])
  })
}

test "list escapes names that could control a terminal" with scenarios {
  scenarios.run(main, autostart: false, () => {
    for name in ["a\u{1b}[2Jb", "c\u{202e}d", "t\tu"] { write_file("deeds/{name}", "x") }
    expect run_command("list deeds") == verdict(0, [`1 a\x1b[2Jb`, `2 c\xe2\x80\xaed`, `3 t\x09u`])
  })
}

test "so does every line of a report, and every message" with scenarios {
  odd = "\u{1b}[8m\t\u{202e}"
  shown = `\x1b[8m\x09\xe2\x80\xae`
  scenarios.run(main, autostart: false, () => {
    for letter in ["a", "b", "c"] { write_file("deeds/{letter}{odd}", "deed") }
    tolerance = each(1, 3)
    write_file("page.txt", run_command("record deeds -t {tolerance}").stdout)
    write_file("names.txt", run_command("list deeds").stdout)
    write_file("deeds/a{odd}", "oops")
    remove_file("deeds/b{odd}")
    main_host().edit_disk((edit disk) => disk.denied.push("deeds/c{odd}"))
    write_file("deeds/d{odd}/e", "")
    expect run_command(check_with_list).stdout.lines()[1..] == [
      "{if tolerance == 3 { "changed" } else { "suspect" }} 1 a{shown}",
      "missing 2 b{shown}",
      "unreadable 3 c{shown} (access is denied)",
      "added d{shown}/e",
    ]
    expect run_command("record deeds") == refusal(2, "can't read c{shown}: access is denied")

    main_host().edit_disk((edit disk) => disk.denied.push("deeds/d{odd}"))
    expect run_command("list deeds")
      == refusal(2, `deeds/d\u{1b}[8m\u{9}\u{202e}: access is denied`)
  })
}

test "two miscopied lines are reported in one run, and a lost list isn't" with scenarios {
  with_twelve_deeds(() => {
    write_file("page.txt", page_of_twelve.replace("files 12", "files 21").replace("91ee", "01ee"))
    expect run_command(check_with_list) == verdict(4, [
      "BAD PAGE: line 2 of the input fails its check",
      "BAD PAGE: line 4 of the input fails its check",
    ])
  })
}

test "so are any number of them" (slips: List<Bool>) with scenarios {
  if not slips.has(true) { return }
  var typed = "", expected = List<Text>()
  for index, is_slip in slips {
    line = page_of_twelve.lines()[index % 6]
    typed.add(if is_slip { "1{line}\n" } else { "{line}\n" })
    if is_slip {
      expected.push("BAD PAGE: line {index + 1} of the input fails its check")
    }
  }

  with_twelve_deeds(() => {
    expect run_command("check deeds -", input: typed) == verdict(4, expected)
  })
}

const list_with_ledger = "list deeds --ledger ledger.txt"

test "list prints the traced names, numbered in their own order" with scenarios {
  scenarios.run(main, autostart: false, () => {
    for name in ["z/b.txt", "c.txt", "x -> y.txt", "Thumbs.db"] { write_file("deeds/{name}", "x") }
    write_file("ledger.txt", "moved a -> z\nmoved b\\x09.txt -> x -\\x3e y.txt\nadded Thumbs.db\n")
    expect run_command(list_with_ledger) == verdict(0, ["1 a/b.txt", `2 b\x09.txt`, "3 c.txt"])
  })
}

test "an entry that covers no file only gets a warning" with scenarios {
  with_twelve_deeds(() => {
    write_file("ledger.txt", "added 10\n\nmoved 101.txt -> 101.txt\nmoved 102.txt -> box\n")
    expect run_command(list_with_ledger) == CommandResult {
      stdout: list_lines(1, 12),
      stderr: "onepage: ledger line 1 covers no file\nonepage: ledger line 4 covers no file\n",
    }
  })
}

// Puts each kind of ledger that's refused at ledger.txt in turn, and returns the messages for it.
fn each_refused_ledger() -> Text {
  // A clash is only reported if nothing else is wrong.
  write_file("deeds/copy\t", "deed 101\n")
  clash = `moved 101.txt -> copy\x09`
  match each(0..4) {
    0 => "onepage: ledger.txt: no such file or folder\n"
    1 => {
      write_file("ledger.txt/inner", "")
      "onepage: ledger.txt: it's a folder\n"
    }
    2 => {
      write_file("ledger.txt", "# slips\nmoved box1 box01\nadded ../outside\n{clash}")
      "onepage: ledger line 2 is malformed\nonepage: ledger line 3 is malformed\n"
    }
    else => {
      write_file("ledger.txt", clash)
      "onepage: 101.txt and copy\\x09 both trace to 101.txt\n"
    }
  }
}

test "list prints nothing if the ledger is refused" with scenarios {
  with_twelve_deeds(() => {
    stderr = each_refused_ledger()
    expect run_command(list_with_ledger) == CommandResult { exit_code: 2, stderr }
  })
}
