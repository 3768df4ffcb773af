// These tests run the real main on a simulated machine.
import file_details
import sim
import server/scenarios {
  CommandResult, main_host, read_file, remove_file, run_command, start_command, wait, write_file,
}

fn on_machine(scene: fn()) { scenarios.run(main, autostart: false, () => scene()) }

fn deny(path: Str) { main_host().edit_disk((edit disk) => disk.denied.push(path)) }

const list_not_used = "onepage: the list doesn't match the page, so it wasn't used\n"

// Runs a scene on a machine whose folder `deeds` has the files 001.txt to 100.txt.
fn with_archive(scene: fn()) {
  on_machine(() => {
    for number in 1..=100 { write_file(deed(number), "deed {number}") }
    scene()
  })
}

fn deed(number: Int) -> Text { "deeds/{number.zero_pad(3)}.txt" }

fn refusal(exit_code: Int, message: Str) -> CommandResult {
  CommandResult { exit_code, stderr: "onepage: {message}\n" }
}

test "record prints the smallest page for the tolerance" with scenarios {
  with_archive(() => {
    expect page.read(run_command("record deeds -t 2").stdout).shape == shape.smallest(100, 2)
    expect page.read(run_command("record deeds").stdout).shape == shape.smallest(100, 3)
  })
}

test "record warns of a page that's longer than a sheet" with scenarios {
  with_archive(() => {
    for number in 101..=336 { write_file(deed(number), "") }
    expect run_command("record deeds -t 50").stderr == ""
    write_file(deed(337), "")
    long = run_command("record deeds -t 50")
    expect long.exit_code == 0 and long.stdout.lines().size == 61
    expect long.stderr
      == "onepage: this page takes 2 sheets; a lower tolerance makes a shorter one\n"
  })
}

test "record prints no page unless it can read the whole archive" with scenarios {
  with_archive(() => {
    expect run_command("record nowhere") == refusal(2, "nowhere: no such file or folder")
    expect run_command("record deeds -t 0").exit_code == 2
    deny(deed(7))
    expect run_command("record deeds") == refusal(2, "can't read 007.txt: access is denied")
  })
}

// Also records the archive at tolerance 2 in page.txt, and gives the scene that page's text.
fn with_page(scene: fn(Str)) {
  with_archive(() => {
    printed = run_command("record deeds -t 2").stdout
    write_file("page.txt", printed)
    scene(printed)
  })
}

fn verdict(exit_code: Int, rows: [Str]) -> CommandResult {
  CommandResult { exit_code, stdout: rows.join("\n") + "\n" }
}

test "an unchanged archive is intact" with scenarios {
  with_page(printed => {
    intact = verdict(0, ["INTACT: no change in 100 files"])
    expect run_command("check deeds page.txt") == intact
    expect run_command("check deeds -", input: printed.upper_ascii()) == intact
  })
}

type DeedNumber = Int where 1 <= it <= 100

test "two files that swap their contents are named" (a: DeedNumber, b: DeedNumber) with scenarios {
  if a == b { return }
  with_page(_ => {
    write_file(deed(a), "deed {b}")
    write_file(deed(b), "deed {a}")
    rows = [a, b].sorted().map(number => "changed {number} {number.zero_pad(3)}.txt")
    expect run_command("check deeds page.txt")
      == verdict(1, ["CHANGED: 2 of 100 files", rows[0], rows[1]])
  })
}

test "a file that can't be read is named, but isn't said to have changed" with scenarios {
  with_page(_ => {
    deny(deed(7))
    headline = "INCONCLUSIVE: 1 of 100 files couldn't be read, and may be unchanged"
    unreadable = "unreadable 7 007.txt (access is denied)"
    expect run_command("check deeds page.txt") == verdict(3, [headline, unreadable])

    // Within the tolerance, a file that did change is still named for certain.
    write_file(deed(60), "")
    expect run_command("check deeds page.txt")
      == verdict(3, [headline, unreadable, "changed 60 060.txt"])
  })
}

test "whatever fails, a check gives the true verdict or none" with scenarios {
  on_machine(() => {
    for name in ["a", "box/b"] { write_file("deeds/{name}", "deed") }
    save_page()
    write_file("deeds/box/b", each("deed", "dead"))
    truth = run_command("check deeds page.txt")
    found = simulate(() => run_command("check deeds page.txt"))
    expect found.exit_code is not (0 | 1 | 4)
      or (found.exit_code, found.stdout) == (truth.exit_code, truth.stdout)
  })
}

test "one change more than the tolerance is inconclusive" with scenarios {
  with_page(_ => {
    for number in 1..=3 { write_file(deed(number), "") }
    expect run_command("check deeds page.txt") == verdict(3, [
      "INCONCLUSIVE: 3 suspects remain, and the tolerance is 2; some may be unchanged",
      "suspect 1 001.txt",
      "suspect 2 002.txt",
      "suspect 3 003.txt",
    ])
  })
}

test "a wrong sum on a well-formed page is inconclusive" with scenarios {
  with_page(printed => {
    var forged = page.read(printed)
    forged.sums[0].swap(0, 1)
    expect run_command("check deeds -", input: forged.print()) == verdict(3, [
      "INCONCLUSIVE: a group fails with no suspect in it; a changed file may not be listed",
    ])
  })
}

test "a damaged page blames no file, even one that changed" with scenarios {
  with_page(printed => {
    write_file(deed(1), "")
    rows = printed.lines()
    expect run_command("check deeds -", input: printed.replace("\n005 ", "\n005 0"))
      == verdict(4, ["BAD PAGE: line 5 of the input fails its check"])
    expect run_command("check deeds -", input: printed.replace(rows[4], ""))
      == verdict(4, ["BAD PAGE: line 005 is missing or out of place"])
    expect run_command("check deeds -", input: rows[..5].join("\n"))
      == verdict(4, ["BAD PAGE: the page stops before its end line"])
  })
}

test "a removed or renamed file doesn't get its neighbors blamed" with scenarios {
  with_page(_ => {
    differs = "INCONCLUSIVE: files were added, removed or renamed"
    remove_file(deed(99))
    expect run_command("check deeds page.txt")
      == verdict(3, ["{differs} (the page has 100, and the archive 99)"])
    write_file(deed(101), "deed 99")
    expect run_command("check deeds page.txt")
      == verdict(3, ["{differs} (the page has 100, and the archive 100)"])
  })
}

test "with the list, added and missing files are named beside changed ones" with scenarios {
  with_page(_ => {
    save_list()
    expect run_command(check_with_list).exit_code == 0
    write_file(deed(0), "")
    expect run_command(check_with_list)
      == verdict(1, ["CHANGED: 0 of 100 files, and 1 added", "added 000.txt"])
    remove_file(deed(5))
    write_file(deed(60), "")
    expect run_command(check_with_list) == verdict(1, [
      "CHANGED: 2 of 100 files, and 1 added",
      "missing 5 005.txt",
      "changed 60 060.txt",
      "added 000.txt",
    ])
  })
}

test "a list that the page doesn't vouch for isn't used" with scenarios {
  with_page(_ => {
    write_file("names.txt", run_command("list deeds").stdout.replace("009.txt", "009.text"))
    remove_file(deed(5))
    expect run_command(check_with_list)
      == CommandResult { ..run_command("check deeds page.txt"), stderr: list_not_used }
  })
}

test "a file whose place a folder has taken is missing" with scenarios {
  with_page(_ => {
    save_list()
    remove_file(deed(5))
    write_file("{deed(5)}/scan", "deed 5")
    expect run_command(check_with_list) == verdict(1, [
      "CHANGED: 1 of 100 files, and 1 added",
      "missing 5 005.txt",
      "added 005.txt/scan",
    ])
  })
}

// Runs a scene on a machine with the files 101.txt to 112.txt, and a page that was printed for
// them.
fn with_twelve_deeds(scene: fn()) {
  on_machine(() => {
    for number in 101..=112 { write_file(deed(number), "deed {number}\n") }
    write_file("page.txt", page_of_twelve)
    scene()
  })
}

const page_of_twelve = """
  001 onepage format 1 recorded 2027-01-08                               08b79420
  002 files 12 names 58c9430b5e05ad2d                                    0ef072aa
  003 tolerance 1 field 4 degree 1 groups 7                              bbc8d17e
  004 91ee29cf18 76a9058916 cffb44d796 076d66c86f c0b690dcde b32dac3e1c  2227c395
  005 6c1b9ddd39                                                         3d7c36d6
  006 end seal 5b0361f5ef986851                                          ed61c8c3
  """

const check_with_list = "check deeds page.txt --list names.txt"

// These lines of the right list for the twelve files.
fn list_lines(first: Int, last: Int) -> Text {
  var text = ""
  for number in first..=last { text.add("{number} {100 + number}.txt\n") }
  text
}

test "a list with blank lines still names a lost file" with scenarios {
  with_twelve_deeds(() => {
    write_file("names.txt", "\n{list_lines(1, 6)} \t \r\n{list_lines(7, 12)}\n")
    remove_file(deed(107))
    expect run_command(check_with_list)
      == verdict(1, ["CHANGED: 1 of 12 files", "missing 7 107.txt"])
  })
}

const advice = "make a new one with `onepage list` while the names still match"

test "a list that's cut short is reported while the archive is intact" with scenarios {
  with_twelve_deeds(() => {
    write_file("names.txt", list_lines(1, each(0, 6, 11)))
    expect run_command(check_with_list) == CommandResult {
      stdout: "INTACT: no change in 12 files\n",
      stderr: "onepage: the list doesn't match the page; {advice}\n",
    }
  })
}

test "a lost list is reported beside a changed file" with scenarios {
  with_twelve_deeds(() => {
    write_file(deed(104), "oops\n")
    name = each("names.txt", "./old lists/../names.txt")
    expect run_command("check deeds page.txt --list '{name}'") == CommandResult {
      ..verdict(1, ["CHANGED: 1 of 12 files", "changed 4 104.txt"]),
      stderr: "onepage: can't read the list {name}: no such file or folder; {advice}\n",
    }
  })
}

test "a lost list stops the check once the names differ, with no advice" with scenarios {
  with_twelve_deeds(() => {
    if each(true, false) { remove_file(deed(107)) } else { write_file(deed(113), "") }
    expect run_command(check_with_list) == refusal(2, "names.txt: no such file or folder")
  })
}

// Puts each kind of list at names.txt in turn, and returns what's wrong with it.
fn each_list() -> Str? {
  right = list_lines(1, 12)
  match each(0..5) {
    0 => {
      write_file("names.txt", each(right, right.replace("\n", "\r\n\r\n"), "\u{feff}{right}"))
      none
    }
    1 => {
      write_file(
        "names.txt",
        each(
          right + "13 113.txt\n",
          right.replace("107.txt", "107.txt "),
          right.replace("107.txt", `107\`),
          list_lines(7, 12) + list_lines(1, 6),
        ),
      )
      "the list doesn't match the page"
    }
    2 => {
      write_file("names.txt", concat([right, [0xff]]))
      "the list doesn't match the page"
    }
    3 => {
      write_file("names.txt/inner", right)
      "can't read the list names.txt: it's a folder"
    }
    else => {
      write_file("names.txt", right)
      deny("names.txt")
      "can't read the list names.txt: access is denied"
    }
  }
}

test "while the names match, no list changes the report or the exit code" with scenarios {
  with_twelve_deeds(() => {
    for number in 1..=each(0, 1, 2) { write_file(deed(100 + number), "oops") }
    if each(true, false) { deny(deed(112)) }

    stderr: Text = if each_list() is some(problem) { "onepage: {problem}; {advice}\n" } else { "" }
    expect run_command(check_with_list)
      == CommandResult { ..run_command("check deeds page.txt"), stderr }
  })
}

test "a bad page comes before any list" with scenarios {
  with_twelve_deeds(() => {
    _ = each_list()
    write_file("page.txt", page_of_twelve.replace("files 12", "files 21"))
    expect run_command(check_with_list)
      == verdict(4, ["BAD PAGE: line 2 of the input fails its check"])
  })
}

test "a bad list is reported with no advice if the archive can't be listed" with scenarios {
  with_twelve_deeds(() => {
    write_file("deeds/locked/a", "")
    deny("deeds/locked")
    without_list = "check {each("deeds", "nowhere")} page.txt"
    stopped = run_command(without_list)
    expect stopped.exit_code == 2

    expect run_command("{without_list} --list names.txt") == CommandResult {
      ..stopped,
      stderr: "onepage: names.txt: no such file or folder\n" + stopped.stderr,
    }

    write_file("names.txt", list_lines(1, 6))
    expect run_command("{without_list} --list names.txt")
      == CommandResult { ..stopped, stderr: list_not_used + stopped.stderr }

    write_file("names.txt", list_lines(1, 12))
    expect run_command("{without_list} --list names.txt") == stopped
  })
}

test "a new list isn't advised if a file is lost during the check" with scenarios {
  with_twelve_deeds(() => {
    write_file("names.txt", list_lines(1, 6))
    expect run_held_at(deed(107), check_with_list, () => remove_file(deed(107))) == CommandResult {
      ..verdict(1, ["CHANGED: 1 of 12 files", "missing 7 107.txt"]),
      stderr: list_not_used,
    }
  })
}

test "once the names differ, a bad list is reported and a new one isn't advised" with scenarios {
  with_twelve_deeds(() => {
    if each(true, false) { remove_file(deed(107)) }
    write_file(deed(113), "")
    is_bad = each_list() is not none
    found = run_command(check_with_list)
    expect (found.exit_code == 1) == not is_bad
    expect found.stderr.is_empty() == not is_bad
    expect not found.stderr.contains("new")
  })
}

test "a change in a hidden folder is found" with scenarios {
  on_machine(() => {
    write_file("deeds/.old/1998.txt", "ledgar\n")
    write_file("deeds/.old/.keep/1997.txt", "older\n")
    write_file("deeds/box/.drafts/a.txt", "draft\n")
    write_file("deeds/box/b.txt", "deed\n")
    write_file(
      "page.txt",
      """
        001 onepage format 1 recorded 2027-01-08                               08b79420
        002 files 4 names f3524c2757f05cd4                                     520e03fe
        003 tolerance 1 field 2 degree 0 groups 4                              50dfe0e9
        004 cfa4485502 15276cb502 ba692c8b40 53f544ea38                        217e3c26
        005 end seal c9e9562397b5221b                                          9ceeb295
        """,
    )
    expect run_command("check deeds page.txt")
      == verdict(1, ["CHANGED: 1 of 4 files", "changed 2 .old/1998.txt"])
  })
}

test "list escapes names that could control a terminal" with scenarios {
  on_machine(() => {
    for name in ["a\u{1b}[2Jb", "c\u{202e}d", "t\tu"] { write_file("deeds/{name}", "x") }
    expect run_command("list deeds") == verdict(0, [`1 a\x1b[2Jb`, `2 c\xe2\x80\xaed`, `3 t\x09u`])
  })
}

test "every line of a report and every message escapes its names" with scenarios {
  odd = "\u{1b}[8m\t\u{202e}"
  shown = `\x1b[8m\x09\xe2\x80\xae`
  on_machine(() => {
    for letter in ["a", "b", "c"] { write_file("deeds/{letter}{odd}", "deed") }
    tolerance = each(1, 3)
    save_page("-t {tolerance}")
    save_list()
    write_file("deeds/a{odd}", "oops")
    remove_file("deeds/b{odd}")
    deny("deeds/c{odd}")
    write_file("deeds/d{odd}/e", "")
    expect run_command(check_with_list).stdout.lines()[1..] == [
      "{if tolerance == 3 { "changed" } else { "suspect" }} 1 a{shown}",
      "missing 2 b{shown}",
      "unreadable 3 c{shown} (access is denied)",
      "added d{shown}/e",
    ]
    expect run_command("record deeds") == refusal(2, "can't read c{shown}: access is denied")

    deny("deeds/d{odd}")
    expect run_command("list deeds")
      == refusal(2, `deeds/d\u{1b}[8m\u{9}\u{202e}: access is denied`)
  })
}

test "two miscopied lines are reported in one run, and a lost list isn't" with scenarios {
  with_twelve_deeds(() => {
    write_file("page.txt", page_of_twelve.replace("files 12", "files 21").replace("91ee", "01ee"))
    expect run_command(check_with_list) == verdict(4, [
      "BAD PAGE: line 2 of the input fails its check",
      "BAD PAGE: line 4 of the input fails its check",
    ])
  })
}

test "any number of miscopied lines are reported in one run" (slips: List<Bool>) with scenarios {
  if not slips.has(true) { return }
  var typed = "", expected = List<Text>()
  for index, is_slip in slips {
    line = page_of_twelve.lines()[index % 6]
    typed.add(if is_slip { "1{line}\n" } else { "{line}\n" })
    if is_slip {
      expected.push("BAD PAGE: line {index + 1} of the input fails its check")
    }
  }

  with_twelve_deeds(() => {
    expect run_command("check deeds -", input: typed) == verdict(4, expected)
  })
}

const list_with_ledger = "list deeds --ledger ledger.txt"

test "list prints the traced names, numbered in their own order" with scenarios {
  on_machine(() => {
    for name in ["z/b.txt", "c.txt", "x -> y.txt", "Thumbs.db"] { write_file("deeds/{name}", "x") }
    write_file("ledger.txt", "moved a -> z\nmoved b\\x09.txt -> x -\\x3e y.txt\nadded Thumbs.db\n")
    expect run_command(list_with_ledger) == verdict(0, ["1 a/b.txt", `2 b\x09.txt`, "3 c.txt"])
  })
}

test "an entry that covers no file only gets a warning" with scenarios {
  with_twelve_deeds(() => {
    write_file("ledger.txt", "added 10\n\nmoved 101.txt -> 101.txt\nmoved 102.txt -> box\n")
    expect run_command(list_with_ledger) == CommandResult {
      stdout: list_lines(1, 12),
      stderr: "onepage: ledger line 1 covers no file\nonepage: ledger line 4 covers no file\n",
    }
  })
}

// Puts each kind of ledger that's refused at ledger.txt in turn, and returns the messages for it.
fn each_refused_ledger() -> Text {
  // A clash is only reported if nothing else is wrong.
  write_file("deeds/copy\t", "deed 101\n")
  clash = `moved 101.txt -> copy\x09`
  match each(0..4) {
    0 => "onepage: ledger.txt: no such file or folder\n"
    1 => {
      write_file("ledger.txt/inner", "")
      "onepage: ledger.txt: it's a folder\n"
    }
    2 => {
      write_file("ledger.txt", "# slips\nmoved box1 box01\nadded ../outside\n{clash}")
      "onepage: ledger line 2 is malformed\nonepage: ledger line 3 is malformed\n"
    }
    else => {
      write_file("ledger.txt", clash)
      "onepage: 101.txt and copy\\x09 both trace to 101.txt\n"
    }
  }
}

test "list prints nothing if the ledger is refused" with scenarios {
  with_twelve_deeds(() => {
    stderr = each_refused_ledger()
    expect run_command(list_with_ledger) == CommandResult { exit_code: 2, stderr }
  })
}

// Runs a scene on a machine whose archive has four files in each of box1, box10 and box2, and a
// page that was printed for them at tolerance 1.
fn with_boxes(scene: fn()) {
  on_machine(() => {
    fill_boxes(["box1", "box10", "box2"], 4)
    write_file("page.txt", page_of_boxes)
    scene()
  })
}

fn fill_boxes(boxes: [Str], files_in_box: Int) {
  for box in boxes {
    for number in 1..=files_in_box {
      write_file("deeds/{box}/{number}.txt", "deed {number} of {box}\n")
    }
  }
}

const page_of_boxes = """
  001 onepage format 1 recorded 2027-01-08                               08b79420
  002 files 12 names ee333835d4bac2ac                                    5ee6a82d
  003 tolerance 1 field 4 degree 1 groups 7                              bbc8d17e
  004 5f485657de 566d77f13a 41cd58e953 e6ba374a7f c41b13c03b c4199e580d  d40b939b
  005 5608ac64a2                                                         e59b66c6
  006 end seal 423d35f452a1f0a2                                          17b8f83a
  """

const check_with_ledger = "check deeds page.txt --ledger ledger.txt"
const check_with_both = "{check_with_list} --ledger ledger.txt"

fn move_file(from: Str, to: Str) {
  contents = read_file("deeds/{from}") else panic("there's no {from}")
  remove_file("deeds/{from}")
  write_file("deeds/{to}", contents)
}

fn move_box(from: Str, to: Str) {
  for number in 1..=4 { move_file("{from}/{number}.txt", "{to}/{number}.txt") }
}

fn save_page(options: Str = "") {
  write_file("page.txt", run_command("record deeds {options}").stdout)
}

fn save_list() { write_file("names.txt", run_command("list deeds").stdout) }

test "with a ledger, the page alone checks a tidied archive" with scenarios {
  with_boxes(() => {
    move_box("box1", "box01")
    for name in ["box2/Thumbs.db", "inbox/more/new.txt", "inbox/new.txt"] {
      write_file("deeds/{name}", "x")
    }

    write_file(
      "ledger.txt",
      "# tidied in May\r\nmoved box1/ -> box01/\r\n\r\nadded box2/Thumbs.db\r\nadded inbox",
    )
    intact = verdict(0, ["INTACT: no change in 12 files", "ledger: 4 moved, 3 added"])
    expect run_command(check_with_ledger) == intact

    // A file that's set aside isn't read.
    deny("deeds/inbox/new.txt")
    expect run_command(check_with_ledger) == intact
  })
}

test "a changed file that was moved twice is given both its names" with scenarios {
  with_boxes(() => {
    move_box("box2", "old/box2")
    write_file("deeds/old/box2/note.txt", "n\n")
    remove_file("deeds/old/box2/3.txt")
    write_file("deeds/three.txt", "damaged\n")
    write_file(
      "ledger.txt",
      "added box2/note.txt\nmoved box2 -> old/box2\nmoved box7 -> box8\n"
        + "moved old/box2/3.txt -> three.txt\n",
    )
    expect run_command(check_with_ledger) == CommandResult {
      ..verdict(1, [
        "CHANGED: 1 of 12 files",
        "changed 11 box2/3.txt -> three.txt",
        "ledger: 4 moved, 1 added",
      ]),
      stderr: "onepage: ledger line 3 covers no file\n",
    }
  })
}

test "a moved file that's a suspect or can't be read is given both its names" with scenarios {
  with_twelve_deeds(() => {
    move_file("101.txt", "a\tb")
    move_file("102.txt", "c")
    write_file("ledger.txt", "moved 101.txt -> a\tb\nmoved 102.txt -> c")
    write_file("deeds/a\tb", "oops")
    deny("deeds/c")
    expect run_command(check_with_ledger) == verdict(3, [
      "INCONCLUSIVE: 2 suspects remain, and the tolerance is 1; some may be unchanged",
      `suspect 1 101.txt -> a\x09b`,
      "unreadable 2 102.txt -> c (access is denied)",
      "ledger: 2 moved, 0 added",
    ])
  })
}

test "a lost file is missing though another has its name now" with scenarios {
  with_boxes(() => {
    write_file(
      "page.txt",
      """
        001 onepage format 1 recorded 2027-01-08                               08b79420
        002 files 12 names ee333835d4bac2ac                                    5ee6a82d
        003 tolerance 2 field 4 degree 1 groups 11                             605edbfc
        004 5f485657de 566d77f13a 41cd58e953 e6ba374a7f 2f13f4c1d9 1d23eaf92f  ccf916e3
        005 a258727cab efad0c4537 c41b13c03b c4199e580d 5608ac64a2             7ad3c2dd
        006 end seal f409231f971df4eb                                          cde48f7e
        """,
    )
    save_list()
    move_box("box2", "box3")
    move_box("box1", "box2")
    write_file("ledger.txt", "moved box2 -> box3\nmoved box1 -> box2\n")
    write_file("deeds/box2/4.txt", "damaged\n")
    remove_file("deeds/box3/2.txt")
    for name in ["box10/stray", "box2/stray", "box20"] { write_file("deeds/{name}", "s") }
    expect run_command(check_with_both) == verdict(1, [
      "CHANGED: 2 of 12 files, and 3 added",
      "changed 4 box1/4.txt -> box2/4.txt",
      "missing 10 box2/2.txt",
      "added box10/stray",
      "added box2/stray",
      "added box20",
      "ledger: 7 moved, 0 added",
    ])
  })
}

test "two folders can swap names, and a new list is then advised with the ledger" with scenarios {
  with_boxes(() => {
    move_box("box1", "tmp")
    move_box("box2", "box1")
    move_box("tmp", "box2")
    write_file("ledger.txt", "moved box1 -> tmp\nmoved box2 -> box1\nmoved tmp -> box2\n")
    write_file("names.txt", "1 box1/1.txt\n")
    intact = verdict(0, ["INTACT: no change in 12 files", "ledger: 8 moved, 0 added"])
    expect run_command(check_with_both) == CommandResult {
      ..intact,
      stderr: "onepage: the list doesn't match the page;"
        + " make a new one with `onepage list --ledger` while the names still match\n",
    }

    write_file("names.txt", run_command(list_with_ledger).stdout)
    expect run_command(check_with_both) == intact
  })
}

test "a file that's back under its own name isn't counted as moved" with scenarios {
  with_twelve_deeds(() => {
    write_file("ledger.txt", each("", "moved 104.txt -> a\nmoved a -> 104.txt"))
    write_file(deed(104), "oops")
    expect run_command(check_with_ledger)
      == verdict(1, ["CHANGED: 1 of 12 files", "changed 4 104.txt", "ledger: 0 moved, 0 added"])
  })
}

test "a moved file that's lost during the check isn't counted as moved" with scenarios {
  with_twelve_deeds(() => {
    move_file("107.txt", "seven")
    write_file("ledger.txt", "moved 107.txt -> seven")
    expect run_held_at("deeds/seven", check_with_ledger, () => remove_file("deeds/seven"))
      == verdict(1, ["CHANGED: 1 of 12 files", "missing 7 107.txt", "ledger: 0 moved, 0 added"])
  })
}

test "a report that the traced names differ counts those, and has no ledger line" with scenarios {
  with_twelve_deeds(() => {
    write_file("ledger.txt", "added 101.txt")
    expect run_command(check_with_ledger) == verdict(3, [
      "INCONCLUSIVE: files were added, removed or renamed (the page has 12, and the archive 11)",
    ])
  })
}

test "a refused ledger stops a check, and a bad list is still reported" with scenarios {
  with_twelve_deeds(() => {
    stderr = each_refused_ledger()
    expect run_command(check_with_ledger) == CommandResult { exit_code: 2, stderr }
    write_file("names.txt", list_lines(1, 6))
    expect run_command(check_with_both)
      == CommandResult { exit_code: 2, stderr: list_not_used + stderr }
  })
}

test "a bad page comes before any ledger" with scenarios {
  with_twelve_deeds(() => {
    _ = each_refused_ledger()
    write_file("page.txt", page_of_twelve.replace("files 12", "files 21"))
    expect run_command(check_with_ledger)
      == verdict(4, ["BAD PAGE: line 2 of the input fails its check"])
  })
}

test "slips in a ledger are given by their lines, before the archive is opened" with scenarios {
  with_boxes(() => {
    write_file("ledger.txt", "# slips\nmoved box1 box01\nadded ../outside\n")
    expect run_command(check_with_ledger.replace("deeds", each("deeds", "nowhere")))
      == refusal(2, "ledger line 2 is malformed\nonepage: ledger line 3 is malformed")
  })
}

test "a folder that was copied and not moved is refused" with scenarios {
  with_boxes(() => {
    save_list()
    for number in 1..=4 {
      write_file("deeds/box01/{number}.txt", "deed {number} of box1\n")
    }

    write_file("ledger.txt", "moved box1 -> box01\n")
    expect run_command(check_with_both)
      == refusal(2, "box01/1.txt and box1/1.txt both trace to box1/1.txt")
  })
}

test "a move into an occupied folder is refused, if the list shows it" with scenarios {
  on_machine(() => {
    for number, word in ["one", "two", "three"] {
      write_file("deeds/box1/{number + 1}.txt", "{word}\n")
    }

    write_file(
      "page.txt",
      """
        001 onepage format 1 recorded 2027-01-08                               08b79420
        002 files 3 names fe33a4aa2fb40705                                     58daa722
        003 tolerance 1 field 2 degree 0 groups 3                              cebb754a
        004 22b5760957 38a1f25553 bcca92a0d4                                   aeda3c4b
        005 end seal 42c74b995227aebf                                          1efbc354
        """,
    )
    write_file("names.txt", "1 box1/1.txt\n2 box1/2.txt\n3 loose/3.txt\n")
    write_file("ledger.txt", "moved loose -> box1\n")
    expect run_command(check_with_both) == refusal(2, "ledger line 1 covers a recorded file")

    write_file("ledger.txt", "moved loose/3.txt -> box1/3.txt\n")
    expect run_command(check_with_both)
      == verdict(0, ["INTACT: no change in 3 files", "ledger: 1 moved, 0 added"])
  })
}

test "a move onto a lost folder's name is refused, unless that's moved away first" with scenarios {
  with_boxes(() => {
    save_page("-t 4")
    save_list()
    for number in 1..=4 { remove_file("deeds/box1/{number}.txt") }
    move_box("box2", "box1")
    write_file("ledger.txt", "moved box2 -> box1")
    expect run_command(check_with_both) == refusal(2, "ledger line 1 covers a recorded file")

    write_file("ledger.txt", "moved box1 -> lost/box1\nmoved box2 -> box1")
    expect run_command(check_with_both) == CommandResult {
      ..verdict(1, [
        "CHANGED: 4 of 12 files",
        "missing 1 box1/1.txt",
        "missing 2 box1/2.txt",
        "missing 3 box1/3.txt",
        "missing 4 box1/4.txt",
        "ledger: 4 moved, 0 added",
      ]),
      stderr: "onepage: ledger line 1 covers no file\n",
    }
  })
}

test "a damaged file can't be passed off as added" with scenarios {
  with_twelve_deeds(() => {
    save_list()
    write_file(deed(104), "oops")
    write_file("ledger.txt", "# hide them\nadded 104.txt\nadded 101.txt")
    expect run_command(check_with_both) == refusal(2, "ledger line 2 covers a recorded file")

    // A list that the page doesn't vouch for shows nothing.
    write_file("names.txt", list_lines(1, 6))
    expect run_command(check_with_both).exit_code == 3
  })
}

test "while the traced names match, a list doesn't get an entry refused" with scenarios {
  with_twelve_deeds(() => {
    save_list()
    write_file("deeds/a", "")
    write_file("ledger.txt", "moved 101.txt -> a\nadded a")
    expect run_command(check_with_both) == CommandResult {
      ..verdict(0, ["INTACT: no change in 12 files", "ledger: 0 moved, 1 added"]),
      stderr: "onepage: ledger line 1 covers no file\n",
    }

    remove_file(deed(112))
    expect run_command(check_with_both)
      == refusal(2, "ledger line 1 covers no file\nonepage: ledger line 2 covers a recorded file")
  })
}

// There are few names, so that moves often nest, follow each other and reuse a name.
type Part = box1 | box2 | box10 | attic
type Spot { folder: Part?, last: Part, number: u8? }
type Step = move(Spot, Spot) | add(Spot)

fn Spot.name(self) -> Text {
  above: Text = if @folder is some(folder) { "{folder.name}/" } else { "" }
  below: Text = if @number is some(number) { "/{number % 4 + 1}.txt" } else { "" }
  "{above}{@last.name}{below}"
}

fn Step.line(self) -> Text {
  match self {
    :move(from, to) => "moved {from.name()} -> {to.name()}\n"
    :add(spot) => "added {spot.name()}\n"
  }
}

fn is_under(name: Str, cover: Str) -> Bool { "{name}/".starts_with("{cover}/") }

// Takes a step, unless a file is in its way. Added files go at the end of `names`.
fn take_step(step: Step, edit names: List<Text>) -> Bool {
  to = match step {
    :move(_, spot) | :add(spot) => spot.name()
  }

  if names.any(name => is_under(name, to) or is_under(to, name)) { return false }
  match step {
    :move(from, _) => for edit name in names {
      if is_under(name, from.name()) { name = to + name[from.name().size..] }
    }
    :add(_) => names.push(to)
  }

  true
}

// Copies the boxes' files into the folder `later`, under the names that the steps give them, and
// returns those names. The steps go in ledger.txt, even those that are marked as not taken.
fn rearrange(steps: [(Step, Bool)]) -> List<Text> {
  var names = names_in_boxes(), typed = ""
  for (step, is_taken) in steps {
    if not is_taken or take_step(step, edit names) { typed.add(step.line()) }
  }

  for file, name in names {
    if file >= 12 {
      write_file("later/{name}", "stray")
    } else if read_file("deeds/{names_in_boxes()[file]}") is some(contents) {
      write_file("later/{name}", contents)
    }
  }

  write_file("ledger.txt", typed)
  names
}

// Takes every step that it writes down, so the ledger is true.
fn rearrange_truly(steps: [Step]) -> List<Text> { rearrange(steps.map(step => (step, true))) }

fn names_in_boxes() -> List<Text> {
  ["box1", "box10", "box2"].flat_map(box => List.filled_by(4, at => "{box}/{at + 1}.txt"))
}

type FileIndex = Int where 0 <= it < 12
type Harm = change(FileIndex) | lose(FileIndex)

fn do_harm(harm: Harm) {
  match harm {
    :change(file) => write_file("deeds/{names_in_boxes()[file]}", "damaged")
    :lose(file) => remove_file("deeds/{names_in_boxes()[file]}")
  }
}

test "with a true ledger, the same files are blamed as if nothing had moved" (
  steps: List<Step>,
  first: Harm?,
  second: Harm?,
) with scenarios {
  with_boxes(() => {
    save_list()
    if first is some(harm) { do_harm(harm) }
    if second is some(harm) and harm != first { do_harm(harm) }
    unmoved = run_command(check_with_list)

    names = rearrange_truly(steps)
    found = run_command(check_with_both.replace("deeds", "later"))
    expect found.exit_code == unmoved.exit_code

    var expected = List<Text>()
    for row in unmoved.stdout.lines() {
      file = names_in_boxes().find_where(name => row.ends_with(" {name}"))
      expected.push(match file {
        some(at) if names[at] != names_in_boxes()[at] and not row.starts_with("missing") =>
          "{row} -> {names[at]}"
        else => row
      })
    }

    var moved = 0
    for file, name in names_in_boxes() {
      if names[file] != name and read_file("deeds/{name}") is not none { moved += 1 }
    }

    expected.push("ledger: {moved} moved, {names.size - 12} added")
    expect found.stdout == expected.join("\n") + "\n"
  })
}

// The files are all alike, so any of them could stand in for the one that's harmed.
test "no ledger hides damage, or makes one file do for two" (steps: List<(Step, Bool)>, harm: Harm)
    with scenarios {
  on_machine(() => {
    for name in names_in_boxes() { write_file("deeds/{name}", "deed") }
    save_page()
    save_list()
    do_harm(harm)
    _ = rearrange(steps)
    for command in [check_with_ledger, check_with_both] {
      expect run_command(command.replace("deeds", "later")).exit_code is 1 | 2 | 3
    }
  })
}

test "a ledger that leads a lost file to its twin doesn't hide the loss" with scenarios {
  on_machine(() => {
    for name in ["a", "b"] { write_file("deeds/{name}", "deed") }
    save_page()
    save_list()
    remove_file("deeds/a")
    write_file("ledger.txt", "moved b -> c\nmoved a -> b")
    expect run_command(check_with_both) == CommandResult {
      ..verdict(1, ["CHANGED: 1 of 2 files", "missing 2 b", "ledger: 1 moved, 0 added"]),
      stderr: "onepage: ledger line 1 covers no file\n",
    }
  })
}

test "whatever fails, a check with a ledger gives the true verdict or none" with scenarios {
  on_machine(() => {
    for name in ["a", "box/b"] { write_file("deeds/{name}", "deed") }
    save_page()
    remove_file("deeds/box/b")
    write_file("deeds/old/b", each("deed", "dead"))
    write_file("ledger.txt", "moved box -> old")
    truth = run_command(check_with_ledger)
    found = simulate(() => run_command(check_with_ledger))
    expect found.exit_code is not (0 | 1 | 4)
      or (found.exit_code, found.stdout) == (truth.exit_code, truth.stdout)
  })
}

fn add_clutter(names: [Str]) {
  for name in names { write_file("deeds/{name}", "clutter") }
}

test "files and folders of an ignored name are passed over, and damage isn't" with scenarios {
  with_boxes(() => {
    add_clutter(["@eaDir/index", "box10/@eaDir/3.txt/small.jpg", "box2/@eaDir"])
    expect page.read(run_command("record deeds -t 1 --ignore @eaDir").stdout).sums
      == page.read(page_of_boxes).sums
    write_file("deeds/box10/3.txt", "damaged\n")
    expect run_command("check deeds page.txt --ignore @eaDir")
      == verdict(1, ["CHANGED: 1 of 12 files", "changed 7 box10/3.txt"])
  })
}

test "an ignored name is matched whole, with no wildcards or escapes" with scenarios {
  others = ["box10/thumbs.db", "box2/Thumbs.db.bak", "box2/old Thumbs.db"]
  with_boxes(() => {
    save_list()
    add_clutter(["box1/Thumbs.db", "box1/*.bak", others[0], others[1], others[2]])
    more = each("", `--ignore '\x74humbs.db'`, "--ignore Thumbs --ignore Thumbs.db")
    expect run_command("{check_with_list} --ignore Thumbs.db --ignore '*.bak' {more}")
      == verdict(1, [
        "CHANGED: 0 of 12 files, and 3 added",
        "added box10/thumbs.db",
        "added box2/Thumbs.db.bak",
        "added box2/old Thumbs.db",
      ])
  })
}

test "ignored files aren't counted when the names differ" with scenarios {
  with_boxes(() => {
    add_clutter([".DS_Store", "box1/.DS_Store", "box10/note.txt"])
    expect run_command("check deeds page.txt --ignore .DS_Store") == verdict(3, [
      "INCONCLUSIVE: files were added, removed or renamed (the page has 12, and the archive 13)",
    ])
  })
}

test "a ledger doesn't see ignored files" with scenarios {
  with_boxes(() => {
    add_clutter(["box01/Thumbs.db", "box10/Thumbs.db", "inbox/Thumbs.db", "inbox/new.txt"])
    move_box("box1", "box01")
    write_file("ledger.txt", "moved box1 -> box01\nadded box10/Thumbs.db\nadded inbox\n")
    expect run_command("{check_with_ledger} --ignore Thumbs.db") == CommandResult {
      ..verdict(0, ["INTACT: no change in 12 files", "ledger: 4 moved, 1 added"]),
      stderr: "onepage: ledger line 2 covers no file\n",
    }
  })
}

test "the archive's own folder is never ignored" with scenarios {
  on_machine(() => {
    for name in [
      ".DS_Store", "a.txt", "box/.DS_Store", "box/b.txt", "box/deeds/c.txt", "deeds.txt",
    ] {
      write_file("deeds/{name}", "x")
    }

    expect run_command("list deeds --ignore deeds --ignore .DS_Store")
      == verdict(0, ["1 a.txt", "2 box/b.txt", "3 deeds.txt"])
  })
}

test "any name that a file can have can be ignored" with scenarios {
  name = each("-x", "--list", "...", " ", "a,b", "a=b", `a\b`)
  with_boxes(() => {
    add_clutter([name])
    expect run_command("check deeds page.txt --ignore '{name}'")
      == verdict(0, ["INTACT: no change in 12 files"])
  })
}

test "--ignore refuses a name that no file can have" with scenarios {
  with_boxes(() => {
    add_clutter(["box/Thumbs.db"])
    command = each("list deeds", "record deeds", "check deeds page.txt")
    name = each("box/Thumbs.db", "", ".", "..", "/", "box/")
    found = run_command("{command} --ignore Thumbs.db --ignore '{name}'")
    expect found.exit_code == 2 and found.stdout == "" and found.stderr.contains("--ignore")
  })
}

test "record refuses an archive with nothing but ignored files" with scenarios {
  on_machine(() => {
    for name in ["Thumbs.db", "box/Thumbs.db"] { write_file("deeds/{name}", "x") }
    expect run_command("record deeds --ignore Thumbs.db") == refusal(2, "the archive has no files")
  })
}

test "a new list is advised with --ignore, after any --ledger" with scenarios {
  with_boxes(() => {
    add_clutter([".DS_Store", "box1/.DS_Store", "box10/Thumbs.db", "box2/scans/Thumbs.db"])
    ignoring = "--ignore .DS_Store --ignore Thumbs.db --ignore desktop.ini"
    write_file("names.txt", "1 box1/1.txt\n")
    expect run_command("check deeds page.txt {ignoring} --list names.txt") == CommandResult {
      stdout: "INTACT: no change in 12 files\n",
      stderr: "onepage: the list doesn't match the page;"
        + " make a new one with `onepage list --ignore` while the names still match\n",
    }

    write_file("ledger.txt", "")
    remove_file("names.txt")
    expect run_command("{check_with_list} {ignoring} --ledger ledger.txt").stderr
      == "onepage: can't read the list names.txt: no such file or folder;"
        + " make a new one with `onepage list --ledger --ignore` while the names still match\n"

    write_file("names.txt", run_command("{list_with_ledger} {ignoring}").stdout)
    expect run_command("{check_with_both} {ignoring}")
      == verdict(0, ["INTACT: no change in 12 files", "ledger: 0 moved, 0 added"])
  })
}

test "a recorded file that's ignored is neither read nor blamed" with scenarios {
  (name, covered) = each(("3.txt", "box1/3.txt"), ("box10", "box10/1.txt"))
  with_boxes(() => {
    save_list()
    match each(0..3) {
      0 => {}
      1 => write_file("deeds/{covered}", "damaged")
      else => remove_file("deeds/{covered}")
    }

    write_file("ledger.txt", "")
    expect run_command("{each(check_with_list, check_with_both)} --ignore {name}")
      == refusal(2, "--ignore covers the recorded file {covered}")
    expect run_command("check deeds page.txt --ignore {name}").exit_code == 3
  })
}

test "a file that only traces to an ignored name is still checked" with scenarios {
  with_boxes(() => {
    save_list()
    move_box("box1", "box01")
    write_file("deeds/box1/1.txt", "clutter")
    write_file("ledger.txt", "moved box1 -> box01")
    expect run_command("{check_with_both} --ignore box1")
      == verdict(0, ["INTACT: no change in 12 files", "ledger: 4 moved, 0 added"])

    remove_file("deeds/box10/1.txt")
    expect run_command("{check_with_both} --ignore box1")
      == verdict(1, ["CHANGED: 1 of 12 files", "missing 5 box10/1.txt", "ledger: 4 moved, 0 added"])
  })
}

test "a file that the ledger leaves under an ignored name isn't blamed" with scenarios {
  with_boxes(() => {
    save_page("-t 3")
    save_list()
    move_file("box1/2.txt", "trash/2.txt")
    if each(false, true) { remove_file("deeds/trash/2.txt") }
    write_file("ledger.txt", "moved box1/2.txt -> trash/2.txt\n")
    expect run_command("{check_with_both} --ignore trash") == refusal(
      2,
      "ledger line 1 covers no file\nonepage: --ignore covers the recorded file box1/2.txt",
    )

    // Without a good list, the names just differ.
    expect run_command("{check_with_ledger} --ignore trash") == CommandResult {
      ..verdict(3, [
        "INCONCLUSIVE: files were added, removed or renamed (the page has 12, and the archive 11)",
      ]),
      stderr: "onepage: ledger line 1 covers no file\n",
    }
  })
}

test "a refusal names the first recorded file that was ignored or came to be" with scenarios {
  with_boxes(() => {
    (clutter, first) = each(("box2/Thumbs.db", "box10/3.txt"), ("box1/Thumbs.db", "box1/Thumbs.db"))
    write_file("deeds/{clutter}", "t")
    save_page()
    save_list()
    move_box("box10", "old/box10")
    move_file("old/box10/3.txt", "old/Thumbs.db")
    write_file("ledger.txt", "moved box10 -> old/box10\nmoved old/box10/3.txt -> old/Thumbs.db\n")
    expect run_command("{check_with_both} --ignore Thumbs.db") == refusal(
      2,
      "ledger line 2 covers no file\nonepage: --ignore covers the recorded file {first}",
    )
  })
}

test "a lost file that only passed through an ignored name is missing" with scenarios {
  with_boxes(() => {
    save_page("-t 3")
    save_list()
    move_box("box10", "kept")
    remove_file("deeds/kept/1.txt")
    write_file("deeds/trash/junk", "j")
    write_file("ledger.txt", "moved box10 -> trash/box10\nmoved trash/box10 -> kept\n")
    expect run_command("{check_with_both} --ignore trash --ignore .DS_Store")
      == verdict(1, ["CHANGED: 1 of 12 files", "missing 5 box10/1.txt", "ledger: 3 moved, 0 added"])
  })
}

test "with a true ledger, whatever is ignored, only a harmed file is blamed" (
  steps: List<Step>,
  ignored: Part,
  harm: Harm?,
) with scenarios {
  with_boxes(() => {
    save_list()
    if harm is some(done) { do_harm(done) }
    names = rearrange_truly(steps)
    command = check_with_both.replace("deeds", "later")
    found = run_command("{command} --ignore {ignored.name}")

    // The check is refused for a file that can't be looked at, and is otherwise as with none
    // ignored.
    covered = names_in_boxes().filter_map(recorded => {
      place = names[try names_in_boxes().find(recorded)]
      is_lost = read_file("later/{place}") is none
      is_covered =
        place.split('/').has(ignored.name) or (is_lost and recorded.split('/').has(ignored.name))
      if is_covered { copy recorded } else { none }
    })

    if covered.first() is some(first) {
      expect found.exit_code == 2 and found.stdout == ""
      expect found.stderr.ends_with("onepage: --ignore covers the recorded file {first}\n")
    } else {
      expect found.exit_code == (if harm is none { 0 } else { 1 })
      expect found.stdout.cut_text("ledger: ").0
        == run_command(command).stdout.cut_text("ledger: ").0
    }
  })
}

// A file at the top of the archive or in a folder, which may be new or have a lost file's name.
type Clutter { above: Spot?, is_in_folder: Bool }

fn Clutter.name(self) -> Text {
  above: Text = if @above is some(spot) { "{spot.name()}/" } else { "" }
  "{above}{if @is_in_folder { "lost+found/box1/1.txt" } else { "Thumbs.db" }}"
}

test "clutter under an ignored name changes no page, list, report or exit code" (
  clutter: List<Clutter>,
  steps: List<(Step, Bool)>,
  harm: Harm?,
) with scenarios {
  with_boxes(() => {
    save_list()
    if harm is some(done) { do_harm(done) }
    names = rearrange(steps)
    commands = [
      "record deeds",
      "list deeds",
      list_with_ledger,
      check_with_list,
      check_with_both,
    ].map(command => command.replace("deeds", "later"))
    before = commands.map(command => run_command(command))

    files = names.filter(name => read_file("later/{name}") is not none)
    for piece in clutter {
      if not files.any(file => is_under(piece.name(), file)) {
        write_file("later/{piece.name()}", "clutter")
      }
    }

    expect commands.map(command => run_command("{command} --ignore Thumbs.db --ignore lost+found"))
      == before
  })
}

fn rename(from: Str, to: Str) {
  main_host().run_function(() => io.Folder.open_to_edit(".").rename(from, to))
}

fn stall(path: Text?) {
  expect main_host().edit_disk((edit disk) => disk.stall(path)) or path is none
}

// Runs a command, and holds it up at this file or folder while something else happens.
fn run_held_at(path: Str, command: Str, meanwhile: fn()) -> CommandResult {
  stall(path)
  running = start_command(command)
  wait(1s)
  meanwhile()
  stall(none)
  exit_code = running.wait_for_exit(1m) else panic("the command didn't end")
  CommandResult { exit_code, stdout: running.stdout(), stderr: running.stderr() }
}

const archive_changed = "the archive changed while it was being listed"

test "a file or a folder that's moved during the listing isn't dropped" with scenarios {
  with_boxes(() => {
    save_list()
    write_file("ledger.txt", "")
    (from, to) = each(("box2", "box2-old"), ("box2/4.txt", "box1/5.txt"))
    command = each("record deeds", "list deeds", check_with_both)
    expect run_held_at("deeds/box10", command, () => rename("deeds/{from}", "deeds/{to}"))
      == refusal(2, archive_changed)
  })
}

test "clutter that appears while a deep tree is listed isn't a change" with scenarios {
  on_machine(() => {
    deep = "d/".repeat(70) + "deed"
    for name in [deep, "d/z/deed"] { write_file("deeds/{name}", "deed") }
    write_file("deeds/d/clutter", "")
    expect run_held_at(
      "deeds/{"d/".repeat(69)}d",
      "list deeds --ignore clutter --ignore .DS_Store",
      () => { rename("deeds/d/clutter", "deeds/d/.DS_Store") },
    ) == verdict(0, ["1 {deep}", "2 d/z/deed"])
  })
}

// How many file operations a command gets through before the next change. One walk of the boxes
// takes about twenty.
type Gap = Int where 1 <= it <= 50

// Runs `list`, and calls `change` with each gap's index once that gap has passed. Also returns each
// list that was true meanwhile.
fn list_with_gaps(
  options: Str,
  gaps: [Gap],
  change: concurrent fn(Int),
) -> (CommandResult, List<Text>) {
  var lists: List<Text> = [true_list()]
  found = run_held_at("deeds", "list deeds {options}", () => {
    for index, gap in gaps {
      (_, changed) = sim.pause_at_file_operation(
        gap,
        1m,
        () => {
          stall(none)
          wait(1s)
        },
        _ => {
          change(index)
          now = true_list()
          stall("deeds")
          now
        },
      )
      lists.push(changed else break)
    }
  })

  (found, lists)
}

// What `list` should print now, by the library's own walk.
fn true_list() -> Text {
  found = main_host().run_function(() => io.walk("deeds", _ => true))
  names = found
    .filter(entry => entry.stat.kind is not :folder and not entry.name.ends_with("Thumbs.db"))
    .map(entry => copy entry.name)
  var text = ""
  for file, name in names.sorted() { text.add("{file + 1} {name}\n") }
  text
}

// The same file is moved each time, so that it can dodge several walks.
type Change = move_deed(to: Part) | move_box(Part, to: Part) | add(Part) | lose(Part)

fn make_change(change: Change) {
  (from, to) = match change {
    :move_deed(box) => (
      "deeds/{true_list().words().first_where(word => word.ends_with("/deed")) else "nowhere"}",
      "deeds/{box.name}/deed",
    )
    :move_box(box, other) => ("deeds/{box.name}", "deeds/{other.name}")
    :add(box) => ("outside/new", "deeds/{box.name}/new")
    :lose(box) => ("deeds/{box.name}/1.txt", "outside/lost")
  }

  is_possible = main_host().run_function(() => {
    here = io.Folder.open_to_read(".")
    here.exists(from) and not here.exists(to) and here.exists(to.cut_last('/').0)
  })

  if is_possible { rename(from, to) }
}

// Expects that `list` prints names that the archive had at one time, or says that it changed.
fn expect_true_list(options: Str, changes: [(Gap, Change)]) {
  with_boxes(() => {
    write_file("deeds/box2/deed", "deed")
    write_file("outside/new", "")
    gaps = changes.map(((gap, _)) => gap)
    (found, lists) = list_with_gaps(options, gaps, index => make_change(changes[index].1))
    expect lists.any(stdout => found == CommandResult { stdout })
      or (lists.size > 1 and found == refusal(2, archive_changed))
  })
}

test "whenever a change comes, a list has names that the archive had together" with scenarios {
  change: Change = each(
    Change.move_deed(:box1),
    Change.move_box(:box2, :attic),
    Change.add(:box1),
    Change.lose(:box2),
  )
  expect_true_list(each("", "--ignore Thumbs.db"), [(each(1..=50), change)])
}

test "after any number of changes, a list has names that the archive had together" (
  changes: List<(Gap, Change)>,
) with scenarios {
  expect_true_list("", changes)
}

test "a file that keeps moving to and fro isn't left off a list" with scenarios {
  (there, back) = (each(1..=25), each(1..=25))
  round: List<(Gap, Change)> = [(there, :move_deed(:box1)), (back, :move_deed(:box2))]
  expect_true_list("", List.filled(5, round).join([]))
}

test "with --ignore, three changes can't hide a file from a list" (changes: [(Gap, Change); 3])
    with scenarios {
  expect_true_list("--ignore Thumbs.db", changes)
}

test "with --ignore, a folder that's renamed ahead of each walk isn't left off a list"
    with scenarios {
  names: List<Part> = [:box2, :attic]
  (first, later) = (each(1..=25), each(1..=25))
  changes: List<(Gap, Change)> = List.filled_by(8, index => {
    (if index == 0 { first } else { later }, :move_box(names[index % 2], names[1 - index % 2]))
  })

  expect_true_list("--ignore Thumbs.db", changes)
}

test "an empty folder that appears during the listing isn't a change" with scenarios {
  with_boxes(() => {
    gap = each(1..=50)
    (found, lists) = list_with_gaps("", [gap], _ => {
      main_host().run_function(() => io.make_folders("deeds/box1/empty"))
    })

    // The longest gap outlasts the command, so no moment is left out.
    expect gap < 50 or lists.size == 1
    expect found == CommandResult { stdout: true_list() }
  })
}

test "however much clutter comes and goes, it isn't a change" (gaps: List<Gap>) with scenarios {
  with_boxes(() => {
    write_file("deeds/box1/Thumbs.db", "clutter")
    (found, _) = list_with_gaps("--ignore Thumbs.db", gaps, index => {
      boxes = ["box1", "box2"]
      rename("deeds/{boxes[index % 2]}/Thumbs.db", "deeds/{boxes[1 - index % 2]}/Thumbs.db")
    })

    expect found == CommandResult { stdout: true_list() }
  })
}

// Runs a check, and holds it up at its last file while something else happens.
fn check_while(command: Str, meanwhile: fn()) -> CommandResult {
  run_held_at("deeds/box2/4.txt", command, meanwhile)
}

test "a new list isn't advised if a file is lost once it's been read" with scenarios {
  with_boxes(() => {
    write_file("names.txt", "1 box1/1.txt\n")
    expect check_while(check_with_list, () => remove_file("deeds/box1/1.txt"))
      == CommandResult { stdout: "INTACT: no change in 12 files\n", stderr: list_not_used }
  })
}

// Does each thing that can happen to an archive in turn.
fn each_event() {
  match each(0..11) {
    0 => {}
    1 => write_file("deeds/box1/1.txt", "damaged")
    2 => write_file("deeds/box1/Thumbs.db", "clutter")
    3 => main_host().run_function(() => io.make_folders("deeds/empty"))
    4 => remove_file("deeds/{each("box1/1.txt", "box10/4.txt")}")
    5 => write_file("deeds/{each("a", "box10/5.txt", "z/z")}", "new")
    6 => rename("deeds/box1/1.txt", "deeds/{each("box1/0.txt", "box10/5.txt", "Thumbs.db")}")
    7 => rename("deeds/box1", "deeds/box01")
    8 => deny("deeds/box1")
    9 => rename("deeds", "deeds-old")
    else => {
      rename("deeds", "deeds-old")
      write_file("deeds/a", "another archive")
    }
  }
}

test "whatever happens during a check, a new list is advised just if it would be good"
    with scenarios {
  with_boxes(() => {
    if each(true, false) { write_file("names.txt", "1 box1/1.txt\n") }
    write_file("ledger.txt", "moved box2/1.txt -> box2/0.txt")
    options = each("--ignore Thumbs.db", "--ignore Thumbs.db --ledger ledger.txt")
    if options.contains("--ledger") { rename("deeds/box2/1.txt", "deeds/box2/0.txt") }
    right_list = run_command("list deeds {options}")
    undisturbed = run_command("{check_with_list} {options}")
    expect undisturbed.stderr.contains("make a new one")

    found = check_while("{check_with_list} {options}", each_event)
    stderr: Text = if run_command("list deeds {options}") == right_list {
      undisturbed.stderr
    } else if read_file("names.txt") is none {
      "onepage: names.txt: no such file or folder\n"
    } else {
      list_not_used
    }

    expect found == CommandResult { ..undisturbed, stderr }
  })
}

test "an option that takes one value can't be given twice" with scenarios {
  (command, option) = each(
    ("check deeds page.txt --list names.txt --ledger 2026.txt --ledger 2027.txt", "--ledger"),
    ("list deeds --ledger 2026.txt --ledger=2026.txt", "--ledger"),
    ("check deeds page.txt --list old.txt --list names.txt", "--list"),
    ("record deeds --tolerance 1 --tolerance 2", "--tolerance"),
    ("record deeds -t 3 --tolerance 3", "--tolerance"),
    ("record -t1 deeds -t2", "--tolerance"),
  )
  with_boxes(() => {
    save_list()
    move_file("box1/1.txt", "a.txt")
    move_file("box1/2.txt", "b.txt")
    write_file("2026.txt", "moved box1/1.txt -> a.txt\n")
    write_file("2027.txt", "moved box1/2.txt -> b.txt\n")
    found = run_command(command)
    expect found.exit_code == 2 and found.stdout == ""
    expect found.stderr.contains("{option} was given twice")

    // Nothing is read first.
    expect run_command(command.replace("deeds", "nowhere").replace("page.txt", "names.txt"))
      == found
  })
}

fn make_link(target: Path, name: Str) {
  top: Path = "deeds"
  at = top.inside(name) else panic("the names stay inside")
  main_host().run_function(() => file_details.make_symlink(target, at))
}

fn link_warning(count: Int, first: Str) -> Text {
  "onepage: symbolic links aren't followed, so what's beyond them isn't covered"
    + " ({count} found; the first is {first})\n"
}

test "record warns that a linked folder isn't covered" with scenarios {
  with_twelve_deeds(() => {
    write_file("out/deed.txt", "deed")
    make_link("../out", "disk2")
    found = run_command("record deeds")
    expect found.exit_code == 0 and page.read(found.stdout).shape.files == 13
    expect found.stderr == link_warning(1, "disk2")

    write_file("page.txt", found.stdout)
    expect run_command("check deeds page.txt") == verdict(0, ["INTACT: no change in 13 files"])
    expect run_command("list deeds") == CommandResult { stdout: "{list_lines(1, 12)}13 disk2\n" }

    // There's no warning without a page.
    deny(deed(101))
    expect run_command("record deeds") == refusal(2, "can't read 101.txt: access is denied")
  })
}

// A walk meets "z" before "box1/z", which comes first in a list.
type LinkName = plain | odd | ignored
type Link { folder: Part?, name: LinkName, is_dangling: Bool }

test "the warning of links counts those that aren't ignored, and gives the first listed" (
  links: List<Link>,
) with scenarios {
  with_boxes(() => {
    write_file("deeds/attic/deed", "deed")
    var made = Set<Text>()
    for link in links {
      above: Text = if link.folder is some(folder) { "{folder.name}/" } else { "" }
      name = above + match link.name {
        :plain => "z"
        :odd => "box1-\t"
        :ignored => "Thumbs.db"
      }

      if not made.has(name) {
        make_link(if link.is_dangling { "nowhere" } else { ".." }, name)
      }

      made.add(name)
    }

    ignoring = "--ignore Thumbs.db --ignore attic"
    listed = run_command("list deeds {ignoring}").stdout
    listed_links = listed.lines().filter(line => not line.ends_with(".txt"))
    found = run_command("record deeds {ignoring}")
    expect found.exit_code == 0 and page.read(found.stdout).shape.files == 12 + listed_links.size
    expect found.stderr == match listed_links.first() {
      some(line) => link_warning(listed_links.size, line.cut(' ').1 else "")
      none => ""
    }
  })
}

const page_of_twelve_at_2 = """
  001 onepage format 1 recorded 2027-01-08                               08b79420
  002 files 12 names 58c9430b5e05ad2d                                    0ef072aa
  003 tolerance 2 field 4 degree 1 groups 11                             605edbfc
  004 91ee29cf18 76a9058916 cffb44d796 076d66c86f e210438379 48ae9557ac  5b735fac
  005 cb39bc1ad3 ea0746023b c0b690dcde b32dac3e1c 6c1b9ddd39             00f3f851
  006 end seal f2c659295d787492                                          2313e889
  """

test "a page that's retyped in capitals, with tabs and CR LF, still names changes" with scenarios {
  with_twelve_deeds(() => {
    write_file(deed(102), "deed 111\n")
    write_file(deed(111), "deed 102\n")
    var typed = "\r\n"
    for line in page_of_twelve_at_2.lines() {
      typed.add("  {line.words().list().join("\t ").upper_ascii()} \r\n\r\n")
    }

    expect run_command("check deeds -", input: typed)
      == verdict(1, ["CHANGED: 2 of 12 files", "changed 2 102.txt", "changed 11 111.txt"])
  })
}

test "beyond the tolerance, an unchanged file may be a suspect" with scenarios {
  with_twelve_deeds(() => {
    for number in [101, 106] { write_file(deed(number), "oops\n") }
    expect run_command("check deeds page.txt") == verdict(3, [
      "INCONCLUSIVE: 4 suspects remain, and the tolerance is 1; some may be unchanged",
      "suspect 1 101.txt",
      "suspect 2 102.txt",
      "suspect 5 105.txt",
      "suspect 6 106.txt",
    ])
  })
}

test "a page with a line that's lost, or from another page, blames no file" with scenarios {
  rows = page_of_twelve_at_2.lines()
  foreign = "004 91ee29cf18 76a9058916 cffb44d796 92e50dee01 e210438379 48ae9557ac  8ba1e508"
  (row, instead, problem) = each(
    (3, "", "line 004 is missing or out of place"),
    (5, "", "the page stops before its end line"),
    (3, foreign, "the lines don't all come from the same page"),
  )
  with_twelve_deeds(() => {
    write_file(deed(104), "oops\n")
    write_file("page.txt", page_of_twelve_at_2.replace(rows[row], instead))
    expect run_command("check deeds page.txt") == verdict(4, ["BAD PAGE: {problem}"])
  })
}

test "a sealed page with one wrong sum blames no file" with scenarios {
  with_twelve_deeds(() => {
    write_file(
      "page.txt",
      """
        001 onepage format 1 recorded 2027-01-08                               08b79420
        002 files 12 names 58c9430b5e05ad2d                                    0ef072aa
        003 tolerance 1 field 4 degree 1 groups 7                              bbc8d17e
        004 91ee29cf19 76a9058916 cffb44d796 076d66c86f c0b690dcde b32dac3e1c  3fb2d042
        005 6c1b9ddd39                                                         3d7c36d6
        006 end seal 12797fef1ff84add                                          dfe2bd2c
        """,
    )
    expect run_command("check deeds page.txt") == verdict(3, [
      "INCONCLUSIVE: a group fails with no suspect in it; a changed file may not be listed",
    ])
  })
}

test "a file that's moved into a folder of its own name is missing" with scenarios {
  with_twelve_deeds(() => {
    save_list()
    move_file("105.txt", "105.txt/scan")
    expect run_command(check_with_list) == verdict(1, [
      "CHANGED: 1 of 12 files, and 1 added",
      "missing 5 105.txt",
      "added 105.txt/scan",
    ])
  })
}

test "a lost folder's files are missing, though another folder has its name" with scenarios {
  on_machine(() => {
    fill_boxes(["box1", "box2", "box3", "box4"], 2)
    write_file(
      "page.txt",
      """
        001 onepage format 1 recorded 2027-01-08                               08b79420
        002 files 8 names 84ec5bcd861cb634                                     b4f7352b
        003 tolerance 2 field 2 degree 0 groups 8                              eafd8101
        004 fc7b32e32c afbd9bff6f 77673e2ae8 94632f8dfa 7a153e9096 95eef8d6b1  e029d8cd
        005 0bd57fea46 a123f3eed3                                              886794c2
        006 end seal 9cd84e4bb7326115                                          adc49b7a
        """,
    )
    save_list()
    for number in 1..=2 { move_file("box4/{number}.txt", "box3/{number}.txt") }
    write_file("ledger.txt", "moved box3 -> lost/box3\nmoved box4 -> box3\n")
    expect run_command(check_with_both) == CommandResult {
      ..verdict(1, [
        "CHANGED: 2 of 8 files",
        "missing 5 box3/1.txt",
        "missing 6 box3/2.txt",
        "ledger: 2 moved, 0 added",
      ]),
      stderr: "onepage: ledger line 1 covers no file\n",
    }
  })
}
