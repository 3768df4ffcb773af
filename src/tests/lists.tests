// How a check uses a list, what it says of a bad one, and when it advises a new one.
import io
import server/scenarios {
  CommandResult, main_host, read_file, remove_file, run_command, write_file,
}
import ./scenes {
  check_with_list, deed, deny, list_lines, list_not_used, page_of_twelve, refusal, rename,
  run_held_at, verdict, with_boxes, with_page, with_twelve_deeds,
}

const advice = "make a new one with `onepage list` while the names still match"

// Puts each kind of list at names.txt in turn, and returns what's wrong with it.
fn each_list() -> Str? {
  right = list_lines(1, 12)
  match each(0..5) {
    0 => {
      write_file("names.txt", each(right, right.replace("\n", "\r\n\r\n"), "\u{feff}{right}"))
      none
    }
    1 => {
      write_file(
        "names.txt",
        each(
          right + "13 113.txt\n",
          right.replace("107.txt", "107.txt "),
          right.replace("107.txt", `107\`),
          list_lines(7, 12) + list_lines(1, 6),
        ),
      )
      "the list doesn't match the page"
    }
    2 => {
      write_file("names.txt", concat([right, [0xff]]))
      "the list doesn't match the page"
    }
    3 => {
      write_file("names.txt/inner", right)
      "can't read the list names.txt: it's a folder"
    }
    else => {
      write_file("names.txt", right)
      deny("names.txt")
      "can't read the list names.txt: access is denied"
    }
  }
}

test "a list with blank lines still names a lost file" with scenarios {
  with_twelve_deeds(() => {
    write_file("names.txt", "\n{list_lines(1, 6)} \t \r\n{list_lines(7, 12)}\n")
    remove_file(deed(107))
    expect run_command(check_with_list)
      == verdict(1, ["CHANGED: 1 of 12 files", "missing 7 107.txt"])
  })
}

test "a list that the page doesn't vouch for isn't used" with scenarios {
  with_page(_ => {
    write_file("names.txt", run_command("list deeds").stdout.replace("009.txt", "009.text"))
    remove_file(deed(5))
    expect run_command(check_with_list)
      == CommandResult { ..run_command("check deeds page.txt"), stderr: list_not_used }
  })
}

test "a list that's cut short is reported while the archive is intact" with scenarios {
  with_twelve_deeds(() => {
    write_file("names.txt", list_lines(1, each(0, 6, 11)))
    expect run_command(check_with_list) == CommandResult {
      stdout: "INTACT: no change in 12 files\n",
      stderr: "onepage: the list doesn't match the page; {advice}\n",
    }
  })
}

test "a lost list is reported beside a changed file" with scenarios {
  with_twelve_deeds(() => {
    write_file(deed(104), "oops\n")
    name = each("names.txt", "./old lists/../names.txt")
    expect run_command("check deeds page.txt --list '{name}'") == CommandResult {
      ..verdict(1, ["CHANGED: 1 of 12 files", "changed 4 104.txt"]),
      stderr: "onepage: can't read the list {name}: no such file or folder; {advice}\n",
    }
  })
}

test "a lost list stops the check once the names differ, with no advice" with scenarios {
  with_twelve_deeds(() => {
    if each(true, false) { remove_file(deed(107)) } else { write_file(deed(113), "") }
    expect run_command(check_with_list) == refusal(2, "names.txt: no such file or folder")
  })
}

test "while the names match, no list changes the report or the exit code" with scenarios {
  with_twelve_deeds(() => {
    for number in 1..=each(0, 1, 2) { write_file(deed(100 + number), "oops") }
    if each(true, false) { deny(deed(112)) }

    stderr: Text = if each_list() is some(problem) { "onepage: {problem}; {advice}\n" } else { "" }
    expect run_command(check_with_list)
      == CommandResult { ..run_command("check deeds page.txt"), stderr }
  })
}

test "once the names differ, a bad list is reported and a new one isn't advised" with scenarios {
  with_twelve_deeds(() => {
    if each(true, false) { remove_file(deed(107)) }
    write_file(deed(113), "")
    is_bad = each_list() is not none
    found = run_command(check_with_list)
    expect (found.exit_code == 1) == not is_bad
    expect found.stderr.is_empty() == not is_bad
    expect not found.stderr.contains("new")
  })
}

test "a bad page comes before any list" with scenarios {
  with_twelve_deeds(() => {
    _ = each_list()
    write_file("page.txt", page_of_twelve.replace("files 12", "files 21"))
    expect run_command(check_with_list)
      == verdict(4, ["BAD PAGE: line 2 of the input fails its check"])
  })
}

test "a bad list is reported with no advice if the archive can't be listed" with scenarios {
  with_twelve_deeds(() => {
    write_file("deeds/locked/a", "")
    deny("deeds/locked")
    without_list = "check {each("deeds", "nowhere")} page.txt"
    stopped = run_command(without_list)
    expect stopped.exit_code == 2

    expect run_command("{without_list} --list names.txt") == CommandResult {
      ..stopped,
      stderr: "onepage: names.txt: no such file or folder\n" + stopped.stderr,
    }

    write_file("names.txt", list_lines(1, 6))
    expect run_command("{without_list} --list names.txt")
      == CommandResult { ..stopped, stderr: list_not_used + stopped.stderr }

    write_file("names.txt", list_lines(1, 12))
    expect run_command("{without_list} --list names.txt") == stopped
  })
}

test "a new list isn't advised if a file is lost during the check" with scenarios {
  with_twelve_deeds(() => {
    write_file("names.txt", list_lines(1, 6))
    expect run_held_at(deed(107), check_with_list, () => remove_file(deed(107))) == CommandResult {
      ..verdict(1, ["CHANGED: 1 of 12 files", "missing 7 107.txt"]),
      stderr: list_not_used,
    }
  })
}

// Runs a check, and holds it up at its last file while something else happens.
fn check_while(command: Str, meanwhile: fn()) -> CommandResult {
  run_held_at("deeds/box2/4.txt", command, meanwhile)
}

test "a new list isn't advised if a file is lost once it's been read" with scenarios {
  with_boxes(() => {
    write_file("names.txt", "1 box1/1.txt\n")
    expect check_while(check_with_list, () => remove_file("deeds/box1/1.txt"))
      == CommandResult { stdout: "INTACT: no change in 12 files\n", stderr: list_not_used }
  })
}

// Does each thing that can happen to an archive in turn.
fn each_event() {
  match each(0..11) {
    0 => {}
    1 => write_file("deeds/box1/1.txt", "damaged")
    2 => write_file("deeds/box1/Thumbs.db", "clutter")
    3 => main_host().run_function(() => io.make_folders("deeds/empty"))
    4 => remove_file("deeds/{each("box1/1.txt", "box10/4.txt")}")
    5 => write_file("deeds/{each("a", "box10/5.txt", "z/z")}", "new")
    6 => rename("deeds/box1/1.txt", "deeds/{each("box1/0.txt", "box10/5.txt", "Thumbs.db")}")
    7 => rename("deeds/box1", "deeds/box01")
    8 => deny("deeds/box1")
    9 => rename("deeds", "deeds-old")
    else => {
      rename("deeds", "deeds-old")
      write_file("deeds/a", "another archive")
    }
  }
}

test "whatever happens during a check, a new list is advised just if it would be good"
    with scenarios {
  with_boxes(() => {
    if each(true, false) { write_file("names.txt", "1 box1/1.txt\n") }
    write_file("ledger.txt", "moved box2/1.txt -> box2/0.txt")
    options = each("--ignore Thumbs.db", "--ignore Thumbs.db --ledger ledger.txt")
    if options.contains("--ledger") { rename("deeds/box2/1.txt", "deeds/box2/0.txt") }
    right_list = run_command("list deeds {options}")
    undisturbed = run_command("{check_with_list} {options}")
    expect undisturbed.stderr.contains("make a new one")

    found = check_while("{check_with_list} {options}", each_event)
    stderr: Text = if run_command("list deeds {options}") == right_list {
      undisturbed.stderr
    } else if read_file("names.txt") is none {
      "onepage: names.txt: no such file or folder\n"
    } else {
      list_not_used
    }

    expect found == CommandResult { ..undisturbed, stderr }
  })
}
