// Ledgers that stop a command.
import server/scenarios { CommandResult, remove_file, run_command, write_file }
import ../main { on_machine }
import ./scenes {
  check_with_both, check_with_ledger, deed, list_lines, list_not_used, list_with_ledger, move_box,
  page_of_twelve, refusal, save_list, save_page, verdict, with_boxes, with_twelve_deeds,
}

// Puts each kind of ledger that's refused at ledger.txt in turn, and returns the messages for it.
fn each_refused_ledger() -> Text {
  // A clash is only reported if nothing else is wrong.
  write_file("deeds/copy\t", "deed 101\n")
  clash = `moved 101.txt -> copy\x09`
  match each(0..4) {
    0 => "onepage: ledger.txt: no such file or folder\n"
    1 => {
      write_file("ledger.txt/inner", "")
      "onepage: ledger.txt: it's a folder\n"
    }
    2 => {
      write_file("ledger.txt", "# slips\nmoved box1 box01\nadded ../outside\n{clash}")
      "onepage: ledger line 2 is malformed\nonepage: ledger line 3 is malformed\n"
    }
    else => {
      write_file("ledger.txt", clash)
      "onepage: 101.txt and copy\\x09 both trace to 101.txt\n"
    }
  }
}

test "list prints nothing if the ledger is refused" with scenarios {
  with_twelve_deeds(() => {
    stderr = each_refused_ledger()
    expect run_command(list_with_ledger) == CommandResult { exit_code: 2, stderr }
  })
}

test "a refused ledger stops a check, and a bad list is still reported" with scenarios {
  with_twelve_deeds(() => {
    stderr = each_refused_ledger()
    expect run_command(check_with_ledger) == CommandResult { exit_code: 2, stderr }
    write_file("names.txt", list_lines(1, 6))
    expect run_command(check_with_both)
      == CommandResult { exit_code: 2, stderr: list_not_used + stderr }
  })
}

test "a bad page comes before any ledger" with scenarios {
  with_twelve_deeds(() => {
    _ = each_refused_ledger()
    write_file("page.txt", page_of_twelve.replace("files 12", "files 21"))
    expect run_command(check_with_ledger)
      == verdict(4, ["BAD PAGE: line 2 of the input fails its check"])
  })
}

test "slips in a ledger are given by their lines, before the archive is opened" with scenarios {
  with_boxes(() => {
    write_file("ledger.txt", "# slips\nmoved box1 box01\nadded ../outside\n")
    expect run_command(check_with_ledger.replace("deeds", each("deeds", "nowhere")))
      == refusal(2, "ledger line 2 is malformed\nonepage: ledger line 3 is malformed")
  })
}

test "a folder that was copied and not moved is refused" with scenarios {
  with_boxes(() => {
    save_list()
    for number in 1..=4 {
      write_file("deeds/box01/{number}.txt", "deed {number} of box1\n")
    }

    write_file("ledger.txt", "moved box1 -> box01\n")
    expect run_command(check_with_both)
      == refusal(2, "box01/1.txt and box1/1.txt both trace to box1/1.txt")
  })
}

test "a move into an occupied folder is refused, if the list shows it" with scenarios {
  on_machine(() => {
    for number, word in ["one", "two", "three"] {
      write_file("deeds/box1/{number + 1}.txt", "{word}\n")
    }

    write_file(
      "page.txt",
      """
        001 onepage format 1 recorded 2027-01-08                               08b79420
        002 files 3 names fe33a4aa2fb40705                                     58daa722
        003 tolerance 1 field 2 degree 0 groups 3                              cebb754a
        004 22b5760957 38a1f25553 bcca92a0d4                                   aeda3c4b
        005 end seal 42c74b995227aebf                                          1efbc354
        """,
    )
    write_file("names.txt", "1 box1/1.txt\n2 box1/2.txt\n3 loose/3.txt\n")
    write_file("ledger.txt", "moved loose -> box1\n")
    expect run_command(check_with_both) == refusal(2, "ledger line 1 covers a recorded file")

    write_file("ledger.txt", "moved loose/3.txt -> box1/3.txt\n")
    expect run_command(check_with_both)
      == verdict(0, ["INTACT: no change in 3 files", "ledger: 1 moved, 0 added"])
  })
}

test "a move onto a lost folder's name is refused, unless that's moved away first" with scenarios {
  with_boxes(() => {
    save_page("-t 4")
    save_list()
    for number in 1..=4 { remove_file("deeds/box1/{number}.txt") }
    move_box("box2", "box1")
    write_file("ledger.txt", "moved box2 -> box1")
    expect run_command(check_with_both) == refusal(2, "ledger line 1 covers a recorded file")

    write_file("ledger.txt", "moved box1 -> lost/box1\nmoved box2 -> box1")
    expect run_command(check_with_both) == CommandResult {
      ..verdict(1, [
        "CHANGED: 4 of 12 files",
        "missing 1 box1/1.txt",
        "missing 2 box1/2.txt",
        "missing 3 box1/3.txt",
        "missing 4 box1/4.txt",
        "ledger: 4 moved, 0 added",
      ]),
      stderr: "onepage: ledger line 1 covers no file\n",
    }
  })
}

test "a damaged file can't be passed off as added" with scenarios {
  with_twelve_deeds(() => {
    save_list()
    write_file(deed(104), "oops")
    write_file("ledger.txt", "# hide them\nadded 104.txt\nadded 101.txt")
    expect run_command(check_with_both) == refusal(2, "ledger line 2 covers a recorded file")

    // A list that the page doesn't vouch for shows nothing.
    write_file("names.txt", list_lines(1, 6))
    expect run_command(check_with_both).exit_code == 3
  })
}

test "while the traced names match, a list doesn't get an entry refused" with scenarios {
  with_twelve_deeds(() => {
    save_list()
    write_file("deeds/a", "")
    write_file("ledger.txt", "moved 101.txt -> a\nadded a")
    expect run_command(check_with_both) == CommandResult {
      ..verdict(0, ["INTACT: no change in 12 files", "ledger: 0 moved, 1 added"]),
      stderr: "onepage: ledger line 1 covers no file\n",
    }

    remove_file(deed(112))
    expect run_command(check_with_both)
      == refusal(2, "ledger line 1 covers no file\nonepage: ledger line 2 covers a recorded file")
  })
}
