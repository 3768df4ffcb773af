// Checking and listing an archive whose files were moved or added on purpose.
import server/scenarios { CommandResult, read_file, remove_file, run_command, write_file }
import ../main { on_machine }
import ./rearranging { Harm, Step, do_harm, rearrange, rearrange_truly }
import ./scenes {
  check_with_both, check_with_ledger, check_with_list, deed, deny, fill_boxes, list_lines,
  list_with_ledger, move_box, move_file, names_in_boxes, run_held_at, save_list, save_page, verdict,
  with_boxes, with_twelve_deeds,
}

test "list prints the traced names, numbered in their own order" with scenarios {
  on_machine(() => {
    for name in ["z/b.txt", "c.txt", "x -> y.txt", "Thumbs.db"] { write_file("deeds/{name}", "x") }
    write_file("ledger.txt", "moved a -> z\nmoved b\\x09.txt -> x -\\x3e y.txt\nadded Thumbs.db\n")
    expect run_command(list_with_ledger) == verdict(0, ["1 a/b.txt", `2 b\x09.txt`, "3 c.txt"])
  })
}

test "an entry that covers no file only gets a warning" with scenarios {
  with_twelve_deeds(() => {
    write_file("ledger.txt", "added 10\n\nmoved 101.txt -> 101.txt\nmoved 102.txt -> box\n")
    expect run_command(list_with_ledger) == CommandResult {
      stdout: list_lines(1, 12),
      stderr: "onepage: ledger line 1 covers no file\nonepage: ledger line 4 covers no file\n",
    }
  })
}

test "with a ledger, the page alone checks a tidied archive" with scenarios {
  with_boxes(() => {
    move_box("box1", "box01")
    for name in ["box2/Thumbs.db", "inbox/more/new.txt", "inbox/new.txt"] {
      write_file("deeds/{name}", "x")
    }

    write_file(
      "ledger.txt",
      "# tidied in May\r\nmoved box1/ -> box01/\r\n\r\nadded box2/Thumbs.db\r\nadded inbox",
    )
    intact = verdict(0, ["INTACT: no change in 12 files", "ledger: 4 moved, 3 added"])
    expect run_command(check_with_ledger) == intact

    // A file that's set aside isn't read.
    deny("deeds/inbox/new.txt")
    expect run_command(check_with_ledger) == intact
  })
}

test "a changed file that was moved twice is given both its names" with scenarios {
  with_boxes(() => {
    move_box("box2", "old/box2")
    write_file("deeds/old/box2/note.txt", "n\n")
    remove_file("deeds/old/box2/3.txt")
    write_file("deeds/three.txt", "damaged\n")
    write_file(
      "ledger.txt",
      "added box2/note.txt\nmoved box2 -> old/box2\nmoved box7 -> box8\n"
        + "moved old/box2/3.txt -> three.txt\n",
    )
    expect run_command(check_with_ledger) == CommandResult {
      ..verdict(1, [
        "CHANGED: 1 of 12 files",
        "changed 11 box2/3.txt -> three.txt",
        "ledger: 4 moved, 1 added",
      ]),
      stderr: "onepage: ledger line 3 covers no file\n",
    }
  })
}

test "a moved file that's a suspect or can't be read is given both its names" with scenarios {
  with_twelve_deeds(() => {
    move_file("101.txt", "a\tb")
    move_file("102.txt", "c")
    write_file("ledger.txt", "moved 101.txt -> a\tb\nmoved 102.txt -> c")
    write_file("deeds/a\tb", "oops")
    deny("deeds/c")
    expect run_command(check_with_ledger) == verdict(3, [
      "INCONCLUSIVE: 2 suspects remain, and the tolerance is 1; some may be unchanged",
      `suspect 1 101.txt -> a\x09b`,
      "unreadable 2 102.txt -> c (access is denied)",
      "ledger: 2 moved, 0 added",
    ])
  })
}

test "a lost file is missing though another has its name now" with scenarios {
  with_boxes(() => {
    write_file(
      "page.txt",
      """
        001 onepage format 1 recorded 2027-01-08                               08b79420
        002 files 12 names ee333835d4bac2ac                                    5ee6a82d
        003 tolerance 2 field 4 degree 1 groups 11                             605edbfc
        004 5f485657de 566d77f13a 41cd58e953 e6ba374a7f 2f13f4c1d9 1d23eaf92f  ccf916e3
        005 a258727cab efad0c4537 c41b13c03b c4199e580d 5608ac64a2             7ad3c2dd
        006 end seal f409231f971df4eb                                          cde48f7e
        """,
    )
    save_list()
    move_box("box2", "box3")
    move_box("box1", "box2")
    write_file("ledger.txt", "moved box2 -> box3\nmoved box1 -> box2\n")
    write_file("deeds/box2/4.txt", "damaged\n")
    remove_file("deeds/box3/2.txt")
    for name in ["box10/stray", "box2/stray", "box20"] { write_file("deeds/{name}", "s") }
    expect run_command(check_with_both) == verdict(1, [
      "CHANGED: 2 of 12 files, and 3 added",
      "changed 4 box1/4.txt -> box2/4.txt",
      "missing 10 box2/2.txt",
      "added box10/stray",
      "added box2/stray",
      "added box20",
      "ledger: 7 moved, 0 added",
    ])
  })
}

test "a lost folder's files are missing, though another folder has its name" with scenarios {
  on_machine(() => {
    fill_boxes(["box1", "box2", "box3", "box4"], 2)
    write_file(
      "page.txt",
      """
        001 onepage format 1 recorded 2027-01-08                               08b79420
        002 files 8 names 84ec5bcd861cb634                                     b4f7352b
        003 tolerance 2 field 2 degree 0 groups 8                              eafd8101
        004 fc7b32e32c afbd9bff6f 77673e2ae8 94632f8dfa 7a153e9096 95eef8d6b1  e029d8cd
        005 0bd57fea46 a123f3eed3                                              886794c2
        006 end seal 9cd84e4bb7326115                                          adc49b7a
        """,
    )
    save_list()
    for number in 1..=2 { move_file("box4/{number}.txt", "box3/{number}.txt") }
    write_file("ledger.txt", "moved box3 -> lost/box3\nmoved box4 -> box3\n")
    expect run_command(check_with_both) == CommandResult {
      ..verdict(1, [
        "CHANGED: 2 of 8 files",
        "missing 5 box3/1.txt",
        "missing 6 box3/2.txt",
        "ledger: 2 moved, 0 added",
      ]),
      stderr: "onepage: ledger line 1 covers no file\n",
    }
  })
}

test "two folders can swap names, and a new list is then advised with the ledger" with scenarios {
  with_boxes(() => {
    move_box("box1", "tmp")
    move_box("box2", "box1")
    move_box("tmp", "box2")
    write_file("ledger.txt", "moved box1 -> tmp\nmoved box2 -> box1\nmoved tmp -> box2\n")
    write_file("names.txt", "1 box1/1.txt\n")
    intact = verdict(0, ["INTACT: no change in 12 files", "ledger: 8 moved, 0 added"])
    expect run_command(check_with_both) == CommandResult {
      ..intact,
      stderr: "onepage: the list doesn't match the page;"
        + " make a new one with `onepage list --ledger` while the names still match\n",
    }

    write_file("names.txt", run_command(list_with_ledger).stdout)
    expect run_command(check_with_both) == intact
  })
}

test "a file that's back under its own name isn't counted as moved" with scenarios {
  with_twelve_deeds(() => {
    write_file("ledger.txt", each("", "moved 104.txt -> a\nmoved a -> 104.txt"))
    write_file(deed(104), "oops")
    expect run_command(check_with_ledger)
      == verdict(1, ["CHANGED: 1 of 12 files", "changed 4 104.txt", "ledger: 0 moved, 0 added"])
  })
}

test "a moved file that's lost during the check isn't counted as moved" with scenarios {
  with_twelve_deeds(() => {
    move_file("107.txt", "seven")
    write_file("ledger.txt", "moved 107.txt -> seven")
    expect run_held_at("deeds/seven", check_with_ledger, () => remove_file("deeds/seven"))
      == verdict(1, ["CHANGED: 1 of 12 files", "missing 7 107.txt", "ledger: 0 moved, 0 added"])
  })
}

test "a report that the traced names differ counts those, and has no ledger line" with scenarios {
  with_twelve_deeds(() => {
    write_file("ledger.txt", "added 101.txt")
    expect run_command(check_with_ledger) == verdict(3, [
      "INCONCLUSIVE: files were added, removed or renamed (the page has 12, and the archive 11)",
    ])
  })
}

test "with a true ledger, the same files are blamed as if nothing had moved" (
  steps: List<Step>,
  first: Harm?,
  second: Harm?,
) with scenarios {
  with_boxes(() => {
    save_list()
    if first is some(harm) { do_harm(harm) }
    if second is some(harm) and harm != first { do_harm(harm) }
    unmoved = run_command(check_with_list)

    names = rearrange_truly(steps)
    found = run_command(check_with_both.replace("deeds", "later"))
    expect found.exit_code == unmoved.exit_code

    var expected = List<Text>()
    for row in unmoved.stdout.lines() {
      file = names_in_boxes().find_where(name => row.ends_with(" {name}"))
      expected.push(match file {
        some(at) if names[at] != names_in_boxes()[at] and not row.starts_with("missing") =>
          "{row} -> {names[at]}"
        else => row
      })
    }

    var moved = 0
    for file, name in names_in_boxes() {
      if names[file] != name and read_file("deeds/{name}") is not none { moved += 1 }
    }

    expected.push("ledger: {moved} moved, {names.size - 12} added")
    expect found.stdout == expected.join("\n") + "\n"
  })
}

// The files are all alike, so any of them could stand in for the one that's harmed.
test "no ledger hides damage, or makes one file do for two" (steps: List<(Step, Bool)>, harm: Harm)
    with scenarios {
  on_machine(() => {
    for name in names_in_boxes() { write_file("deeds/{name}", "deed") }
    save_page()
    save_list()
    do_harm(harm)
    _ = rearrange(steps)
    for command in [check_with_ledger, check_with_both] {
      expect run_command(command.replace("deeds", "later")).exit_code is 1 | 2 | 3
    }
  })
}

test "a ledger that leads a lost file to its twin doesn't hide the loss" with scenarios {
  on_machine(() => {
    for name in ["a", "b"] { write_file("deeds/{name}", "deed") }
    save_page()
    save_list()
    remove_file("deeds/a")
    write_file("ledger.txt", "moved b -> c\nmoved a -> b")
    expect run_command(check_with_both) == CommandResult {
      ..verdict(1, ["CHANGED: 1 of 2 files", "missing 2 b", "ledger: 1 moved, 0 added"]),
      stderr: "onepage: ledger line 1 covers no file\n",
    }
  })
}

test "whatever fails, a check with a ledger gives the true verdict or none" with scenarios {
  on_machine(() => {
    for name in ["a", "box/b"] { write_file("deeds/{name}", "deed") }
    save_page()
    remove_file("deeds/box/b")
    write_file("deeds/old/b", each("deed", "dead"))
    write_file("ledger.txt", "moved box -> old")
    truth = run_command(check_with_ledger)
    found = simulate(() => run_command(check_with_ledger))
    expect found.exit_code is not (0 | 1 | 4)
      or (found.exit_code, found.stdout) == (truth.exit_code, truth.stdout)
  })
}
