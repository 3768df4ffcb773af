// What `--ignore` passes over, and the recorded files that it can't.
import server/scenarios { CommandResult, read_file, remove_file, run_command, write_file }
import ../main { on_machine }
import ../page
import ./rearranging { Harm, Part, Spot, Step, do_harm, is_under, rearrange, rearrange_truly }
import ./scenes {
  add_clutter, check_with_both, check_with_ledger, check_with_list, list_with_ledger, move_box,
  move_file, names_in_boxes, page_of_boxes, refusal, save_list, save_page, verdict, with_boxes,
}

test "files and folders of an ignored name are passed over, and damage isn't" with scenarios {
  with_boxes(() => {
    add_clutter(["@eaDir/index", "box10/@eaDir/3.txt/small.jpg", "box2/@eaDir"])
    expect page.read(run_command("record deeds -t 1 --ignore @eaDir").stdout).sums
      == page.read(page_of_boxes).sums
    write_file("deeds/box10/3.txt", "damaged\n")
    expect run_command("check deeds page.txt --ignore @eaDir")
      == verdict(1, ["CHANGED: 1 of 12 files", "changed 7 box10/3.txt"])
  })
}

test "an ignored name is matched whole, with no wildcards or escapes" with scenarios {
  others = ["box10/thumbs.db", "box2/Thumbs.db.bak", "box2/old Thumbs.db"]
  with_boxes(() => {
    save_list()
    add_clutter(["box1/Thumbs.db", "box1/*.bak", others[0], others[1], others[2]])
    more = each("", `--ignore '\x74humbs.db'`, "--ignore Thumbs --ignore Thumbs.db")
    expect run_command("{check_with_list} --ignore Thumbs.db --ignore '*.bak' {more}")
      == verdict(1, [
        "CHANGED: 0 of 12 files, and 3 added",
        "added box10/thumbs.db",
        "added box2/Thumbs.db.bak",
        "added box2/old Thumbs.db",
      ])
  })
}

test "any name that a file can have can be ignored" with scenarios {
  name = each("-x", "--list", "...", " ", "a,b", "a=b", `a\b`)
  with_boxes(() => {
    add_clutter([name])
    expect run_command("check deeds page.txt --ignore '{name}'")
      == verdict(0, ["INTACT: no change in 12 files"])
  })
}

test "ignored files aren't counted when the names differ" with scenarios {
  with_boxes(() => {
    add_clutter([".DS_Store", "box1/.DS_Store", "box10/note.txt"])
    expect run_command("check deeds page.txt --ignore .DS_Store") == verdict(3, [
      "INCONCLUSIVE: files were added, removed or renamed (the page has 12, and the archive 13)",
    ])
  })
}

test "a ledger doesn't see ignored files" with scenarios {
  with_boxes(() => {
    add_clutter(["box01/Thumbs.db", "box10/Thumbs.db", "inbox/Thumbs.db", "inbox/new.txt"])
    move_box("box1", "box01")
    write_file("ledger.txt", "moved box1 -> box01\nadded box10/Thumbs.db\nadded inbox\n")
    expect run_command("{check_with_ledger} --ignore Thumbs.db") == CommandResult {
      ..verdict(0, ["INTACT: no change in 12 files", "ledger: 4 moved, 1 added"]),
      stderr: "onepage: ledger line 2 covers no file\n",
    }
  })
}

test "the archive's own folder is never ignored" with scenarios {
  on_machine(() => {
    for name in [
      ".DS_Store", "a.txt", "box/.DS_Store", "box/b.txt", "box/deeds/c.txt", "deeds.txt",
    ] {
      write_file("deeds/{name}", "x")
    }

    expect run_command("list deeds --ignore deeds --ignore .DS_Store")
      == verdict(0, ["1 a.txt", "2 box/b.txt", "3 deeds.txt"])
  })
}

test "record refuses an archive with nothing but ignored files" with scenarios {
  on_machine(() => {
    for name in ["Thumbs.db", "box/Thumbs.db"] { write_file("deeds/{name}", "x") }
    expect run_command("record deeds --ignore Thumbs.db") == refusal(2, "the archive has no files")
  })
}

test "a new list is advised with --ignore, after any --ledger" with scenarios {
  with_boxes(() => {
    add_clutter([".DS_Store", "box1/.DS_Store", "box10/Thumbs.db", "box2/scans/Thumbs.db"])
    ignoring = "--ignore .DS_Store --ignore Thumbs.db --ignore desktop.ini"
    write_file("names.txt", "1 box1/1.txt\n")
    expect run_command("check deeds page.txt {ignoring} --list names.txt") == CommandResult {
      stdout: "INTACT: no change in 12 files\n",
      stderr: "onepage: the list doesn't match the page;"
        + " make a new one with `onepage list --ignore` while the names still match\n",
    }

    write_file("ledger.txt", "")
    remove_file("names.txt")
    expect run_command("{check_with_list} {ignoring} --ledger ledger.txt").stderr
      == "onepage: can't read the list names.txt: no such file or folder;"
        + " make a new one with `onepage list --ledger --ignore` while the names still match\n"

    write_file("names.txt", run_command("{list_with_ledger} {ignoring}").stdout)
    expect run_command("{check_with_both} {ignoring}")
      == verdict(0, ["INTACT: no change in 12 files", "ledger: 0 moved, 0 added"])
  })
}

// A file at the top of the archive or in a folder, which may be new or have a lost file's name.
type Clutter { above: Spot?, is_in_folder: Bool }

fn Clutter.name(self) -> Text {
  above: Text = if @above is some(spot) { "{spot.name()}/" } else { "" }
  "{above}{if @is_in_folder { "lost+found/box1/1.txt" } else { "Thumbs.db" }}"
}

test "clutter under an ignored name changes no page, list, report or exit code" (
  clutter: List<Clutter>,
  steps: List<(Step, Bool)>,
  harm: Harm?,
) with scenarios {
  with_boxes(() => {
    save_list()
    if harm is some(done) { do_harm(done) }
    names = rearrange(steps)
    commands = [
      "record deeds",
      "list deeds",
      list_with_ledger,
      check_with_list,
      check_with_both,
    ].map(command => command.replace("deeds", "later"))
    before = commands.map(command => run_command(command))

    files = names.filter(name => read_file("later/{name}") is not none)
    for piece in clutter {
      if not files.any(file => is_under(piece.name(), file)) {
        write_file("later/{piece.name()}", "clutter")
      }
    }

    expect commands.map(command => run_command("{command} --ignore Thumbs.db --ignore lost+found"))
      == before
  })
}

test "a recorded file that's ignored is neither read nor blamed" with scenarios {
  (name, covered) = each(("3.txt", "box1/3.txt"), ("box10", "box10/1.txt"))
  with_boxes(() => {
    save_list()
    match each(0..3) {
      0 => {}
      1 => write_file("deeds/{covered}", "damaged")
      else => remove_file("deeds/{covered}")
    }

    write_file("ledger.txt", "")
    expect run_command("{each(check_with_list, check_with_both)} --ignore {name}")
      == refusal(2, "--ignore covers the recorded file {covered}")
    expect run_command("check deeds page.txt --ignore {name}").exit_code == 3
  })
}

test "a file that only traces to an ignored name is still checked" with scenarios {
  with_boxes(() => {
    save_list()
    move_box("box1", "box01")
    write_file("deeds/box1/1.txt", "clutter")
    write_file("ledger.txt", "moved box1 -> box01")
    expect run_command("{check_with_both} --ignore box1")
      == verdict(0, ["INTACT: no change in 12 files", "ledger: 4 moved, 0 added"])

    remove_file("deeds/box10/1.txt")
    expect run_command("{check_with_both} --ignore box1")
      == verdict(1, ["CHANGED: 1 of 12 files", "missing 5 box10/1.txt", "ledger: 4 moved, 0 added"])
  })
}

test "a file that the ledger leaves under an ignored name isn't blamed" with scenarios {
  with_boxes(() => {
    save_page("-t 3")
    save_list()
    move_file("box1/2.txt", "trash/2.txt")
    if each(false, true) { remove_file("deeds/trash/2.txt") }
    write_file("ledger.txt", "moved box1/2.txt -> trash/2.txt\n")
    expect run_command("{check_with_both} --ignore trash") == refusal(
      2,
      "ledger line 1 covers no file\nonepage: --ignore covers the recorded file box1/2.txt",
    )

    // Without a good list, the names just differ.
    expect run_command("{check_with_ledger} --ignore trash") == CommandResult {
      ..verdict(3, [
        "INCONCLUSIVE: files were added, removed or renamed (the page has 12, and the archive 11)",
      ]),
      stderr: "onepage: ledger line 1 covers no file\n",
    }
  })
}

test "a refusal names the first recorded file that was ignored or came to be" with scenarios {
  with_boxes(() => {
    (clutter, first) = each(("box2/Thumbs.db", "box10/3.txt"), ("box1/Thumbs.db", "box1/Thumbs.db"))
    write_file("deeds/{clutter}", "t")
    save_page()
    save_list()
    move_box("box10", "old/box10")
    move_file("old/box10/3.txt", "old/Thumbs.db")
    write_file("ledger.txt", "moved box10 -> old/box10\nmoved old/box10/3.txt -> old/Thumbs.db\n")
    expect run_command("{check_with_both} --ignore Thumbs.db") == refusal(
      2,
      "ledger line 2 covers no file\nonepage: --ignore covers the recorded file {first}",
    )
  })
}

test "a lost file that only passed through an ignored name is missing" with scenarios {
  with_boxes(() => {
    save_page("-t 3")
    save_list()
    move_box("box10", "kept")
    remove_file("deeds/kept/1.txt")
    write_file("deeds/trash/junk", "j")
    write_file("ledger.txt", "moved box10 -> trash/box10\nmoved trash/box10 -> kept\n")
    expect run_command("{check_with_both} --ignore trash --ignore .DS_Store")
      == verdict(1, ["CHANGED: 1 of 12 files", "missing 5 box10/1.txt", "ledger: 3 moved, 0 added"])
  })
}

test "with a true ledger, whatever is ignored, only a harmed file is blamed" (
  steps: List<Step>,
  ignored: Part,
  harm: Harm?,
) with scenarios {
  with_boxes(() => {
    save_list()
    if harm is some(done) { do_harm(done) }
    names = rearrange_truly(steps)
    command = check_with_both.replace("deeds", "later")
    found = run_command("{command} --ignore {ignored.name}")

    // The check is refused for a file that can't be looked at, and is otherwise as with none
    // ignored.
    covered = names_in_boxes().filter_map(recorded => {
      place = names[try names_in_boxes().find(recorded)]
      is_lost = read_file("later/{place}") is none
      is_covered =
        place.split('/').has(ignored.name) or (is_lost and recorded.split('/').has(ignored.name))
      if is_covered { copy recorded } else { none }
    })

    if covered.first() is some(first) {
      expect found.exit_code == 2 and found.stdout == ""
      expect found.stderr.ends_with("onepage: --ignore covers the recorded file {first}\n")
    } else {
      expect found.exit_code == (if harm is none { 0 } else { 1 })
      expect found.stdout.cut_text("ledger: ").0
        == run_command(command).stdout.cut_text("ledger: ").0
    }
  })
}
