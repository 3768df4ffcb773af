// Options that are refused before anything is read.
import server/scenarios { run_command, write_file }
import ./scenes { add_clutter, move_file, save_list, with_boxes }

test "an option that takes one value can't be given twice" with scenarios {
  (command, option) = each(
    ("check deeds page.txt --list names.txt --ledger 2026.txt --ledger 2027.txt", "--ledger"),
    ("list deeds --ledger 2026.txt --ledger=2026.txt", "--ledger"),
    ("check deeds page.txt --list old.txt --list names.txt", "--list"),
    ("record deeds --tolerance 1 --tolerance 2", "--tolerance"),
    ("record deeds -t 3 --tolerance 3", "--tolerance"),
    ("record -t1 deeds -t2", "--tolerance"),
  )
  with_boxes(() => {
    save_list()
    move_file("box1/1.txt", "a.txt")
    move_file("box1/2.txt", "b.txt")
    write_file("2026.txt", "moved box1/1.txt -> a.txt\n")
    write_file("2027.txt", "moved box1/2.txt -> b.txt\n")
    found = run_command(command)
    expect found.exit_code == 2 and found.stdout == ""
    expect found.stderr.contains("{option} was given twice")

    // Nothing is read first.
    expect run_command(command.replace("deeds", "nowhere").replace("page.txt", "names.txt"))
      == found
  })
}

test "--ignore refuses a name that no file can have" with scenarios {
  with_boxes(() => {
    add_clutter(["box/Thumbs.db"])
    command = each("list deeds", "record deeds", "check deeds page.txt")
    name = each("box/Thumbs.db", "", ".", "..", "/", "box/")
    found = run_command("{command} --ignore Thumbs.db --ignore '{name}'")
    expect found.exit_code == 2 and found.stdout == "" and found.stderr.contains("--ignore")
  })
}
