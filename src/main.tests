// These tests run the real main on a simulated machine.
import server/scenarios { CommandResult, main_host, run_command, write_file }

// Runs a scene on a machine whose folder `deeds` has the files 001.txt to 100.txt.
fn with_archive(scene: fn()) {
  scenarios.run(main, autostart: false, () => {
    for number in 1..=100 { write_file(deed(number), "deed {number}") }
    scene()
  })
}

fn deed(number: Int) -> Text { "deeds/{number.zero_pad(3)}.txt" }

fn refusal(exit_code: Int, message: Str) -> CommandResult {
  CommandResult { exit_code, stderr: "onepage: {message}\n" }
}

test "record prints the smallest page for the tolerance" with scenarios {
  with_archive(() => {
    expect page.read(run_command("record deeds -t 2").stdout).shape == shape.smallest(100, 2)
    expect page.read(run_command("record deeds").stdout).shape == shape.smallest(100, 3)
  })
}

test "record warns of a page that's longer than a sheet" with scenarios {
  with_archive(() => {
    for number in 101..=336 { write_file(deed(number), "") }
    expect run_command("record deeds -t 50").stderr == ""
    write_file(deed(337), "")
    long = run_command("record deeds -t 50")
    expect long.exit_code == 0 and long.stdout.lines().size == 61
    expect long.stderr
      == "onepage: this page takes 2 sheets; a lower tolerance makes a shorter one\n"
  })
}

test "record prints no page unless it can read the whole archive" with scenarios {
  with_archive(() => {
    expect run_command("record nowhere") == refusal(2, "nowhere: no such file or folder")
    expect run_command("record deeds -t 0").exit_code == 2
    main_host().edit_disk((edit disk) => { disk.denied = [deed(7)] })
    expect run_command("record deeds") == refusal(2, "can't read 007.txt: access is denied")
  })
}
