// The archives that the tests in this folder start from, and what they do to them.
import io
import server/scenarios {
  CommandResult, main_host, read_file, remove_file, run_command, start_command, wait, write_file,
}
import ../main { on_machine }

pub const check_with_list = "check deeds page.txt --list names.txt"
pub const list_with_ledger = "list deeds --ledger ledger.txt"
pub const check_with_ledger = "check deeds page.txt --ledger ledger.txt"
pub const check_with_both = "{check_with_list} --ledger ledger.txt"

pub const list_not_used = "onepage: the list doesn't match the page, so it wasn't used\n"

pub fn verdict(exit_code: Int, rows: [Str]) -> CommandResult {
  CommandResult { exit_code, stdout: rows.join("\n") + "\n" }
}

pub fn refusal(exit_code: Int, message: Str) -> CommandResult {
  CommandResult { exit_code, stderr: "onepage: {message}\n" }
}

// Runs a scene on a machine whose folder `deeds` has the files 001.txt to 100.txt.
pub fn with_archive(scene: fn()) {
  on_machine(() => {
    for number in 1..=100 { write_file(deed(number), "deed {number}") }
    scene()
  })
}

pub fn deed(number: Int) -> Text { "deeds/{number.zero_pad(3)}.txt" }

// Also records the archive at tolerance 2 in page.txt, and gives the scene that page's text.
pub fn with_page(scene: fn(Str)) {
  with_archive(() => {
    printed = run_command("record deeds -t 2").stdout
    write_file("page.txt", printed)
    scene(printed)
  })
}

// Runs a scene on a machine with the files 101.txt to 112.txt, and a page that was printed for
// them.
pub fn with_twelve_deeds(scene: fn()) {
  on_machine(() => {
    for number in 101..=112 { write_file(deed(number), "deed {number}\n") }
    write_file("page.txt", page_of_twelve)
    scene()
  })
}

pub const page_of_twelve = """
  001 onepage format 1 recorded 2027-01-08                               08b79420
  002 files 12 names 58c9430b5e05ad2d                                    0ef072aa
  003 tolerance 1 field 4 degree 1 groups 7                              bbc8d17e
  004 91ee29cf18 76a9058916 cffb44d796 076d66c86f c0b690dcde b32dac3e1c  2227c395
  005 6c1b9ddd39                                                         3d7c36d6
  006 end seal 5b0361f5ef986851                                          ed61c8c3
  """

pub const page_of_twelve_at_2 = """
  001 onepage format 1 recorded 2027-01-08                               08b79420
  002 files 12 names 58c9430b5e05ad2d                                    0ef072aa
  003 tolerance 2 field 4 degree 1 groups 11                             605edbfc
  004 91ee29cf18 76a9058916 cffb44d796 076d66c86f e210438379 48ae9557ac  5b735fac
  005 cb39bc1ad3 ea0746023b c0b690dcde b32dac3e1c 6c1b9ddd39             00f3f851
  006 end seal f2c659295d787492                                          2313e889
  """

// These lines of the right list for the twelve files.
pub fn list_lines(first: Int, last: Int) -> Text {
  var text = ""
  for number in first..=last { text.add("{number} {100 + number}.txt\n") }
  text
}

// Runs a scene on a machine whose archive has four files in each of box1, box10 and box2, and a
// page that was printed for them at tolerance 1.
pub fn with_boxes(scene: fn()) {
  on_machine(() => {
    fill_boxes(["box1", "box10", "box2"], 4)
    write_file("page.txt", page_of_boxes)
    scene()
  })
}

pub fn fill_boxes(boxes: [Str], files_in_box: Int) {
  for box in boxes {
    for number in 1..=files_in_box {
      write_file("deeds/{box}/{number}.txt", "deed {number} of {box}\n")
    }
  }
}

pub const page_of_boxes = """
  001 onepage format 1 recorded 2027-01-08                               08b79420
  002 files 12 names ee333835d4bac2ac                                    5ee6a82d
  003 tolerance 1 field 4 degree 1 groups 7                              bbc8d17e
  004 5f485657de 566d77f13a 41cd58e953 e6ba374a7f c41b13c03b c4199e580d  d40b939b
  005 5608ac64a2                                                         e59b66c6
  006 end seal 423d35f452a1f0a2                                          17b8f83a
  """

pub fn names_in_boxes() -> List<Text> {
  ["box1", "box10", "box2"].flat_map(box => List.filled_by(4, at => "{box}/{at + 1}.txt"))
}

pub fn save_page(options: Str = "") {
  write_file("page.txt", run_command("record deeds {options}").stdout)
}

pub fn save_list() { write_file("names.txt", run_command("list deeds").stdout) }

pub fn deny(path: Str) { main_host().edit_disk((edit disk) => disk.denied.push(path)) }

pub fn add_clutter(names: [Str]) {
  for name in names { write_file("deeds/{name}", "clutter") }
}

pub fn move_file(from: Str, to: Str) {
  contents = read_file("deeds/{from}") else panic("there's no {from}")
  remove_file("deeds/{from}")
  write_file("deeds/{to}", contents)
}

pub fn move_box(from: Str, to: Str) {
  for number in 1..=4 { move_file("{from}/{number}.txt", "{to}/{number}.txt") }
}

pub fn rename(from: Str, to: Str) {
  main_host().run_function(() => io.Folder.open_to_edit(".").rename(from, to))
}

pub fn stall(path: Text?) {
  expect main_host().edit_disk((edit disk) => disk.stall(path)) or path is none
}

// Runs a command, and holds it up at this file or folder while something else happens.
pub fn run_held_at(path: Str, command: Str, meanwhile: fn()) -> CommandResult {
  stall(path)
  running = start_command(command)
  wait(1s)
  meanwhile()
  stall(none)
  exit_code = running.wait_for_exit(1m) else panic("the command didn't end")
  CommandResult { exit_code, stdout: running.stdout(), stderr: running.stderr() }
}
