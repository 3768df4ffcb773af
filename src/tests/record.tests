// What `record` prints, refuses and warns of.
import file_details
import server/scenarios { CommandResult, main_host, run_command, write_file }
import ../page
import ../shape
import ./rearranging { Part }
import ./scenes {
  deed, deny, list_lines, refusal, verdict, with_archive, with_boxes, with_twelve_deeds,
}

test "record prints the smallest page for the tolerance" with scenarios {
  with_archive(() => {
    expect page.read(run_command("record deeds -t 2").stdout).shape == shape.smallest(100, 2)
    expect page.read(run_command("record deeds").stdout).shape == shape.smallest(100, 3)
  })
}

test "record warns of a page that's longer than a sheet" with scenarios {
  with_archive(() => {
    for number in 101..=336 { write_file(deed(number), "") }
    expect run_command("record deeds -t 50").stderr == ""
    write_file(deed(337), "")
    long = run_command("record deeds -t 50")
    expect long.exit_code == 0 and long.stdout.lines().size == 61
    expect long.stderr
      == "onepage: this page takes 2 sheets; a lower tolerance makes a shorter one\n"
  })
}

test "record prints no page unless it can read the whole archive" with scenarios {
  with_archive(() => {
    expect run_command("record nowhere") == refusal(2, "nowhere: no such file or folder")
    expect run_command("record deeds -t 0").exit_code == 2
    deny(deed(7))
    expect run_command("record deeds") == refusal(2, "can't read 007.txt: access is denied")
  })
}

fn make_link(target: Path, name: Str) {
  top: Path = "deeds"
  at = top.inside(name) else panic("the names stay inside")
  main_host().run_function(() => file_details.make_symlink(target, at))
}

fn link_warning(count: Int, first: Str) -> Text {
  "onepage: symbolic links aren't followed, so what's beyond them isn't covered"
    + " ({count} found; the first is {first})\n"
}

test "record warns that a linked folder isn't covered" with scenarios {
  with_twelve_deeds(() => {
    write_file("out/deed.txt", "deed")
    make_link("../out", "disk2")
    found = run_command("record deeds")
    expect found.exit_code == 0 and page.read(found.stdout).shape.files == 13
    expect found.stderr == link_warning(1, "disk2")

    write_file("page.txt", found.stdout)
    expect run_command("check deeds page.txt") == verdict(0, ["INTACT: no change in 13 files"])
    expect run_command("list deeds") == CommandResult { stdout: "{list_lines(1, 12)}13 disk2\n" }

    // There's no warning without a page.
    deny(deed(101))
    expect run_command("record deeds") == refusal(2, "can't read 101.txt: access is denied")
  })
}

// A walk meets "z" before "box1/z", which comes first in a list.
type LinkName = plain | odd | ignored
type Link { folder: Part?, name: LinkName, is_dangling: Bool }

test "the warning of links counts those that aren't ignored, and gives the first listed" (
  links: List<Link>,
) with scenarios {
  with_boxes(() => {
    write_file("deeds/attic/deed", "deed")
    var made = Set<Text>()
    for link in links {
      above: Text = if link.folder is some(folder) { "{folder.name}/" } else { "" }
      name = above + match link.name {
        :plain => "z"
        :odd => "box1-\t"
        :ignored => "Thumbs.db"
      }

      if not made.has(name) {
        make_link(if link.is_dangling { "nowhere" } else { ".." }, name)
      }

      made.add(name)
    }

    ignoring = "--ignore Thumbs.db --ignore attic"
    listed = run_command("list deeds {ignoring}").stdout
    listed_links = listed.lines().filter(line => not line.ends_with(".txt"))
    found = run_command("record deeds {ignoring}")
    expect found.exit_code == 0 and page.read(found.stdout).shape.files == 12 + listed_links.size
    expect found.stderr == match listed_links.first() {
      some(line) => link_warning(listed_links.size, line.cut(' ').1 else "")
      none => ""
    }
  })
}
