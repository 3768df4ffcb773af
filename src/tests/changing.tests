// An archive that changes while it's being listed.
import io
import sim
import server/scenarios { CommandResult, main_host, wait, write_file }
import ../main { on_machine }
import ./rearranging { Part }
import ./scenes {
  check_with_both, move_box, refusal, rename, run_held_at, save_list, stall, verdict, with_boxes,
}

const archive_changed = "the archive changed while it was being listed"

test "a file or a folder that's moved during the listing isn't dropped" with scenarios {
  with_boxes(() => {
    save_list()
    write_file("ledger.txt", "")
    (from, to) = each(("box2", "box2-old"), ("box2/4.txt", "box1/5.txt"))
    command = each("record deeds", "list deeds", check_with_both)
    expect run_held_at("deeds/box10", command, () => rename("deeds/{from}", "deeds/{to}"))
      == refusal(2, archive_changed)
  })
}

test "clutter that appears while a deep tree is listed isn't a change" with scenarios {
  on_machine(() => {
    deep = "d/".repeat(70) + "deed"
    for name in [deep, "d/z/deed"] { write_file("deeds/{name}", "deed") }
    write_file("deeds/d/clutter", "")
    expect run_held_at(
      "deeds/{"d/".repeat(69)}d",
      "list deeds --ignore clutter --ignore .DS_Store",
      () => { rename("deeds/d/clutter", "deeds/d/.DS_Store") },
    ) == verdict(0, ["1 {deep}", "2 d/z/deed"])
  })
}

// How many file operations a command gets through before the next change. One walk of the boxes
// takes about twenty.
type Gap = Int where 1 <= it <= 50

// Runs `list`, and calls `change` with each gap's index once that gap has passed. Also returns each
// list that was true meanwhile.
fn list_with_gaps(
  options: Str,
  gaps: [Gap],
  change: concurrent fn(Int),
) -> (CommandResult, List<Text>) {
  var lists: List<Text> = [true_list()]
  found = run_held_at("deeds", "list deeds {options}", () => {
    for index, gap in gaps {
      (_, changed) = sim.pause_at_file_operation(
        gap,
        1m,
        () => {
          stall(none)
          wait(1s)
        },
        _ => {
          change(index)
          now = true_list()
          stall("deeds")
          now
        },
      )
      lists.push(changed else break)
    }
  })

  (found, lists)
}

// What `list` should print now, by the library's own walk.
fn true_list() -> Text {
  found = main_host().run_function(() => io.walk("deeds", _ => true))
  names = found
    .filter(entry => entry.stat.kind is not :folder and not entry.name.ends_with("Thumbs.db"))
    .map(entry => copy entry.name)
  var text = ""
  for file, name in names.sorted() { text.add("{file + 1} {name}\n") }
  text
}

// The same file is moved each time, so that it can dodge several walks.
type Change = move_deed(to: Part) | move_box(Part, to: Part) | add(Part) | lose(Part)

fn make_change(change: Change) {
  (from, to) = match change {
    :move_deed(box) => (
      "deeds/{true_list().words().first_where(word => word.ends_with("/deed")) else "nowhere"}",
      "deeds/{box.name}/deed",
    )
    :move_box(box, other) => ("deeds/{box.name}", "deeds/{other.name}")
    :add(box) => ("outside/new", "deeds/{box.name}/new")
    :lose(box) => ("deeds/{box.name}/1.txt", "outside/lost")
  }

  is_possible = main_host().run_function(() => {
    here = io.Folder.open_to_read(".")
    here.exists(from) and not here.exists(to) and here.exists(to.cut_last('/').0)
  })

  if is_possible { rename(from, to) }
}

// Expects that `list` prints names that the archive had at one time, or says that it changed.
fn expect_true_list(options: Str, changes: [(Gap, Change)]) {
  with_boxes(() => {
    write_file("deeds/box2/deed", "deed")
    write_file("outside/new", "")
    gaps = changes.map(((gap, _)) => gap)
    (found, lists) = list_with_gaps(options, gaps, index => make_change(changes[index].1))
    expect lists.any(stdout => found == CommandResult { stdout })
      or (lists.size > 1 and found == refusal(2, archive_changed))
  })
}

test "whenever a change comes, a list has names that the archive had together" with scenarios {
  change: Change = each(
    Change.move_deed(:box1),
    Change.move_box(:box2, :attic),
    Change.add(:box1),
    Change.lose(:box2),
  )
  expect_true_list(each("", "--ignore Thumbs.db"), [(each(1..=50), change)])
}

test "after any number of changes, a list has names that the archive had together" (
  changes: List<(Gap, Change)>,
) with scenarios {
  expect_true_list("", changes)
}

test "a file that keeps moving to and fro isn't left off a list" with scenarios {
  (there, back) = (each(1..=25), each(1..=25))
  round: List<(Gap, Change)> = [(there, :move_deed(:box1)), (back, :move_deed(:box2))]
  expect_true_list("", List.filled(5, round).join([]))
}

test "with --ignore, three changes can't hide a file from a list" (changes: [(Gap, Change); 3])
    with scenarios {
  expect_true_list("--ignore Thumbs.db", changes)
}

test "with --ignore, a folder that's renamed ahead of each walk isn't left off a list"
    with scenarios {
  names: List<Part> = [:box2, :attic]
  (first, later) = (each(1..=25), each(1..=25))
  changes: List<(Gap, Change)> = List.filled_by(8, index => {
    (if index == 0 { first } else { later }, :move_box(names[index % 2], names[1 - index % 2]))
  })

  expect_true_list("--ignore Thumbs.db", changes)
}

test "an empty folder that appears during the listing isn't a change" with scenarios {
  with_boxes(() => {
    gap = each(1..=50)
    (found, lists) = list_with_gaps("", [gap], _ => {
      main_host().run_function(() => io.make_folders("deeds/box1/empty"))
    })

    // The longest gap outlasts the command, so no moment is left out.
    expect gap < 50 or lists.size == 1
    expect found == CommandResult { stdout: true_list() }
  })
}

test "however much clutter comes and goes, it isn't a change" (gaps: List<Gap>) with scenarios {
  with_boxes(() => {
    write_file("deeds/box1/Thumbs.db", "clutter")
    (found, _) = list_with_gaps("--ignore Thumbs.db", gaps, index => {
      boxes = ["box1", "box2"]
      rename("deeds/{boxes[index % 2]}/Thumbs.db", "deeds/{boxes[1 - index % 2]}/Thumbs.db")
    })

    expect found == CommandResult { stdout: true_list() }
  })
}
