// Drawn moves, additions and harm, for the tests that start from `with_boxes`.
import server/scenarios { read_file, remove_file, write_file }
import ./scenes { names_in_boxes }

// There are few names, so that moves often nest, follow each other and reuse a name.
pub type Part = box1 | box2 | box10 | attic
pub type Spot { folder: Part?, last: Part, number: u8? }
pub type Step = move(Spot, Spot) | add(Spot)

pub fn Spot.name(self) -> Text {
  above: Text = if @folder is some(folder) { "{folder.name}/" } else { "" }
  below: Text = if @number is some(number) { "/{number % 4 + 1}.txt" } else { "" }
  "{above}{@last.name}{below}"
}

fn Step.line(self) -> Text {
  match self {
    :move(from, to) => "moved {from.name()} -> {to.name()}\n"
    :add(spot) => "added {spot.name()}\n"
  }
}

pub fn is_under(name: Str, cover: Str) -> Bool { "{name}/".starts_with("{cover}/") }

// Takes a step, unless a file is in its way. Added files go at the end of `names`.
fn take_step(step: Step, edit names: List<Text>) -> Bool {
  to = match step {
    :move(_, spot) | :add(spot) => spot.name()
  }

  if names.any(name => is_under(name, to) or is_under(to, name)) { return false }
  match step {
    :move(from, _) => for edit name in names {
      if is_under(name, from.name()) { name = to + name[from.name().size..] }
    }
    :add(_) => names.push(to)
  }

  true
}

// Copies the boxes' files into the folder `later`, under the names that the steps give them, and
// returns those names. The steps go in ledger.txt, even those that are marked as not taken.
pub fn rearrange(steps: [(Step, Bool)]) -> List<Text> {
  var names = names_in_boxes(), typed = ""
  for (step, is_taken) in steps {
    if not is_taken or take_step(step, edit names) { typed.add(step.line()) }
  }

  for file, name in names {
    if file >= 12 {
      write_file("later/{name}", "stray")
    } else if read_file("deeds/{names_in_boxes()[file]}") is some(contents) {
      write_file("later/{name}", contents)
    }
  }

  write_file("ledger.txt", typed)
  names
}

// Takes every step that it writes down, so the ledger is true.
pub fn rearrange_truly(steps: [Step]) -> List<Text> { rearrange(steps.map(step => (step, true))) }

type FileIndex = Int where 0 <= it < 12
pub type Harm = change(FileIndex) | lose(FileIndex)

pub fn do_harm(harm: Harm) {
  match harm {
    :change(file) => write_file("deeds/{names_in_boxes()[file]}", "damaged")
    :lose(file) => remove_file("deeds/{names_in_boxes()[file]}")
  }
}
