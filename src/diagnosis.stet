// Compares an archive's digests with the sums on its page, and says which files changed.
import ./design { Design }
import ./sums { Sum }

pub type Verdict =
  | intact
  | conclusive         // The suspects are the files that changed.
  | too_many_suspects  // Some of them may be unchanged.
  | contradictory      // A group fails though all its files were cleared, so some sum misleads.

// The suspects are the files that no matching group clears, in order.
pub data Diagnosis { verdict: Verdict, suspects: List<Size> }

// A digest is none if the file couldn't be read. None of that file's groups can match.
pub fn diagnose(design: Design, recorded: [List<Sum>], digests: [Sum?]) -> Diagnosis {
  require digests.size == design.shape.files

  matches = matching_groups(design, recorded, digests)
  suspects = uncleared_files(design, matches)
  verdict: Verdict = if suspects.size > design.shape.tolerance {
    :too_many_suspects
  } else if not explains_failures(design, matches, suspects) {
    :contradictory
  } else if suspects.is_empty() {
    :intact
  } else {
    :conclusive
  }

  Diagnosis { verdict, suspects }
}

// Returns whether each group matches, as a list for each round.
fn matching_groups(design: Design, recorded: [List<Sum>], digests: [Sum?]) -> List<List<Bool>> {
  var matches = List<List<Bool>>()
  for round in 0..design.shape.rounds() {
    matches.push(matches_in_round(design.groups_in(round), recorded[round], digests))
  }

  matches
}

fn matches_in_round(groups: [Size], recorded: [Sum], digests: [Sum?]) -> List<Bool> {
  // An unread file adds nothing here, and then its group is failed whatever the sum.
  found = sums.of_round(groups, digests.map(digest => digest else 0), recorded.size)
  var matches = List.filled_by(recorded.size, group => found[group] == recorded[group])
  for file, digest in digests {
    if digest is none { matches[groups[file]] = false }
  }

  matches
}

fn uncleared_files(design: Design, matches: [List<Bool>]) -> List<Size> {
  var files = List.filled_by(design.shape.files, file => Size(file))
  for round in 0..design.shape.rounds() {
    groups = design.groups_in(round)
    files.retain(file => not matches[round][groups[file]])
  }

  files
}

// Whether every failing group has a suspect in it.
fn explains_failures(design: Design, matches: [List<Bool>], suspects: [Size]) -> Bool {
  for round in 0..design.shape.rounds() {
    groups = design.groups_in(round)
    var is_explained = copy matches[round]
    for file in suspects { is_explained[groups[file]] = true }
    if is_explained.has(false) { return false }
  }

  true
}
