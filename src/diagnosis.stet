// Compares an archive's digests with the sums on its page, and says which files changed.
part proofs/diagnosis

import ./design { Design, no_file_is_covered }
import ./sums { Sum }

pub type Verdict =
  | intact
  | conclusive         // The suspects are the files that changed or couldn't be read.
  | too_many_suspects  // Some of them may be unchanged.
  | contradictory      // A group fails though all its files were cleared, so some sum misleads.

// The suspects are the files that no matching group clears, in order.
pub data Diagnosis { verdict: Verdict, suspects: List<Size> }

// A group matches if all of its files were read, and their digests add up to the recorded sum.
pub spec fn is_match(
  design: Design,
  recorded: [List<Sum>],
  digests: [Sum?],
  round: Int,
  group: Int,
) -> Bool {
  opaque
  0 <= round < recorded.size
    and 0 <= group < recorded[round].size
    and recorded[round][group]
      == sums.of_group(design, digests.map(digest => digest else 0), round, group)
    and every file in 0..digests.size {
      design.group_of(file, round) != group or digests[file] is not none
    }
}

pub spec fn is_cleared(design: Design, recorded: [List<Sum>], digests: [Sum?], file: Int) -> Bool {
  any round in 0..design.shape.exact_rounds() {
    is_match(design, recorded, digests, round, design.group_of(file, round))
  }
}

// Whether each group that fails has one of these files in it. With no files, none may fail.
pub spec fn explain_all(
  files: [Size],
  design: Design,
  recorded: [List<Sum>],
  digests: [Sum?],
) -> Bool {
  every round in 0..min(design.shape.exact_rounds(), recorded.size) {
    every group in 0..recorded[round].size {
      is_match(design, recorded, digests, round, group)
        or any file in files { design.group_of(file, round) == group }
    }
  }
}

// Whether each of the page's groups matches, and every file's groups are among them.
pub spec fn all_match(design: Design, recorded: [List<Sum>], digests: [Sum?]) -> Bool {
  recorded.size >= design.shape.exact_rounds() and every round in 0..design.shape.exact_rounds() {
    (every group in 0..recorded[round].size { is_match(design, recorded, digests, round, group) })
      and every file in 0..digests.size { 0 <= design.group_of(file, round) < recorded[round].size }
  }
}

// If no more files changed than the tolerance allows, an unchanged file is never blamed.
pub proof fn no_unchanged_file_is_blamed(
  design: Design,
  recorded: [List<Sum>],
  before: [Sum],
  after: [Sum?],
  changed: [Int],
) {
  require sums.are_all_right(recorded, design, before)
  require is_within_tolerance(design, before, after, changed)
  claim if diagnose(design, recorded, after) returns found {
    every file in found.suspects { changed.has(file) }
  }

  prove every file in 0..design.shape.files {
    if not changed.has(file) { is_cleared(design, recorded, after, file) }
  } by {
    unchanged_file_is_cleared(design, recorded, before, after, changed, file)
  }
}

// An archive that hasn't changed is intact.
pub proof fn no_change_is_intact(
  design: Design,
  recorded: [List<Sum>],
  before: [Sum],
  after: [Sum?],
) {
  require sums.are_all_right(recorded, design, before)
  require is_within_tolerance(design, before, after, [])
  claim if diagnose(design, recorded, after) returns found { found.verdict is :intact }

  changes_explain_all(design, recorded, before, after, [], [])
}

// Within the tolerance, the verdict is conclusive and lists just the changed files, unless a group
// with one of them in it matches by chance.
pub proof fn few_changes_are_conclusive(
  design: Design,
  recorded: [List<Sum>],
  before: [Sum],
  after: [Sum?],
  changed: [Int],
) {
  require sums.are_all_right(recorded, design, before)
  require is_within_tolerance(design, before, after, changed), changed.size > 0
  require every file in changed { not is_cleared(design, recorded, after, file) }
  claim if diagnose(design, recorded, after) returns found {
    found.verdict is :conclusive
      and every file in 0..before.size { found.suspects.has(file) == changed.has(file) }
  }

  if diagnose(design, recorded, after) returns found {
    no_unchanged_file_is_blamed(design, recorded, before, after, changed)
    prove found.suspects.has(changed[0])
    no_longer_than(found.suspects, changed)
    changes_explain_all(design, recorded, before, after, changed, found.suspects)
  }
}

// If just one file's digest changed, there's no such chance. Several changes could cancel.
pub proof fn a_lone_change_is_found(
  design: Design,
  recorded: [List<Sum>],
  before: [Sum],
  after: [Sum?],
  file: Size,
) {
  require sums.are_all_right(recorded, design, before)
  require is_within_tolerance(design, before, after, [file]), after[file] != before[file]
  claim if diagnose(design, recorded, after) returns found {
    found.verdict is :conclusive and found.suspects == [file]
  }

  prove every round in 0..recorded.size {
    not is_match(design, recorded, after, round, design.group_of(file, round))
  } by {
    lone_change_fails(design, recorded, before, after, file, round)
  }

  few_changes_are_conclusive(design, recorded, before, after, [file])
  if diagnose(design, recorded, after) returns found { no_longer_than(found.suspects, [file]) }
}

// Whether `changed` has every file that differs, and no more files than the tolerance.
pub spec fn is_within_tolerance(
  design: Design,
  before: [Sum],
  after: [Sum?],
  changed: [Int],
) -> Bool {
  before.size == design.shape.files
    and after.size == before.size
    and changed.size <= design.shape.tolerance
    and (every file in changed { 0 <= file < before.size })
    and every file in 0..before.size { changed.has(file) or after[file] == before[file] }
}

// In order, with no file twice.
pub spec fn are_rising(files: [Size]) -> Bool {
  every j in 0..files.size {
    every i in 0..j { files[i] < files[j] }
  }
}

// A digest is none if the file couldn't be read. None of that file's groups can match.
pub fn diagnose(design: Design, recorded: [List<Sum>], digests: [Sum?]) -> Diagnosis {
  require digests.size == design.shape.files
  claim every file in result.suspects {
    file < digests.size and not is_cleared(design, recorded, digests, file)
  }

  claim every file in 0..digests.size {
    result.suspects.has(file) or is_cleared(design, recorded, digests, file)
  }

  claim are_rising(result.suspects)

  // These settle the verdict. What they leave over is contradictory.
  claim (result.verdict is :intact) == all_match(design, recorded, digests)
  claim if result.verdict is :intact { result.suspects.is_empty() }
  claim (result.verdict is :too_many_suspects) == (result.suspects.size > design.shape.tolerance)
  claim (result.verdict is :conclusive)
    == (0 < result.suspects.size <= design.shape.tolerance
      and explain_all(result.suspects, design, recorded, digests))

  // No chance match of sums can hide a file that couldn't be read.
  claim every file in 0..digests.size { digests[file] is not none or result.suspects.has(file) }

  matches = matching_groups(design, recorded, digests)
  suspects = uncleared_files(design, matches)
  verdict: Verdict = if suspects.size > design.shape.tolerance {
    :too_many_suspects
  } else if not explains_failures(design, matches, suspects) {
    :contradictory
  } else if suspects.is_empty() {
    :intact
  } else {
    :conclusive
  }

  Diagnosis { verdict, suspects }
}

// Returns whether each group matches, as a list for each round.
fn matching_groups(design: Design, recorded: [List<Sum>], digests: [Sum?]) -> List<List<Bool>> {
  claim result.size == design.shape.exact_rounds()
  claim every round in 0..result.size {
    are_matches(result[round], design, recorded, digests, round)
  }

  var matches = List<List<Bool>>()
  for round in 0..design.shape.rounds() {
    matches.push(matches_in_round(design, recorded, digests, round))
  }

  matches
}

fn matches_in_round(
  design: Design,
  recorded: [List<Sum>],
  digests: [Sum?],
  round: Size,
) -> List<Bool> {
  claim are_matches(result, design, recorded, digests, round)

  groups = design.groups_in(round)
  expected = recorded[round]

  // An unread file adds nothing here, and then its group is failed whatever the sum.
  readable: List<Sum> = digests.map(digest => digest else 0)
  found = sums.of_round(groups, readable, expected.size)
  var matches = List.filled_by(expected.size, group => found[group] == expected[group])
  for file, digest in digests {
    invariant every group in 0..matches.size {
      matches[group]
        == (found[group] == expected[group] and every done in 0..file {
          design.group_of(done, round) != group or digests[done] is not none
        })
    }

    if digest is none { matches[groups[file]] = false }
  }

  matches
}

fn uncleared_files(design: Design, matches: [List<Bool>]) -> List<Size> {
  claim are_uncleared(result, design, matches, design.shape.exact_rounds())
  claim are_rising(result)

  var files = List.filled_by(design.shape.files, file => Size(file))
  for round in 0..design.shape.rounds() {
    groups = design.groups_in(round)
    files.retain(file => not matches[round][groups[file]])
  }

  files
}

// Whether every failing group has a suspect in it.
fn explains_failures(design: Design, matches: [List<Bool>], suspects: [Size]) -> Bool {
  claim result == every round in 0..min(design.shape.exact_rounds(), matches.size) {
    explain_round(suspects, design, matches[round], round)
  }

  for round in 0..design.shape.rounds() {
    if not explains_round(design, matches[round], suspects, round) { return false }
  }

  true
}

fn explains_round(design: Design, matches: [Bool], suspects: [Size], round: Size) -> Bool {
  claim result == explain_round(suspects, design, matches, round)

  groups = design.groups_in(round)
  var is_explained = copy matches
  for file in suspects { is_explained[groups[file]] = true }

  not is_explained.has(false)
}
