// The terms that diagnosis.stet's helpers claim, and the step from "not covered" to "cleared".
part of diagnosis

spec fn is_marked(matches: [Bool], group: Int) -> Bool {
  0 <= group < matches.size and matches[group]
}

spec fn are_matches(
  matches: [Bool],
  design: Design,
  recorded: [List<Sum>],
  digests: [Sum?],
  round: Int,
) -> Bool {
  0 <= round < recorded.size
    and matches.size == recorded[round].size
    and (every file in 0..digests.size { 0 <= design.group_of(file, round) < matches.size })
    and every group in 0..matches.size {
      matches[group] == is_match(design, recorded, digests, round, group)
    }
}

spec fn fails_throughout(design: Design, matches: [List<Bool>], file: Int, rounds: Int) -> Bool {
  every round in 0..min(rounds, matches.size) {
    not is_marked(matches[round], design.group_of(file, round))
  }
}

// Whether these are just the files that none of the first `rounds` clears.
spec fn are_uncleared(files: [Size], design: Design, matches: [List<Bool>], rounds: Int) -> Bool {
  (every file in files {
    file < design.shape.files and fails_throughout(design, matches, file, rounds)
  })
    and every file in 0..design.shape.files {
      files.has(file) or not fails_throughout(design, matches, file, rounds)
    }
}

spec fn explain_round(files: [Size], design: Design, matches: [Bool], round: Int) -> Bool {
  every group in 0..matches.size {
    matches[group] or any file in files { design.group_of(file, round) == group }
  }
}

proof fn no_longer_than(files: [Size], others: [Int]) {
  require are_rising(files), every file in files { others.has(file) }
  claim files.size <= others.size

  pigeonhole(files, file => Int(file), others)
}

proof fn unchanged_group_matches(
  design: Design,
  recorded: [List<Sum>],
  before: [Sum],
  after: [Sum?],
  round: Int,
  group: Int,
) {
  require 0 <= round < recorded.size, 0 <= group < recorded[round].size, after.size == before.size
  require sums.are_right(recorded[round], design, before, round)
  require every file in 0..before.size {
    design.group_of(file, round) != group or after[file] == before[file]
  }

  claim is_match(design, recorded, after, round, group)
}

proof fn unchanged_file_is_cleared(
  design: Design,
  recorded: [List<Sum>],
  before: [Sum],
  after: [Sum?],
  changed: [Int],
  file: Int,
) {
  require is_within_tolerance(design, before, after, changed),
    0 <= file < before.size,
    not changed.has(file)
  require sums.are_all_right(recorded, design, before)
  claim is_cleared(design, recorded, after, file)

  no_file_is_covered(design, file, changed)
  prove every round in 0..recorded.size {
    if every other in changed {
      design.group_of(other, round) != design.group_of(file, round)
    } {
      is_match(design, recorded, after, round, design.group_of(file, round))
    }
  } by {
    unchanged_group_matches(design, recorded, before, after, round, design.group_of(file, round))
  }
}

proof fn lone_change_fails(
  design: Design,
  recorded: [List<Sum>],
  before: [Sum],
  after: [Sum?],
  file: Size,
  round: Int,
) {
  require 0 <= round < recorded.size, sums.are_right(recorded[round], design, before, round)
  require is_within_tolerance(design, before, after, [file]), after[file] != before[file]
  claim not is_match(design, recorded, after, round, design.group_of(file, round))

  if after[file] is not none {
    sums.one_change_shows(design, before, after.map(digest => digest else 0), file, round)
  }
}

proof fn changes_explain_all(
  design: Design,
  recorded: [List<Sum>],
  before: [Sum],
  after: [Sum?],
  changed: [Int],
  suspects: [Size],
) {
  require sums.are_all_right(recorded, design, before)
  require is_within_tolerance(design, before, after, changed)
  require every file in changed { suspects.has(file) }
  claim explain_all(suspects, design, recorded, after)

  prove every round in 0..recorded.size {
    every group in 0..recorded[round].size {
      if every file in suspects { design.group_of(file, round) != group } {
        is_match(design, recorded, after, round, group)
      }
    }
  } by {
    unchanged_group_matches(design, recorded, before, after, round, group)
  }
}
