import ./shape { FileCount, Tolerance }

data Trial { design: Design, recorded: List<List<Sum>>, digests: List<Sum?> }

fn Trial.new(files: FileCount, tolerance: Tolerance) -> Trial {
  design = Design.new(shape.smallest(files, tolerance))
  digests = List.filled_by(files, file => Sum(file))
  Trial {
    design,
    recorded: sums.of_design(design, digests),
    digests: digests.map(sum => some(sum)),
  }
}

// Every change raises the digest, so that no two can cancel.
fn Trial.change(edit self, file: Size) { @digests[file] = Sum(1_000_000 + file) }

fn Trial.run(self) -> Diagnosis { diagnose(@design, @recorded, @digests) }

test "an unchanged archive is intact" {
  expect Trial(each(1, 100), 2).run() == Diagnosis { verdict: :intact, suspects: [] }
}

test "every pair of 64 files is named" {
  for b in 0..64 {
    for a in 0..b {
      var trial = Trial(64, 2)
      trial.change(a)
      trial.change(b)
      expect trial.run() == Diagnosis { verdict: :conclusive, suspects: [a, b] }
    }
  }
}

type FewFiles = Int where 1 <= it <= 2000
type LowTolerance = Int where 1 <= it <= 6

test "changes are named exactly, or else the list is inconclusive and has them all" (
  files: FewFiles,
  tolerance: LowTolerance,
  picks: List<(u16, Bool)>,
) {
  var trial = Trial(files, tolerance), changed = List<Size>()
  for (pick, is_readable) in picks {
    file = Int(pick) % files
    if is_readable { trial.change(file) } else { trial.digests[file] = none }
    _ = changed.push_unique(file)
  }

  found = trial.run()
  if changed.size > tolerance {
    expect found.verdict == :too_many_suspects
    expect changed.all(file => found.suspects.has(file))
  } else {
    expect found.verdict == if changed.is_empty() { :intact } else { :conclusive }
    expect found.suspects == changed.sorted()
  }
}

test "an unread file is named even if its digest was zero" {
  var trial = Trial(100, 2)
  trial.digests[0] = none
  expect trial.run() == Diagnosis { verdict: :conclusive, suspects: [0] }
}

test "two changes that cancel in one group don't pass for an intact archive" {
  var trial = Trial(64, 2)
  trial.digests.swap(1, 2)
  expect trial.run() == Diagnosis { verdict: :contradictory, suspects: [] }
}

test "two changes that cancel in one group don't make the list of others conclusive" {
  var trial = Trial(64, 3)
  trial.digests.swap(1, 2)
  trial.change(63)
  expect trial.run() == Diagnosis { verdict: :contradictory, suspects: [63] }
}

test "a wrong sum in any one group is contradictory" {
  var trial = Trial(100, 2)
  for round in 0..trial.recorded.size {
    for group in 0..trial.recorded[round].size {
      trial.recorded[round][group] += 1
      expect trial.run() == Diagnosis { verdict: :contradictory, suspects: [] }
      trial.recorded[round][group] -= 1
    }
  }
}
