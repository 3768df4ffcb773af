type FewFiles = Int where 1 <= it <= 300
type LowTolerance = Int where 1 <= it <= 4

// The claims cover the calls that return, and this shows that they do.
test "a lone change is named from the printed page" (
  files: FewFiles,
  tolerance: LowTolerance,
  pick: u16,
  changed: Sum?,
) {
  names = List.filled_by(files, file => concat(["deed {file}"]))
  before = List.filled_by(files, file => Sum(file * file))
  file = Int(pick) % files
  var after = before.map(digest => some(digest))
  after[file] = changed
  expect record_then_check(
    time.Date { year: 2027, month: 1, day: 7 },
    tolerance,
    names,
    before,
    after,
  )
    == if changed == before[file] {
      Diagnosis { verdict: :intact, suspects: [] }
    } else {
      Diagnosis { verdict: :conclusive, suspects: [file] }
    }
}
