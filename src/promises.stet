// What a user can rely on, from the digests that `record` read to the diagnosis that `check` makes
// from the printed page. This is here to be proved, and the command doesn't call it.
import time
import ./design { Design }
import ./diagnosis { Diagnosis }
import ./name { Name }
import ./page { Page }
import ./shape { Tolerance }
import ./sums { Sum }

// Records an archive, prints its page, reads that back, and checks the archive's later digests.
pub fn record_then_check(
  date: time.Date,
  tolerance: Tolerance,
  names: [Name],
  before: [Sum],
  after: [Sum?],
) -> Diagnosis {
  require names.size > 0, before.size == names.size, after.size == names.size

  spec changed = range_list(0, names.size).filter(file => after[file] != before[file])

  // The page is never refused.
  claim succeeds

  // Within the tolerance, an unchanged file is never blamed.
  claim if succeeds and changed.size <= tolerance {
    every file in result.suspects { changed.has(file) }
  }

  // With no change the archive is intact, and a lone change is named for certain.
  claim if succeeds and changed.size == 0 { result.verdict is :intact }
  claim if succeeds and changed.size == 1 {
    result.verdict is :conclusive and result.suspects == changed
  }

  recorded = page.read(Page.new(date, tolerance, names, before).print())
  design = Design.new(recorded.shape)
  proof if changed.size <= tolerance {
    prove diagnosis.is_within_tolerance(design, before, after, changed)
    diagnosis.no_unchanged_file_is_blamed(design, recorded.sums, before, after, changed)
    if changed.size == 0 {
      diagnosis.no_change_is_intact(design, recorded.sums, before, after)
    }

    if changed.size == 1 {
      diagnosis.a_lone_change_is_found(design, recorded.sums, before, after, changed[0])
    }
  }

  diagnosis.diagnose(design, recorded.sums, after)
}
