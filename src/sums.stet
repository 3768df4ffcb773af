// Combines the files' digests into one sum for each group.
import ./design { Design }

// Forty bits keep a page small, and let a changed group match about one time in a trillion.
pub const sum_bits = 40
pub const modulus = 1 << sum_bits

pub type Sum = Int where 0 <= it < modulus

// Returns the groups' sums, as a list for each round.
pub fn of_design(design: Design, digests: [Sum]) -> List<List<Sum>> {
  require digests.size == design.shape.files

  var rounds = List<List<Sum>>()
  for round in 0..design.shape.rounds() {
    rounds.push(of_round(design.groups_in(round), digests, design.shape.width(round)))
  }

  rounds
}

// Adds each file's digest to its group, of which there are `width`.
pub fn of_round(groups: [Size], digests: [Sum], width: Size) -> List<Sum> {
  require groups.size == digests.size

  var sums: List<Sum> = List.filled(width, Sum(0))
  for file, group in groups { sums[group] = (sums[group] + digests[file]) % modulus }
  sums
}

test "sums wrap, and an empty group's is zero" {
  expect of_round([0, 2, 0, 2], [5, modulus - 1, 6, 3], 3) == [11, 0, 2]
}
