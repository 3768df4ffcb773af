// Combines the files' digests into one sum for each group.
import ./design { Design }
import ./shape { Shape }

// Forty bits keep a page small, and let a changed group match about one time in a trillion.
pub const sum_bits = 40
pub const modulus = 1 << sum_bits

pub type Sum = Int where 0 <= it < modulus

// The sum of the digests of a group's files.
pub spec fn of_group(design: Design, digests: [Sum], round: Int, group: Int) -> Int {
  group_total(design, digests, round, group, digests.size) % modulus
}

spec fn group_total(design: Design, digests: [Sum], round: Int, group: Int, count: Int) -> Int {
  if not (0 < count <= digests.size) { return 0 }
  share = if design.group_of(count - 1, round) == group { digests[count - 1] } else { 0 }
  group_total(design, digests, round, group, count - 1) + share
}

// Whether a round's sums include every file's group, and are all right.
pub spec fn are_right(sums: [Sum], design: Design, digests: [Sum], round: Int) -> Bool {
  (every file in 0..digests.size { 0 <= design.group_of(file, round) < sums.size })
    and every group in 0..sums.size { sums[group] == of_group(design, digests, round, group) }
}

pub spec fn are_all_right(rounds: [List<Sum>], design: Design, digests: [Sum]) -> Bool {
  rounds.size == design.shape.exact_rounds()
    and every round in 0..rounds.size { are_right(rounds[round], design, digests, round) }
}

// Whether there's a sum for each of a shape's groups, and no more.
pub spec fn fit(rounds: [List<Sum>], dimensions: Shape) -> Bool {
  rounds.size == dimensions.exact_rounds()
    and every round in 0..rounds.size { rounds[round].size == dimensions.exact_width(round) }
}

// Returns the groups' sums, as a list for each round.
pub fn of_design(design: Design, digests: [Sum]) -> List<List<Sum>> {
  require digests.size == design.shape.files
  claim are_all_right(result, design, digests) and fit(result, design.shape)

  var rounds = List<List<Sum>>()
  for round in 0..design.shape.rounds() {
    invariant rounds.size == round
      and every done in 0..round { are_right(rounds[done], design, digests, done) }

    rounds.push(of_round(design.groups_in(round), digests, design.shape.width(round)))
  }

  rounds
}

// Adds each file's digest to its group, of which there are `width`.
pub fn of_round(groups: [Size], digests: [Sum], width: Size) -> List<Sum> {
  require groups.size == digests.size
  claim result.size == width and are_totals(result, groups, digests)

  var sums: List<Sum> = List.filled(width, Sum(0))
  for file, group in groups { sums[group] = (sums[group] + digests[file]) % modulus }

  sums
}

pub spec fn are_totals(sums: [Sum], groups: [Size], digests: [Sum]) -> Bool {
  (every group in groups { group < sums.size }) and every group in 0..sums.size {
    sums[group] == total(groups, digests, group, groups.size) % modulus
  }
}

// What the first `count` files add to a group.
spec fn total(groups: [Size], digests: [Sum], group: Int, count: Int) -> Int {
  if not (0 < count <= min(groups.size, digests.size)) { return 0 }
  total(groups, digests, group, count - 1)
    + if groups[count - 1] == group { digests[count - 1] } else { 0 }
}

// A change to one digest changes the sum of each of that file's groups.
pub proof fn one_change_shows(design: Design, before: [Sum], after: [Sum], file: Int, round: Int) {
  require before.size == after.size, 0 <= file < before.size
  require every other in 0..before.size { (before[other] == after[other]) == (other != file) }

  spec group = design.group_of(file, round)
  claim of_group(design, before, round, group) != of_group(design, after, round, group)
}

test "sums wrap, and an empty group's is zero" {
  expect of_round([0, 2, 0, 2], [5, modulus - 1, 6, 3], 3) == [11, 0, 2]
}
