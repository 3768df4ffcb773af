// Combines the files' digests into one sum for each group.
part proofs/sums

import ./design { Design }

// Forty bits keep a page small, and let a changed group match about one time in a trillion.
pub const sum_bits = 40
pub const modulus = 1 << sum_bits

pub type Sum = Int where 0 <= it < modulus

// The sum of the digests of a group's files.
pub spec fn of_group(design: Design, digests: [Sum], round: Int, group: Int) -> Int {
  group_total(design, digests, round, group, digests.size) % modulus
}

spec fn group_total(design: Design, digests: [Sum], round: Int, group: Int, count: Int) -> Int {
  if not (0 < count <= digests.size) { return 0 }
  share = if design.group_of(count - 1, round) == group { digests[count - 1] } else { 0 }
  group_total(design, digests, round, group, count - 1) + share
}

// Whether a round's sums include every file's group, and are all right.
pub spec fn are_right(sums: [Sum], design: Design, digests: [Sum], round: Int) -> Bool {
  (every file in 0..digests.size { 0 <= design.group_of(file, round) < sums.size })
    and every group in 0..sums.size { sums[group] == of_group(design, digests, round, group) }
}

pub spec fn are_all_right(rounds: [List<Sum>], design: Design, digests: [Sum]) -> Bool {
  rounds.size == design.shape.exact_rounds()
    and every round in 0..rounds.size { are_right(rounds[round], design, digests, round) }
}

// Returns the groups' sums, as a list for each round.
pub fn of_design(design: Design, digests: [Sum]) -> List<List<Sum>> {
  require digests.size == design.shape.files
  claim are_all_right(result, design, digests)

  var rounds = List<List<Sum>>()
  for round in 0..design.shape.rounds() {
    invariant rounds.size == round
      and every done in 0..round { are_right(rounds[done], design, digests, done) }

    groups = design.groups_in(round)
    sums = of_round(groups, digests, design.shape.width(round))
    proof totals_are_right(sums, design, digests, round, groups)
    rounds.push(sums)
  }

  rounds
}

// Adds each file's digest to its group, of which there are `width`.
pub fn of_round(groups: [Size], digests: [Sum], width: Size) -> List<Sum> {
  require groups.size == digests.size
  claim result.size == width and are_totals(result, groups, digests)

  var sums: List<Sum> = List.filled(width, Sum(0))
  for file, group in groups {
    invariant sums.size == width and every done in 0..file { groups[done] < width }
    invariant every each in 0..width { sums[each] == total(groups, digests, each, file) % modulus }

    sums[group] = (sums[group] + digests[file]) % modulus
  }

  sums
}

pub spec fn are_totals(sums: [Sum], groups: [Size], digests: [Sum]) -> Bool {
  (every group in groups { group < sums.size }) and every group in 0..sums.size {
    sums[group] == total(groups, digests, group, groups.size) % modulus
  }
}

// What the first `count` files add to a group.
spec fn total(groups: [Size], digests: [Sum], group: Int, count: Int) -> Int {
  if not (0 < count <= min(groups.size, digests.size)) { return 0 }
  total(groups, digests, group, count - 1)
    + if groups[count - 1] == group { digests[count - 1] } else { 0 }
}

test "sums wrap, and an empty group's is zero" {
  expect of_round([0, 2, 0, 2], [5, modulus - 1, 6, 3], 3) == [11, 0, 2]
}
