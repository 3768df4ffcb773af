// Lemmas about the groups' sums.
part of sums

pub proof fn totals_are_right(
  sums: [Sum],
  design: Design,
  digests: [Sum],
  round: Int,
  groups: [Size],
) {
  require are_totals(sums, groups, digests), groups.size == digests.size
  require every file in 0..groups.size { groups[file] == design.group_of(file, round) }
  claim are_right(sums, design, digests, round)

  prove every group in 0..sums.size { sums[group] == of_group(design, digests, round, group) } by {
    totals_agree(design, digests, round, groups, group, groups.size)
  }
}

proof fn totals_agree(
  design: Design,
  digests: [Sum],
  round: Int,
  groups: [Size],
  group: Int,
  count: Int,
) {
  require groups.size == digests.size, 0 <= count <= groups.size
  require every file in 0..groups.size { groups[file] == design.group_of(file, round) }
  decreases count
  claim total(groups, digests, group, count) == group_total(design, digests, round, group, count)

  if count > 0 {
    totals_agree(design, digests, round, groups, group, count - 1)
  }
}

pub proof fn one_change_shows(design: Design, before: [Sum], after: [Sum], file: Int, round: Int) {
  require before.size == after.size, 0 <= file < before.size
  require every other in 0..before.size { (before[other] == after[other]) == (other != file) }

  spec group = design.group_of(file, round)
  claim of_group(design, before, round, group) != of_group(design, after, round, group)

  total_moves(design, before, after, file, round, before.size)
}

proof fn total_moves(
  design: Design,
  before: [Sum],
  after: [Sum],
  file: Int,
  round: Int,
  count: Int,
) {
  require before.size == after.size, 0 <= file < before.size, count <= before.size
  require every other in 0..before.size { other == file or before[other] == after[other] }
  decreases count

  spec group = design.group_of(file, round)
  claim group_total(design, after, round, group, count)
      - group_total(design, before, round, group, count)
    == if file < count { after[file] - before[file] } else { 0 }

  if count > 0 { total_moves(design, before, after, file, round, count - 1) }
}
