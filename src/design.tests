import ./shape { FileCount, Tolerance }

fn all_rounds(files: FileCount, tolerance: Tolerance) -> List<List<Size>> {
  design = Design.new(shape.smallest(files, tolerance))
  List.filled_by(design.shape.rounds(), round => design.groups_in(round))
}

test "the nine lines over the field of three, worked by hand" {
  design = Design.new(Shape { files: 9, tolerance: 3, order: 3, degree: 1 })
  expect design.groups_in(0) == [0, 1, 2, 0, 1, 2, 0, 1, 2]
  expect design.groups_in(1) == [0, 1, 2, 1, 2, 0, 2, 0, 1]
  expect design.groups_in(2) == [0, 1, 2, 2, 0, 1, 1, 2, 0]
  expect design.groups_in(3) == [0, 0, 0, 1, 1, 1, 2, 2, 2]
}

// Adds up the polynomial's terms one at a time.
fn plain_value(field: Field, polynomial: Size, point: Size) -> Size {
  var total: Size = 0, power: Size = 1, rest = polynomial
  while rest > 0 {
    total = field.add(total, field.multiply(rest % field.order, power))
    power = field.multiply(power, point)
    rest /= field.order
  }

  total
}

test "values_at matches a plain version" {
  field = Field.new(each(2, 7, 9, 16))
  count = each(1, 16, 17, 700)
  for point in 0..field.order {
    expect values_at(field, point, count)
      == List.filled_by(count, polynomial => plain_value(field, polynomial, point))
  }
}

test "no two of 64 files cover a third" {
  rounds = all_rounds(64, 2)
  for file in 0..64 {
    for a in 0..64 {
      for b in 0..a {
        is_covered = rounds.all(groups => groups[file] == groups[a] or groups[file] == groups[b])
        expect is_covered == (file == a or file == b)
      }
    }
  }
}

type FewFiles = Int where 1 <= it <= 5000
type LowTolerance = Int where 1 <= it <= 9

test "files share too few groups for a cover" (
  files: FewFiles,
  tolerance: LowTolerance,
  pick: u16,
) {
  rounds = all_rounds(files, tolerance)
  file = Int(pick) % files
  for other in 0..files {
    in_common = rounds.count(groups => groups[file] == groups[other])
    expect other == file or tolerance * in_common < rounds.size
  }
}
