// Assigns files to groups. shape.stet explains the construction.
part proofs/design

import ./field { Field }
import ./shape { Shape, without_digits }

pub type Design { pub readonly shape: Shape, field: Field }
  claim @shape.has_room() and @field.order == @shape.order

// The one group that a file is in, in a round.
pub spec fn Design.group_of(self, file: Int, round: Int) -> Int {
  opaque
  if round < @shape.tolerance * @shape.degree {
    value_at(@field, file, round)
  } else {
    without_digits(file, @shape.order, @shape.degree)
  }
}

spec fn value_at(field: Field, polynomial: Int, point: Int) -> Int {
  decreases polynomial

  if polynomial <= 0 { return 0 }
  field.plus(
    field.times(point, value_at(field, polynomial / field.order, point)),
    polynomial % field.order,
  )
}

// Whether each of a file's groups has one of the others in it.
pub spec fn Design.is_covered(self, file: Int, others: [Int]) -> Bool {
  every round in 0..@shape.exact_rounds() {
    any other in others { @group_of(other, round) == @group_of(file, round) }
  }
}

// No file's groups are all covered by the groups of as many other files as the tolerance allows.
pub proof fn no_file_is_covered(design: Design, file: Int, others: [Int]) {
  require 0 <= file < design.shape.files, others.size <= design.shape.tolerance
  require every other in others { 0 <= other < design.shape.files and other != file }
  claim not design.is_covered(file, others)

  few_rounds_are_covered(design, file, others)

  // There's one more round than this, so the others leave one of the file's groups alone.
  prove others.size * design.shape.degree <= design.shape.tolerance * design.shape.degree
}

pub fn Design.new(shape: Shape) -> Design {
  require shape.is_sound()
  claim result.shape == shape

  Design { shape, field: Field.new(shape.order) }
}

// Returns the group of every file in one round.
pub fn Design.groups_in(self, round: Size) -> List<Size> {
  require round < @shape.rounds()
  claim result.size == @shape.files
  claim every file in 0..@shape.files { result[file] == @group_of(file, round) }

  if round < @shape.points() {
    values_at(@field, round, @shape.files)
  } else {
    List.filled_by(@shape.files, file => @shape.leading_coefficient(file))
  }
}

// Evaluates the first `count` polynomials at a point. Polynomial n is its constant term plus x
// times polynomial n / order, whose value is already known. So each takes a single step of
// Horner's rule, and a run of `order` neighbors shares that step's product.
fn values_at(field: Field, point: Size, count: Size) -> List<Size> {
  require point < field.order
  claim result.size == count and every n in 0..count { result[n] == value_at(field, n, point) }

  var values = List.filled(count, Size(0))
  for run in 0..count.ceil_div(field.order) {
    invariant values.size == count and (count == 0 or values[0] == 0)

    // The earlier runs are done, and polynomial `run` is in one of them, or is zero.
    invariant every n in 0..min(run * field.order, count) { values[n] == value_at(field, n, point) }

    first = run * field.order
    product = field.multiply(point, values[run])
    for constant in 0..min(field.order, count - first) {
      proof horner_step(field, run, constant, point)
      values[first + constant] = field.add(product, constant)
    }
  }

  values
}
