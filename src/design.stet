// Assigns files to groups. shape.stet explains the construction.
import ./field { Field }
import ./shape { Shape }

pub type Design { pub readonly shape: Shape, field: Field }

pub fn Design.new(shape: Shape) -> Design {
  require shape.is_sound()

  Design { shape, field: Field.new(shape.order) }
}

// Returns the group of every file in one round.
pub fn Design.groups_in(self, round: Size) -> List<Size> {
  require round < @shape.rounds()

  if round < @shape.points() {
    values_at(@field, round, @shape.files)
  } else {
    List.filled_by(@shape.files, file => @shape.leading_coefficient(file))
  }
}

// Evaluates the first `count` polynomials at a point. Polynomial n is its constant term plus x
// times polynomial n / order, whose value is already known. So each takes a single step of
// Horner's rule, and a run of `order` neighbors shares that step's product.
fn values_at(field: Field, point: Size, count: Size) -> List<Size> {
  var values = List.filled(count, Size(0))
  for run in 0..count.ceil_div(field.order) {
    first = run * field.order
    product = field.multiply(point, values[run])
    for constant in 0..min(field.order, count - first) {
      values[first + constant] = field.add(product, constant)
    }
  }

  values
}
