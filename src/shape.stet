// The dimensions of a design, and the search for the smallest one.
//
// A file's index, written in base `order`, gives the coefficients of a polynomial. The design has
// several rounds, and each round splits all the files into groups by the polynomial's value at one
// point of the field. The last round uses the leading coefficient, or "the point at infinity".
// That's one more point than the field has, and it needs fewer groups than the others.
//
// Two files share a group in at most `degree` rounds. So with `tolerance * degree + 1` rounds,
// `tolerance` files can't cover another. This is the construction of Kautz and Singleton (1964).
import ./field { Order }

pub type FileCount = Int where 1 <= it <= 1 << 56
pub type Tolerance = Int where it >= 1

// With degree 0 there's a single round, which has a group for each file.
pub data Shape { files: FileCount, tolerance: Tolerance, order: Order, degree: Size }

// Whether the field exists, and has a point for each round and a polynomial for each file.
pub fn Shape.is_sound(self) -> Bool {
  @degree <= @order / @tolerance
    and (@degree == 0 or @leading_coefficient(@files - 1) < @order)
    and field.is_prime_power(@order)
}

// How many rounds use a point of the field. It's also the index of the last round.
pub fn Shape.points(self) -> Size { @tolerance * @degree }

pub fn Shape.rounds(self) -> Size { @points() + 1 }

// How many groups a round has.
pub fn Shape.width(self, round: Size) -> Size {
  if round < @points() { @order } else { @leading_coefficient(@files - 1) + 1 }
}

pub fn Shape.groups(self) -> Int { @points() * @order + @width(@points()) }

pub fn Shape.leading_coefficient(self, file: Size) -> Size {
  var rest = file
  for _ in 0..@degree { rest /= @order }
  rest
}

// Returns the sound shape with the fewest groups. A tie goes to the smaller field, and then to the
// lower degree. Printed pages depend on that choice.
pub fn smallest(files: FileCount, tolerance: Tolerance) -> Shape {
  var best = Shape { files, tolerance, order: 2, degree: 0 }
  var order: Order = 2

  // Above degree 0, a shape has more than `tolerance * order` groups.
  while order <= best.groups() / tolerance {
    for degree in 1..order / tolerance + 1 {
      candidate = Shape { files, tolerance, order, degree }
      if candidate.is_sound() and candidate.groups() < best.groups() { best = candidate }
    }

    order += 1
  }

  best
}
