// The dimensions of a design, and the search for the smallest one.
//
// A file's index, written in base `order`, gives the coefficients of a polynomial. The design has
// several rounds, and each round splits all the files into groups by the polynomial's value at one
// point of the field. The last round uses the leading coefficient, or "the point at infinity".
// That's one more point than the field has, and it needs fewer groups than the others.
//
// Two files share a group in at most `degree` rounds. So with `tolerance * degree + 1` rounds,
// `tolerance` files can't cover another. This is the construction of Kautz and Singleton (1964).
import ./field { Order }

pub type FileCount = Int where 1 <= it <= 1 << 56
pub type Tolerance = Int where it >= 1

// With degree 0 there's a single round, which has a group for each file.
pub data Shape { files: FileCount, tolerance: Tolerance, order: Order, degree: Size }

// Whether the field exists, and has a point for each round and a polynomial for each file.
pub fn Shape.is_sound(self) -> Bool {
  claim result == (@has_room() and field.is_prime_power(@order))

  @degree <= @order / @tolerance
    and (@degree == 0 or @leading_coefficient(@files - 1) < @order)
    and field.is_prime_power(@order)
}

pub spec fn Shape.has_room(self) -> Bool {
  @tolerance * @degree <= @order
    and (@degree == 0 or without_digits(@files - 1, @order, @degree) < @order)
}

// How many rounds use a point of the field. It's also the index of the last round.
pub fn Shape.points(self) -> Size { @tolerance * @degree }

pub fn Shape.rounds(self) -> Size { @points() + 1 }

pub spec fn Shape.exact_rounds(self) -> Int { @tolerance * @degree + 1 }

// How many groups a round has.
pub fn Shape.width(self, round: Size) -> Size {
  claim result == @exact_width(round)

  if round < @points() { @order } else { @leading_coefficient(@files - 1) + 1 }
}

pub spec fn Shape.exact_width(self, round: Int) -> Int {
  if round < @tolerance * @degree {
    @order
  } else {
    without_digits(@files - 1, @order, @degree) + 1
  }
}

pub fn Shape.groups(self) -> Int {
  claim result == @exact_groups()

  @points() * @order + @width(@points())
}

pub spec fn Shape.exact_groups(self) -> Int {
  @tolerance * @degree * @order + without_digits(@files - 1, @order, @degree) + 1
}

pub fn Shape.leading_coefficient(self, file: Size) -> Size {
  claim result == without_digits(file, @order, @degree)

  var rest = file
  for dropped in 0..@degree {
    invariant without_digits(rest, @order, @degree - dropped)
      == without_digits(file, @order, @degree)

    rest /= @order
  }

  rest
}

// A number without its lowest `count` digits.
pub spec fn without_digits(number: Int, base: Order, count: Int) -> Int {
  claim if number >= 0 { 0 <= result <= number }

  if count <= 0 { number } else { without_digits(number / base, base, count - 1) }
}

// Whether this is the sound shape with the fewest groups. A tie goes to the smaller field, and then
// to the lower degree. Printed pages depend on that choice.
pub spec fn Shape.is_smallest(self) -> Bool {
  opaque
  @is_sound() and every order: Order {
    every degree: Size { is_preferred(self, order, degree) }
  }
}

// So a page's reader finds the shape that its writer did.
pub proof fn smallest_is_unique(a: Shape, b: Shape) {
  require a.files == b.files, a.tolerance == b.tolerance, a.is_smallest(), b.is_smallest()
  claim a == b

  prove is_preferred(a, b.order, b.degree) and is_preferred(b, a.order, a.degree)
}

pub fn smallest(files: FileCount, tolerance: Tolerance) -> Shape {
  claim result.files == files and result.tolerance == tolerance and result.is_sound()
  claim result.is_smallest()

  // The page is never longer than a checksum for each file would be.
  claim result.exact_groups() <= files

  var best = Shape { files, tolerance, order: 2, degree: 0 }
  var order: Order = 2

  // Above degree 0, a shape has more than `tolerance * order` groups.
  while order <= best.groups() / tolerance {
    invariant best.files == files and best.tolerance == tolerance and best.is_sound()
    invariant best.groups() <= files and beats_plain(best)

    // No smaller field has a better shape.
    invariant every smaller in 2..order {
      every degree: Size { is_preferred(best, smaller, degree) }
    }

    for degree in 1..order / tolerance + 1 {
      invariant beats_plain(best)
        and (best.order < order or (best.order == order and best.degree < degree))
      invariant every lower in 0..degree { is_preferred(best, order, lower) }

      candidate = Shape { files, tolerance, order, degree }
      if candidate.is_sound() and candidate.groups() < best.groups() { best = candidate }
    }

    order += 1
  }

  prove every larger: Order {
    every degree: Size {
      if larger >= order { is_preferred(best, larger, degree) }
    }
  } by {
    large_fields_lose(best, larger, degree)
  }

  best
}

spec fn is_preferred(best: Shape, order: Order, degree: Size) -> Bool {
  other = Shape { ..best, order, degree }
  not other.is_sound()
    or best.exact_groups() < other.exact_groups()
    or (best.exact_groups() == other.exact_groups()
      and (best.order < order or (best.order == order and best.degree <= degree)))
}

// Whether it has fewer groups than files, or else is the first shape with a group for each file.
spec fn beats_plain(best: Shape) -> Bool {
  best.exact_groups() < best.files or (best.order == 2 and best.degree == 0)
}

proof fn large_fields_lose(best: Shape, order: Order, degree: Size) {
  claim if beats_plain(best) and order > best.exact_groups() / best.tolerance {
    is_preferred(best, order, degree)
  }
}
