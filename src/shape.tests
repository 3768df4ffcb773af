fn order_degree_groups(files: FileCount, tolerance: Tolerance) -> (Int, Int, Int) {
  shape = smallest(files, tolerance)
  (shape.order, shape.degree, shape.groups())
}

test "the smallest designs for a million files are the known ones" {
  expect order_degree_groups(1_000_000, 2) == (11, 5, 117)
  expect order_degree_groups(1_000_000, 3) == (16, 4, 208)
  expect order_degree_groups(1_000_000, 5) == (23, 4, 464)
}

test "one file more than a field has polynomials for takes another design" {
  expect order_degree_groups(1 << 20, 3) == (16, 4, 208)
  expect order_degree_groups((1 << 20) + 1, 3) == (17, 4, 217)
}

test "a design can use every point of the field, and the one at infinity" {
  expect order_degree_groups(64, 2) == (4, 2, 20)
}

// The field of three gives six groups too.
test "a tie goes to the smaller field" { expect order_degree_groups(7, 1) == (2, 2, 6) }

test "each file gets its own group when nothing is smaller" {
  expect order_degree_groups(1, 1) == (2, 0, 1)
  expect order_degree_groups(10, 3) == (2, 0, 10)
  expect order_degree_groups(1000, Int.max_value()) == (2, 0, 1000)
}

test "the largest count of files doesn't overflow" {
  expect smallest(1 << 56, each(1, 1000)).is_sound()
}

// Tries every field and degree, with no early stop.
fn fewest_groups(files: Int, tolerance: Int) -> Int {
  var fewest = files
  for order in 2..=files {
    if not field.is_prime_power(order) { continue }
    var degree = 1
    while tolerance * degree <= order and order.pow(degree) <= files * order {
      if order.pow(degree + 1) >= files {
        fewest = min(fewest, tolerance * degree * order + files.ceil_div(order.pow(degree)))
      }

      degree += 1
    }
  }

  fewest
}

type FewFiles = Int where 1 <= it <= 3000
type LowTolerance = Int where 1 <= it <= 12

test "the search agrees with an exhaustive one" (files: FewFiles, tolerance: LowTolerance) {
  shape = smallest(files, tolerance)
  expect shape.is_sound()
  expect shape.groups() == fewest_groups(files, tolerance)
}
