const small_orders = [2, 3, 4, 5, 7, 8, 9, 11, 13, 16, 17, 19, 23, 25, 27, 29, 31, 32, 37]

test "the prime powers up to 40 are found" {
  for number in 2..=40 { expect is_prime_power(number) == small_orders.has(number) }
}

test "a prime's field is arithmetic modulo that prime" {
  prime = each(2, 3, 11, 101)
  field = Field.new(prime)
  for a in 0..prime {
    for b in 0..prime {
      expect field.add(a, b) == (a + b) % prime
      expect field.multiply(a, b) == a * b % prime
    }
  }
}

test "the field of four elements, worked by hand" {
  field = Field.new(4)
  expect "{field.tables.sums}" == "[[0, 1, 2, 3], [1, 0, 3, 2], [2, 3, 0, 1], [3, 2, 1, 0]]"
  expect "{field.tables.products}" == "[[0, 0, 0, 0], [0, 1, 2, 3], [0, 2, 3, 1], [0, 3, 1, 2]]"
}

test "small fields obey the laws of arithmetic" {
  for order in small_orders {
    field = Field.new(order)
    for a in 0..order {
      for b in 0..order {
        product = field.multiply(a, b)
        expect (product == 0) == (a == 0 or b == 0)
        for c in 0..order {
          expect field.add(field.add(a, b), c) == field.add(a, field.add(b, c))
          expect field.multiply(product, c) == field.multiply(a, field.multiply(b, c))
          expect field.multiply(a, field.add(b, c)) == field.add(product, field.multiply(a, c))
        }
      }
    }
  }
}

test "the search finds a generator for every prime power up to 1,100" {
  for order in 2..=1100 {
    if is_prime_power(order) {
      expect find_cycle(order, smallest_factor(order)).powers.size == order - 1
    }
  }
}

test "the generators that printed pages depend on haven't changed" {
  expect find_cycle(8, 2).powers == [1, 5, 7, 6, 3, 4, 2]
  expect find_cycle(9, 3).powers == [1, 4, 5, 6, 2, 8, 7, 3]
  expect find_cycle(16, 2).powers == [1, 9, 13, 15, 14, 7, 10, 5, 11, 12, 6, 3, 8, 4, 2]
}

// Each order up to 256 that isn't prime, with its prime, and the polynomial that products are
// reduced by. That's written from the constant term up, without its leading 1.
const extensions: List<(Order, Order, List<Int>)> = [
  (4, 2, [1, 1]),
  (8, 2, [1, 1, 0]),
  (9, 3, [2, 1]),
  (16, 2, [1, 1, 0, 0]),
  (25, 5, [2, 1]),
  (27, 3, [1, 2, 0]),
  (32, 2, [1, 0, 1, 0, 0]),
  (49, 7, [3, 1]),
  (64, 2, [1, 1, 0, 0, 0, 0]),
  (81, 3, [2, 1, 0, 0]),
  (121, 11, [7, 4]),
  (125, 5, [2, 3, 0]),
  (128, 2, [1, 1, 0, 0, 0, 0, 0]),
  (169, 13, [6, 2]),
  (243, 3, [1, 2, 0, 0, 0]),
  (256, 2, [1, 0, 1, 1, 1, 0, 0, 0]),
]

// Multiplies two elements as polynomials, and takes the remainder by long division.
fn plain_product(prime: Int, modulus: [Int], a: Int, b: Int) -> Int {
  size = modulus.size
  var terms = List.filled(2 * size, 0)
  for i in 0..size {
    for j in 0..size {
      terms[i + j] += (a / prime.pow(i) % prime) * (b / prime.pow(j) % prime)
    }
  }

  for top in reverse size..2 * size {
    for power, term in modulus { terms[top - size + power] -= terms[top] * term }
  }

  var product = 0
  for power in reverse 0..size { product = product * prime + terms[power].floor_mod(prime) }
  product
}

// The laws are proved, so products with the powers of x settle the rest.
test "the products that printed pages depend on haven't changed" {
  for (order, prime, modulus) in extensions {
    field = Field.new(order)
    for a in 0..order {
      for power in 0..modulus.size {
        expect field.multiply(a, prime.pow(power))
          == plain_product(prime, modulus, a, prime.pow(power))
      }
    }
  }
}
