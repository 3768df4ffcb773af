// Finite fields, whose order is a prime or a power of one.
//
// An element is a number below the order, read as a vector of digits in the prime's base. Elements
// add digit by digit, with no carry. To multiply them, we find a linear feedback shift register
// that visits every nonzero element, and take its states as the powers of a generator.
//
// Printed pages depend on exactly which field this builds, so its choices must never change.
part proofs/field

pub type Order = Int where 2 <= it <= 1 << 56

pub type Field { pub readonly order: Order, tables: Tables }
  claim @tables.is_field(@order)

pub spec fn Field.plus(self, a: Int, b: Int) -> Int { @tables.plus(a, b) }

pub spec fn Field.times(self, a: Int, b: Int) -> Int { @tables.times(a, b) }

data Tables { sums: List<List<Size>>, products: List<List<Size>> }

spec fn Tables.is_field(self, order: Int) -> Bool {
  opaque
  (any minus_one in 0..order { @plus(1, minus_one) == 0 }) and every a in 0..order {
    every b in 0..order {
      every c in 0..order { @obey_laws(order, a, b, c) }
    }
  }
}

spec fn Tables.obey_laws(self, order: Int, a: Int, b: Int, c: Int) -> Bool {
  0 <= @plus(a, b) < order
    and 0 <= @times(a, b) < order
    and @plus(a, 0) == a
    and @times(a, 1) == a
    and @plus(a, b) == @plus(b, a)
    and @times(a, b) == @times(b, a)
    and @plus(@plus(a, b), c) == @plus(a, @plus(b, c))
    and @times(@times(a, b), c) == @times(a, @times(b, c))
    and @times(a, @plus(b, c)) == @plus(@times(a, b), @times(a, c))
    and (@times(a, b) == 0) == (a == 0 or b == 0)
}

spec fn Tables.plus(self, a: Int, b: Int) -> Int { look_up(@sums, a, b) }

spec fn Tables.times(self, a: Int, b: Int) -> Int { look_up(@products, a, b) }

spec fn look_up(rows: [List<Size>], a: Int, b: Int) -> Int {
  opaque
  if 0 <= a < rows.size and 0 <= b < rows[a].size { rows[a][b] } else { -1 }
}

// The tables take order² entries. In a smallest design, that's about one for each file at most.
pub fn Field.new(order: Order) -> Field {
  require is_prime_power(order)
  claim result.order == order

  base = smallest_factor(order)
  cycle = find_cycle(order, base)
  tables = Tables {
    sums: List.filled_by(order, a => List.filled_by(order, b => add_digits(base, a, b))),
    products: List.filled_by(order, a => List.filled_by(order, b => cycle.multiply(a, b))),
  }

  proof tables_make_a_field(tables, order, base, cycle)
  Field { order, tables }
}

pub fn Field.add(self, a: Size, b: Size) -> Size {
  claim result == @plus(a, b)

  @tables.sums[a][b]
}

pub fn Field.multiply(self, a: Size, b: Size) -> Size {
  claim result == @times(a, b)

  @tables.products[a][b]
}

pub fn is_prime_power(number: Order) -> Bool {
  claim result == is_power_of(number, smallest_factor(number))
  claim if number == 2 { result }

  base = smallest_factor(number)
  var rest: Int = number
  while rest % base == 0 {
    invariant rest >= 1 and is_power_of(rest, base) == is_power_of(number, base)

    rest /= base
  }

  rest == 1
}

spec fn is_power_of(number: Int, base: Order) -> Bool {
  decreases number

  if number <= 1 { number == 1 } else { number % base == 0 and is_power_of(number / base, base) }
}

fn smallest_factor(number: Order) -> Order {
  claim number % result == 0
  claim every smaller in 2..result { number % smaller != 0 }

  for factor in 2..number.isqrt() + 1 {
    if number % factor == 0 { return factor }
  }

  prove every factor in 2..number { number % factor != 0 } by {
    factors_pair_up(number, factor, number.isqrt())
  }

  number
}

fn add_digits(base: Order, a: Size, b: Size) -> Size {
  claim result == digit_sum(base, a, b)

  if a == 0 and b == 0 { return 0 }
  (a % base + b % base) % base + base * add_digits(base, a / base, b / base)
}

fn scale_digits(base: Order, factor: Size, a: Size) -> Size {
  claim result == digit_product(base, factor, a)

  if a == 0 { return 0 }
  factor * (a % base) % base + base * scale_digits(base, factor, a / base)
}

// One step of the shift register: the lowest digit drops out, and is fed back through the taps.
fn shift(base: Order, taps: Size, state: Size) -> Size {
  claim result == shifted(base, taps, state)

  add_digits(base, state / base, scale_digits(base, state % base, taps))
}

// A shift register's states in order, starting from 1, and the position of each state.
data Cycle { taps: Size, powers: List<Size>, logs: List<Size> }

// Uses the lowest taps that work.
fn find_cycle(order: Order, base: Order) -> Cycle {
  claim result.is_full(order, base)

  for taps in 1..order {
    if full_cycle(order, base, taps) is some(cycle) { return cycle }
  }

  panic("every finite field has a generator")
}

// Returns none unless the register visits every nonzero element, and then comes back to 1.
fn full_cycle(order: Order, base: Order, taps: Size) -> Cycle? {
  claim if result is some(cycle) { cycle.is_full(order, base) }

  var powers = List<Size>(), logs = List.filled(order, Size(0))
  var state: Size = 1
  for exponent in 0..order - 1 {
    invariant if exponent == 0 {
      state == 1
    } else {
      powers[0] == 1 and state == shifted(base, taps, powers[exponent - 1])
    }

    invariant every i in 1..exponent { powers[i] == shifted(base, taps, powers[i - 1]) }

    // The register is stuck at zero, or has been here before.
    if state == 0 or (exponent > 0 and powers[logs[state]] == state) { return none }
    powers.push(state)
    logs[state] = exponent
    state = shift(base, taps, state)
  }

  if state != 1 { return none }
  for element in 1..order {
    if powers[logs[element]] != element { return none }
  }

  Cycle { taps, powers, logs }
}

fn Cycle.multiply(self, a: Size, b: Size) -> Size {
  claim result == @product(a, b)

  if a == 0 or b == 0 { return 0 }
  @powers[(@logs[a] + @logs[b]) % @powers.size]
}
