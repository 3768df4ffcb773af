// Why the tables make a field. Digit sums form a group, and so do the powers of the generator.
// Multiplying by a power is a series of shifts, and a shift is linear, so products distribute.
part of field

spec fn digit_sum(base: Order, a: Int, b: Int) -> Int {
  decreases max(a, 0) + max(b, 0)
  claim result >= 0

  if a < 0 or b < 0 or a + b == 0 { return 0 }
  (a % base + b % base) % base + base * digit_sum(base, a / base, b / base)
}

spec fn digit_product(base: Order, factor: Int, a: Int) -> Int {
  decreases a
  claim result >= 0

  if a <= 0 or factor < 0 { return 0 }
  factor * (a % base) % base + base * digit_product(base, factor, a / base)
}

spec fn shifted(base: Order, taps: Size, state: Int) -> Int {
  digit_sum(base, state / base, digit_product(base, state % base, taps))
}

spec fn Cycle.product(self, a: Int, b: Int) -> Int {
  if not (0 < a < @logs.size and 0 < b < @logs.size and @powers.size > 0) { return 0 }
  @powers[(@logs[a] + @logs[b]) % @powers.size]
}

spec fn Cycle.is_one_to_one(self, order: Order) -> Bool {
  @powers.size == order - 1
    and @logs.size == order
    and @powers[0] == 1
    and (every i in 0..order - 1 { 1 <= @powers[i] < order and @logs[@powers[i]] == i })
    and every a in 1..order { @logs[a] < order - 1 and @powers[@logs[a]] == a }
}

spec fn Cycle.is_full(self, order: Order, base: Order) -> Bool {
  @is_one_to_one(order)
    and shifted(base, @taps, @powers[order - 2]) == 1
    and every i in 1..order - 1 { @powers[i] == shifted(base, @taps, @powers[i - 1]) }
}

spec fn Tables.come_from(self, order: Order, base: Order, cycle: Cycle) -> Bool {
  every a in 0..order {
    every b in 0..order {
      @plus(a, b) == digit_sum(base, a, b) and @times(a, b) == cycle.product(a, b)
    }
  }
}

proof fn remainders_associate(a: Int, b: Int, c: Int, divisor: Int) {
  require a >= 0, b >= 0, c >= 0, divisor >= 1
  claim ((a + b) % divisor + c) % divisor == (a + (b + c) % divisor) % divisor
}

proof fn sum_splits(base: Order, a: Int, b: Int) {
  require a >= 0, b >= 0
  claim digit_sum(base, a, b) % base == (a % base + b % base) % base
  claim digit_sum(base, a, b) / base == digit_sum(base, a / base, b / base)
}

proof fn product_splits(base: Order, factor: Int, a: Int) {
  require factor >= 0, a >= 0
  claim digit_product(base, factor, a) % base == factor * (a % base) % base
  claim digit_product(base, factor, a) / base == digit_product(base, factor, a / base)
}

proof fn sum_commutes(base: Order, a: Int, b: Int) {
  require a >= 0, b >= 0
  decreases a + b
  claim digit_sum(base, a, b) == digit_sum(base, b, a)
  claim digit_sum(base, a, 0) == a

  if a + b > 0 { sum_commutes(base, a / base, b / base) }
}

proof fn sum_associates(base: Order, a: Int, b: Int, c: Int) {
  require a >= 0, b >= 0, c >= 0
  decreases a + b + c
  claim digit_sum(base, digit_sum(base, a, b), c) == digit_sum(base, a, digit_sum(base, b, c))

  if a + b + c > 0 {
    sum_associates(base, a / base, b / base, c / base)
    remainders_associate(a % base, b % base, c % base, base)
    sum_splits(base, a, b)
    sum_splits(base, b, c)
  }
}

proof fn sum_is_an_element(order: Int, base: Order, a: Int, b: Int) {
  require is_power_of(order, base), 0 <= a < order, 0 <= b < order
  decreases order
  claim digit_sum(base, a, b) < order

  if order > 1 { sum_is_an_element(order / base, base, a / base, b / base) }
}

proof fn digit_factors_add(base: Order, x: Int, y: Int, digit: Int) {
  require x >= 0, y >= 0, digit >= 0
  claim (x + y) % base * digit % base == (x * digit % base + y * digit % base) % base
}

proof fn factors_add(base: Order, x: Int, y: Int, a: Int) {
  require x >= 0, y >= 0, a >= 0
  decreases a
  claim digit_product(base, (x + y) % base, a)
    == digit_sum(base, digit_product(base, x, a), digit_product(base, y, a))

  if a > 0 {
    factors_add(base, x, y, a / base)
    digit_factors_add(base, x, y, a % base)
    product_splits(base, x, a)
    product_splits(base, y, a)
  }
}

proof fn zero_factor(base: Order, a: Int) { claim digit_product(base, 0, a) == 0 }

proof fn shift_is_linear(base: Order, taps: Size, a: Int, b: Int) {
  require a >= 0, b >= 0
  claim shifted(base, taps, digit_sum(base, a, b))
    == digit_sum(base, shifted(base, taps, a), shifted(base, taps, b))

  spec fed_a = digit_product(base, a % base, taps)
  spec fed_b = digit_product(base, b % base, taps)
  sum_splits(base, a, b)
  factors_add(base, a % base, b % base, taps)
  sum_associates(base, a / base, b / base, digit_sum(base, fed_a, fed_b))
  sum_commutes(base, b / base, fed_a)
  sum_associates(base, fed_a, b / base, fed_b)
  sum_associates(base, a / base, fed_a, digit_sum(base, b / base, fed_b))
}

proof fn product_is_an_element(order: Order, cycle: Cycle, a: Int, b: Int) {
  require cycle.is_one_to_one(order), 0 <= a < order, 0 <= b < order
  claim 0 <= cycle.product(a, b) < order
  claim (cycle.product(a, b) == 0) == (a == 0 or b == 0)
  claim cycle.product(a, b) == cycle.product(b, a)
  claim cycle.product(a, 1) == a and cycle.product(1, b) == b
}

proof fn product_associates(order: Order, cycle: Cycle, a: Int, b: Int, c: Int) {
  require cycle.is_one_to_one(order), 0 <= a < order, 0 <= b < order, 0 <= c < order
  claim cycle.product(cycle.product(a, b), c) == cycle.product(a, cycle.product(b, c))
}

proof fn next_power_shifts(order: Order, base: Order, cycle: Cycle, exponent: Int, b: Int) {
  require cycle.is_full(order, base), 1 <= exponent < order - 1, 0 <= b < order
  claim cycle.product(cycle.powers[exponent], b)
    == shifted(base, cycle.taps, cycle.product(cycle.powers[exponent - 1], b))

  if b == 0 {
    zero_factor(base, cycle.taps)
  } else {
    spec before = (exponent - 1 + cycle.logs[b]) % (order - 1)
    spec after = (exponent + cycle.logs[b]) % (order - 1)
    prove after == if before == order - 2 { 0 } else { before + 1 }
  }
}

proof fn power_distributes(order: Order, base: Order, cycle: Cycle, exponent: Int, b: Int, c: Int) {
  require is_power_of(order, base), cycle.is_full(order, base)
  require 0 <= exponent < order - 1, 0 <= b < order, 0 <= c < order
  decreases exponent
  claim cycle.product(cycle.powers[exponent], digit_sum(base, b, c)) == digit_sum(
    base,
    cycle.product(cycle.powers[exponent], b),
    cycle.product(cycle.powers[exponent], c),
  )

  sum_is_an_element(order, base, b, c)
  if exponent == 0 {
    product_is_an_element(order, cycle, 1, b)
    product_is_an_element(order, cycle, 1, c)
    product_is_an_element(order, cycle, 1, digit_sum(base, b, c))
  } else {
    spec lower = cycle.powers[exponent - 1]
    power_distributes(order, base, cycle, exponent - 1, b, c)
    next_power_shifts(order, base, cycle, exponent, b)
    shift_is_linear(base, cycle.taps, cycle.product(lower, b), cycle.product(lower, c))
  }
}

proof fn laws_hold(
  tables: Tables,
  order: Order,
  base: Order,
  cycle: Cycle,
  a: Int,
  b: Int,
  c: Int,
) {
  require is_power_of(order, base), cycle.is_full(order, base), tables.come_from(order, base, cycle)
  require 0 <= a < order, 0 <= b < order, 0 <= c < order
  claim tables.obey_laws(order, a, b, c)

  sum_is_an_element(order, base, a, b)
  sum_is_an_element(order, base, b, c)
  sum_commutes(base, a, b)
  sum_associates(base, a, b, c)
  product_is_an_element(order, cycle, a, b)
  product_is_an_element(order, cycle, b, c)
  product_is_an_element(order, cycle, a, c)
  product_associates(order, cycle, a, b, c)
  if a > 0 { power_distributes(order, base, cycle, cycle.logs[a], b, c) }
}

proof fn tables_make_a_field(tables: Tables, order: Order, base: Order, cycle: Cycle) {
  require is_power_of(order, base), cycle.is_full(order, base), tables.come_from(order, base, cycle)
  claim tables.is_field(order)

  prove base <= order and tables.plus(1, base - 1) == 0
  prove every a in 0..order {
    every b in 0..order {
      every c in 0..order { tables.obey_laws(order, a, b, c) }
    }
  } by {
    laws_hold(tables, order, base, cycle, a, b, c)
  }
}

// The rest of this file is for other modules' proofs, and uses only the laws.

pub spec fn Field.has(self, a: Int) -> Bool { 0 <= a < @order }

pub proof fn Field.laws(self, a: Int, b: Int, c: Int) {
  require @has(a), @has(b), @has(c)
  claim @tables.obey_laws(@order, a, b, c)
}

spec fn Field.minus_one(self) -> Int {
  range_list(0, @order).first_where(a => @plus(1, a) == 0) else 0
}

spec fn Field.negative(self, a: Int) -> Int { @times(a, @minus_one()) }

pub spec fn Field.minus(self, a: Int, b: Int) -> Int {
  opaque
  @plus(@negative(b), a)
}

proof fn Field.negative_cancels(self, a: Int) {
  require @has(a)
  claim @has(@negative(a)) and @plus(a, @negative(a)) == 0

  prove @has(@minus_one()) and @plus(1, @minus_one()) == 0

  @laws(a, 1, @minus_one())
}

pub proof fn Field.difference_adds_back(self, a: Int, b: Int) {
  require @has(a), @has(b)
  claim @has(@minus(a, b)) and @plus(b, @minus(a, b)) == a

  @negative_cancels(b)
  @laws(b, @negative(b), a)
  @laws(a, 0, 0)
}

pub proof fn Field.sums_cancel(self, a: Int, b: Int, c: Int) {
  require @has(a), @has(b), @has(c), @plus(a, b) == @plus(a, c)
  claim b == c

  @negative_cancels(a)
  @laws(@negative(a), a, b)
  @laws(@negative(a), a, c)
  @laws(b, 0, 0)
  @laws(c, 0, 0)
}

pub proof fn Field.products_cancel(self, a: Int, b: Int, c: Int) {
  require @has(a), @has(b), @has(c), a != 0, @times(a, b) == @times(a, c)
  claim b == c

  spec gap = @minus(c, b)
  @difference_adds_back(c, b)
  @laws(a, b, gap)
  @laws(a, gap, 0)
  @laws(@times(a, b), 0, 0)
  @sums_cancel(@times(a, b), @times(a, gap), 0)
  @laws(b, 0, 0)
}

// A factor above the square root has a partner below it.
proof fn factors_pair_up(number: Int, factor: Int, root: Int) {
  require 2 <= factor < number, root >= 0, number < (root + 1) * (root + 1)
  claim if number % factor == 0 and factor > root {
    2 <= number / factor <= root and number % (number / factor) == 0
  }
}
