// Why no file is covered. Where two polynomials agree at a point, dividing both by that point's
// factor lowers their degree and keeps their other agreements. So two files share at most `degree`
// rounds, and `tolerance` files leave at least one round uncovered.
part of design

proof fn horner_step(field: Field, run: Int, constant: Int, point: Int) {
  require run >= 0, field.has(constant), field.has(point)
  claim value_at(field, run * field.order + constant, point)
    == field.plus(field.times(point, value_at(field, run, point)), constant)
}

// Here a polynomial is a list of coefficients, with the constant term first.
spec fn is_polynomial(field: Field, p: [Int]) -> Bool {
  every c in p { field.has(c) }
}

spec fn evaluate(field: Field, p: [Int], x: Int) -> Int {
  if p.size == 0 { 0 } else { field.plus(field.times(x, evaluate(field, p[1..], x)), p[0]) }
}

// The quotient of p by (x - root).
spec fn divided(field: Field, p: [Int], root: Int) -> [Int] {
  claim result.size == max(p.size - 1, 0)

  if p.size <= 1 {
    []
  } else {
    [evaluate(field, p[1..], root)] + divided(field, p[1..], root)
  }
}

// At how many of the first `points` elements two polynomials agree.
spec fn agreements(field: Field, p: [Int], q: [Int], points: Int) -> Int {
  if points <= 0 { return 0 }
  agreements(field, p, q, points - 1)
    + Int(evaluate(field, p, points - 1) == evaluate(field, q, points - 1))
}

proof fn value_is_an_element(field: Field, p: [Int], x: Int) {
  require is_polynomial(field, p), field.has(x)
  claim field.has(evaluate(field, p, x))
  claim if p.size == 1 { evaluate(field, p, x) == p[0] }

  if p.size > 0 {
    value_is_an_element(field, p[1..], x)
    field.laws(p[0], field.times(x, evaluate(field, p[1..], x)), 0)
  }
}

proof fn quotient_keeps_leading(field: Field, p: [Int], root: Int) {
  require is_polynomial(field, p), field.has(root)
  claim is_polynomial(field, divided(field, p, root))
  claim if p.size >= 2 { divided(field, p, root)[p.size - 2] == p[p.size - 1] }

  if p.size >= 2 {
    value_is_an_element(field, p[1..], root)
    quotient_keeps_leading(field, p[1..], root)
  }
}

// With x = r + h, x(t + hu) + c = (rt + c) + h(xu + t).
proof fn rearrange(field: Field, x: Int, r: Int, h: Int, t: Int, u: Int, c: Int) {
  require field.has(r),
    field.has(h),
    field.has(t),
    field.has(u),
    field.has(c),
    x == field.plus(r, h)
  claim field.plus(field.times(x, field.plus(t, field.times(h, u))), c) == field.plus(
    field.plus(field.times(r, t), c),
    field.times(h, field.plus(field.times(x, u), t)),
  )

  spec rest = field.times(h, field.plus(field.times(x, u), t))
  field.laws(x, t, field.times(h, u))
  field.laws(t, r, h)
  field.laws(x, h, u)
  field.laws(h, x, u)
  field.laws(h, t, field.times(x, u))
  field.laws(h, field.times(x, u), 0)
  field.laws(t, field.times(x, u), 0)
  field.laws(h, field.plus(field.times(x, u), t), 0)
  field.laws(field.times(r, t), field.times(h, t), field.times(h, field.times(x, u)))
  field.laws(field.times(r, t), rest, c)
  field.laws(rest, c, 0)
  field.laws(field.times(r, t), c, rest)
}

// p(x) = p(root) + (x - root) q(x), where q is the quotient.
proof fn factor_theorem(field: Field, p: [Int], root: Int, x: Int) {
  require is_polynomial(field, p), p.size >= 1, field.has(root), field.has(x)
  claim evaluate(field, p, x) == field.plus(
    evaluate(field, p, root),
    field.times(field.minus(x, root), evaluate(field, divided(field, p, root), x)),
  )

  spec gap = field.minus(x, root)
  field.difference_adds_back(x, root)
  if p.size == 1 {
    value_is_an_element(field, p, x)
    value_is_an_element(field, p, root)
    field.laws(gap, 0, 0)
  } else {
    spec higher = divided(field, p[1..], root)
    factor_theorem(field, p[1..], root, x)
    quotient_keeps_leading(field, p[1..], root)
    value_is_an_element(field, p[1..], root)
    value_is_an_element(field, higher, x)
    rearrange(field, x, root, gap, evaluate(field, p[1..], root), evaluate(field, higher, x), p[0])
  }
}

spec fn meet_at(field: Field, p: [Int], q: [Int], root: Int) -> Bool {
  is_polynomial(field, p)
    and is_polynomial(field, q)
    and 1 <= p.size
    and p.size == q.size
    and field.has(root)
    and evaluate(field, p, root) == evaluate(field, q, root)
}

proof fn quotient_decides(field: Field, p: [Int], q: [Int], root: Int) {
  require meet_at(field, p, q, root), divided(field, p, root) == divided(field, q, root)
  claim p == q

  if p.size > 1 { quotient_decides(field, p[1..], q[1..], root) }

  value_is_an_element(field, p[1..], root)
  field.sums_cancel(field.times(root, evaluate(field, p[1..], root)), p[0], q[0])
}

proof fn quotients_agree(field: Field, p: [Int], q: [Int], root: Int, points: Int) {
  require meet_at(field, p, q, root), points <= root
  decreases points
  claim agreements(field, p, q, points)
    <= agreements(field, divided(field, p, root), divided(field, q, root), points)

  if points > 0 {
    spec x = points - 1
    quotients_agree(field, p, q, root, x)
    if evaluate(field, p, x) == evaluate(field, q, x) {
      spec gap = field.minus(x, root)
      spec of_p = evaluate(field, divided(field, p, root), x)
      spec of_q = evaluate(field, divided(field, q, root), x)
      field.difference_adds_back(x, root)
      factor_theorem(field, p, root, x)
      factor_theorem(field, q, root, x)
      quotient_keeps_leading(field, p, root)
      quotient_keeps_leading(field, q, root)
      value_is_an_element(field, p, root)
      value_is_an_element(field, divided(field, p, root), x)
      value_is_an_element(field, divided(field, q, root), x)
      field.laws(gap, of_p, 0)
      field.laws(gap, of_q, 0)
      field.sums_cancel(evaluate(field, p, root), field.times(gap, of_p), field.times(gap, of_q))
      field.products_cancel(gap, of_p, of_q)
    }
  }
}

// Equal leading coefficients count as one more agreement, at infinity.
proof fn few_agreements(field: Field, p: [Int], q: [Int], points: Int) {
  require is_polynomial(field, p), is_polynomial(field, q), p.size == q.size, p.size >= 1, p != q
  require points <= field.order
  decreases points
  claim agreements(field, p, q, points) + Int(p[p.size - 1] == q[q.size - 1]) < p.size

  if points > 0 {
    spec root = points - 1
    if evaluate(field, p, root) != evaluate(field, q, root) {
      few_agreements(field, p, q, root)
    } else if divided(field, p, root) == divided(field, q, root) {
      quotient_decides(field, p, q, root)
    } else {
      quotient_keeps_leading(field, p, root)
      quotient_keeps_leading(field, q, root)
      quotients_agree(field, p, q, root, root)
      few_agreements(field, divided(field, p, root), divided(field, q, root), root)
    }
  }
}

spec fn coefficients(field: Field, file: Int, degree: Int) -> [Int] {
  claim result.size == max(degree, 0) + 1

  if degree <= 0 {
    [file]
  } else {
    [file % field.order] + coefficients(field, file / field.order, degree - 1)
  }
}

spec fn fits(field: Field, file: Int, degree: Int) -> Bool {
  file >= 0 and degree >= 0 and without_digits(file, field.order, degree) < field.order
}

proof fn lower_files_fit(field: Field, file: Int, last: Int, degree: Int) {
  require 0 <= file <= last, fits(field, last, degree)
  decreases degree
  claim fits(field, file, degree)

  if degree > 0 {
    lower_files_fit(field, file / field.order, last / field.order, degree - 1)
  }
}

proof fn coefficients_match(field: Field, file: Int, degree: Int, x: Int) {
  require fits(field, file, degree), field.has(x)
  decreases degree
  claim is_polynomial(field, coefficients(field, file, degree))
  claim evaluate(field, coefficients(field, file, degree), x) == value_at(field, file, x)
  claim coefficients(field, file, degree)[degree] == without_digits(file, field.order, degree)

  horner_step(field, file / field.order, file % field.order, x)
  if degree > 0 { coefficients_match(field, file / field.order, degree - 1, x) }
}

proof fn coefficients_differ(field: Field, a: Int, b: Int, degree: Int) {
  require a >= 0, b >= 0, a != b
  decreases degree
  claim coefficients(field, a, degree) != coefficients(field, b, degree)

  if degree > 0 and a / field.order != b / field.order {
    coefficients_differ(field, a / field.order, b / field.order, degree - 1)
  }
}

// In how many of the first `rounds` two files share a group.
spec fn shared_rounds(design: Design, a: Int, b: Int, rounds: Int) -> Int {
  if rounds <= 0 { return 0 }
  shared_rounds(design, a, b, rounds - 1)
    + Int(design.group_of(a, rounds - 1) == design.group_of(b, rounds - 1))
}

proof fn sharing_is_agreeing(design: Design, a: Int, b: Int, points: Int) {
  spec field = design.field
  spec degree = design.shape.degree

  require fits(field, a, degree), fits(field, b, degree), points <= design.shape.tolerance * degree
  decreases points

  claim shared_rounds(design, a, b, points)
    == agreements(field, coefficients(field, a, degree), coefficients(field, b, degree), points)

  if points > 0 {
    sharing_is_agreeing(design, a, b, points - 1)
    coefficients_match(field, a, degree, points - 1)
    coefficients_match(field, b, degree, points - 1)
  }
}

proof fn few_rounds_are_shared(design: Design, a: Int, b: Int) {
  require 0 <= a < design.shape.files, 0 <= b < design.shape.files, a != b
  claim shared_rounds(design, a, b, design.shape.exact_rounds()) <= design.shape.degree

  spec field = design.field
  spec degree = design.shape.degree
  spec points = design.shape.tolerance * degree
  if degree > 0 {
    lower_files_fit(field, a, design.shape.files - 1, degree)
    coefficients_match(field, a, degree, 0)
    coefficients_match(field, b, degree, 0)
    coefficients_differ(field, a, b, degree)
    sharing_is_agreeing(design, a, b, points)
    few_agreements(field, coefficients(field, a, degree), coefficients(field, b, degree), points)
  }
}

// In how many of the first `rounds` a file shares its group with one of the others.
spec fn covered_rounds(design: Design, file: Int, others: [Int], rounds: Int) -> Int {
  if rounds <= 0 { return 0 }
  covered_rounds(design, file, others, rounds - 1) + Int(any other in others {
    design.group_of(other, rounds - 1) == design.group_of(file, rounds - 1)
  })
}

proof fn covers_add_up(design: Design, file: Int, others: [Int], rounds: Int) {
  decreases rounds
  claim covered_rounds(design, file, others, rounds)
    <= if others.size == 0 {
      0
    } else {
      shared_rounds(design, others[0], file, rounds)
        + covered_rounds(design, file, others[1..], rounds)
    }

  if rounds > 0 { covers_add_up(design, file, others, rounds - 1) }
}

proof fn few_rounds_are_covered(design: Design, file: Int, others: [Int]) {
  require 0 <= file < design.shape.files
  require every other in others { 0 <= other < design.shape.files and other != file }
  claim covered_rounds(design, file, others, design.shape.exact_rounds())
    <= others.size * design.shape.degree

  covers_add_up(design, file, others, design.shape.exact_rounds())
  if others.size > 0 {
    few_rounds_are_shared(design, others[0], file)
    few_rounds_are_covered(design, file, others[1..])
  }
}
