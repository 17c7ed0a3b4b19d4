// Why a polynomial is within its error of the root, for every float in its range.
part of root

// The most that one rounding changes a number by, as a share of it.
const u = F64(F32.epsilon() / 2.0)

// How much `w` adds to the known root's square, as a share of it.
pub spec fn growth(known: F32, w: F32) -> F64 { F64(w) / (F64(known) * F64(known)) }

pub spec fn Polynomial.reaches(self, v: F64) -> Bool {
  if self is :cubic { -0.0976 <= v <= 0.1027 } else { -0.3604 <= v <= 0.4405 }
}

pub spec fn are_in_range(known: F32, scale: F32, w: F32) -> Bool {
  0.0149 <= known <= 150.0 and 0.005 <= scale <= 1_048_577.0 and -2e4 <= w <= 2e4
}

pub spec fn Polynomial.first(self) -> F32 {
  if self is :cubic { cubic[0] } else { sextic[0] }
}

// With its terms and its steps rounded, a polynomial still adds nearly what the root does to
// `start`.
pub proof fn polynomial_is_close(
  polynomial: Polynomial,
  known: F32,
  scale: F32,
  w: F32,
  start: F32,
) {
  require are_in_range(known, scale, w),
    polynomial.reaches(growth(known, w)),
    -1e18 <= start <= 1e18
  claim {
    found = polynomial.at(w, start, terms_near(known, scale, polynomial is :cubic))
    size = F64(scale) * F64(known)
    added = size * ((1.0 + growth(known, w)).sqrt() - F64(polynomial.first()))
    (F64(found) - F64(start) - added).abs()
      <= (5.4e-7 + 3.0 * u) * size + 1.01 * u * F64(start).abs()
  }

  (terms, v) = (terms_near(known, scale, polynomial is :cubic), growth(known, w))
  terms_are_close(polynomial, known, scale)
  third = polynomial.third(w, terms)
  if polynomial is :sextic {
    step_is_close(
      terms[6],
      w,
      terms[5],
      unit_of(known, scale, 5),
      known,
      F64(sextic[6]),
      F64(sextic[5]),
    )
    fifth = terms[6].mul_add(w, terms[5])
    step_is_close(
      fifth,
      w,
      terms[4],
      unit_of(known, scale, 4),
      known,
      from_fifth(v),
      F64(sextic[4]),
    )
    fourth = fifth.mul_add(w, terms[4])
    step_is_close(
      fourth,
      w,
      terms[3],
      unit_of(known, scale, 3),
      known,
      from_fourth(v),
      F64(sextic[3]),
    )
  }

  prove stands_for(third, unit_of(known, scale, 3), polynomial.from_third(v), 5.0)
  step_is_close(
    third,
    w,
    terms[2],
    unit_of(known, scale, 2),
    known,
    polynomial.from_third(v),
    polynomial.term(2),
  )
  second = third.mul_add(w, terms[2])
  step_is_close(
    second,
    w,
    terms[1],
    unit_of(known, scale, 1),
    known,
    polynomial.from_second(v),
    polynomial.term(1),
  )
  exact_polynomial_is_close(polynomial, v)
  last_step_is_close(
    second.mul_add(w, terms[1]),
    w,
    start,
    known,
    scale,
    polynomial.from_first(v),
    (1.0 + v).sqrt() - F64(polynomial.first()),
  )
}

// These are the steps of Horner's rule, with the coefficients as they're stored.
spec fn from_fifth(v: F64) -> F64 { F64(sextic[5]) + v * F64(sextic[6]) }
spec fn from_fourth(v: F64) -> F64 { F64(sextic[4]) + v * from_fifth(v) }

spec fn Polynomial.from_third(self, v: F64) -> F64 {
  if self is :cubic { F64(cubic[3]) } else { F64(sextic[3]) + v * from_fourth(v) }
}

spec fn Polynomial.from_second(self, v: F64) -> F64 { @term(2) + v * @from_third(v) }
spec fn Polynomial.from_first(self, v: F64) -> F64 { @term(1) + v * @from_second(v) }

spec fn Polynomial.term(self, i: Int) -> F64 {
  require 0 <= i < term_count

  F64(if self is :cubic { cubic[i] } else { sextic[i] })
}

spec fn Polynomial.is_close(self, v: F64) -> Bool {
  (v * @from_first(v) - ((1.0 + v).sqrt() - F64(@first()))).abs() <= 5.4e-7
}

// The prover can only bound a polynomial this tightly over a short range.
proof fn exact_polynomial_is_close(polynomial: Polynomial, v: F64) {
  require polynomial.reaches(v)
  claim polynomial.is_close(v)

  match polynomial {
    :cubic => {
      prove if -0.1 <= v <= -0.05 { polynomial.is_close(v) }
      prove if -0.05 <= v <= 0.0 { polynomial.is_close(v) }
      prove if 0.0 <= v <= 0.05 { polynomial.is_close(v) }
      prove if 0.05 <= v <= 0.11 { polynomial.is_close(v) }
    }
    :sextic => {
      prove if -0.37 <= v <= -0.3 { polynomial.is_close(v) }
      prove if -0.3 <= v <= -0.2 { polynomial.is_close(v) }
      prove if -0.2 <= v <= -0.1 { polynomial.is_close(v) }
      prove if -0.1 <= v <= -0.05 { polynomial.is_close(v) }
      prove if -0.05 <= v <= 0.0 { polynomial.is_close(v) }
      prove if 0.0 <= v <= 0.1 { polynomial.is_close(v) }
      prove if 0.1 <= v <= 0.2 { polynomial.is_close(v) }
      prove if 0.2 <= v { polynomial.is_close(v) }
    }
  }
}

// Multiplying a term by this gives its coefficient.
spec fn unit_of(known: F32, scale: F32, term: Int) -> F64 {
  if term <= 1 {
    F64(known) / F64(scale)
  } else {
    unit_of(known, scale, term - 1) * (F64(known) * F64(known))
  }
}

spec fn stands_for(x: F32, unit: F64, exact: F64, roundings: F64) -> Bool {
  -1e27 <= x <= 1e27 and 1e-27 <= unit <= 1e27 and (F64(x) * unit - exact).abs() <= roundings * u
}

proof fn terms_are_close(polynomial: Polynomial, known: F32, scale: F32) {
  require are_in_range(known, scale, 0.0)
  claim stands_for(
    terms_near(known, scale, polynomial is :cubic)[1],
    unit_of(known, scale, 1),
    polynomial.term(1),
    1.6,
  )
  claim stands_for(
    terms_near(known, scale, polynomial is :cubic)[2],
    unit_of(known, scale, 2),
    polynomial.term(2),
    1.6,
  )
  claim stands_for(
    terms_near(known, scale, polynomial is :cubic)[3],
    unit_of(known, scale, 3),
    polynomial.term(3),
    1.6,
  )
  claim stands_for(
    terms_near(known, scale, false)[4],
    unit_of(known, scale, 4),
    F64(sextic[4]),
    1.6,
  )
  claim stands_for(
    terms_near(known, scale, false)[5],
    unit_of(known, scale, 5),
    F64(sextic[5]),
    1.6,
  )
  claim stands_for(
    terms_near(known, scale, false)[6],
    unit_of(known, scale, 6),
    F64(sextic[6]),
    1.6,
  )
}

proof fn step_is_close(
  higher: F32,
  w: F32,
  term: F32,
  unit: F64,
  known: F32,
  exact_higher: F64,
  exact_term: F64,
) {
  require are_in_range(known, 1.0, w), -0.45 <= growth(known, w) <= 0.45
  require stands_for(higher, unit * (F64(known) * F64(known)), exact_higher, 5.0),
    -0.2 <= exact_higher <= 0.2
  require stands_for(term, unit, exact_term, 1.6), -0.51 <= exact_term <= 0.51
  claim stands_for(higher.mul_add(w, term), unit, exact_term + growth(known, w) * exact_higher, 5.0)

  (squared, v) = (F64(known) * F64(known), growth(known, w))
  plain_higher = F64(higher) * (unit * squared)
  product_regroups(higher, w, unit, squared)
  sum_rounds(higher, w, term, unit)
  step_adds_up(
    F64(higher.mul_add(w, term)) * unit,
    F64(higher) * F64(w) * unit,
    v * plain_higher,
    v * exact_higher,
    F64(term) * unit,
    exact_term,
  )
}

// These last sums are easier for the prover if it can't see where their numbers come from.
proof fn step_adds_up(
  found: F64,
  product: F64,
  regrouped: F64,
  exact: F64,
  term: F64,
  exact_term: F64,
) {
  require product.abs() <= 0.1, exact_term.abs() <= 0.51, (term - exact_term).abs() <= 1.6 * u
  require (found - (product + term)).abs() <= 0.9 * u
  require (product - regrouped).abs() <= 1e-14, (regrouped - exact).abs() <= 2.3 * u
  claim (found - (exact_term + exact)).abs() <= 5.0 * u
}

proof fn product_regroups(x: F32, w: F32, unit: F64, squared: F64) {
  require -1e27 <= x <= 1e27, -2e4 <= w <= 2e4, 1e-27 <= unit <= 1e27, 2e-4 <= squared <= 3e4
  require (F64(w) / squared).abs() <= 0.45, (F64(x) * (unit * squared)).abs() <= 0.7
  claim (F64(x) * F64(w) * unit - F64(w) / squared * (F64(x) * (unit * squared))).abs()
      <= 1e-14 by {
    cases x >= 0.0
    cases w >= 0.0
  }
}

proof fn product_is_close(x: F64, exact: F64, v: F64) {
  require -1.0 <= x <= 1.0, -0.7 <= exact <= 0.7, (x - exact).abs() <= 5.0 * u, -0.45 <= v <= 0.45
  claim (v * x - v * exact).abs() <= 2.3 * u
  claim (v * x).abs() <= 0.451 * x.abs() + 1e-20
}

proof fn sum_rounds(x: F32, w: F32, term: F32, unit: F64) {
  require -1e27 <= x <= 1e27, -1e27 <= term <= 1e27, -2e4 <= w <= 2e4, 1e-27 <= unit <= 1e27
  require (F64(x) * F64(w) * unit).abs() <= 0.1, (F64(term) * unit).abs() <= 0.52
  claim (F64(x.mul_add(w, term)) * unit - (F64(x) * F64(w) * unit + F64(term) * unit)).abs()
      <= 0.9 * u by {
    cases x >= 0.0
    cases w >= 0.0
    cases term >= 0.0
  }
}

proof fn last_step_is_close(
  first: F32,
  w: F32,
  start: F32,
  known: F32,
  scale: F32,
  exact: F64,
  added: F64,
) {
  require are_in_range(known, scale, w), -0.45 <= growth(known, w) <= 0.45, -1e18 <= start <= 1e18
  require stands_for(first, unit_of(known, scale, 1), exact, 5.0), 0.4 <= exact <= 0.6
  require -1.0 <= added <= 1.0, (growth(known, w) * exact - added).abs() <= 5.4e-7
  claim (F64(first.mul_add(w, start)) - F64(start) - F64(scale) * F64(known) * added).abs()
    <= (5.4e-7 + 3.0 * u) * (F64(scale) * F64(known)) + 1.01 * u * F64(start).abs()

  (size, v, plain) =
    (F64(scale) * F64(known), growth(known, w), F64(first) * (F64(known) / F64(scale)))
  prove 0.0 <= first <= 1e8
  product_is_close(plain, exact, v)
  prove (F64(first) * F64(w) - size * (v * plain)).abs() <= 1e-14 * size by { cases w >= 0.0 }
  scaling_keeps_gap(v * plain, added, 5.4e-7 + 2.4 * u, size)
  prove (F64(first) * F64(w)).abs() <= 0.3 * size
  prove (F64(first.mul_add(w, start)) - (F64(first) * F64(w) + F64(start))).abs()
      <= 0.4 * u * size + 1.005 * u * F64(start).abs() by {
    cases w >= 0.0
    cases start >= 0.0
  }

  prove -2e18 <= first.mul_add(w, start) <= 2e18
  last_step_adds_up(
    F64(first.mul_add(w, start)),
    F64(start),
    F64(first) * F64(w),
    size * (v * plain),
    size * added,
    size,
  )
}

proof fn last_step_adds_up(
  found: F64,
  start: F64,
  product: F64,
  regrouped: F64,
  exact: F64,
  size: F64,
) {
  require 1e-5 <= size <= 1e9,
    -1e18 <= start <= 1e18,
    -2e18 <= found <= 2e18,
    product.abs() <= 0.3 * size
  require (found - (product + start)).abs() <= 0.4 * u * size + 1.005 * u * start.abs()
  require (product - regrouped).abs() <= 1e-14 * size,
    (regrouped - exact).abs() <= (5.4e-7 + 2.4 * u + 1e-14) * size
  claim (found - start - exact).abs() <= (5.4e-7 + 3.0 * u) * size + 1.01 * u * start.abs()

  prove regrouped.abs() <= 0.31 * size
  prove exact.abs() <= 0.32 * size
  prove found.abs() <= 0.4 * size + 1.1 * start.abs()
  prove (product - exact).abs() <= (5.4e-7 + 2.5 * u) * size
  prove (found - start - product).abs() <= 0.45 * u * size + 1.007 * u * start.abs() by {
    cases start >= 0.0
    cases product >= 0.0
    cases found >= 0.0
  }

  gaps_add(found - start, product, exact, size, start.abs())
}

proof fn gaps_add(added: F64, product: F64, exact: F64, size: F64, start: F64) {
  require 1e-5 <= size <= 1e9,
    0.0 <= start <= 1e18,
    product.abs() <= 0.3 * size,
    exact.abs() <= 0.32 * size
  require -4e18 <= added <= 4e18, (added - product).abs() <= 0.45 * u * size + 1.007 * u * start
  require (product - exact).abs() <= (5.4e-7 + 2.5 * u) * size
  claim (added - exact).abs() <= (5.4e-7 + 3.0 * u) * size + 1.01 * u * start

  prove added.abs() <= 0.31 * size + 1.008 * u * start by { cases added >= 0.0 }
}

proof fn scaling_keeps_gap(a: F64, b: F64, gap: F64, size: F64) {
  require -1.0 <= a <= 1.0,
    -1.0 <= b <= 1.0,
    (a - b).abs() <= gap,
    0.0 <= gap <= 1.0,
    1e-5 <= size <= 1e9
  claim (size * a - size * b).abs() <= (gap + 1e-14) * size
}
