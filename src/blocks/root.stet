// Square roots of numbers that are near one whose root is known, by polynomials. A vector's square
// root takes as long as about 25 multiplications, and these take three or six.
part proofs/root

// `max_change` is how far the root may be from the known one, as a share of it.
pub table Polynomial | max_change: F32 {
  cubic              | 0.05
  sextic             | 0.2
}

// How far off either polynomial may be, as a share of the known root.
pub const max_error: F32 = 5.5e-7

// How much more it may be off by, at worst, from rounding its terms and its steps.
pub const max_rounding: F32 = 2.5 * F32.epsilon()

// A polynomial's terms would overflow for a known root that's much smaller than this.
pub const least_known: F32 = 0.015

pub const term_count = 7

pub type Terms = [F32; term_count]

// These stay as close to sqrt(1 + u) as any can, over the range that each is used for.
const cubic: Terms = [1.00000049, 0.500000586, -0.12539075, 0.0625195415, 0.0, 0.0, 0.0]

const sextic: Terms = [
  0.999999847, 0.500006797, -0.124977765, 0.0621509246, -0.0394237282, 0.0319017628, -0.0207124788,
]

// Returns the terms for sqrt(known^2 + w) * scale. The first is just `known`, for `start` to use.
pub inline fn terms_near(known: F32, scale: F32, is_cubic: Bool) -> Terms {
  inverse = 1.0 / known
  inverse_squared = inverse * inverse
  first = inverse * scale
  second = first * inverse_squared
  third = second * inverse_squared
  fourth = third * inverse_squared
  fifth = fourth * inverse_squared
  [
    known,
    first * if is_cubic { cubic[1] } else { sextic[1] },
    second * if is_cubic { cubic[2] } else { sextic[2] },
    third * if is_cubic { cubic[3] } else { sextic[3] },
    fourth * sextic[4],
    fifth * sextic[5],
    fifth * inverse_squared * sextic[6],
  ]
}

// Returns the constant term for (sqrt(known^2 + w) - foot) * scale + bias.
pub inline fn Polynomial.start(self, known: F32, foot: F32, scale: F32, bias: F32) -> F32 {
  known.mul_add(if self is :cubic { cubic[0] } else { sextic[0] }, -foot).mul_add(scale, bias)
}

pub inline fn Polynomial.at(self, w: F32, start: F32, terms: Terms) -> F32 {
  @third(w, terms).mul_add(w, terms[2]).mul_add(w, terms[1]).mul_add(w, start)
}

// What the cube of w is multiplied by.
inline fn Polynomial.third(self, w: F32, terms: Terms) -> F32 {
  match self {
    :cubic => terms[3]
    :sextic => terms[6].mul_add(w, terms[5]).mul_add(w, terms[4]).mul_add(w, terms[3])
  }
}
