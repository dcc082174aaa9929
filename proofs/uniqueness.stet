// A place has only one standard form, since the rulers for the basic directions read off its terms.

part of exact

// Two positions in standard form are equal if every ruler gives them the same measure.
pub proof fn equal_if_same_place(circle: Circle, a: [Move], b: [Move]) {
  require circle.is_standard(a), circle.is_standard(b)
  claim if is_same_place(a, b, circle.divisions) { a == b }

  if is_same_place(a, b, circle.divisions) {
    prove every term in a + b {
      steps_along(a, term.direction) == steps_along(b, term.direction)
    } by {
      weights_make_a_ruler(circle, term.direction)
      ruler_picks_a_term(circle, a, term.direction)
      ruler_picks_a_term(circle, b, term.direction)  // The same ruler measures both.
    }

    equal_if_same_steps(a, b)
  }
}

spec fn steps_along(terms: [Move], direction: Int) -> Int {
  last = terms.last() else return 0
  steps_along(terms[..terms.size - 1], direction)
    + if last.direction == direction { last.steps } else { 0 }
}

proof fn no_steps_along(terms: [Move], direction: Int) {
  require every term in terms { term.direction < direction }
  claim steps_along(terms, direction) == 0
}

proof fn equal_if_same_steps(a: [Move], b: [Move]) {
  require is_ascending(a), is_ascending(b)
  require every term in a {
    term.steps != 0 and steps_along(a, term.direction) == steps_along(b, term.direction)
  }

  require every term in b {
    term.steps != 0 and steps_along(a, term.direction) == steps_along(b, term.direction)
  }

  claim a == b

  if a.last() is some(last) { no_steps_along(a[..a.size - 1], last.direction) }

  if a.size > 0 and b.size > 0 { equal_if_same_steps(a[..a.size - 1], b[..b.size - 1]) }
}

proof fn ruler_picks_a_term(circle: Circle, terms: [Move], basic: Direction) {
  require circle.is_basic(basic), every term in terms { circle.is_basic(term.direction) }
  claim measure(circle.ruler_for(basic), terms) == steps_along(terms, basic)

  if terms.last() is some(last) {
    ruler_picks_a_term(circle, terms[..terms.size - 1], basic)
    reading_is_weight(circle, basic, last.direction)
    weight_of_basic(circle, circle.factors.size, basic, last.direction)
  }
}

// This is the Chinese remainder theorem: a weight is 1 only if all the remainders agree.
proof fn weight_of_basic(circle: Circle, count: Int, basic: Direction, other: Direction) {
  require 0 <= count <= circle.factors.size, circle.is_basic(basic), circle.is_basic(other)

  spec factors = circle.factors[..count]
  claim weight(factors, basic, other)
    == if other % product(factors) == basic % product(factors) { 1 } else { 0 }

  if count > 0 {
    (earlier, last) = (circle.factors[..count - 1], circle.factors[count - 1])
    weight_of_basic(circle, count - 1, basic, other)
    splits_at_digit(last, basic)
    splits_at_digit(last, other)
    prove last.weight(basic, other) == if other % last.power == basic % last.power { 1 } else { 0 }

    start_divides_product(circle.factors, count)
    remainders_combine(last, circle.divisions, product(earlier), basic, other)
  }
}

proof fn start_divides_product(factors: [Factor], count: Int) {
  require 0 <= count <= factors.size
  claim product(factors) % product(factors[..count]) == 0

  if count < factors.size {
    earlier = factors[..factors.size - 1]
    start_divides_product(earlier, count)
  }
}

proof fn remainders_combine(factor: Factor, divisions: Int, other: Int, a: Int, b: Int) {
  spec both = other * factor.power

  require divisions >= 1,
    factor.is_factor_of(divisions),
    other >= 1,
    divisions % both == 0,
    a >= 0,
    b >= 0

  claim (a % both == b % both) == (a % other == b % other and a % factor.power == b % factor.power)

  if a % other == b % other and a % factor.power == b % factor.power {
    times = a / other - b / other
    prove divisions / factor.power == divisions / both * other
    if other % factor.prime == 0 {
      divides_in_turn(factor.prime, other, divisions / factor.power)
    }

    power_divides_other(factor.power, factor.prime, other, times)
  }
}
