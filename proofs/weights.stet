// There's a ruler for each basic direction, which reads 1 there and 0 in every other basic
// direction. So it picks one term out of a position. Its reading is a product, with one weight for
// each factor.

part of exact

// The leading digit of `direction % power`, in base `prime`. A redundant direction has the highest.
spec fn Factor.digit(self, direction: Int) -> Int { direction % @power / max(@power / @prime, 1) }

spec fn Factor.weight(self, basic: Int, direction: Int) -> Int {
  opaque

  claim -1 <= result <= 1

  unit = max(@power / @prime, 1)
  if direction % unit != basic % unit { return 0 }
  digit_weight(@prime, @digit(basic), @digit(direction))
}

spec fn digit_weight(prime: Int, basic: Int, digit: Int) -> Int {
  (if digit == basic { 1 } else { 0 }) - (if digit == prime - 1 { 1 } else { 0 })
}

spec fn weight(factors: [Factor], basic: Int, direction: Int) -> Int {
  claim -1 <= result <= 1

  last = factors.last() else return 1
  weight(factors[..factors.size - 1], basic, direction) * last.weight(basic, direction)
}

spec fn Circle.ruler_for(self, basic: Int) -> List<Int> {
  opaque

  claim result.size == @divisions and fits(result)
  claim every at in 0..result.size { result[at] == weight(@factors, basic, at) }

  range_list(0, @divisions).map(direction => weight(@factors, basic, direction))
}

proof fn weight_goes_by_remainder(factor: Factor, basic: Int, a: Int, b: Int) {
  require a >= 0, b >= 0, factor.power % factor.prime == 0, a % factor.power == b % factor.power
  claim factor.weight(basic, a) == factor.weight(basic, b)

  same_remainder(a, b, factor.power, factor.power / factor.prime)
}

proof fn weights_go_by_remainders(factors: [Factor], basic: Int, a: Int, b: Int) {
  require a >= 0, b >= 0
  require every factor in factors {
    factor.power % factor.prime == 0 and a % factor.power == b % factor.power
  }

  claim weight(factors, basic, a) == weight(factors, basic, b)

  if factors.last() is some(last) {
    weight_goes_by_remainder(last, basic, a, b)
    weights_go_by_remainders(factors[..factors.size - 1], basic, a, b)
  }
}

proof fn reading_is_weight(circle: Circle, basic: Int, direction: Int) {
  require direction >= 0
  claim reading(circle.ruler_for(basic), direction) == weight(circle.factors, basic, direction)

  spec within = direction % circle.divisions

  weights_go_by_remainders(circle.factors, basic, direction, within)
}

// The sides of a factor's polygon have each digit once, so their weights for it cancel.
proof fn own_weights_cancel(factor: Factor, divisions: Int, basic: Int, first: Int) {
  spec turn = factor.turn(divisions)

  require divisions >= 1, factor.is_factor_of(divisions), basic >= 0, first >= 0

  claim range_list(0, factor.prime).sum(side => factor.weight(basic, first + side * turn)) == 0

  spec (prime, unit) = (factor.prime, factor.power / factor.prime)
  spec digits = range_list(0, prime).map(side => factor.digit(first + side * turn))
  turn_is_a_product(factor, divisions)
  prove every side in 0..prime { (first + side * turn) % unit == first % unit }

  prove every later in 0..prime {
    every side in 0..later { digits[side] != digits[later] }
  } by {
    digits_differ(factor, divisions, first, side, later)
  }

  each_once(digits, digit => digit_weight(prime, factor.digit(basic), digit))
  digit_weights_so_far(prime, factor.digit(basic), prime)
  if first % unit == basic % unit {
    prove every side in 0..prime {
      factor.weight(basic, first + side * turn)
        == digit_weight(prime, factor.digit(basic), digits[side])
    }
  } else {
    prove every side in 0..prime { factor.weight(basic, first + side * turn) == 0 }
  }
}

proof fn digits_differ(factor: Factor, divisions: Int, first: Int, side: Int, later: Int) {
  spec turn = factor.turn(divisions)
  spec (a, b) = (first + side * turn, first + later * turn)

  require divisions >= 1,
    factor.is_factor_of(divisions),
    first >= 0,
    0 <= side < later < factor.prime

  claim factor.digit(a) != factor.digit(b)

  turn_is_a_product(factor, divisions)
  own_remainder_changes(factor, divisions, a, b)
  same_remainder(a, b, turn, factor.power / factor.prime)
  splits_at_digit(factor, a)
  splits_at_digit(factor, b)
}

proof fn splits_at_digit(factor: Factor, direction: Int) {
  spec unit = factor.power / factor.prime

  require direction >= 0, factor.power % factor.prime == 0

  claim unit >= 1 and 0 <= factor.digit(direction) < factor.prime
  claim direction % factor.power == factor.digit(direction) * unit + direction % unit
  claim (factor.digit(direction) == factor.prime - 1)
    == (direction % factor.power >= factor.power - unit)
}

proof fn digit_weights_so_far(prime: Int, basic: Int, count: Int) {
  require 0 <= basic < prime, 0 <= count <= prime
  claim range_list(0, count).sum(digit => digit_weight(prime, basic, digit))
    == (if basic < count { 1 } else { 0 }) - (if count == prime { 1 } else { 0 })

  if count > 0 { digit_weights_so_far(prime, basic, count - 1) }
}

// The other factors' weights are the same for every side, so the products cancel too.
proof fn weights_cancel(circle: Circle, count: Int, own: Int, basic: Int, first: Int) {
  require 0 <= own < count <= circle.factors.size, basic >= 0, first >= 0

  spec factor = circle.factors[own]
  spec turn = factor.turn(circle.divisions)
  claim range_list(0, factor.prime)
      .sum(side => weight(circle.factors[..count], basic, first + side * turn))
    == 0

  spec (all, earlier, last) =
    (circle.factors[..count], circle.factors[..count - 1], circle.factors[count - 1])
  spec sides = range_list(0, factor.prime)
  prove every side in 0..factor.prime {
    every at, other in circle.factors {
      at == own or (first + side * turn) % other.power == first % other.power
    }
  } by {
    other_power_divides_turn(circle.factors, circle.divisions, own, at)
  }

  if own == count - 1 {
    own_weights_cancel(factor, circle.divisions, basic, first)
    prove every side in sides {
      weight(all, basic, first + side * turn)
        == weight(earlier, basic, first) * last.weight(basic, first + side * turn)
    } by {
      weights_go_by_remainders(earlier, basic, first + side * turn, first)
    }

    sum_scaled(
      sides,
      weight(earlier, basic, first),
      side => last.weight(basic, first + side * turn),
      side => weight(all, basic, first + side * turn),
    )
  } else {
    weights_cancel(circle, count - 1, own, basic, first)
    prove every side in sides {
      weight(all, basic, first + side * turn)
        == last.weight(basic, first) * weight(earlier, basic, first + side * turn)
    } by {
      weight_goes_by_remainder(last, basic, first + side * turn, first)
    }

    sum_scaled(
      sides,
      last.weight(basic, first),
      side => weight(earlier, basic, first + side * turn),
      side => weight(all, basic, first + side * turn),
    )
  }
}

proof fn prime_polygon_closes(circle: Circle, own: Int, basic: Int, first: Int) {
  require 0 <= own < circle.factors.size, basic >= 0
  claim polygon(circle.ruler_for(basic), first, circle.factors[own].prime) == 0

  spec (ruler, prime) = (circle.ruler_for(basic), circle.factors[own].prime)
  spec (within, turn) =
    (first.floor_mod(circle.divisions), circle.factors[own].turn(circle.divisions))
  weights_cancel(circle, circle.factors.size, own, basic, within)
  prove every side in 0..prime {
    reading(ruler, first + side * turn) == weight(circle.factors, basic, within + side * turn)
  } by {
    reading_is_weight(circle, basic, within + side * turn)
  }
}

// Any regular polygon's sides can be sorted into polygons that have a prime number of them.
proof fn weights_make_a_ruler(circle: Circle, basic: Int) {
  require basic >= 0
  claim is_ruler(circle.ruler_for(basic), circle.divisions)

  prove every first: Int, sides: Int {
    if sides >= 2 and circle.divisions % sides == 0 {
      polygon(circle.ruler_for(basic), first, sides) == 0
    }
  } by {
    some_prime_divides(circle.factors, circle.divisions, sides)
    if circle.factors.find_where(factor => sides % factor.prime == 0) is some(own) {
      prime = circle.factors[own].prime
      prove every part in 0..sides / prime {
        polygon(circle.ruler_for(basic), first + part * (circle.divisions / sides), prime) == 0
      } by {
        prime_polygon_closes(circle, own, basic, first + part * (circle.divisions / sides))
      }

      closes_if_parts_do(circle.ruler_for(basic), first, sides, prime)
    }
  }
}
