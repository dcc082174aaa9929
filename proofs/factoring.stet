// What it means to split a circle's divisions into powers of different primes.

part of exact

spec fn product(factors: [Factor]) -> Int {
  claim result >= 1

  last = factors.last() else return 1
  product(factors[..factors.size - 1]) * last.power
}

// Whether this is the highest power of its prime that divides the number.
spec fn Factor.is_factor_of(self, number: Int) -> Bool {
  is_power_of(@power, @prime)
    and @prime >= 2
    and @power % @prime == 0
    and number % @power == 0
    and number / @power % @prime != 0
}

spec fn are_factors_of(factors: [Factor], number: Int) -> Bool {
  every factor in factors { factor.is_factor_of(number) }
}

// Any divisor of the product is a multiple of one of the primes.
proof fn some_prime_divides(factors: [Factor], number: Int, divisor: Int) {
  require are_factors_of(factors, number), divisor >= 2, product(factors) % divisor == 0
  claim any factor in factors { divisor % factor.prime == 0 }

  if factors.last() is some(last) and divisor % last.prime != 0 {
    earlier = factors[..factors.size - 1]
    divides_past_power(last.power, last.prime, divisor, product(earlier))
    some_prime_divides(earlier, number, divisor)
  }
}

// A power that's just been divided out of the rest is a factor, since its prime is a new one.
proof fn is_next_factor(factors: [Factor], number: Int, prime: Int, power: Int, rest: Int) {
  require are_factors_of(factors, number), number == product(factors) * power * rest
  require is_prime(prime), prime >= 2, power >= 1, power % prime == 0, rest >= 1, rest % prime != 0
  require every factor in factors { power * rest % factor.prime != 0 }
  claim number % power == 0 and number / power % prime != 0

  prove number / power == rest * product(factors)

  if number / power % prime == 0 {
    power_divides_other(prime, prime, rest, product(factors))
    some_prime_divides(factors, number, prime)
  }
}
