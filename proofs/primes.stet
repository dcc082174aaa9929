// Facts about divisors and primes, for the proofs. Nothing here is built.

// Whether `prime` divides every divisor of the number but 1, as it does of its own powers.
pub spec fn is_power_of(number: Int, prime: Int) -> Bool {
  opaque
  number >= 1 and prime >= 2 and every divisor in 2..=number {
    if number % divisor == 0 { divisor % prime == 0 }
  }
}

pub spec fn is_prime(number: Int) -> Bool { is_power_of(number, number) }

pub spec fn has_no_divisor_below(number: Int, limit: Int) -> Bool {
  opaque
  every divisor in 2..limit { number % divisor != 0 }
}

spec fn gcd(a: Int, b: Int) -> Int {
  require a >= 1, b >= 0
  decreases b
  claim result >= 1 and a % result == 0 and b % result == 0

  if b == 0 { a } else { gcd(b, a % b) }
}

proof fn divides_gcd_times(divisor: Int, a: Int, b: Int, times: Int) {
  require divisor >= 1, a >= 1, b >= 0, a * times % divisor == 0, b * times % divisor == 0
  decreases b
  claim gcd(a, b) * times % divisor == 0

  if b > 0 { divides_gcd_times(divisor, b, a % b, times) }
}

pub proof fn divides_in_turn(a: Int, b: Int, c: Int) {
  require a >= 1, b >= 1, b % a == 0, c % b == 0
  claim c % a == 0
}

// Euclid's lemma, for a power that divides a product.
pub proof fn power_divides_other(power: Int, prime: Int, a: Int, b: Int) {
  require is_power_of(power, prime), a >= 1, a % prime != 0, a * b % power == 0
  claim b % power == 0

  divides_gcd_times(power, power, a, b)
  if gcd(power, a) >= 2 { divides_in_turn(prime, gcd(power, a), a) }
}

// Euclid's lemma, for a product that has a power in it.
pub proof fn divides_past_power(power: Int, prime: Int, a: Int, b: Int) {
  require is_power_of(power, prime), a >= 1, a % prime != 0, power * b % a == 0
  claim b % a == 0

  divides_gcd_times(a, power, a, b)
  if gcd(power, a) >= 2 { divides_in_turn(prime, gcd(power, a), a) }
}

pub proof fn next_power(power: Int, prime: Int) {
  require is_prime(prime), is_power_of(power, prime)
  claim is_power_of(power * prime, prime)

  prove every divisor in 2..=power * prime {
    if power * prime % divisor == 0 { divisor % prime == 0 }
  } by {
    divides_past_power(prime, prime, divisor, power)
  }
}

pub proof fn least_divisor_is_prime(number: Int, least: Int) {
  require least >= 2, number % least == 0, has_no_divisor_below(number, least)
  claim is_prime(least)
}

pub proof fn prime_if_none_to_root(number: Int, limit: Int) {
  require number >= 2, limit >= 2, limit * limit > number, has_no_divisor_below(number, limit)
  claim is_prime(number)

  prove every divisor in 2..number { number % divisor != 0 } by {
    spec other = number / divisor
    prove number % other == 0
  }
}

pub proof fn divisor_has_none_below(number: Int, part: Int, limit: Int) {
  require part >= 1, number % part == 0, has_no_divisor_below(number, limit)
  claim has_no_divisor_below(part, limit)
}
