// A second way to tell exact positions apart, for the tests to compare with. It shares nothing with
// exact.stet. A step in direction k is the polynomial x^k, and a walk is back at its start exactly
// when the nth cyclotomic polynomial divides the sum of its steps.

// Lists the coefficients of a polynomial, starting with the constant.
pub type Polynomial = List<Int>

pub type Ring { pub n: Int, modulus: Polynomial }

pub fn Ring.new(n: Int) -> Ring { Ring { n, modulus: cyclotomic(n) } }

pub fn Ring.zero(self) -> Polynomial { List.filled(@modulus.size - 1, 0) }

pub fn Ring.moved(self, from: Polynomial, direction: Int, steps: Int) -> Polynomial {
  var sum = copy from
  sum.grow_to(@n, 0)
  sum[direction.floor_mod(@n)] += steps
  divide(sum, @modulus).1
}

// x^n - 1 is the product of the cyclotomic polynomials of all the divisors of n.
fn cyclotomic(n: Int) -> Polynomial {
  var rest = List.filled(n + 1, 0)
  rest[0] = -1
  rest[n] = 1
  for divisor in 1..n {
    if n % divisor == 0 { rest = divide(rest, cyclotomic(divisor)).0 }
  }

  rest
}

// Returns the quotient and the remainder. The divisor's highest coefficient has to be 1.
fn divide(dividend: Polynomial, divisor: Polynomial) -> (Polynomial, Polynomial) {
  degree = divisor.size - 1
  var rest = copy dividend, quotient = List.filled(dividend.size - degree, 0)
  for shift in reverse 0..quotient.size {
    times = rest[shift + degree]
    quotient[shift] = times
    if times == 0 { continue }
    for at, coefficient in divisor { rest[shift + at] -= times * coefficient }
  }

  rest.truncate(degree)
  (quotient, rest)
}

test cyclotomic {
  1  => [-1, 1]
  5  => [1, 1, 1, 1, 1]
  6  => [1, -1, 1]
  12 => [1, 0, -1, 0, 1]
}
