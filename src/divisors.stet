// Greatest common divisors. `big` has its own, but doesn't prove it, and elimination's proofs have
// to know that dividing by one leaves no remainder and no common factor.

import big { Integer, Nat }

// A number of any size.
pub spec data Factor { value: Int }

// Whether a number is a whole multiple of a factor.
pub spec fn divides(factor: Int, number: Int) -> Bool {
  opaque

  number == if factor == 0 { 0 } else { factor * (number / factor) }
}

// Returns the greatest common divisor, by Euclid's algorithm. If one number is 0, that's the other.
pub fn gcd(first: Nat, second: Nat) -> Nat {
  claim (result.value() == 0) == (first.value() == 0 and second.value() == 0)
  claim every factor: Factor {
    divides(factor.value, result.value())
      == (divides(factor.value, first.value()) and divides(factor.value, second.value()))
  }

  var a = copy first, b = copy second
  while a.div_rem(b) is some(division) {
    decreases b.value()
    invariant every factor: Factor {
      (divides(factor.value, a.value()) and divides(factor.value, b.value()))
        == (divides(factor.value, first.value()) and divides(factor.value, second.value()))
    }

    spec quotient = division.quotient.value()
    spec remainder = division.remainder.value()
    prove every factor: Factor {
      if divides(factor.value, b.value()) {
        divides(factor.value, a.value()) == divides(factor.value, remainder)
      }
    } by {
      divides_sum(factor.value, a.value(), -quotient, b.value(), remainder)
      divides_sum(factor.value, remainder, quotient, b.value(), a.value())
    }

    (a, b) = (b, division.remainder)
  }

  a
}

// Divides a number by one of its factors.
pub fn divided(number: Integer, factor: Nat) -> Integer {
  claim if divides(factor.value(), number.value()) {
    result.value() * factor.value() == number.value()
  }

  division = number.div_rem_truncated(Integer.from_sign_and_magnitude(false, factor))
    else panic("a factor of a nonzero number isn't 0")
  proof leaves_no_remainder(
    factor.value(),
    number.value(),
    division.quotient.value(),
    division.remainder.value(),
  )
  division.quotient
}

pub proof fn divides_product(factor: Int, other: Int, product: Int) {
  require product == factor * other
  claim divides(factor, product)
}

pub proof fn divides_scaled(factor: Int, number: Int, scale: Int, scaled: Int) {
  require factor > 0, scaled == scale * number
  claim if divides(factor, number) { divides(factor * scale, scaled) }

  // Scaling both leaves the quotient as it was.
  if divides(factor, number) { divides_product(factor * scale, number / factor, scaled) }
}

pub proof fn multiple_is_no_factor(times: Int, number: Int) {
  require times > 1, number > 0
  claim not divides(times * number, number)
}

proof fn divides_sum(factor: Int, a: Int, times: Int, b: Int, sum: Int) {
  require sum == a + times * b
  claim if divides(factor, a) and divides(factor, b) { divides(factor, sum) }

  if factor != 0 and divides(factor, a) and divides(factor, b) {
    divides_product(factor, a / factor + times * (b / factor), sum)
  }
}

proof fn leaves_no_remainder(factor: Int, number: Int, quotient: Int, remainder: Int) {
  require number == quotient * factor + remainder, -factor < remainder < factor
  claim if divides(factor, number) { remainder == 0 }
}
