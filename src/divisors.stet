// Facts about divisors, for proofs about loops of different lengths. None of this is ever run.

pub spec fn divides(divisor: Int, number: Int) -> Bool { divisor > 0 and number % divisor == 0 }

pub spec fn is_prime(number: Int) -> Bool {
  number >= 2 and every factor in 2..number { not divides(factor, number) }
}

pub proof fn divides_product(divisor: Int, number: Int, factor: Int) {
  require divides(divisor, number)
  claim divides(divisor, number * factor)
}

pub proof fn divides_sum(divisor: Int, a: Int, b: Int) {
  require divides(divisor, a), divides(divisor, b)
  claim divides(divisor, a + b) and divides(divisor, a - b)
}

pub proof fn divides_through(divisor: Int, middle: Int, number: Int) {
  require divides(divisor, middle), divides(middle, number)
  claim divides(divisor, number)
}

pub proof fn same_remainder(divisor: Int, a: Int, b: Int) {
  require divisor > 0, a >= 0, b >= 0
  claim divides(divisor, a - b) == (a % divisor == b % divisor)
}

// Two frames that are at one place in a loop are at one place in any loop that divides it.
pub proof fn remainder_of_remainder(frame: Int, long: Int, short: Int) {
  require frame >= 0, long > 0, divides(short, long)
  claim frame % long % short == frame % short
}

// A number that isn't prime has a factor that's no more than its square root.
pub proof fn has_no_small_factor(number: Int, limit: Int) {
  require limit > 0,
    limit * limit > number,
    every factor in 2..limit { not divides(factor, number) }
  claim number < 2 or is_prime(number)

  prove every factor in 2..number { not divides(factor, number) } by {
    if factor >= limit and divides(factor, number) {
      other = number / factor
      prove divides(other, number)
    }
  }
}

pub spec data Combination { of_a: Int, of_b: Int, value: Int }

// Euclid's algorithm gives a common divisor, as a sum of multiples of the two numbers.
pub spec fn common_divisor(a: Int, b: Int) -> Combination {
  require a > 0, b >= 0
  decreases b
  claim result.value == a * result.of_a + b * result.of_b
  claim divides(result.value, a) and divides(result.value, b)

  if b == 0 { return Combination { of_a: 1, of_b: 0, value: a } }
  next = common_divisor(b, a % b)
  proof divides_product(next.value, b, a / b)
  proof divides_sum(next.value, b * (a / b), a % b)
  Combination { of_a: next.of_b, of_b: next.of_a - a / b * next.of_b, value: next.value }
}

// How many strides go forward by `distance`, around a loop.
pub spec fn strides_to(distance: Int, stride: Int, around: Int) -> Int {
  require stride > 0, around > 0, divides(common_divisor(stride, around).value, distance)
  claim result >= 0 and divides(around, stride * result - distance)

  common = common_divisor(stride, around)
  times = distance / common.value
  strides = common.of_a * times
  laps = strides.floor_div(around)
  prove distance == stride * strides + around * common.of_b * times
  prove stride * (strides - around * laps) - distance
    == around * (-stride * laps - common.of_b * times)
  strides - around * laps
}

// Some multiple of this number is one more than a multiple of the prime.
pub spec fn one_more_than_multiple(number: Int, prime: Int) -> Int {
  require number > 0, is_prime(prime), not divides(prime, number)
  claim result > 0 and divides(number, result) and divides(prime, result - 1)

  prove common_divisor(number, prime).value == 1

  number * strides_to(1, number, prime)
}
