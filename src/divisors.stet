// Facts about divisors, for proofs about loops of different lengths. None of this is ever run.

pub spec fn divides(divisor: Int, number: Int) -> Bool { divisor > 0 and number % divisor == 0 }

pub spec fn is_prime(number: Int) -> Bool {
  number >= 2 and every factor in 2..number { not divides(factor, number) }
}

pub proof fn divides_product(divisor: Int, number: Int, factor: Int) {
  require divides(divisor, number)
  claim divides(divisor, number * factor)

  prove number * factor == divisor * (number / divisor * factor)
}

pub proof fn divides_sum(divisor: Int, a: Int, b: Int) {
  require divides(divisor, a), divides(divisor, b)
  claim divides(divisor, a + b) and divides(divisor, a - b)
}

pub proof fn divides_through(divisor: Int, middle: Int, number: Int) {
  require divides(divisor, middle), divides(middle, number)
  claim divides(divisor, number)

  divides_product(divisor, middle, number / middle)
}

pub proof fn same_remainder(divisor: Int, a: Int, b: Int) {
  require divisor > 0, a >= 0, b >= 0
  claim divides(divisor, a - b) == (a % divisor == b % divisor)
}

// Two frames that are at one place in a loop are at one place in any loop that divides it.
pub proof fn remainder_of_remainder(frame: Int, long: Int, short: Int) {
  require frame >= 0, long > 0, divides(short, long)
  claim frame % long % short == frame % short

  divides_product(short, long, frame / long)
  same_remainder(short, frame, frame % long)
}
