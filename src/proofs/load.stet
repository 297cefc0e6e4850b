// Why the tables give the busiest frame without being played until they all line up.
part of load

// The writes that some tables have in a frame.
spec fn total(tables: [List<Int>], frame: Int) -> Int {
  tables.sum(writes => in_frame(writes, frame))
}

spec fn in_frame(writes: [Int], frame: Int) -> Int {
  if frame < 0 or writes.is_empty() { 0 } else { writes[frame % writes.size] }
}

spec fn are_counts(tables: [List<Int>]) -> Bool {
  every writes in tables {
    writes.size > 0 and every count in writes { count >= 0 }
  }
}

spec fn all_divide(tables: [List<Int>], number: Int) -> Bool {
  every writes in tables { divides(writes.size, number) }
}

proof fn totals_repeat(tables: [List<Int>], a: Int, b: Int) {
  require a >= 0, b >= 0, all_divide(tables, a - b)
  claim total(tables, a) == total(tables, b)
}

proof fn totals_repeat_after(tables: [List<Int>], span: Int, frame: Int) {
  require frame >= 0, span > 0, all_divide(tables, span)
  claim total(tables, frame) == total(tables, frame % span)
}

spec fn stay_within(tables: [List<Int>], budget: Int) -> Bool {
  every frame: Frame { total(tables, frame.number) <= budget }
}

// This frame is at that place in a period, and has so many writes.
spec fn is_reached(count: Int, tables: [List<Int>], period: Int, place: Int, frame: Int) -> Bool {
  period > 0 and frame % period == place and count == total(tables, frame)
}

// A number of periods after which the tables that don't depend on a prime are all back where they
// were. It's one more than a multiple of the prime, so going that far says nothing about the rest.
spec fn periods_to_repeat(tables: [List<Int>], prime: Int, period: Size) -> Int {
  require is_prime(prime), prime <= 1 << 56, period > 0
  require every writes in tables {
    0 < writes.size <= 1 << 48 and not depends_on(writes.size, prime, period)
  }

  claim result > 0 and divides(prime, result - 1) and all_divide(tables, period * result)

  last = tables.last() else return 1
  others = tables[..tables.size - 1]
  earlier = periods_to_repeat(others, prime, period)
  shared = last.size.gcd(period)
  own = one_more_than_multiple(last.size / shared, prime)
  proof divides_product(prime, earlier - 1, own)
  proof divides_sum(prime, (earlier - 1) * own, own - 1)
  prove all_divide(others, period * (earlier * own)) by {
    prove every writes in others { divides(writes.size, period * earlier * own) } by {
      divides_product(writes.size, period * earlier, own)
    }
  }

  prove divides(last.size, period * (earlier * own)) by {
    prove period * own == last.size * (period / shared * (own / (last.size / shared)))
    divides_product(last.size, period * own, earlier)
  }

  earlier * own
}

// What divides `kept` and the stride still divides it when a prime that the period lacks is taken
// out.
proof fn still_divides(divisor: Int, kept: Size, prime: Size, period: Size, periods: Int) {
  require kept > 0,
    period > 0,
    prime > 1,
    depends_on(kept, prime, period),
    divides(prime, periods - 1)
  require divides(divisor, kept), divides(divisor, period * periods)
  claim divides(prime, kept) and divides(divisor, kept / prime)

  common = common_divisor(kept, period)
  shared = kept.gcd(period)
  rest = kept / shared / prime
  prove kept == prime * (shared * rest)

  // That's a sum of multiples of `kept` and of the stride.
  prove divides(divisor, common.value * periods)
  prove divides(common.value, shared)
  prove shared * rest * periods - kept * ((periods - 1) / prime) == shared * rest
  divides_sum(divisor, shared * rest * periods, kept * ((periods - 1) / prime))
}

// The Chinese remainder theorem: there's a frame in which one group of tables is as it is in
// `worst`, while the others are as they are in `frame`.
spec fn meeting(
  group: [List<Int>],
  span: Int,
  worst: Int,
  others: [List<Int>],
  stride: Int,
  frame: Int,
) -> Frame {
  require worst >= 0,
    frame >= 0,
    span > 0,
    stride > 0,
    all_divide(group, span),
    all_divide(others, stride)
  require divides(common_divisor(stride, span).value, worst - frame)
  claim total(group, result.number) == total(group, worst)
  claim total(others, result.number) == total(others, frame)

  strides = strides_to(worst - frame, stride, span)
  met = frame + stride * strides
  prove every writes in group { divides(writes.size, met - worst) } by {
    divides_through(writes.size, span, met - worst)
  }

  prove every writes in others { divides(writes.size, met - frame) } by {
    divides_product(writes.size, stride, strides)
  }

  proof totals_repeat(group, met, worst)
  proof totals_repeat(others, met, frame)
  Frame { number: met }
}

// So the worst case of a group does come about, whatever the other tables are doing.
proof fn worst_case_is_met(
  group: [List<Int>],
  span: Int,
  worst: [Int],
  others: [List<Int>],
  stride: Int,
  budget: Int,
  frame: Frame,
) {
  require span > 0,
    stride > 0,
    all_divide(group, span),
    all_divide(others, stride),
    are_counts(group)
  require worst.size > 0, divides(common_divisor(stride, span).value, worst.size)
  require every place, count in worst {
    count == 0 or any busiest in 0..span { is_reached(count, group, worst.size, place, busiest) }
  }

  require every other: Frame {
    total(group, other.number) + total(others, other.number) <= budget
  }

  claim total(others, frame.number) + in_frame(worst, frame.number) <= budget

  place = frame.number % worst.size
  prove total(group, frame.number) >= 0
  prove every busiest in 0..span {
    if busiest % worst.size == place {
      total(group, busiest) + total(others, frame.number) <= budget
    }
  } by {
    same_remainder(worst.size, busiest, frame.number)
    divides_through(common_divisor(stride, span).value, worst.size, busiest - frame.number)
    met = meeting(group, span, busiest, others, stride, frame.number)
    prove total(group, met.number) + total(others, met.number) <= budget
  }
}
