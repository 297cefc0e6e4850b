// Counts the palette writes that schedules need. An entry is written whenever its color changes.
part proofs/load

import ./divisors {
  common_divisor, divides, divides_product, divides_sum, divides_through, has_no_small_factor,
  is_prime, one_more_than_multiple, same_remainder, strides_to,
}
import ./history { Frame, common_period }
import ./program { Schedule }

// The most frames that we'll look through for the busiest one.
pub const max_search = 1 << 27

// Many loops of unrelated lengths overlap one another, so that search would be too long.
pub data Tangled {}

// Its color isn't the one that it had in the frame before. Frame 0 follows the loop's last.
pub spec fn changes_in(schedule: Schedule, frame: Int) -> Bool {
  frame >= 0
    and schedule[frame % schedule.size] != schedule[(frame + schedule.size - 1) % schedule.size]
}

pub spec fn ever_changes(schedule: Schedule) -> Bool {
  any color in schedule { color != schedule[0] }
}

pub spec fn writes_in(schedules: [Schedule], frame: Int) -> Int {
  schedules.count(schedule => changes_in(schedule, frame))
}

// However long they play, no more than this many of them change color in one frame.
pub spec fn keep_to(schedules: [Schedule], budget: Int) -> Bool {
  every frame: Frame { writes_in(schedules, frame.number) <= budget }
}

// The most writes that these schedules ever need in one frame.
pub fn peak_of(schedules: [Schedule]) -> Int {
  claim if succeeds {
    every budget: Int { keep_to(schedules, budget) == (result <= budget) }
  }

  Load.of(schedules).peak()
}

// A bound on that, which takes no search: one write for each schedule that ever changes.
pub fn bound_of(schedules: [Schedule]) -> Size {
  claim result == schedules.count(schedule => ever_changes(schedule))
  claim keep_to(schedules, result)

  schedules.count(schedule => schedule.any(color => color != schedule[0]))
}

// Schedules of one length share a table, which has their writes for each of its frames.
pub type Load { tables: Map<Int, List<Int>> = Map() }
  claim every size, writes in @tables { writes.size == size }
  claim are_counts(@tables.values())

spec fn Load.writes(self, frame: Int) -> Int { total(@tables.values(), frame) }

pub fn Load.of(schedules: [Schedule]) -> Load {
  claim every frame: Frame {
    result.writes(frame.number) == writes_in(schedules, frame.number)
  }

  var load = Load {}
  for schedule in schedules { load.add(schedule) }
  load
}

pub fn Load.add(edit self, schedule: Schedule) {
  claim every frame: Frame {
    @writes(frame.number)
      == (old self).writes(frame.number) + Int(changes_in(schedule, frame.number))
  }

  edit writes = @tables.get_or_insert_by(schedule.size, () => List.filled(schedule.size, 0))
  count_changes(edit writes, schedule)
}

// Adds a write in each of a loop's frames that's marked.
pub fn Load.add_frames(edit self, is_marked: [Bool]) {
  require is_marked.size > 0

  edit writes = @tables.get_or_insert_by(is_marked.size, () => List.filled(is_marked.size, 0))
  for frame in 0..is_marked.size { writes[frame] += Int(is_marked[frame]) }
}

fn count_changes(edit writes: [Int], schedule: Schedule) {
  require writes.size == schedule.size
  claim every n in 0..writes.size { writes[n] >= (old writes)[n] }
  claim every frame: Frame {
    in_frame(writes, frame.number)
      == in_frame(old writes, frame.number) + Int(changes_in(schedule, frame.number))
  }

  writes[0] += Int(schedule[0] != schedule[schedule.size - 1])
  for frame in 1..schedule.size { writes[frame] += Int(schedule[frame] != schedule[frame - 1]) }
}

// The most writes that any frame ever needs.
pub fn Load.peak(self) -> Int {
  claim if succeeds {
    every frame: Frame { @writes(frame.number) <= result }
  }

  claim if succeeds {
    every budget: Int {
      if stay_within(@tables.values(), budget) { result <= budget }
    }
  }

  @peaks(1)[0]
}

// For each frame of a loop of this period, the most writes that are ever needed in it.
//
// The tables may not line up for billions of frames. But by the Chinese remainder theorem, a
// frame's remainders by powers of different primes are independent. So for one prime at a time, the
// tables that depend on it are replaced by one that has their worst case.
pub fn Load.peaks(self, period: Int) -> List<Int> fails Tangled {
  require period > 0
  claim if succeeds { result.size == period }
  claim if succeeds {
    every frame: Frame { @writes(frame.number) <= result[frame.number % period] }
  }

  // The highest of them is really needed in some frame.
  claim if succeeds {
    every budget: Int {
      if stay_within(@tables.values(), budget) {
        every count in result { count <= budget }
      }
    }
  }

  var tables = @tables.values()
  while cheapest_step(tables.map(writes => writes.size), period) is some((span, prime)) {
    invariant every frame: Frame { @writes(frame.number) <= total(tables, frame.number) }
    invariant every budget: Int {
      if stay_within(@tables.values(), budget) { stay_within(tables, budget) }
    }

    eliminate(edit tables, span, prime, period)
  }

  worst_case(tables, period, period)
}

// Replaces the tables that depend on a prime, which line up after `span` frames.
fn eliminate(edit tables: List<List<Int>>, span: Size, prime: Size, period: Size) {
  proved require span > 0 and is_prime(prime) and period > 0 and are_counts(tables)
  proved require every writes in tables {
    if depends_on(writes.size, prime, period) { divides(writes.size, span) }
  }

  claim are_counts(tables)
  claim every frame: Frame {
    total(old tables, frame.number) <= total(tables, frame.number)
  }

  claim every budget: Int {
    if stay_within(old tables, budget) { stay_within(tables, budget) }
  }

  group = tables.filter(writes => depends_on(writes.size, prime, period))
  tables.retain(writes => not depends_on(writes.size, prime, period))
  spec others = tables
  spec periods = periods_to_repeat(others, prime, period)
  spec divisor = common_divisor(period * periods, span).value

  var kept = span
  while depends_on(kept, prime, period) {
    invariant divides(kept, span) and divides(divisor, kept)

    proof still_divides(divisor, kept, prime, period, periods)
    kept /= prime
  }

  worst = worst_case(group, span, kept)
  prove every frame: Frame {
    total(old tables, frame.number) == total(group, frame.number) + total(others, frame.number)
  }

  prove every budget: Int {
    every frame: Frame {
      if stay_within(old tables, budget) {
        total(others, frame.number) + in_frame(worst, frame.number) <= budget
      }
    }
  } by {
    worst_case_is_met(group, span, worst, others, period * periods, budget, frame)
  }

  tables.push(worst)
}

// Whether a table's size has this prime more often than the period does.
fn depends_on(size: Int, prime: Int, period: Int) -> Bool { size / size.gcd(period) % prime == 0 }

// Finds the prime whose tables line up soonest, and returns after how many frames, and the prime.
fn cheapest_step(sizes: [Int], period: Int) -> (Int, Int)? fails Tangled {
  proved require period > 0 and every size in sizes { size > 0 }
  claim if succeeds and result is none {
    every size in sizes { divides(size, period) }
  }

  claim if succeeds and result is some((span, prime)) {
    span > 0 and is_prime(prime) and every size in sizes {
      if depends_on(size, prime, period) { divides(size, span) }
    }
  }

  primes = Set.of(sizes.flat_map(size => prime_factors(size / size.gcd(period))))
  if primes.is_empty() { return none }

  steps = primes.filter_map(prime => {
    span = try span_of(sizes, prime, period)
    if span <= max_search { (span, prime) } else { none }
  })

  some(steps.min() else fail Tangled {})
}

// After how many frames the tables that depend on a prime line up, or none if it's too many to
// count.
fn span_of(sizes: [Int], prime: Int, period: Int) -> Int? {
  claim if result is some(span) {
    span > 0 and every size in sizes {
      if depends_on(size, prime, period) { divides(size, span) }
    }
  }

  var span = 1
  for size in sizes {
    if depends_on(size, prime, period) { span = try common_period(span, size) }
  }

  span
}

// Adds the tables up over `span` frames, and keeps the highest total for each remainder by
// `period`.
fn worst_case(tables: [List<Int>], span: Int, period: Int) -> List<Int> {
  proved require span > 0 and divides(period, span) and all_divide(tables, span)
  claim result.size == period and every count in result { count >= 0 }
  claim every frame: Frame { total(tables, frame.number) <= result[frame.number % period] }
  claim every place, count in result {
    count == 0 or any frame in 0..span { is_reached(count, tables, period, place, frame) }
  }

  var worst = List.filled(period, 0)
  for frame in 0..span {
    invariant every done in 0..frame { total(tables, done) <= worst[done % period] }

    edit highest = worst[frame % period]
    highest = max(highest, writes_at(tables, frame))
  }

  prove every frame: Frame { total(tables, frame.number) <= worst[frame.number % period] } by {
    totals_repeat_after(tables, span, frame.number)
  }

  worst
}

inline fn writes_at(tables: [List<Int>], frame: Size) -> Int {
  claim result == total(tables, frame)

  tables.sum(writes => writes[frame % writes.size])
}

fn prime_factors(number: Int) -> List<Int> {
  claim every prime in result { is_prime(prime) }
  claim if number > 1 { not result.is_empty() }

  var primes = List<Int>(), rest = number, factor = 2
  while factor * factor <= rest {
    // So a factor that divides the rest is prime.
    invariant factor >= 2 and every smaller in 2..factor { not divides(smaller, rest) }

    if rest % factor == 0 {
      primes.push(factor)
      rest /= factor
    } else {
      factor += 1
    }
  }

  proof has_no_small_factor(rest, factor)
  if rest > 1 { primes.push(rest) }
  primes
}
