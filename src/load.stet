// Counts the palette writes that schedules need. An entry is written whenever its color changes.
import ./history { common_period }
import ./program { Schedule }

// The most frames that we'll look through for the busiest one.
const max_search = 1 << 27

// Many loops of unrelated lengths overlap one another, so that search would be too long.
pub data Tangled {}

// Schedules of one length share a table, which has their writes for each of its frames.
pub type Load { tables: Map<Int, List<Int>> = Map() }

pub fn Load.of(schedules: [Schedule]) -> Load {
  var load = Load {}
  for schedule in schedules { load.add(schedule) }
  load
}

pub fn Load.add(edit self, schedule: Schedule) {
  edit writes = @tables.get_or_insert_by(schedule.size, () => List.filled(schedule.size, 0))
  writes[0] += Int(schedule[0] != schedule[schedule.size - 1])
  for frame in 1..schedule.size { writes[frame] += Int(schedule[frame] != schedule[frame - 1]) }
}

// The most writes that any frame ever needs.
pub fn Load.peak(self) -> Int { @peaks(1)[0] }

// For each frame of a loop of this period, the most writes that are ever needed in it.
//
// The tables may not line up for billions of frames. But by the Chinese remainder theorem, a
// frame's remainders by powers of different primes are independent. So for one prime at a time, the
// tables that depend on it are replaced by one that has their worst case.
pub fn Load.peaks(self, period: Int) -> List<Int> fails Tangled {
  require period > 0

  var tables = @tables.values()
  while cheapest_step(tables.map(writes => writes.size), period) is some((span, prime)) {
    var kept = span
    while depends_on(kept, prime, period) { kept /= prime }
    worst = worst_case(tables.filter(writes => depends_on(writes.size, prime, period)), span, kept)
    tables.retain(writes => not depends_on(writes.size, prime, period))
    tables.push(worst)
  }

  worst_case(tables, period, period)
}

// Whether a table's size has this prime more often than the period does.
fn depends_on(size: Int, prime: Int, period: Int) -> Bool { size / size.gcd(period) % prime == 0 }

// Finds the prime whose tables line up soonest, and returns after how many frames, and the prime.
fn cheapest_step(sizes: [Int], period: Int) -> (Int, Int)? fails Tangled {
  primes = Set.of(sizes.flat_map(size => prime_factors(size / size.gcd(period))))
  if primes.is_empty() { return none }

  steps = primes.filter_map(prime => {
    var span = 1
    for size in sizes {
      if depends_on(size, prime, period) { span = try common_period(span, size) }
    }

    if span <= max_search { (span, prime) } else { none }
  })

  some(steps.min() else fail Tangled {})
}

// Adds the tables up over `span` frames, and keeps the highest total for each remainder by
// `period`.
fn worst_case(tables: [List<Int>], span: Int, period: Int) -> List<Int> {
  var worst = List.filled(period, 0)
  for frame in 0..span {
    edit highest = worst[frame % period]
    highest = max(highest, tables.sum(writes => writes[frame % writes.size]))
  }

  worst
}

fn prime_factors(number: Int) -> List<Int> {
  var primes = List<Int>(), rest = number, factor = 2
  while factor * factor <= rest {
    if rest % factor == 0 {
      primes.push(factor)
      rest /= factor
    } else {
      factor += 1
    }
  }

  if rest > 1 { primes.push(rest) }
  primes
}
