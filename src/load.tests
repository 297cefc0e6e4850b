import random
import ./program { Color }

const periods = [1, 2, 3, 4, 5, 6, 8, 9, 10, 12, 15, 18]
const all_line_up = 360

test "the peaks are those of playing until all the loops line up" (seed: u32) {
  var rng = random.new(seed)
  schedules: List<Schedule> = List.filled_by(rng.below(8), _ => {
    List.filled_by(periods[rng.below(periods.size)], _ => Color(Int(rng.below(4) == 0)))
  })

  period = periods[rng.below(periods.size)]
  var expected = List.filled(period, 0)
  for frame in 1..=all_line_up {
    writes = schedules.count(each => each[frame % each.size] != each[(frame - 1) % each.size])
    expected[frame % period] = max(expected[frame % period], writes)
  }

  expect Load.of(schedules).peaks(period) == expected
  expect Load.of(schedules).peak() == expected.max()
}

fn flash(period: Size, at: Size = 0) -> Schedule {
  List.filled_by(period, frame => Color(Int(frame == at)))
}

test "loops that only meet after trillions of frames" {
  expect Load.of([flash(1009), flash(1013, 5), flash(1019, 9), flash(1021, 70)]).peak() == 4
}

test "loops that never meet" {
  expect Load.of([flash(4 * 1009), flash(4 * 1013, 2)]).peak() == 1
}

test "many loops over one background" {
  expect Load.of([233, 239, 241].map(length => flash(length * 251))).peak() == 3
}

test "four long loops that each overlap all the others are too tangled" {
  pairs = [(107, 109), (107, 113), (107, 127), (109, 113), (109, 127), (113, 127)]
  expect Load.of(pairs.map(((a, b)) => flash(a * b))).peak() fails Tangled {}
}
