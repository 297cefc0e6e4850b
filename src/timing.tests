import random
import ./sketches { plain_retimed, plain_stretched }

test "a flash keeps a frame of its own" {
  expect stretched([98, 2, 100], 20, 10) == [100, 10, 90]
  expect stretched([2, 2, 196], 20, 10) == [10, 10, 180]
  expect stretched([196, 2, 2], 20, 10) == [180, 10, 10]
}

test "a frame that's halfway starts on the later of the two" {
  expect stretched([10, 10], 3, 5) == [10, 5]
}

test "a loop of weeks is stretched without overflow" {
  expect stretched(List.filled(70_000, 65_535), 70_000 * 65_534, 1).all(delay => delay == 65_534)
}

test "stretching matches a plain model" (seed: u32) {
  var rng = random.new(seed)
  drawn: List<Delay> = List.filled_by(1 + rng.below(8), _ => [2, 3, 4, 7, 10, 98][rng.below(6)])
  (frames, frame_time) = (drawn.size + rng.below(30), 1 + rng.below(12))
  expect stretched(drawn, frames, frame_time).map(delay => Int(delay))
    == plain_stretched(drawn.map(delay => Int(delay)), frames, frame_time)
}

test "a length is rounded to whole frames, and has one for each that was drawn" {
  timing = Timing { frame_time: 10 }
  expect timing.retimed([12, 12], none) == [10, 10]
  expect timing.retimed([12, 13], none) == [10, 20]
  expect timing.retimed([2, 2, 2], none) == [10, 10, 10]
  expect timing.retimed([7], none) == [7]
}

test "with a repeat, a length is the nearest that divides it, and the longer of two as near" {
  timing = Timing { frame_time: 10, repeat: 120 }
  expect timing.retimed([24, 25], none) == [20, 20]
  expect timing.retimed([25, 25], none) == [30, 30]
  expect timing.retimed([900, 900], none) == [60, 60]
  expect timing.retimed([2; 5], none) == [10, 10, 20, 10, 10]
  expect timing.retimed([2; 12], none) == [10; 12]
  expect timing.retimed([2; 13], none) fails :no_room(120)
}

test "a new delay can be longer than a GIF's longest" {
  expect Timing { frame_time: 40_000 }.retimed([65_535, 65_535], none) == [80_000, 40_000]
}

test "retiming matches a plain model" (seed: u32) {
  var rng = random.new(seed)
  drawn: List<Delay> = List.filled_by(1 + rng.below(6), _ => 2 + rng.below(20))
  frame_time = 1 + rng.below(12)
  repeat: Repeat? = if rng.below(3) == 0 { none } else { frame_time * (1 + rng.below(36)) }
  timing = Timing { frame_time, repeat }
  for asked in [none, some(1 + rng.below(60)), some(frame_time * (1 + rng.below(12)))] {
    delays: List<Int>? = timing.retimed(drawn, asked).map(delay => Int(delay)) catch _ { none }
    expect delays == plain_retimed(
      drawn.map(delay => Int(delay)),
      frame_time,
      repeat.map(time => Int(time)),
      asked,
    )
  }
}
