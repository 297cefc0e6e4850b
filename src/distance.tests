import random { Rng }

fn random_history(edit rng: Rng) -> Schedule {
  List.filled_by(1 + rng.below(12), _ => Color(rng.below(1 << 24)))
}

test "the distance is the mean over every frame, and the outlines' is never more" (seed: u32) {
  var rng = random.new(seed)
  a = random_history(edit rng)
  b = random_history(edit rng)
  var total = 0
  for frame in 0..a.size * b.size { total += weighted(a[frame % a.size], b[frame % b.size]) }

  expect (between(a, b) - F64(total) / F64(9 * a.size * b.size)).abs() < 1e-9
  expect Outline.of(a).least_distance(Outline.of(b)) <= between(a, b) + 1e-9
  expect between(a, a + a) == 0.0
}

// Its size is a multiple of `stride`. It may be nearly still, or nearly repeat after `stride`.
fn random_rhythm(stride: Int, edit rng: Rng) -> Schedule {
  beats = List.filled_by([1, stride][rng.below(2)], _ => rng.below(1 << 24))
  noise = [0, 0x030303, 0xFFFFFF][rng.below(3)]
  List.filled_by(stride * (1 + rng.below(9)), frame => {
    Color(beats[frame % beats.size] ^ (rng.below(1 << 24) & noise))
  })
}

test "a yardstick gives the mean over every frame, and its bound is never more" (seed: u32) {
  var rng = random.new(seed)
  stride = [1, 3, 20, 70][rng.below(4)]
  colors = random_rhythm(stride, edit rng)
  others = List.filled_by(4, _ => random_rhythm(stride, edit rng))
  yardstick = Yardstick.of(colors, Set.of(others.map(other => other.size)))
  for other in others {
    frames = colors.size * other.size / stride
    var total = 0
    for frame in 0..frames {
      total += weighted(colors[frame % colors.size], other[frame % other.size])
    }

    mean = F64(total) / F64(9 * frames)
    expect (yardstick.distance(other) - mean).abs() < 1e-9
    expect yardstick.least_distance(other.size, Outline.of(other)) <= mean + 1e-9
  }
}

test "a yardstick gives the same distance for a size that it isn't ready for" (seed: u32) {
  var rng = random.new(seed)
  stride = [1, 3, 20, 70][rng.below(4)]
  colors = random_rhythm(stride, edit rng)
  other = random_rhythm(stride, edit rng)
  distance = Yardstick.of(colors, Set.of([other.size])).distance(other)
  unready = Yardstick.of(colors, Set.of([other.size + 1]))
  expect unready.distance(other) == distance
  expect unready.least_distance(other.size, Outline.of(other)) <= distance
}

test "a yardstick's bound sees that loops of unrelated lengths can't follow one another" {
  (a, b): (Schedule, Schedule) = ([0, 0x303030], [0, 0, 0x303030, 0x303030, 0x181818])
  bound = Yardstick.of(b, Set.of([a.size])).least_distance(a.size, Outline.of(a))
  expect (bound - between(a, b)).abs() < 1e-9
}

test "black and white are 255 levels apart, at the longest periods" {
  expect between(List.filled(65_535, 0), List.filled(65_534, 0xFFFFFF)) == 255.0 * 255.0
  expect between(List.filled(65_535, 0), List.filled(65_535, 0xFFFFFF)) == 255.0 * 255.0
  expect between(List.filled(65_534, 0xFFFFFF), List.filled(65_535, 0xFFFFFF)) == 0.0
}

test "a blend weighs histories by their pixels" {
  histories: List<Schedule> = [[0, 0x80], [0x400000], [0, 0, 0x60]]
  expect blend(histories, [(0, 3), (1, 1)], 2) == [0x100000, 0x100060]
  expect blend(histories, [(2, 1)], 2) == [0x20, 0x20]
}
