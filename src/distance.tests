import random { Rng }

fn random_history(edit rng: Rng) -> Schedule {
  List.filled_by(1 + rng.below(12), _ => Color(rng.below(1 << 24)))
}

test "the distance is the mean over every frame, and the outlines' is never more" (seed: u32) {
  var rng = random.new(seed)
  a = random_history(edit rng)
  b = random_history(edit rng)
  var total = 0
  for frame in 0..a.size * b.size { total += weighted(a[frame % a.size], b[frame % b.size]) }

  expect (between(a, b) - F64(total) / F64(9 * a.size * b.size)).abs() < 1e-9
  expect Outline.of(a).least_distance(Outline.of(b)) <= between(a, b) + 1e-9
  expect between(a, a + a) == 0.0
}

test "black and white are 255 levels apart, at the longest periods" {
  expect between(List.filled(65_535, 0), List.filled(65_534, 0xFFFFFF)) == 255.0 * 255.0
  expect between(List.filled(65_535, 0), List.filled(65_535, 0xFFFFFF)) == 255.0 * 255.0
}

test "a blend weighs histories by their pixels" {
  histories: List<Schedule> = [[0, 0x80], [0x400000], [0, 0, 0x60]]
  expect blend(histories, [(0, 3), (1, 1)], 2) == [0x100000, 0x100060]
  expect blend(histories, [(2, 1)], 2) == [0x20, 0x20]
}
