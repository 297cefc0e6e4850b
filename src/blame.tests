import ./layer { Delay, Layer }

fn dot(take inks: List<Ink>, take delays: List<Delay>) -> Placed {
  Placed { layer: Layer { width: 1, height: 1, delays, histories: [inks], history_of: [0] } }
}

// It's clear in just one of its frames.
fn with_gap(frames: Size, gap: Size = 0) -> Placed {
  dot(List.filled_by(frames, n => Ink(if n == gap { clear } else { 1 })), List.filled(frames, 2))
}

fn shown(loops: [Placed]) -> List<Size> { shown_at(LongPixel { x: 0, y: 0, frame_time: 1 }, loops) }

test "a loop shows through gaps that only meet after trillions of frames" {
  expect shown([with_gap(3), with_gap(1009), with_gap(1013, 5), with_gap(1019), with_gap(1021, 9)])
    == [0, 1, 2, 3, 4]
}

test "gaps that never meet hide what's behind them" {
  expect shown([with_gap(3), with_gap(4 * 1009), with_gap(1019), with_gap(4 * 1013, 2)])
    == [1, 2, 3]
}

test "loops that are too long for a counter can cover a pixel between them" {
  front = dot([clear, 1], [65_535, 65_534])
  expect shown([with_gap(3), dot([2, clear], [65_535, 65_534]), front]) == [1, 2]
  expect shown([with_gap(3), dot([2, clear], [65_534, 65_535]), front]) == [0, 1, 2]
}

test "a loop is listed if it's too hard to find whether it's covered" {
  pairs = [(107, 109), (107, 113), (107, 127), (109, 113), (109, 127), (113, 127)]
  expect shown([with_gap(3)] + pairs.map(((a, b)) => with_gap(a * b))).size == 7

  days = dot(List.filled_by(3000, n => Ink(if n == 0 { clear } else { 1 })), [65_535; 3000])
  expect shown([with_gap(3), days, days]) == [0, 1, 2]
}
