// How different two colors or two histories look, as a mean squared error in levels of 0 to 255.
import ./program { Color, Schedule }

// The eye minds green most and blue least.
data Channel { shift: Int, weight: Int }

const channels = [
  Channel { shift: 16, weight: 3 },
  Channel { shift: 8, weight: 4 },
  Channel { shift: 0, weight: 2 },
]

const total_weight = 9.0

fn Channel.level(self, color: Color) -> Int { Int((color >> @shift) & 255) }

// This is `total_weight` times the squared error, to keep it whole.
pub inline fn weighted(a: Color, b: Color) -> Int {
  red = i32(a >> 16) - i32(b >> 16)
  green = i32((a >> 8) & 255) - i32((b >> 8) & 255)
  blue = i32(a & 255) - i32(b & 255)
  Int(3 * red * red + 4 * green * green + 2 * blue * blue)
}

// The mean over all frames. It's 0 only if the two always have the same color.
pub fn between(a: Schedule, b: Schedule) -> F64 {
  if a.size == b.size { return F64(total_in_step(a, b)) / F64(a.size) / total_weight }

  // Before they line up again, each frame of one meets each frame of the other that has the same
  // remainder by `stride`, just once. Multiplying the squares out lets each be summed by itself.
  stride = a.size.gcd(b.size)
  (a_count, b_count) = (a.size / stride, b.size / stride)
  var total = 0
  for channel in channels {
    for first in 0..stride {
      (a_sum, a_squares) = sums(a, channel, first, stride)
      (b_sum, b_squares) = sums(b, channel, first, stride)
      total += channel.weight * (a_squares * b_count + b_squares * a_count - 2 * a_sum * b_sum)
    }
  }

  F64(total) / F64(a_count * b.size) / total_weight
}

simd fn total_in_step(a: Schedule, b: Schedule) -> Int {
  require a.size == b.size

  var total = 0
  for frame in 0..a.size { total = total +% weighted(a[frame], b[frame]) }  // It stays below 2^36.
  total
}

// The sum of a channel's levels in every `stride`th frame, and the sum of their squares.
inline fn sums(colors: Schedule, channel: Channel, first: Int, stride: Int) -> (Int, Int) {
  var sum = 0, squares = 0, frame = first
  while frame < colors.size {
    level = channel.level(colors[frame])
    sum += level
    squares += level * level
    frame += stride
  }

  (sum, squares)
}

// Each channel's mean and standard deviation, which rule out most pairs without reading them.
pub type Outline { measures: [F64; 6] }

pub fn Outline.of(colors: Schedule) -> Outline {
  var measures = [0.0; 6]
  for n, channel in channels {
    (sum, squares) = sums(colors, channel, 0, 1)
    scale = (F64(channel.weight) / total_weight).sqrt() / F64(colors.size)
    measures[2 * n] = scale * F64(sum)
    measures[2 * n + 1] = scale * F64(squares * colors.size - sum * sum).sqrt()
  }

  Outline { measures }
}

// Apart from rounding, the two histories are at least this far apart.
pub fn Outline.least_distance(self, other: Outline) -> F64 {
  var total = 0.0
  for n in 0..6 { total += (@measures[n] - other.measures[n]).powi(2) }
  total
}

// The mean color, in each frame of a period, of histories that each cover so many pixels.
pub fn blend(histories: [Schedule], shares: [(Size, Int)], period: Size) -> Schedule {
  var colors = List.filled(period, u32(0))
  pixels = shares.sum(((_, count)) => count)
  for channel in channels {
    var levels = List.filled(period, 0.0)
    for (id, count) in shares {
      history = histories[id]
      stride = history.size.gcd(period)
      share = F64(count) / F64(pixels) * F64(stride) / F64(history.size)
      for first in 0..stride {
        level = share * F64(sums(history, channel, first, stride).0)
        for turn in 0..period / stride { levels[first + turn * stride] += level }
      }
    }

    for frame, level in levels {
      colors[frame] |= u32(level.round().to_int_clamped(0, 255)) << channel.shift
    }
  }

  colors.map(color => Color(color))
}
