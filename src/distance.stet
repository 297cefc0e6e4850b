// How different two colors or two histories look, as a mean squared error in levels of 0 to 255.
import parallel
import ./numbering { Numbering }
import ./program { Color, Schedule }

data Channel { shift: Int, weight: i32 }

// The eye minds green most and blue least. The report's errors and the map's colors depend on these
// weights, and README.md gives them.
const red = Channel { shift: 16, weight: 3 }
const green = Channel { shift: 8, weight: 4 }
const blue = Channel { shift: 0, weight: 2 }

const channels = [red, green, blue]
const total_weight = F64(red.weight + green.weight + blue.weight)

fn Channel.level(self, color: Color) -> Int { Int((color >> @shift) & 255) }

// This is `total_weight` times the squared error, to keep it whole. It's in the innermost loops, so
// it's written out in 32 bits, for the vector instructions.
pub inline fn weighted(a: Color, b: Color) -> Int {
  red_gap = i32(a >> 16) - i32(b >> 16)
  green_gap = i32((a >> 8) & 255) - i32((b >> 8) & 255)
  blue_gap = i32(a & 255) - i32(b & 255)
  Int(
    red.weight * red_gap * red_gap
      + green.weight * green_gap * green_gap
      + blue.weight * blue_gap * blue_gap
  )
}

// The mean over all frames. It's 0 only if the two always have the same color. This reads all of
// both, so to compare many histories with one, make a Yardstick of that.
pub fn between(a: Schedule, b: Schedule) -> F64 { Yardstick.of(b, Set()).distance(a) }

// How far each history is from the track that's shown in its place.
pub fn from_shown(histories: [Schedule], tracks: [Schedule], track_of: [Size]) -> List<F64> {
  require track_of.size == histories.size

  var sizes = List.filled(tracks.size, Set<Int>())
  for id, track in track_of { sizes[track].add(histories[id].size) }
  yardsticks = parallel.filled_by(tracks.size, track => Yardstick.of(tracks[track], sizes[track]))
  parallel.filled_by(histories.size, id => yardsticks[track_of[id]].distance(histories[id]))
}

// One history, made ready to be compared with many. If it's ready for the other history's size, a
// comparison takes only as long as reading that, however long this one is.
pub type Yardstick { colors: [Color], folds: List<Fold>, fold_by_size: Map<Int, Size> }

// It's made ready for these sizes, and for its own. Each may take a pass over it. It can measure a
// history of any other size too, but that takes such a pass every time.
pub fn Yardstick.of(colors: Schedule, sizes: Set<Int>) -> Yardstick {
  from colors

  var strides = Numbering<Int>.new(), fold_by_size = Map<Int, Size>()
  for size in sizes {
    if size != colors.size { fold_by_size[size] = strides.number(size.gcd(colors.size)) }
  }

  Yardstick {
    colors,
    folds: strides.into_list().map(stride => Fold.of(colors, stride)),
    fold_by_size,
  }
}

pub fn Yardstick.distance(self, other: Schedule) -> F64 {
  if other.size == @colors.size {
    return F64(total_in_step(other, @colors)) / F64(other.size) / total_weight
  }

  if @fold_for(other.size) is some(fold) { return fold.distance(@colors.size, other) }
  Fold.of(copy @colors, other.size.gcd(@colors.size)).distance(@colors.size, other)
}

// Apart from rounding, a history of this size and outline is at least this far away. It can follow
// only the motion that's left after folding, so this rules out pairs that two outlines can't. With
// no fold for the size, it rules out nothing.
pub fn Yardstick.least_distance(self, size: Int, outline: Outline) -> F64 {
  if size == @colors.size { return 0.0 }
  fold = @fold_for(size) else return 0.0
  outline.least_distance(fold.outline) + fold.lost_motion
}

fn Yardstick.fold_for(self, size: Int) -> read Fold? { @folds[try @fold_by_size.get(size)] }

// A history as those of another size meet it. The stride is the greatest divisor of both sizes.
data Fold {
  stride: Int,
  levels: [List<u32>; 3],  // for each channel and remainder, the weighted sum over those frames
  squares: Int,            // the weighted sum of all the squares
  outline: Outline,        // of each remainder's mean color
  lost_motion: F64,        // how far the history is from those means
}

// A short stride is repeated up to this many frames, to fill the vectors.
const min_fold_size = 64

fn Fold.of(colors: Schedule, stride: Int) -> Fold {
  var levels = [List<u32>(), List<u32>(), List<u32>()], measures = [0.0; 6]
  var squares = 0, kept_squares = 0
  for n, channel in channels {
    var total = 0, squared_sums = 0
    for first in 0..stride {
      (sum, sum_of_squares) = sums(colors, channel, first, stride)
      levels[n].push(u32(channel.weight * sum))
      squares += channel.weight * sum_of_squares
      total += sum
      squared_sums += sum * sum
    }

    for frame in stride..min_fold_size.round_up(stride) {
      levels[n].push(levels[n][frame - stride])
    }

    kept_squares += channel.weight * squared_sums * stride
    (measures[2 * n], measures[2 * n + 1]) =
      channel.measures(total, squared_sums * stride, colors.size)
  }

  lost_motion =
    F64(squares * colors.size - kept_squares) / F64(colors.size * colors.size) / total_weight
  Fold { stride, levels, squares, outline: Outline { measures }, lost_motion }
}

// How far another history is from the one that was folded, which had `size` frames.
inline fn Fold.distance(self, size: Int, other: Schedule) -> F64 {
  // Before they line up again, each frame of one meets each frame of the other that has the same
  // remainder by the stride, just once. Multiplying the squares out lets each be summed by itself.
  (own_count, other_count) = (size / @stride, other.size / @stride)
  (squares, products) = @totals_with(other)
  total = squares * own_count + @squares * other_count - 2 * products
  F64(total) / F64(other_count * size) / total_weight
}

// The weighted sums of a history's squares, and of its products with the fold.
simd fn Fold.totals_with(self, colors: Schedule) -> (Int, Int) {
  var squares = 0, products = 0  // They stay below 2^52.
  for part in colors.chunks(@levels[0].size) {
    (reds, greens, blues) =
      (@levels[0][..part.size], @levels[1][..part.size], @levels[2][..part.size])
    for frame, color in part {
      product = Int(color >> 16) * reds[frame]
        + Int((color >> 8) & 255) * greens[frame]
        + Int(color & 255) * blues[frame]
      squares = squares +% weighted(color, 0)
      products = products +% product
    }
  }

  (squares, products)
}

simd fn total_in_step(a: [Color], b: [Color]) -> Int {
  require a.size == b.size

  var total = 0
  for frame in 0..a.size { total = total +% weighted(a[frame], b[frame]) }  // It stays below 2^36.
  total
}

// The sum of a channel's levels in every `stride`th frame, and the sum of their squares.
inline fn sums(colors: Schedule, channel: Channel, first: Int, stride: Int) -> (Int, Int) {
  var sum = 0, squares = 0, frame = first
  while frame < colors.size {
    level = channel.level(colors[frame])
    sum += level
    squares += level * level
    frame += stride
  }

  (sum, squares)
}

// Each channel's mean and standard deviation, which rule out most pairs without reading them.
pub type Outline { measures: [F64; 6] }

pub fn Outline.of(colors: Schedule) -> Outline {
  var measures = [0.0; 6]
  for n, channel in channels {
    (sum, squares) = sums(colors, channel, 0, 1)
    (measures[2 * n], measures[2 * n + 1]) =
      channel.measures(sum, squares * colors.size, colors.size)
  }

  Outline { measures }
}

// The mean and the standard deviation. To keep them whole, `sum` is the mean times `frames`, and
// `squares` is the mean square times `frames` squared.
fn Channel.measures(self, sum: Int, squares: Int, frames: Int) -> (F64, F64) {
  scale = (F64(@weight) / total_weight).sqrt() / F64(frames)
  (scale * F64(sum), scale * F64(squares - sum * sum).sqrt())
}

// Apart from rounding, the two histories are at least this far apart.
pub fn Outline.least_distance(self, other: Outline) -> F64 {
  var total = 0.0
  for n in 0..6 { total += (@measures[n] - other.measures[n]).powi(2) }
  total
}

// The mean color, in each frame of a period, of histories that each cover so many pixels.
pub fn blend(histories: [Schedule], shares: [(Size, Int)], period: Size) -> Schedule {
  var colors = List.filled(period, u32(0))
  pixels = shares.sum(((_, count)) => count)
  for channel in channels {
    // Histories are added up by their strides first, so that a short one costs only its own frames.
    var levels_by_stride = Map<Int, List<F64>>()
    for (id, count) in shares {
      history = histories[id]
      stride = history.size.gcd(period)
      share = F64(count) / F64(pixels) * F64(stride) / F64(history.size)
      edit folded = levels_by_stride.get_or_insert_by(stride, () => List.filled(stride, 0.0))
      for first in 0..stride {
        folded[first] += share * F64(sums(history, channel, first, stride).0)
      }
    }

    var levels = List.filled(period, 0.0)
    for stride, folded in levels_by_stride {
      for frame in 0..period { levels[frame] += folded[frame % stride] }
    }

    for frame, level in levels {
      colors[frame] |= u32(level.round().to_int_clamped(0, 255)) << channel.shift
    }
  }

  colors.map(color => Color(color))
}
