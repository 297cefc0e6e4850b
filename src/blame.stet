// Tells the artist which loops to line up when a pixel takes too long to repeat.
import ./canvas { Ink, clear }
import ./load { Load, Tangled, max_search }
import ./program { max_period }
import ./scene { LongPixel, Placed }
import ./timing { in_ms }

// What the nth loop has at the pixel. The delays are in the console's frames.
data Changing { n: Size, inks: List<Ink>, delays: List<Int>, length: Int }

pub fn describe(pixel: LongPixel, loops: [Placed], names: [Text]) -> Text {
  require names.size == loops.size

  shown = shown_at(pixel, loops).map(n => "{names[n]} ({in_ms(loops[n].layer.delays.sum())})")
  "the pixel at {pixel.x},{pixel.y} takes more than {max_period.with_commas()} frames "
    + "of {in_ms(pixel.frame_time)} to repeat, which is all that a counter holds. "
    + "It shows {shown.join(", ")}. Try --repeat"
}

// The loops that change at the pixel and aren't always covered there, the backmost first.
fn shown_at(pixel: LongPixel, loops: [Placed]) -> List<Size> {
  var changing = List<Changing>()
  for n, placed in reverse loops {
    layer = placed.layer
    (column, row) = (pixel.x - placed.left, pixel.y - placed.top)
    if not (0 <= column < layer.width and 0 <= row < layer.height) { continue }

    inks = layer.histories[layer.history_of[row * layer.width + column]]
    if inks.any(ink => ink != inks[0]) {
      delays = layer.delays.map(delay => delay / pixel.frame_time)
      changing.push(Changing { n, inks, delays, length: delays.sum() })
    }

    if not inks.has(clear) { break }
  }

  // Loops that are each clear at times may still cover the pixel between them. So this finds the
  // first loop that isn't known to show through those in front. It and the rest are left out only
  // if they're known to be hidden, and are all listed if that's too hard to find.
  places = List.filled_by(changing.size, place => place)
  seen = places.partition_point(place => cover_by(changing[..place]) is :has_gaps)
  if seen < changing.size and cover_by(changing[..seen]) is :complete { changing.truncate(seen) }
  changing.map(each => each.n).reversed()
}

// How well some loops, between them, hide what's behind them at a pixel.
type Cover = complete | has_gaps | unknown

fn cover_by(loops: [Changing]) -> Cover {
  has_gaps = are_ever_clear(loops) catch Tangled(_) { return :unknown }
  if has_gaps { :has_gaps } else { :complete }
}

// Whether there's a frame in which they're all clear. They may not line up for billions of frames,
// so this counts being clear as a write, and asks for the busiest frame.
fn are_ever_clear(loops: [Changing]) -> Bool fails Tangled {
  var gaps = Load.of([])
  for n, each in loops {
    period = shared_period(loops, n)
    if period > max_search { fail Tangled {} }
    gaps.add_frames(clear_frames(each, period))
  }

  gaps.peak() == loops.size
}

// Frames of the nth loop that are this far apart meet the same frames of the others, sooner or
// later. So a loop of an unrelated length, however long, needs a table of only one frame.
fn shared_period(loops: [Changing], n: Size) -> Int {
  var period = 1
  for other, each in loops {
    if other == n { continue }
    shared = each.length.gcd(loops[n].length)
    period *= shared / shared.gcd(period)
  }

  period
}

// For each frame of a period that divides the loop's length, whether the loop is ever clear in it.
fn clear_frames(changing: Changing, period: Int) -> List<Bool> {
  var is_clear = List.filled(period, false), start = 0
  for n, delay in changing.delays {
    if changing.inks[n] == clear {
      for frame in start..start + min(delay, period) { is_clear[frame % period] = true }
    }

    start += delay
  }

  is_clear
}
