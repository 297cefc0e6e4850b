// Retimes a loop to the console's frame. Only its delays change, which are in hundredths of a
// second, like all the times here.
import ./cartridge { FrameTime }
import ./layer { Delay }

pub fn in_ms(time: Int) -> Text { "{(10 * time).with_commas()} ms" }

pub data Timing { frame_time: FrameTime }

// A loop's new delays. A still picture keeps the one that it has.
pub fn Timing.retimed(self, drawn: [Delay]) -> List<Delay> {
  require drawn.size > 0

  if drawn.size == 1 { return drawn }
  stretched(drawn, @nearest_frames(drawn), @frame_time)
}

// The allowed length that's nearest to the drawn one, in the console's frames.
fn Timing.nearest_frames(self, drawn: [Delay]) -> Int {
  max((drawn.sum() + @frame_time / 2) / @frame_time, drawn.size)
}

// Stretches the drawn delays in proportion, to fill so many of the console's frames.
fn stretched(drawn: [Delay], frames: Int, frame_time: FrameTime) -> List<Delay> {
  require frames >= drawn.size > 0

  total = drawn.sum()
  var delays = List<Delay>(), elapsed = 0, start = 0
  for n, delay in drawn {
    elapsed += delay
    nearest = frames.mul_div(elapsed, total, :half_up) else panic("it's at most `frames`")

    // This frame gets at least one of the console's, and so does each of those after it.
    end = nearest.clamp(start + 1, frames - (drawn.size - 1 - n))
    delays.push((end - start) * frame_time)
    start = end
  }

  delays
}
