// Retimes a loop to the console's frame. Only its delays change, which are in hundredths of a
// second, like all the times here.
import ./cartridge { FrameTime }
import ./layer { Delay }

// Stretches the drawn delays in proportion, to fill so many of the console's frames.
fn stretched(drawn: [Delay], frames: Int, frame_time: FrameTime) -> List<Delay> {
  require frames >= drawn.size > 0

  total = drawn.sum()
  var delays = List<Delay>(), elapsed = 0, start = 0
  for n, delay in drawn {
    elapsed += delay
    nearest = frames.mul_div(elapsed, total, :half_up) else panic("it's at most `frames`")

    // This frame gets at least one of the console's, and so does each of those after it.
    end = nearest.clamp(start + 1, frames - (drawn.size - 1 - n))
    delays.push((end - start) * frame_time)
    start = end
  }

  delays
}
