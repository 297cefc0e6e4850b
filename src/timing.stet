// Retimes a loop to the console's frame. Only its delays change, which are in hundredths of a
// second, like all the times here.
import ./cartridge { FrameTime }
import ./layer { Delay }
import ./program { max_period }

pub fn in_ms(time: Int) -> Text { "{(10 * time).with_commas()} ms" }

// A counter can hold this long, even in the shortest frames.
pub type Repeat = Int where 1 <= it <= max_period

// Each loop plays a whole number of passes in `repeat`, if there is one.
pub data Timing { frame_time: FrameTime, repeat: Repeat? = none }
  where (repeat else 0) % frame_time == 0

pub type BadLength =
  | not_whole(length: Int)  // it isn't a whole number of the console's frames
  | too_short(length: Int)  // it hasn't one of those for each drawn frame
  | out_of_step(length: Int, repeat: Repeat)  // it doesn't divide the repeat
  | no_room(repeat: Repeat)  // even the whole repeat is too short, so no length is allowed

// A loop's new delays, for the length that was asked for, or else the nearest that's allowed. A
// still picture keeps the one that it has.
pub fn Timing.retimed(self, drawn: [Delay], asked: Int?) -> List<Delay> fails BadLength {
  require drawn.size > 0

  if drawn.size == 1 { return drawn }
  frames = if asked is some(length) {
    @frames_in(length, drawn.size)
  } else {
    @nearest_frames(drawn)
  }

  stretched(drawn, frames, @frame_time)
}

// How many of the console's frames a length has, if it's allowed for a loop of so many drawn ones.
fn Timing.frames_in(self, length: Int, drawn_frames: Size) -> Int fails BadLength {
  if length % @frame_time != 0 { fail :not_whole(length) }
  if length / @frame_time < drawn_frames { fail :too_short(length) }
  if @repeat is some(repeat) and repeat % length != 0 { fail :out_of_step(length, repeat) }
  length / @frame_time
}

// The allowed length that's nearest to the drawn one, in the console's frames.
fn Timing.nearest_frames(self, drawn: [Delay]) -> Int fails BadLength {
  total = drawn.sum()
  repeat = @repeat else return max((total + @frame_time / 2) / @frame_time, drawn.size)

  most = repeat / @frame_time
  if most < drawn.size { fail :no_room(repeat) }

  var best = most
  for frames in reverse drawn.size..most {
    is_nearer = (frames * @frame_time - total).abs() < (best * @frame_time - total).abs()
    if is_nearer and most % frames == 0 { best = frames }
  }

  best
}

// Stretches the drawn delays in proportion, to fill so many of the console's frames.
fn stretched(drawn: [Delay], frames: Int, frame_time: FrameTime) -> List<Delay> {
  require frames >= drawn.size > 0

  total = drawn.sum()
  var delays = List<Delay>(), elapsed = 0, start = 0
  for n, delay in drawn {
    elapsed += delay
    nearest = frames.mul_div(elapsed, total, :half_up) else panic("it's at most `frames`")

    // This frame gets at least one of the console's, and so does each of those after it.
    end = nearest.clamp(start + 1, frames - (drawn.size - 1 - n))
    delays.push((end - start) * frame_time)
    start = end
  }

  delays
}

pub fn Timing.explain(self, problem: BadLength, drawn_frames: Size) -> Text {
  frame = in_ms(@frame_time)
  needs = "its {drawn_frames.with_commas()} frames, which need at least {frame} each"
  match problem {
    :not_whole(length) => "a length of {in_ms(length)} isn't a whole number of {frame} frames"
    :too_short(length) => "a length of {in_ms(length)} is too short for {needs}"
    :out_of_step(length, repeat) =>
      "a length of {in_ms(length)} doesn't divide the repeat of {in_ms(repeat)}"
    :no_room(repeat) => "a repeat of {in_ms(repeat)} is too short for {needs}"
  }
}
