// Retimes a loop to the console's frame. Only its delays change, which are in hundredths of a
// second, like all the times here.
part proofs/timing

import ./cartridge { FrameTime }
import ./divisors { divides }
import ./layer { Delay }
import ./program { max_period }
import ./scene { keeps_time }

pub fn in_ms(time: Int) -> Text { "{(10 * time).with_commas()} ms" }

// A counter can hold this long, even in the shortest frames.
pub type Repeat = Int where 1 <= it <= max_period

// Each loop plays a whole number of passes in `repeat`, if there is one.
pub data Timing { frame_time: FrameTime, repeat: Repeat? = none }
  where (repeat else 0) % frame_time == 0

pub type BadLength =
  | not_whole(length: Int)  // it isn't a whole number of the console's frames
  | too_short(length: Int)  // it hasn't one of those for each drawn frame
  | out_of_step(length: Int, repeat: Repeat)  // it doesn't divide the repeat
  | no_room(repeat: Repeat)  // even the whole repeat is too short, so no length is allowed

// Whether a loop of so many drawn frames may have this length.
pub spec fn Timing.allows(self, length: Int, drawn_frames: Int) -> Bool {
  divides(@frame_time, length)
    and length >= drawn_frames * @frame_time
    and (if @repeat is some(repeat) { divides(length, repeat) })
}

// Any other allowed length is further from the drawn one, or else as near and shorter.
spec fn Timing.is_nearest(self, length: Int, drawn: [Delay]) -> Bool {
  every other: Int {
    if @allows(other, drawn.size) {
      (length - drawn.sum()).abs() + Int(other > length) <= (other - drawn.sum()).abs()
    }
  }
}

// The console's frame that the nth drawn one starts on, when the loop has so many.
spec fn start_of(n: Int, drawn: [Delay], frames: Int) -> Int {
  decreases n

  if not (0 < n <= drawn.size and drawn.sum() > 0) { return 0 }
  nearest = (2 * frames * drawn[..n].sum() + drawn.sum()) / (2 * drawn.sum())
  min(max(nearest, start_of(n - 1, drawn, frames) + 1), frames - (drawn.size - n))
}

spec fn are_stretched(delays: [Delay], drawn: [Delay], frames: Int, frame_time: Int) -> Bool {
  delays.size == drawn.size and every n, delay in delays {
    delay == (start_of(n + 1, drawn, frames) - start_of(n, drawn, frames)) * frame_time
  }
}

// These are the delays that the artist asked for.
pub spec fn Timing.gives(self, delays: [Delay], drawn: [Delay], asked: Int?) -> Bool {
  if drawn.size == 1 { return delays == drawn }
  length = delays.sum()
  @allows(length, drawn.size)
    and (if asked is some(exact) { length == exact } else { @is_nearest(length, drawn) })
    and are_stretched(delays, drawn, length / @frame_time, @frame_time)
}

// The loop moves, and no length that would do is allowed.
pub spec fn Timing.rules_out(self, drawn: [Delay], asked: Int?) -> Bool {
  drawn.size > 1 and every length: Int {
    if asked is none or asked == length { not @allows(length, drawn.size) }
  }
}

// A loop's new delays, for the length that was asked for, or else the nearest that's allowed. A
// still picture keeps the one that it has.
pub fn Timing.retimed(self, drawn: [Delay], asked: Int?) -> List<Delay> fails BadLength {
  require drawn.size > 0
  claim if succeeds { @gives(result, drawn, asked) }
  claim if fails { @rules_out(drawn, asked) }

  // No drawn frame is dropped, or shares one of the console's with another.
  claim if succeeds { result.size == drawn.size }
  claim if succeeds { keeps_time(result, @frame_time) }

  // A loop that already keeps time is left alone, unless it's asked to change.
  claim if asked is none and @repeat is none and keeps_time(drawn, @frame_time) {
    succeeds and result == drawn
  }

  if drawn.size == 1 { return drawn }
  proof whole_frames(drawn, @frame_time)
  frames = if asked is some(length) {
    @frames_in(length, drawn.size)
  } else {
    @nearest_frames(drawn)
  }

  stretched(drawn, frames, @frame_time)
}

// How many of the console's frames a length has, if it's allowed for a loop of so many drawn ones.
fn Timing.frames_in(self, length: Int, drawn_frames: Size) -> Int fails BadLength {
  require drawn_frames > 0
  claim succeeds == @allows(length, drawn_frames)
  claim if succeeds { result * @frame_time == length }

  if length % @frame_time != 0 { fail :not_whole(length) }
  if length / @frame_time < drawn_frames { fail :too_short(length) }
  if @repeat is some(repeat) and repeat % length != 0 { fail :out_of_step(length, repeat) }
  length / @frame_time
}

// The allowed length that's nearest to the drawn one, in the console's frames.
fn Timing.nearest_frames(self, drawn: [Delay]) -> Int fails BadLength {
  require drawn.size > 0
  claim if succeeds {
    @allows(result * @frame_time, drawn.size) and @is_nearest(result * @frame_time, drawn)
  }

  claim if fails {
    every length: Int { not @allows(length, drawn.size) }
  }

  total = drawn.sum()
  repeat = @repeat else return max((total + @frame_time / 2) / @frame_time, drawn.size)

  most = repeat / @frame_time
  if most < drawn.size { fail :no_room(repeat) }

  var best = most
  for frames in reverse drawn.size..most {
    invariant frames <= best <= most and divides(best, most)
    invariant every tried in frames..=most {
      if divides(tried, most) {
        (best * @frame_time - total).abs() + Int(tried > best)
          <= (tried * @frame_time - total).abs()
      }
    }

    is_nearer = (frames * @frame_time - total).abs() < (best * @frame_time - total).abs()
    if is_nearer and most % frames == 0 { best = frames }
  }

  prove every other: Int {
    if @allows(other, drawn.size) {
      (best * @frame_time - total).abs() + Int(other > best * @frame_time) <= (other - total).abs()
    }
  } by {
    tried = other / @frame_time
    prove other == tried * @frame_time
    prove most == tried * (repeat / other)
    prove drawn.size <= tried <= most and divides(tried, most)
  }

  best
}

// Stretches the drawn delays in proportion, to fill so many of the console's frames.
fn stretched(drawn: [Delay], frames: Int, frame_time: FrameTime) -> List<Delay> {
  require frames >= drawn.size > 0
  claim are_stretched(result, drawn, frames, frame_time)
  claim result.sum() == frames * frame_time
  claim every delay in result { divides(frame_time, delay) }
  claim if drawn.sum() == frames * frame_time and keeps_time(drawn, frame_time) { result == drawn }

  total = drawn.sum()
  proof starts_stay(drawn.size, drawn, frames, frame_time)
  var delays = List<Delay>(), elapsed = 0, start = 0
  for n, delay in drawn {
    invariant elapsed == drawn[..n].sum() and start == start_of(n, drawn, frames)
    invariant 0 <= start <= frames - (drawn.size - n) and delays.sum() == start * frame_time
    invariant delays.size == n and every done, new_delay in delays {
      new_delay == (start_of(done + 1, drawn, frames) - start_of(done, drawn, frames)) * frame_time
    }

    invariant if n == drawn.size { start == frames }

    elapsed += delay
    nearest = frames.mul_div(elapsed, total, :half_up) else panic("it's at most `frames`")
    prove nearest == (2 * frames * elapsed + total) / (2 * total)

    // This frame gets at least one of the console's, and so does each of those after it.
    end = nearest.clamp(start + 1, frames - (drawn.size - 1 - n))
    delays.push((end - start) * frame_time)
    start = end
  }

  delays
}

pub fn Timing.explain(self, problem: BadLength, drawn_frames: Size) -> Text {
  frame = in_ms(@frame_time)
  needs = "its {drawn_frames.with_commas()} frames, which need at least {frame} each"
  match problem {
    :not_whole(length) => "a length of {in_ms(length)} isn't a whole number of {frame} frames"
    :too_short(length) => "a length of {in_ms(length)} is too short for {needs}"
    :out_of_step(length, repeat) =>
      "a length of {in_ms(length)} doesn't divide the repeat of {in_ms(repeat)}"
    :no_room(repeat) => "a repeat of {in_ms(repeat)} is too short for {needs}"
  }
}
