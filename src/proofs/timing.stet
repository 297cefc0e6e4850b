// Why retiming leaves a loop alone if it already keeps time.
part of timing

proof fn whole_frames(delays: [Delay], frame_time: FrameTime) {
  claim if every delay in delays { divides(frame_time, delay) } {
    divides(frame_time, delays.sum()) and delays.sum() >= delays.size * frame_time
  }

  if delays.size > 0 { whole_frames(delays[1..], frame_time) }
}

// Stretching a loop to its own length moves no frame, if they all start on one of the console's.
proof fn starts_stay(n: Int, drawn: [Delay], frames: Int, frame_time: FrameTime) {
  require 0 <= n <= drawn.size
  decreases n
  claim if drawn.sum() == frames * frame_time
      and every delay in drawn { divides(frame_time, delay) } {
    every done in 0..=n {
      start_of(done, drawn, frames) * frame_time == drawn[..done].sum()
    }
  }

  if n > 0
      and drawn.sum() == frames * frame_time
      and every delay in drawn { divides(frame_time, delay) } {
    starts_stay(n - 1, drawn, frames, frame_time)
    whole_frames(drawn[..n], frame_time)
    whole_frames(drawn[n..], frame_time)
    start = drawn[..n].sum() / frame_time
    prove (2 * frames * drawn[..n].sum() + drawn.sum()) / (2 * drawn.sum()) == start
    prove start <= frames - (drawn.size - n)
  }
}
