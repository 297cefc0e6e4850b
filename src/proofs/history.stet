// Facts about loops that are played forever.
part of history

// Starting a loop later is the same as looking further on.
pub proof fn started_later<T: Exact>(history: [T], start: Int, frame: Int) {
  require 0 <= start <= history.size, frame >= 0
  claim looped(history[start..] + history[..start], frame) == looped(history, frame + start)

  if history.size > 0 {
    prove (frame + start) % history.size == (frame % history.size + start) % history.size
  }
}

// A loop that's the same when it's started later is just its first part, over and over.
pub proof fn first_part_repeats<T: Exact>(history: [T], period: Int, frame: Int) {
  require 0 < period <= history.size, history[period..] + history[..period] == history, frame >= 0
  decreases frame
  claim looped(history, frame) == looped(history[..period], frame)

  if frame >= period {
    started_later(history, period, frame - period)
    first_part_repeats(history, period, frame - period)
  }
}

proof fn overlap_repeats<T: Exact>(history: [T], period: Int) {
  require divides(period, history.size), period <= history.size
  require history[period..] == history[..history.size - period]
  claim history[period..] + history[..period] == history

  prove every n in 0..history.size { history[n] == history[n % period] }
  prove every n in 0..period { history[history.size - period + n] == history[n] } by {
    same_remainder(period, history.size - period + n, n)
  }
}
