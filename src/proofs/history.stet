// Facts about loops that are played forever.
part of history

// Starting a loop later is the same as looking further on.
pub proof fn started_later<T: Exact>(history: [T], start: Int, frame: Int) {
  require 0 <= start <= history.size, frame >= 0
  claim looped(history[start..] + history[..start], frame) == looped(history, frame + start)

  if history.size > 0 {
    prove (frame + start) % history.size == (frame % history.size + start) % history.size
  }
}

// A loop that's the same when it's started later is just its first part, over and over.
pub proof fn first_part_repeats<T: Exact>(history: [T], period: Int, frame: Int) {
  require 0 < period <= history.size, history[period..] + history[..period] == history, frame >= 0
  decreases frame
  claim looped(history, frame) == looped(history[..period], frame)

  if frame >= period {
    started_later(history, period, frame - period)
    first_part_repeats(history, period, frame - period)
  }
}

proof fn overlap_repeats<T: Exact>(history: [T], period: Int) {
  require divides(period, history.size), period <= history.size
  require history[period..] == history[..history.size - period]
  claim history[period..] + history[..period] == history

  prove every n in 0..history.size { history[n] == history[n % period] }
}

proof fn repeats_overlap<T: Exact>(history: [T], period: Int) {
  require 0 < period <= history.size
  claim if repeats_after(history, period) { history[period..] == history[..history.size - period] }

  if repeats_after(history, period) {
    prove every n in 0..history.size - period { history[n + period] == history[n] } by {
      frame = Frame { number: n }
      prove looped(history, frame.number + period) == looped(history, frame.number)
    }
  }
}

// So a hash table can tell histories apart: two that always agree are one list, once both are cut
// short.
pub proof fn shortest_is_unique<T: Exact>(a: [T], b: [T]) {
  require a.size > 0, b.size > 0, is_shortest(a), is_shortest(b), always_agree(a, b)
  claim a == b

  shift = common_divisor(a.size, b.size).value
  further = a.size * strides_to(shift, a.size, b.size)
  prove every frame: Frame {
    looped(a, frame.number + shift) == looped(a, frame.number)
      and looped(b, frame.number + shift) == looped(b, frame.number)
  } by {
    shifted = Frame { number: frame.number + shift }
    lapped = Frame { number: frame.number + further }
    same_remainder(b.size, lapped.number, shifted.number)
    prove looped(a, lapped.number) == looped(b, lapped.number)
  }

  prove repeats_after(a, shift) and repeats_after(b, shift)
  prove a.size == shift and b.size == shift
  prove every n in 0..shift { a[n] == b[n] } by {
    frame = Frame { number: n }
    prove looped(a, frame.number) == looped(b, frame.number)
  }
}

proof fn start_is_shortest<T: Exact>(history: [T], period: Int) {
  require divides(period, history.size),
    period <= history.size,
    always_agree(history[..period], history)
  require every shift in 1..period {
    not (divides(shift, history.size) and repeats_after(history, shift))
  }

  claim is_shortest(history[..period])
}
