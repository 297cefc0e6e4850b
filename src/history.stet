// A history is the colors that a pixel goes through, one for each frame, repeating forever.
part proofs/history

import ./divisors { common_divisor, divides, same_remainder, strides_to }

// Frames are counted from power-on with no limit, since loops may not meet for over 2^64 of them.
pub spec data Frame { number: Int } where number >= 0

pub spec fn looped<T: Exact>(history: [T], frame: Int) -> T? {
  if history.is_empty() or frame < 0 { none } else { history[frame % history.size] }
}

pub spec fn always_agree<T: Exact>(a: [T], b: [T]) -> Bool {
  every frame: Frame { looped(a, frame.number) == looped(b, frame.number) }
}

spec fn repeats_after<T: Exact>(history: [T], shift: Int) -> Bool {
  every frame: Frame {
    looped(history, frame.number + shift) == looped(history, frame.number)
  }
}

// It isn't several turns of a shorter loop.
pub spec fn is_shortest<T: Exact>(history: [T]) -> Bool {
  every shift in 1..history.size {
    not (divides(shift, history.size) and repeats_after(history, shift))
  }
}

// The shortest start of a history that gives all of it when it's repeated.
pub fn shortest_loop<T: Equal + Copy>(history: [T]) -> [T] {
  claim min(history.size, 1) <= result.size <= history.size and result == history[..result.size]
  claim history[result.size..] + result == history
  claim always_agree(result, history)
  claim is_shortest(result)

  for period in 1..history.size / 2 + 1 {
    // Nothing shorter would do.
    invariant every shift in 1..period {
      not (divides(shift, history.size) and repeats_after(history, shift))
    }

    proof repeats_overlap(history, period)
    if history.size % period == 0 and history[period..] == history[..history.size - period] {
      proof overlap_repeats(history, period)
      prove always_agree(history[..period], history) by {
        prove every frame: Frame {
          looped(history[..period], frame.number) == looped(history, frame.number)
        } by {
          first_part_repeats(history, period, frame.number)
        }
      }

      proof start_is_shortest(history, period)
      return history[..period]
    }
  }

  history
}

// Where to start a history so that it sorts first. Shifted copies of one another are equal once
// each is started there, so a hash table can find them. This takes linear time.
pub fn least_start<T: Equal + Ordered + Copy>(history: [T]) -> Size {
  // Two candidates are compared. When one loses after `matched` frames, so would each start that's
  // within those frames.
  var best = 0, rival = 1, matched = 0
  while rival < history.size and matched < history.size {
    ours = history[(best + matched) % history.size]
    theirs = history[(rival + matched) % history.size]
    if ours == theirs {
      matched += 1
      continue
    }

    if ours < theirs {
      rival += matched + 1
    } else {
      best = max(best + matched + 1, rival)
      rival = best + 1
    }

    matched = 0
  }

  best
}

pub fn started_at<T: Copy>(history: [T], start: Size) -> List<T> {
  require start <= history.size

  history[start..] + history[..start]
}

// How long two loops take to line up again, or none if that's too long for an Int.
pub fn common_period(a: Int, b: Int) -> Int? {
  require a > 0, b > 0
  claim if result is some(period) { period > 0 and divides(a, period) and divides(b, period) }

  (a / a.gcd(b)).checked_mul(b)
}
