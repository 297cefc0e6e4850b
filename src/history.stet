// A history is the colors that a pixel goes through, one for each frame, repeating forever.
import ./divisors { divides }

// The shortest start of a history that gives all of it when it's repeated.
pub fn shortest_loop<T: Equal + Copy>(history: [T]) -> [T] {
  for period in 1..=history.size / 2 {
    if history.size % period == 0 and history[period..] == history[..history.size - period] {
      return history[..period]
    }
  }

  history
}

// Where to start a history so that it sorts first. Shifted copies of one another are equal once
// each is started there, so a hash table can find them. This takes linear time.
pub fn least_start<T: Equal + Ordered + Copy>(history: [T]) -> Size {
  // Two candidates are compared. When one loses after `matched` frames, so would each start that's
  // within those frames.
  var best = 0, rival = 1, matched = 0
  while rival < history.size and matched < history.size {
    ours = history[(best + matched) % history.size]
    theirs = history[(rival + matched) % history.size]
    if ours == theirs {
      matched += 1
      continue
    }

    if ours < theirs {
      rival += matched + 1
    } else {
      best = max(best + matched + 1, rival)
      rival = best + 1
    }

    matched = 0
  }

  best
}

pub fn started_at<T: Copy>(history: [T], start: Size) -> List<T> {
  require start <= history.size

  history[start..] + history[..start]
}

// How long two loops take to line up again, or none if that's too long for an Int.
pub fn common_period(a: Int, b: Int) -> Int? {
  require a > 0, b > 0
  claim if result is some(period) { period > 0 and divides(a, period) and divides(b, period) }

  (a / a.gcd(b)).checked_mul(b)
}
