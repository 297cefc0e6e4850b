// Every history of three colors with up to seven frames.
fn small_histories() -> List<List<Int>> {
  var all = List<List<Int>>()
  for size in 1..=7 {
    for n in 0..3.pow(size) {
      all.push(List.filled_by(size, frame => n / 3.pow(frame) % 3))
    }
  }

  all
}

test "the shortest loop is the least shift that changes nothing" {
  for history in small_histories() {
    var shift = 1
    while started_at(history, shift) != history { shift += 1 }
    expect shortest_loop(history) == history[..shift]
  }
}

test "the least start gives the least of all the shifts" {
  for history in small_histories() {
    shifts = List.filled_by(history.size, start => started_at(history, start))
    expect shifts[least_start(history)] == shifts.min()
  }
}

test common_period {
  4, 6                   => 12
  1, 7                   => 7
  1 << 40, (1 << 40) + 1 => none
}
