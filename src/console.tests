import ./cartridge { WriteBudget }
import ./program { Tap }

// Three pixels chase each other around one ring, and a fourth is still.
fn chaser(write_budget: WriteBudget) -> Machine {
  taps = [(0, 0), (0, 1), (0, 2), (1, 0)].map(((counter, offset)) => {
    Tap { counter, offset: u16(offset) }
  })

  program = Program { schedules: [[1, 2, 3], [9]], taps }
  picture: List<u8> = [3, 0, 1, 2]
  Machine(Cartridge { width: 2, height: 2, frame_time: 10, write_budget, program, picture })
}

fn Machine.next_frames(edit self, count: Size) -> List<List<Color>> {
  var frames = List<List<Color>>()
  for _ in 0..count {
    var screen: List<Color> = List.filled(@cartridge.picture.size, 0)
    @sweep(edit screen)
    frames.push(screen)
    @blank()
  }

  frames
}

test "one counter turns every entry that taps it" {
  var machine = chaser(3)
  expect machine.next_frames(4) == [[9, 1, 2, 3], [9, 2, 3, 1], [9, 3, 1, 2], [9, 1, 2, 3]]
  expect machine.late_writes == 0
}

test "a write that misses its blank leaves the old color" {
  var machine = chaser(2)
  expect machine.next_frames(4) == [[9, 1, 2, 3], [9, 2, 3, 3], [9, 3, 1, 3], [9, 1, 2, 3]]
  expect machine.late_writes == 3
}

test "with no writes the first frame stays" {
  var machine = chaser(0)
  expect machine.next_frames(2) == [[9, 1, 2, 3], [9, 1, 2, 3]]
}
