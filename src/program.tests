test "an entry shows a history if they always agree, however long each is" {
  program = Program { schedules: [[1, 2, 1, 2]], taps: [Tap { counter: 0, offset: 1 }] }
  expect program.shows(0, [2, 1])
  expect program.shows(0, [2, 1, 2, 1, 2, 1])
  expect not program.shows(0, [1, 2])
  expect not program.shows(0, [2, 1, 2, 1, 2])
}

test "a program is back at its start only when all of its counters are" {
  program = Program { schedules: [[1, 2], [1, 2, 3], [7]], taps: [] }
  expect [2, 3, 6, 9, 12].filter(frames => program.is_back_after(frames)) == [6, 12]
}
