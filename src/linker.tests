test "shifted copies share a ring, and a reversed one doesn't" {
  tracks: List<Schedule> = [[3, 1, 2], [5], [1, 2, 3], [3, 2, 1], [2, 3, 1]]
  linked = link(tracks)
  expect linked.program.schedules == [[1, 2, 3], [5], [1, 3, 2]]
  expect linked.program.taps.map(tap => (tap.counter, Int(tap.offset)))
    == [(0, 0), (0, 1), (0, 2), (1, 0), (2, 1)]
  expect linked.entry_of == [2, 3, 0, 4, 1]
}
