import ./canvas { Ink }
import ./sketches { row, scene_of }

fn report_of(histories: [List<Ink>], limits: Limits, lists_all: Bool = false) -> Text {
  scene = scene_of([row(histories)])
  describe(scene, compiler.compile(scene, histories.map(_ => false), limits), limits, lists_all)
}

test "a scene that fits" {
  expect report_of([[1, 2], [2, 1], [7, 7], [1, 2]], Limits { entries: 4, writes: 2 }) == """
    picture    4x1, 100 ms a frame, repeating after 2 frames
    histories  3, with up to 2 changing in one frame
    palette    3 of 4 entries, with up to 2 of 2 writes in one frame
    program    22 bytes, with 1 counter and 1 shifted copy

    Every frame matches the original exactly.

    """
}

test "one history is merged, and one is thinned" {
  histories: List<List<Ink>> = [
    [0, 0xFFFFFF],
    [0x030303, 0xFCFCFC],
    [0, 0xFFFFFF],
    [0x030303, 0xFCFCFC],
    [0, 0xFFFFFF],
    [0xFF0000, 0xFF0006],
  ]

  expect report_of(histories, Limits { entries: 2, writes: 1 }).lines()[5..] == [
    "Approximated: 2 histories, in 3 of 6 pixels. No protected pixel is among them.",
    "",
    "history at   pixels  error  within           shown as",
    "1,0               2   3.00  1,0,3,1          entry 0, merged into the history at 0,0",
    "5,0               1   2.00  5,0,1,1          entry 1, thinned to fewer writes",
  ]
}

test "histories can be both merged and thinned" {
  expect report_of([[0, 9], [0, 8]], Limits { entries: 1, writes: 0 })
      .count("entry 0, merged with 1 other, and thinned to fewer writes")
    == 2
}

test "a long list is cut short unless all of it is asked for" {
  histories = List.filled_by(14, x => [Ink(x)].list())
  limits = Limits { entries: 1, writes: 0 }
  expect report_of(histories, limits).count("merged") == 10
  expect report_of(histories, limits).ends_with("and 3 more, which --all lists\n")
  expect report_of(histories, limits, lists_all: true).count("merged") == 13
}
