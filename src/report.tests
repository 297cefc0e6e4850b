import random
import ./canvas { Ink }
import ./sketches {
  drawn_histories, plain_needs, plain_squared_error, played_histories, random_sketches, row,
  scene_of,
}

fn report_of(histories: [List<Ink>], limits: Limits, lists_all: Bool = false) -> Text {
  scene = scene_of([row(histories)])
  describe(scene, [], compiler.compile(scene, histories.map(_ => false), limits), limits, lists_all)
}

test "a scene that fits" {
  expect report_of([[1, 2], [2, 1], [7, 7], [1, 2]], Limits { entries: 4, writes: 2 }) == """
    picture    4x1, 100 ms a frame, repeating after 2 frames
    histories  3, with up to 2 changing in one frame
    palette    3 of 4 entries, with up to 2 of 2 writes in one frame
    program    22 bytes, with 1 counter and 1 shifted copy

    Every frame matches the original exactly.

    """
}

test "one history is merged, and one is thinned" {
  histories: List<List<Ink>> = [
    [0, 0xFFFFFF],
    [0x030303, 0xFCFCFC],
    [0, 0xFFFFFF],
    [0x030303, 0xFCFCFC],
    [0, 0xFFFFFF],
    [0xFF0000, 0xFF0006],
  ]

  expect report_of(histories, Limits { entries: 2, writes: 1 }).lines()[5..] == [
    "Approximated: 2 histories, in 3 of 6 pixels. No protected pixel is among them.",
    "",
    "history at   pixels  error  within           shown as",
    "1,0               2   3.00  1,0,3,1          entry 0, merged into the history at 0,0",
    "5,0               1   2.00  5,0,1,1          entry 1, thinned to fewer writes",
  ]
}

test "histories can be both merged and thinned" {
  expect report_of([[0, 9], [0, 8]], Limits { entries: 1, writes: 0 })
      .count("entry 0, merged with 1 other, and thinned to fewer writes")
    == 2
}

test "a long list is cut short unless all of it is asked for" {
  histories = List.filled_by(14, x => [Ink(x)].list())
  limits = Limits { entries: 1, writes: 0 }
  expect report_of(histories, limits).count("merged") == 10
  expect report_of(histories, limits).ends_with("and 3 more, which --all lists\n")
  expect report_of(histories, limits, lists_all: true).count("merged") == 13
}

// The words of each line that lists a history.
fn listed(report: Str) -> List<List<Text>> {
  report.lines()
    .filter(each => each.contains(" entry ") and not each.starts_with("palette"))
    .map(each => each.words().map(word => copy word))
}

test "the ten that are listed are the most visible, by their error and their pixels" {
  // The one entry goes to the black. Three pixels that are 6 off show more than one that's 10 off.
  blues = [1, 9, 2, 12, 6, 6, 6, 3, 11, 4, 10, 5, 8, 7] + List.filled(1000, 0)
  report = report_of(blues.map(blue => [Ink(blue)].list()), Limits { entries: 1, writes: 0 })
  expect listed(report).map(words => words[0])
    == ["3,0", "8,0", "4,0", "10,0", "1,0", "12,0", "13,0", "11,0", "9,0", "7,0"]
}

test "the report lists just the histories that play wrong, the most visible first" (seed: u32) {
  var rng = random.new(seed)
  drawn = random_sketches(edit rng)
  scene = scene_of(drawn)
  original = drawn_histories(drawn)
  limits = Limits { entries: 1 + rng.below(8), writes: rng.below(6) }
  compiled = compiler.compile(scene, original.map(_ => false), limits)
  played = played_histories(compiled.cartridge)
  report = describe(scene, [], compiled, limits, true)

  (had, has) = (plain_needs(original), plain_needs(played))
  expect report.contains("histories  {had.entries}, with up to {had.writes} changing")
  expect report.contains("{has.entries} of {limits.entries} entries, with up to {has.writes} of")

  wrong = List.filled_by(original.size, n => n).filter(pixel => played[pixel] != original[pixel])
  groups = wrong.group_by(pixel => original[pixel]).values()
  lines = listed(report)
  expect lines.size == groups.size
  expect report.contains("matches the original exactly") == wrong.is_empty()
  expect wrong.is_empty() or report.contains(", in {wrong.size} of {original.size} pixels")

  var unlisted = groups, harm_above = F64.infinity()
  for words in lines {
    at = unlisted.find_where(
      group => words[0] == "{group[0] % scene.width},{group[0] / scene.width}"
    )
    pixels = unlisted.remove(at else panic("{words[0]} is listed, but plays as it was drawn"))
    squared_error = plain_squared_error(original[pixels[0]], played[pixels[0]])
    (xs, ys) = (pixels.map(n => n % scene.width).sorted(), pixels.map(n => n / scene.width))
    last = pixels.size - 1
    expect words[1] == "{pixels.size}" and words[2] == squared_error.sqrt().to_fixed(2)
    expect words[3] == "{xs[0]},{ys[0]},{xs[last] - xs[0] + 1},{ys[last] - ys[0] + 1}"
    expect words[5] == "{compiled.cartridge.picture[pixels[0]]},"

    harm = squared_error * F64(pixels.size)
    expect harm <= harm_above + 1e-6
    harm_above = harm
  }

  expect listed(describe(scene, [], compiled, limits, false)) == lines.first_items(10)
}
