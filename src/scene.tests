import random
import ./sketches {
  Sketch, drawn_at, plain_frame_time, random_loop_time, random_sketches, row, scene_of,
}

test "a scene shows what was drawn, at every moment" (seed: u32) {
  var rng = random.new(seed)
  drawn = random_sketches(edit rng)
  scene = scene_of(drawn)
  expect Set.of(scene.history_of).size == scene.histories.size
  expect scene.histories.all(colors => shortest_loop(colors).size == colors.size)
  for pixel, id in scene.history_of {
    colors = scene.histories[id]
    for time in 0..random_loop_time {
      expect colors[time / scene.frame_time % colors.size]
        == drawn_at(drawn, pixel % scene.width, pixel / scene.width, time)
    }
  }
}

test "a frame is the longest time that divides the moving loops' delays" (seed: u32) {
  var rng = random.new(seed)
  drawn = random_sketches(edit rng)
  expect scene_of(drawn).frame_time == plain_frame_time(drawn)
}

test "uneven delays become frames of one length" {
  layer = Layer { width: 1, height: 1, delays: [20, 50], histories: [[1, 2]], history_of: [0] }
  loops = [
    Placed { layer },
    Placed { layer: Layer { ..layer, delays: [3], histories: [[7]] }, left: 1 },
  ]

  scene = Scene.of(loops, common_frame_time(loops))
  expect scene.frame_time == 10
  expect scene.histories == [[1, 1, 2, 2, 2, 2, 2], [7]]
  expect Scene.of(loops, 5).histories == [[1, 1, 1, 1, 2, 2, 2, 2, 2, 2, 2, 2, 2, 2], [7]]
}

// The scene of one pixel, with frames of 10 ms.
fn timed(take inks: List<Ink>, take delays: List<Delay>) -> Scene {
  layer = Layer { width: 1, height: 1, delays, histories: [inks], history_of: [0] }
  Scene.of([Placed { layer }], 1)
}

test "a pixel's loop is as long as it takes to repeat, however the GIF's frames cut it up" {
  colors = List.filled(20_001, Color(1)) + List.filled(20_000, Color(2))
  expect timed([1, 1, 2, 1, 2], [2, 19_999, 20_000, 20_001, 20_000]).histories == [colors]
  expect timed([1, 2, 1, 2, 1], [2, 20_000, 20_001, 20_000, 19_999]).histories
    == [colors[19_999..] + colors[..19_999]]
  expect timed([1, 2], [65_533, 2]).histories[0].size == max_period
  expect timed([1, 2], [65_533, 3]) fails TooLarge.history(LongPixel { x: 0, y: 0, frame_time: 1 })
}

fn blink(period: Size, otherwise: Ink) -> Sketch {
  row([List.filled_by(period, frame => if frame == 0 { Ink(period) } else { otherwise })])
}

test "only a pixel that shows two loops has to wait for both" {
  (slow, slower) = (blink(256, clear), blink(257, clear))
  expect scene_of([slow, Sketch { ..slower, left: 1 }]).histories.map(each => each.size)
    == [256, 257]
  expect scene_of([slow, blink(257, 1)]).histories[0].size == 257
  expect scene_of([blink(255, clear), slower]).histories[0].size == max_period
  expect scene_of([slow, slower]) fails TooLarge.history(LongPixel { x: 0, y: 0, frame_time: 10 })
}

test "a loop can't be placed off the largest picture" {
  expect scene_of([row([[1]], left: 4095)]).width == 4096
  expect scene_of([row([[1]], left: 4096)]) fails TooLarge.picture
  expect scene_of([Sketch { ..row([[1]]), top: 4095 }]).height == 4096
  expect scene_of([Sketch { ..row([[1]]), top: 4096 }]) fails TooLarge.picture
}
