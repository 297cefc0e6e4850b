// Small random loops for tests, and a plain model of how they look when they're shown together.
import random { Rng }
import ./canvas { Ink, clear }
import ./cartridge { Cartridge }
import ./compiler { Needs }
import ./console { Machine }
import ./gif_writer
import ./layer { Layer }
import ./program { Color }
import ./rom
import ./scene { Placed, Scene, common_frame_time }

pub data Sketch {
  left: u16 = 0,
  top: u16 = 0,
  width: Int,
  delays: List<Int>,  // for each frame
  frames: List<List<Ink>>,
}

pub fn Sketch.height(self) -> Int { @frames[0].size / @width }

// The writer gives all of a file's frames one delay, so each frame is cut from a file of its own.
pub fn Sketch.gif(self) -> List<u8> {
  beginning = gif_writer.beginning(@width, @height())
  var out = copy beginning
  for n, frame in @frames {
    file = gif_writer.encode(@width, @height(), [frame], @delays[n])
    out.extend(file[beginning.size..file.size - gif_writer.ending.size])
  }

  concat([out, gif_writer.ending])
}

// The frame that's showing at a time, in hundredths of a second.
fn Sketch.frame_at(self, time: Int) -> [Ink] {
  var rest = time % @delays.sum(), n = 0
  while rest >= @delays[n] {
    rest -= @delays[n]
    n += 1
  }

  @frames[n]
}

// A row of pixels with these histories, which all have the same length.
pub fn row(histories: [List<Ink>], left: u16 = 0) -> Sketch {
  frames = List.filled_by(histories[0].size, frame => histories.map(history => history[frame]))
  Sketch { left, width: histories.size, delays: frames.map(_ => 10), frames }
}

// One frame, whose inks are given row by row.
pub fn still(width: Int, take inks: List<Ink>) -> Sketch {
  Sketch { width, delays: [10], frames: [inks] }
}

// They all repeat within this many hundredths of a second.
pub const random_loop_time = 144

pub fn random_sketches(edit rng: Rng) -> List<Sketch> {
  inks: List<Ink> = [0, 0xFF8040, clear, 0x2040C0]
  List.filled_by(1 + rng.below(3), _ => {
    (width, height, ink_count) = (1 + rng.below(4), 1 + rng.below(3), 2 + rng.below(3))
    delays = random_delays(edit rng)
    Sketch {
      left: u16(rng.below(3)),
      top: u16(rng.below(2)),
      width,
      delays,
      frames: delays.map(_ => List.filled_by(width * height, _ => inks[rng.below(ink_count)])),
    }
  })
}

// In some loops, frames take time from one another, which leaves the loop as long as it was.
fn random_delays(edit rng: Rng) -> List<Int> {
  var delays = List.filled(1 + rng.below(4), [4, 6, 12][rng.below(3)])
  for _ in 0..rng.below(3) {
    (from, to) = (rng.below(delays.size), rng.below(delays.size))
    moved = rng.below(delays[from] - gif_writer.min_delay + 1)
    delays[from] -= moved
    delays[to] += moved
  }

  delays
}

// Up to 10 small loops, of which the front ones tend to be long. Many of their pixels are clear in
// every other frame, so that several loops may cover a pixel between them.
pub fn random_long_sketches(edit rng: Rng) -> List<Sketch> {
  count = 2 + rng.below(9)
  List.filled_by(count, n => {
    (width, height) = (1 + rng.below(2), 1 + rng.below(2))
    lengths = if n < count - 3 { [1, 2, 2, 2, 4, 514] } else { [2, 257, 257, 263, 263, 514] }
    delays = List.filled(lengths[rng.below(6)], if rng.below(6) == 0 { 8 } else { 4 })
    histories = List.filled_by(width * height, _ => {
      (kind, phase) = (rng.below(8), rng.below(2))
      List.filled_by(delays.size, frame => match kind {
        0 => Ink(clear)
        1 => Ink(1 + n + frame * phase)
        2 | 3 => Ink(if frame == phase { 1 + n } else { clear })
        else => Ink(if frame % 2 == phase { 1 + n + frame } else { clear })
      })
    })

    frames = List.filled_by(delays.size, frame => histories.map(inks => inks[frame]))
    Sketch { left: u16(5 - width), top: u16(3 - height), width, delays, frames }
  })
}

// Its ink at a place in the picture, for each of the console's frames.
pub fn Sketch.inks_at(self, x: Int, y: Int, frame_time: Int) -> List<Ink> {
  (column, line) = (x - @left, y - @top)
  if not (0 <= column < @width and 0 <= line < @height()) { return [clear] }
  List.filled_by(@delays.sum().ceil_div(frame_time), frame => {
    @frame_at(frame * frame_time)[line * @width + column]
  })
}

// What the artist drew at a place and a time, in hundredths of a second.
pub fn drawn_at(sketches: [Sketch], x: Int, y: Int, time: Int) -> u32 {
  var color: u32 = 0
  for sketch in sketches {
    (column, line) = (x - sketch.left, y - sketch.top)
    if 0 <= column < sketch.width and 0 <= line < sketch.height() {
      ink = sketch.frame_at(time)[line * sketch.width + column]
      if ink != clear { color = ink }
    }
  }

  color
}

// The width and height of the picture that holds them all.
pub fn plain_size(sketches: [Sketch]) -> (Int, Int) {
  var width = 0, height = 0
  for sketch in sketches {
    width = max(width, sketch.left + sketch.width)
    height = max(height, sketch.top + sketch.height())
  }

  (width, height)
}

pub fn plain_frame_time(sketches: [Sketch]) -> Int {
  delays = sketches.filter(each => each.frames.size > 1).flat_map(each => each.delays)
  var longest = delays.min() else 10
  while delays.any(delay => delay % longest != 0) { longest -= 1 }
  longest
}

// Tries every length that could be the nearest, or the one that's asked for. It's none if no such
// length is allowed.
pub fn plain_retimed(drawn: [Int], frame_time: Int, repeat: Int?, asked: Int?) -> List<Int>? {
  if drawn.size == 1 { return copy drawn }
  longest = repeat else (drawn.sum() + drawn.size * frame_time)
  lengths: List<Int> = if asked is some(only) {
    [only]
  } else {
    List.filled_by(longest, n => n + 1)
  }

  allowed = lengths.filter(length => {
    length % frame_time == 0 and length / frame_time >= drawn.size and (repeat else 0) % length == 0
  })

  length = try allowed.min_by(each => ((each - drawn.sum()).abs(), -each))
  plain_stretched(drawn, length / frame_time, frame_time)
}

// Tries each of the console's frames as the start of each drawn one.
pub fn plain_stretched(drawn: [Int], frames: Int, frame_time: Int) -> List<Int> {
  var starts: List<Int> = [0]
  for n in 1..drawn.size {
    options = List.filled_by(frames + 1, frame => frame)
    var start = options.min_by(frame => {
      ((frame * drawn.sum() - drawn[..n].sum() * frames).abs(), -frame)
    }) else panic("there's a frame")

    while start <= starts[n - 1] { start += 1 }
    while frames - (start + 1) < drawn[n + 1..].size { start -= 1 }
    starts.push(start)
  }

  starts.push(frames)
  List.filled_by(drawn.size, n => (starts[n + 1] - starts[n]) * frame_time)
}

// Each pixel's colors in random sketches, until they've all come back to their first frame.
pub fn drawn_histories(sketches: [Sketch]) -> List<List<u32>> {
  (width, height) = plain_size(sketches)
  frame_time = plain_frame_time(sketches)
  List.filled_by(width * height, pixel => {
    List.filled_by(random_loop_time / frame_time + 1, frame => {
      drawn_at(sketches, pixel % width, pixel / width, frame * frame_time)
    })
  })
}

// Each pixel's colors, from the console.
pub fn played_histories(cartridge: Cartridge) -> List<List<u32>> {
  var machine = Machine(rom.decode(rom.encode(cartridge)))
  var screen: List<Color> = List.filled(cartridge.picture.size, 0)
  var histories = List.filled(screen.size, List<u32>())
  for _ in 0..=random_loop_time / cartridge.frame_time {
    machine.sweep(edit screen)
    for pixel, color in screen { histories[pixel].push(color) }
    machine.blank()
  }

  expect machine.late_writes == 0
  histories
}

pub fn plain_needs(pixels: [List<u32>]) -> Needs {
  if pixels.is_empty() { return Needs { entries: 0, writes: 0 } }
  histories = Set.of(pixels)
  var writes = 0
  for frame in 1..pixels[0].size {
    writes = max(writes, histories.count(colors => colors[frame] != colors[frame - 1]))
  }

  Needs { entries: histories.size, writes }
}

// The mean squared error, in which red, green and blue count 3, 4 and 2. The last frame is the
// first one again.
pub fn plain_squared_error(drawn: [u32], played: [u32]) -> F64 {
  var total = 0
  for frame in 1..drawn.size {
    for (place, weight) in [(0x1_0000, 3), (0x100, 4), (1, 2)] {
      total += weight * (Int(drawn[frame]) / place % 256 - Int(played[frame]) / place % 256).pow(2)
    }
  }

  F64(total) / F64(9 * (drawn.size - 1))
}

pub fn scene_of(sketches: [Sketch]) -> Scene {
  loops = sketches.map(each => Placed {
    layer: Layer.from_gif(each.gif()),
    left: each.left,
    top: each.top,
  })

  Scene.of(loops, common_frame_time(loops))
}
