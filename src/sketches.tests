// Small random loops for tests, and a plain model of how they look when they're shown together.
import random { Rng }
import ./canvas { Ink, clear }
import ./gif_writer
import ./layer { Layer }
import ./scene { Placed, Scene }

pub data Sketch {
  left: u16 = 0,
  top: u16 = 0,
  width: Int,
  delay: Int = 10,
  frames: List<List<Ink>>,
}

pub fn Sketch.height(self) -> Int { @frames[0].size / @width }
pub fn Sketch.gif(self) -> List<u8> { gif_writer.encode(@width, @height(), @frames, @delay) }

// A row of pixels with these histories, which all have the same length.
pub fn row(histories: [List<Ink>], left: u16 = 0) -> Sketch {
  frames = List.filled_by(histories[0].size, frame => histories.map(history => history[frame]))
  Sketch { left, width: histories.size, frames }
}

// They all repeat within this many hundredths of a second.
pub const random_loop_time = 144

pub fn random_sketches(edit rng: Rng) -> List<Sketch> {
  inks: List<Ink> = [0, 0xFF8040, clear, 0x2040C0]
  List.filled_by(1 + rng.below(3), _ => {
    (width, height, ink_count) = (1 + rng.below(4), 1 + rng.below(3), 2 + rng.below(3))
    Sketch {
      left: u16(rng.below(3)),
      top: u16(rng.below(2)),
      width,
      delay: [4, 6, 12][rng.below(3)],
      frames: List.filled_by(1 + rng.below(4), _ => {
        List.filled_by(width * height, _ => inks[rng.below(ink_count)])
      }),
    }
  })
}

// What the artist drew at a place and a time, in hundredths of a second.
pub fn drawn_at(sketches: [Sketch], x: Int, y: Int, time: Int) -> u32 {
  var color: u32 = 0
  for sketch in sketches {
    (column, line) = (x - sketch.left, y - sketch.top)
    if 0 <= column < sketch.width and 0 <= line < sketch.height() {
      ink = sketch.frames[time / sketch.delay % sketch.frames.size][line * sketch.width + column]
      if ink != clear { color = ink }
    }
  }

  color
}

pub fn scene_of(sketches: [Sketch]) -> Scene {
  Scene.of(sketches.map(each => Placed {
    layer: Layer.from_gif(each.gif()),
    left: each.left,
    top: each.top,
  }))
}
