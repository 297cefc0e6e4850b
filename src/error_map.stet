// A picture of where a cartridge was approximated, and how badly.
import ./canvas { Ink, clear }
import ./compiler { Compiled }
import ./gif_writer
import ./report { Approximation }
import ./scene { Scene }

// Black marks nothing in a mask that has no transparency, so a map can be given back as one.
pub const black = 0x000000
const blue = 0x0000FF
const yellow = 0xFFFF00
const red = 0xFF0000

// It goes by the printed error, so that the map agrees with the report on one such as 3.996.
fn ink_for(approximation: Approximation) -> Ink {
  claim result == blue or result == yellow or result == red

  error = approximation.error().to_float() else panic("an error is printed as a number")
  if error < 4.0 { blue } else if error < 16.0 { yellow } else { red }
}

// Each pixel's color, row by row.
pub fn draw(scene: Scene, compiled: Compiled) -> List<Ink> {
  claim result.size == scene.history_of.size
  claim every pixel, id in scene.history_of { (result[pixel] == black) == compiled.is_exact[id] }
  claim not result.has(clear)

  var ink_of = List.filled(scene.histories.size, Ink(black))
  found = report.approximations(scene, compiled)
  for n, each in found {
    invariant ink_of.size == scene.histories.size and every id, ink in ink_of {
      ink != clear and (ink == black) == (found[..n].count(done => done.id == id) == 0)
    }

    ink_of[each.id] = ink_for(each)
  }

  scene.history_of.map(id => ink_of[id])
}

// There's only one frame, so its delay doesn't matter.
pub fn gif(scene: Scene, compiled: Compiled) -> List<u8> {
  gif_writer.encode(scene.width, scene.height, [draw(scene, compiled)], delay: 10)
}
