// A picture of where a cartridge was approximated, and how badly.
import ./canvas { Ink }
import ./compiler { Compiled }
import ./gif_writer
import ./report { Approximation }
import ./scene { Scene }

// Black marks nothing in a mask, so a map can be given back as one.
pub const black = 0x000000
const blue = 0x0000FF
const yellow = 0xFFFF00
const red = 0xFF0000

// It goes by the printed error, so that the map agrees with the report on one such as 3.996.
fn ink_for(approximation: Approximation) -> Ink {
  error = approximation.error().to_float() else panic("an error is printed as a number")
  if error < 4.0 { blue } else if error < 16.0 { yellow } else { red }
}

// Each pixel's color, row by row.
pub fn draw(scene: Scene, compiled: Compiled) -> List<Ink> {
  var ink_of = List.filled(scene.histories.size, Ink(black))
  for each in report.approximations(scene, compiled) { ink_of[each.id] = ink_for(each) }
  scene.history_of.map(id => ink_of[id])
}

// There's only one frame, so its delay doesn't matter.
pub fn gif(scene: Scene, compiled: Compiled) -> List<u8> {
  gif_writer.encode(scene.width, scene.height, [draw(scene, compiled)], delay: 10)
}
