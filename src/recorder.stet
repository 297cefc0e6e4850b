// Runs the console, and encodes each frame that its beam draws.
import ./canvas { Ink, clear }
import ./cartridge { Side }
import ./console { Machine }
import ./gif_writer
import ./program { Color }

pub type Format = gif | ppm

pub fn record<E>(edit machine: Machine, frames: Int, format: Format, add: fn([u8]) fails E) {
  // Nothing is redrawn, and no frame is skipped.
  claim machine.cartridge == old machine.cartridge
  claim if succeeds and frames > 0 { machine.frame == old machine.frame + frames - 1 }

  (width, height) = (machine.cartridge.width, machine.cartridge.height)
  var screen = List.filled(width * height, Color(0))
  var previous = List.filled(width * height, Ink(clear))

  if format is :gif { add(gif_writer.beginning(width, height)) }
  for frame in 0..frames {
    if frame > 0 { machine.blank() }
    machine.sweep(edit screen)
    match format {
      :ppm => add(ppm(screen, width, height))
      :gif => {
        inks = screen.map(color => Ink(color))
        add(gif_writer.next_frame(previous, inks, width, machine.cartridge.frame_time))
        previous = inks
      }
    }
  }

  if format is :gif { add(gif_writer.ending) }
}

fn ppm(screen: [Color], width: Side, height: Side) -> List<u8> {
  header = "P6\n{width} {height}\n255\n"
  var out = List.filled(header.size + 3 * screen.size, u8(0))
  out[..header.size].copy_from(header)
  for pixel, color in screen {
    out[header.size..].chunk(pixel, 3).copy_from(color.be_bytes()[1..])
  }

  out
}
