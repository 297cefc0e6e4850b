// Runs the console, and encodes each frame that its beam draws.
import ./canvas { Ink, clear }
import ./cartridge { Side }
import ./console { Machine }
import ./gif_writer { max_delay, min_delay }
import ./program { Color }

// A GIF can't show a picture for just one 10 ms frame. So at that speed, frames that look the same
// are joined, and a change that comes too soon waits for a frame. Returns whether any had to wait.
pub fn record_gif<E>(edit machine: Machine, frames: Int, add: fn([u8]) fails E) -> Bool {
  require frames > 0

  // Nothing is redrawn, and the console runs for just so many frames.
  claim machine.cartridge == old machine.cartridge
  claim if succeeds { machine.frame == old machine.frame + frames - 1 }

  (width, height) = (machine.cartridge.width, machine.cartridge.height)
  frame_time = machine.cartridge.frame_time
  add(gif_writer.beginning(width, height))

  // The latest picture isn't written until its delay is known.
  var written = List.filled(width * height, Ink(clear))
  var latest = swept(machine), palette = copy machine.palette, delay: Int = frame_time
  var has_waited = false
  for _ in 1..frames {
    machine.blank()
    is_new = frame_time >= min_delay or machine.palette != palette
    if is_new and delay < min_delay {
      has_waited = true
    } else if is_new {
      add(gif_writer.next_frame(written, latest, width, delay))
      written = replace(edit latest, swept(machine))
      (palette, delay) = (machine.palette, 0)
    } else if delay == max_delay {
      // The rest of this picture is left long enough to show by itself.
      add(gif_writer.next_frame(written, latest, width, delay - min_delay))
      (written, delay) = (latest, min_delay)
    }

    delay += frame_time
  }

  add(gif_writer.next_frame(written, latest, width, delay))
  add(gif_writer.ending)
  has_waited
}

fn swept(machine: Machine) -> List<Ink> {
  var screen = List.filled(machine.cartridge.picture.size, Color(0))
  machine.sweep(edit screen)
  screen.map(color => Ink(color))
}

pub fn record_ppm<E>(edit machine: Machine, frames: Int, add: fn([u8]) fails E) {
  // Nothing is redrawn, and no frame is skipped.
  claim machine.cartridge == old machine.cartridge
  claim if succeeds and frames > 0 { machine.frame == old machine.frame + frames - 1 }

  (width, height) = (machine.cartridge.width, machine.cartridge.height)
  var screen = List.filled(width * height, Color(0))
  for frame in 0..frames {
    if frame > 0 { machine.blank() }
    machine.sweep(edit screen)
    add(ppm(screen, width, height))
  }
}

fn ppm(screen: [Color], width: Side, height: Side) -> List<u8> {
  header = "P6\n{width} {height}\n255\n"
  var out = List.filled(header.size + 3 * screen.size, u8(0))
  out[..header.size].copy_from(header)
  for pixel, color in screen {
    out[header.size..].chunk(pixel, 3).copy_from(color.be_bytes()[1..])
  }

  out
}
