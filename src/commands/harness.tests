// What the tests of the commands share. They run the real main on a simulated machine.
import server/scenarios { CommandResult, read_file_bytes, run_command, write_file }
import ../canvas { Ink, clear }
import ../layer { Layer }
import ../main
import ../sketches { Sketch, row, still }

// ## Setting up

// wave.gif is three phases of one wave, and lamp.gif blinks red over the middle one.
pub fn with_tool(scene: fn()) {
  scenarios.run(main.main, autostart: false, () => {
    write_file("wave.gif", row([[1, 2, 3], [2, 3, 1], [3, 1, 2]]).gif())
    write_file("lamp.gif", row([[clear, clear], [0xFF0000, clear]]).gif())
    scene()
  })
}

// Saves the loops, and returns a command that compiles them.
pub fn compile_command(drawn: [Sketch]) -> Text {
  var command = "compile -o c"
  for n, sketch in drawn {
    write_file("{n}.gif", sketch.gif())
    command.add(" {n}.gif --at {sketch.left},{sketch.top}")
  }

  command
}

// Saves a.gif and b.gif, which are two phases of one pixel, and returns a command that compiles
// them side by side.
pub fn compile_phases() -> Text {
  write_file("a.gif", row([[0x414141, 0x424242, 0x434343]]).gif())
  write_file("b.gif", row([[0x424242, 0x434343, 0x414141]]).gif())
  "compile a.gif b.gif --at 0,0 --at 1,0"
}

// Saves five grays of one pixel each, and returns a command that compiles them in a row.
pub fn compile_grays() -> Text {
  var command = "compile -o row.cart"
  for x, gray in [0x202020, 0x232323, 0x242424, 0x2F2F2F, 0x303030] {
    write_file("{x}.gif", still(1, [Ink(gray)]).gif())
    command.add(" {x}.gif --at {x},0")
  }

  command
}

// Saves 37.gif to 53.gif, which have that many frames. Each of ten pixels shows two of them, and an
// eleventh is still.
pub fn write_five_loops() {
  loops = [
    (37, 0x7A3030, [0, 1, 2, 3]),
    (41, 0x307A30, [0, 4, 5, 6]),
    (43, 0x30307A, [1, 4, 7, 8]),
    (47, 0x7A7A30, [2, 5, 7, 9]),
    (53, 0x7A307A, [3, 6, 8, 9]),
  ]

  for (period, color, pixels) in loops {
    var histories = List.filled(10, List.filled(period, Ink(clear)))
    for n, pixel in pixels { histories[pixel][n + 1..].fill(Ink(color)) }
    histories.push(List.filled(period, Ink(0x202020)))
    write_file("{period}.gif", row(histories).gif())
  }
}

// ## Reading what was written

// The bytes of a file that has to be there.
pub fn contents(name: Str) -> List<u8> { read_file_bytes(name) else panic("there's no {name}") }

// Each pixel's colors, from the PPM pictures that `play` writes.
pub fn play_as_ppm(cartridge: Str, width: Int, height: Int, frames: Int) -> List<List<u32>> {
  expect run_command("play {cartridge} --ppm --frames {frames} -o played --replace")
    == CommandResult {}
  stream = contents("played")
  header = "P6\n{width} {height}\n255\n"
  pictures = stream.chunks(header.size + 3 * width * height).list()
  expect pictures.size == frames and pictures.all(picture => picture.starts_with(header))
  List.filled_by(width * height, pixel => {
    at = header.size + 3 * pixel
    pictures.map(bytes => u32(bytes[at]) * 0x1_0000 + u32(bytes[at + 1]) * 0x100 + bytes[at + 2])
  })
}

// Each pixel's color in a saved map, which has to be one frame of this size.
pub fn map_colors(name: Str, width: Int, height: Int) -> List<Ink> {
  map = Layer.from_gif(contents(name))
  expect map.width == width and map.height == height and map.delays.size == 1
  map.history_of.map(id => map.histories[id][0])
}

// ## Messages

pub fn message(exit_code: u8, text: Str) -> CommandResult {
  CommandResult { exit_code, stderr: "stillwater: {text}\n" }
}

pub fn not_a_cartridge(name: Str) -> CommandResult {
  message(2, "writing {name} would replace a file that isn't a cartridge")
}

pub fn too_long(pixel: Str, frame: Str, loops: Str) -> CommandResult {
  limit = "takes more than 65,535 frames of {frame} to repeat, which is all that a counter holds"
  message(1, "the pixel at {pixel} {limit}. It shows {loops}. Try --repeat")
}

pub const late_warning = "a GIF can't show a picture for only 10 ms, "
  + "so some changes come 10 ms late, or are skipped. Try --ppm"
