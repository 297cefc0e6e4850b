import ./compiler { Limits }
import ./layer { Layer }
import ./sketches { Sketch, row, scene_of }

// The first pixel is protected and takes the only entry, so it's shown in place of all the others.
fn squeezed(sketch: Sketch) -> (Scene, Compiled) {
  scene = scene_of([sketch])
  is_protected = List.filled_by(scene.history_of.size, pixel => pixel == 0)
  (scene, compiler.compile(scene, is_protected, Limits { entries: 1, writes: 1 }))
}

// The error that the report prints for a history that's shown as black, and its ink in the map.
fn shown_as_black(history: [Ink]) -> (Text, Ink) {
  (scene, compiled) = squeezed(row([history.map(_ => Ink(0)), copy history]))
  listed = report.describe(scene, [], compiled, Limits { entries: 1, writes: 1 }, false).lines()[8]
  (listed.words().get(2) else panic("it has an error"), draw(scene, compiled)[1])
}

// A gray for so many frames, and then the next darker one for a frame.
fn nearly(gray: u8, frames: Size) -> List<Ink> {
  List.filled(frames, Ink(0x010101 * u32(gray))) + [Ink(0x010101 * u32(gray - 1))]
}

test "the color goes by the error that the report prints" {
  expect shown_as_black(nearly(4, 99)) == ("3.99", 0x0000FF)
  expect shown_as_black(nearly(4, 199)) == ("4.00", 0xFFFF00)  // It's 3.9956.
  expect shown_as_black([0x040404]) == ("4.00", 0xFFFF00)
  expect shown_as_black(nearly(16, 99)) == ("15.99", 0xFFFF00)
  expect shown_as_black(nearly(16, 199)) == ("16.00", 0xFF0000)  // It's 15.9952.
  expect shown_as_black([0x101010]) == ("16.00", 0xFF0000)
  expect shown_as_black([0xFFFFFF]) == ("255.00", 0xFF0000)
}

test "an error that prints as 0.00 is still blue" {
  expect shown_as_black(List.filled(9999, Ink(0)) + [1]) == ("0.00", 0x0000FF)
}

test "the file has one frame, of the picture's size, with nothing clear" {
  inks: List<Ink> = [0x202020, 0x303030, 0x232323, 0x202020, 0x242424, 0x303030]
  (scene, compiled) = squeezed(Sketch { width: 2, delays: [10], frames: [inks] })
  map = Layer.from_gif(gif(scene, compiled))
  expect map.width == 2 and map.height == 3
  expect map.history_of.map(id => map.histories[id])
    == [[0], [0xFF0000], [0x0000FF], [0], [0xFFFF00], [0xFF0000]]
}
