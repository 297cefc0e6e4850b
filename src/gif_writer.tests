import random
import ./gif_reader

fn read_back(file: [u8], delay: Int) -> List<List<Ink>> {
  var reader = gif_reader.Reader(file), frames = List<List<Ink>>()
  while reader.next_frame() is some(frame) {
    expect frame.delay == delay
    frames.push(reader.canvas)
  }

  frames
}

fn film(width: Side, frames: [List<Ink>], delay: FrameTime) -> List<u8> {
  var file = beginning(width, frames[0].size / width)
  var previous = List.filled(frames[0].size, Ink(clear))
  for frame in frames {
    file.extend(next_frame(previous, frame, width, delay))
    previous = frame
  }

  concat([file, ending])
}

fn random_frames(seed: u32, inks: [Ink]) -> List<List<Ink>> {
  var rng = random.new(seed)
  List.filled_by(6, _ => List.filled_by(6, _ => inks[rng.below(inks.size)]))
}

test "frames with clear pixels read back" (seed: u32) {
  frames = random_frames(seed, [0, 0xFFFFFF, 0x123456, clear])
  expect read_back(encode(3, 2, frames, 7), 7) == frames
}

test "frames that are written as changes read back" (seed: u32) {
  frames = random_frames(seed, [0, 0, 0, 0, 0x123456])
  expect read_back(film(2, frames, 300), 300) == frames
}

test "all 256 colors change while a pixel stays" {
  frames =
    List.filled_by(3, n => List.filled_by(257, x => Ink(if x < 256 { (x + n) % 256 } else { 0 })))
  expect read_back(film(257, frames, 1), min_delay) == frames
}
