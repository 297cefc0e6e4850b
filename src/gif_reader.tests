// The files are put together by hand. Their global colors 0 to 3 are the blues 0xA0 to 0xA3.

fn file(width: u8, height: u8, parts: [List<u8>]) -> List<u8> {
  header: List<u8> = [width, 0, height, 0, 0x81, 0, 0]
  colors: List<u8> = [0, 0, 0xA0, 0, 0, 0xA1, 0, 0, 0xA2, 0, 0, 0xA3]
  concat(["GIF89a", header, colors, parts.flatten(), ";"])
}

// Color 0 is transparent.
fn control(delay: u8, disposal: u8) -> List<u8> {
  ['!', 0xF9, 4, (disposal << 2) | 1, delay, 0, 0, 0]
}

fn image(left: u8, width: u8, pixels: [u8], flags: u8 = 0, colors: [u8] = []) -> List<u8> {
  codes = lzw.encode(pixels, 2)
  header: List<u8> = [',', left, 0, 0, 0, width, 0, u8(pixels.size / width), 0, flags]
  concat([header, colors, [2, u8(codes.size)], codes, [0]])
}

fn frames_of(bytes: [u8]) -> List<(Int, List<Ink>)> {
  var reader = Reader(bytes), frames = List<(Int, List<Ink>)>()
  var before = copy reader.canvas
  while reader.next_frame() is some(frame) {
    for pixel, ink in reader.canvas {
      (x, y) = (pixel % reader.width, pixel / reader.width)
      area = frame.changed
      expect ink == before[pixel] or (area.left <= x < area.right and area.top <= y < area.bottom)
    }

    frames.push((frame.delay, reader.canvas))
    before = reader.canvas
  }

  frames
}

fn busy_file() -> List<u8> {
  comment: List<u8> = ['!', 0xFE, 2, 'h', 'i', 0]
  file(3, 1, [
    comment,
    control(5, 1) + image(0, 3, [1, 1, 0]),
    control(7, dispose_to_previous) + image(1, 2, [2, 2]),
    control(1, dispose_to_clear) + image(0, 1, [3]),
    image(2, 1, [0]),
  ])
}

test "transparency, delays and each kind of disposal" {
  expect frames_of(busy_file()) == [
    (5, [0xA1, 0xA1, clear]),
    (7, [0xA1, 0xA2, 0xA2]),
    (10, [0xA3, 0xA1, clear]),
    (10, [clear, 0xA1, 0xA0]),
  ]
}

test "interlaced rows, with colors of their own" {
  colors: List<u8> = [1, 2, 3, 0, 0, 1, 0, 0, 2, 0, 0, 3]
  expect frames_of(file(1, 5, [image(0, 1, [0, 1, 2, 3, 3], 0xC1, colors)]))
    == [(10, [0x010203, 3, 2, 3, 1])]
}

test "an image is clipped to the canvas" {
  expect frames_of(file(2, 1, [image(1, 2, [1, 2, 3, 3]), control(2, 3) + image(9, 1, [2])]))
    == [(10, [clear, 0xA1]), (2, [clear, 0xA1])]
}

test "what's refused" {
  expect frames_of("P6 1 1") fails BadGif.not_a_gif
  expect frames_of(file(1, 1, [])) fails BadGif.no_frames
  expect frames_of(file(0, 1, [])) fails BadGif.bad_size
  expect frames_of(file(1, 1, [image(0, 1, [3], 0x80, [0; 6])])) fails BadGif.damaged
  whole = busy_file()
  for size in 6..whole.size { expect frames_of(whole[..size]) fails BadGif.cut_short }
}

test "no change to a byte crashes the reader" {
  whole = busy_file()
  for at in 10..whole.size {
    for byte in [u8(0), 1, 2, 3, 8, 12, 0x21, 0x2C, 0x3B, 0x40, 0x87, 0xFF] {
      var changed = copy whole
      changed[at] = byte
      _ = frames_of(changed) catch _ { [] }
    }
  }
}
