// The files are put together by hand. Their global colors 0 to 3 are the blues 0xA0 to 0xA3.
import random

fn file(width: u8, height: u8, parts: [List<u8>]) -> List<u8> {
  header: List<u8> = [width, 0, height, 0, 0x81, 0, 0]
  colors: List<u8> = [0, 0, 0xA0, 0, 0, 0xA1, 0, 0, 0xA2, 0, 0, 0xA3]
  concat(["GIF89a", header, colors, parts.flatten(), ";"])
}

// Color 0 is transparent.
fn control(delay: u8, disposal: u8) -> List<u8> {
  ['!', 0xF9, 4, (disposal << 2) | 1, delay, 0, 0, 0]
}

fn image(
  left: u8,
  width: u8,
  pixels: [u8],
  flags: u8 = 0,
  colors: [u8] = [],
  top: u8 = 0,
) -> List<u8> {
  codes = lzw.encode(pixels, 2)
  header: List<u8> = [',', left, 0, top, 0, width, 0, u8(pixels.size / width), 0, flags]
  concat([header, colors, [2, u8(codes.size)], codes, [0]])
}

fn frames_of(bytes: [u8]) -> List<(Int, List<Ink>)> {
  var reader = Reader(bytes), frames = List<(Int, List<Ink>)>()
  var before = copy reader.canvas
  while reader.next_frame() is some(frame) {
    for pixel, ink in reader.canvas {
      (x, y) = (pixel % reader.width, pixel / reader.width)
      area = frame.changed
      expect ink == before[pixel] or (area.left <= x < area.right and area.top <= y < area.bottom)
    }

    frames.push((frame.delay, reader.canvas))
    before = reader.canvas
  }

  frames
}

fn busy_file() -> List<u8> {
  comment: List<u8> = ['!', 0xFE, 2, 'h', 'i', 0]
  file(3, 1, [
    comment,
    control(5, 1) + image(0, 3, [1, 1, 0]),
    control(7, dispose_to_previous) + image(1, 2, [2, 2]),
    control(1, dispose_to_clear) + image(0, 1, [3]),
    image(2, 1, [0]),
  ])
}

test "transparency, delays and each kind of disposal" {
  expect frames_of(busy_file()) == [
    (5, [0xA1, 0xA1, clear]),
    (7, [0xA1, 0xA2, 0xA2]),
    (10, [0xA3, 0xA1, clear]),
    (10, [clear, 0xA1, 0xA0]),
  ]
}

test "interlaced rows, with colors of their own" {
  colors: List<u8> = [1, 2, 3, 0, 0, 1, 0, 0, 2, 0, 0, 3]
  expect frames_of(file(1, 5, [image(0, 1, [0, 1, 2, 3, 3], 0xC1, colors)]))
    == [(10, [0x010203, 3, 2, 3, 1])]
}

test "an image is clipped to the canvas" {
  expect frames_of(file(2, 1, [image(1, 2, [1, 2, 3, 3]), control(2, 3) + image(9, 1, [2])]))
    == [(10, [clear, 0xA1]), (2, [clear, 0xA1])]
}

test "a delay of under 20 ms counts as 100 ms" {
  (delay, counted) = each((0, 10), (1, 10), (2, 2), (255, 255))
  expect frames_of(file(1, 1, [control(u8(delay), 1) + image(0, 1, [1])])) == [(counted, [0xA1])]
}

// An interlaced image is stored in four passes, and this is the one that has a row.
fn pass_of(row: Int) -> Int { [0, 3, 2, 3, 1, 3, 2, 3][row % 8] }

test "random images are drawn and disposed of as on a plain canvas" (seed: u32) {
  var rng = random.new(seed), parts = List<List<u8>>(), expected = List<(Int, List<Ink>)>()
  var plain = List.filled(4 * 12, Ink(clear))
  for _ in 0..1 + rng.below(5) {
    (left, top, width, height) = (rng.below(6), rng.below(14), 1 + rng.below(5), 1 + rng.below(13))
    rows = List.filled_by(height, _ => List.filled_by(width, _ => u8(rng.below(4))))
    (disposal, is_interlaced) = (rng.below(4), rng.below(2) == 0)
    order =
      List.filled_by(height, y => y).sorted_by(y => if is_interlaced { pass_of(y) } else { 0 })
    flags: u8 = if is_interlaced { 0x40 } else { 0 }
    parts.push(control(5, u8(disposal)))
    parts.push(image(u8(left), u8(width), order.flat_map(y => rows[y]), flags, top: u8(top)))

    var shown = copy plain
    for pixel in 0..plain.size {
      (x, y) = (pixel % 4 - left, pixel / 4 - top)
      if not (0 <= x < width and 0 <= y < height) { continue }
      if rows[y][x] != 0 { shown[pixel] = 0xA0 + u32(rows[y][x]) }
      if disposal < 2 { plain[pixel] = shown[pixel] } else if disposal == 2 { plain[pixel] = clear }
    }

    expected.push((5, shown))
  }

  expect frames_of(file(4, 12, parts)) == expected
}

test "what's refused" {
  expect frames_of("P6 1 1") fails BadGif.not_a_gif
  expect frames_of(file(1, 1, [])) fails BadGif.no_frames
  expect frames_of(file(0, 1, [])) fails BadGif.bad_size
  expect frames_of(file(1, 0, [])) fails BadGif.bad_size
  expect frames_of(file(1, 1, [image(0, 1, [3], 0x80, [0; 6])])) fails BadGif.damaged
  whole = busy_file()
  for size in 6..whole.size { expect frames_of(whole[..size]) fails BadGif.cut_short }
}

test "no change to a byte crashes the reader" {
  whole = busy_file()
  for at in 10..whole.size {
    for byte in [u8(0), 1, 2, 3, 8, 12, 0x21, 0x2C, 0x3B, 0x40, 0x87, 0xFF] {
      var changed = copy whole
      changed[at] = byte
      _ = frames_of(changed) catch _ { [] }
    }
  }
}
