// Writes animated GIFs that loop forever. A frame can have up to 256 inks, as the console's can.
import ./canvas { Ink, clear }
import ./cartridge { FrameTime, Side }
import ./lzw
import ./numbering { Numbering }

// Browsers, and our own reader, slow any frame that's shorter than this to a tenth of a second.
pub const min_delay = 2
pub const max_delay = 65_535

pub const ending = ";"

table Disposal | code: u8 {
  keep         | 1
  erase        | 2
}

// What comes before the first frame.
pub fn beginning(width: Side, height: Side) -> List<u8> {
  size = concat([u16(width).le_bytes(), u16(height).le_bytes()])
  concat(["GIF89a", size, [0x70, 0, 0], ['!', 0xFF, 11], "NETSCAPE2.0", [3, 1, 0, 0, 0]])
}

// A whole file, whose frames may have clear pixels.
pub fn encode(width: Side, height: Side, frames: [List<Ink>], delay: FrameTime) -> List<u8> {
  var out = beginning(width, height)
  for frame in frames {
    indexed = Indexed.of(frame) else panic("a frame has at most 256 inks")
    out.extend(image(indexed, width, 0, delay, :erase))
  }

  out.extend(ending)
  out
}

// The next frame of a file that has no clear pixels. It holds only what differs from the frame
// before, which is all clear at first.
pub fn next_frame(previous: [Ink], frame: [Ink], width: Side, delay: FrameTime) -> List<u8> {
  require previous.size == frame.size, frame.size >= width

  var top = 0, bottom = frame.size / width
  while top + 1 < bottom and frame.chunk(top, width) == previous.chunk(top, width) { top += 1 }
  while top + 1 < bottom and frame.chunk(bottom - 1, width) == previous.chunk(bottom - 1, width) {
    bottom -= 1
  }

  rows = frame[top * width..bottom * width]
  before = previous[top * width..bottom * width]
  changes =
    List.filled_by(rows.size, at => if rows[at] == before[at] { Ink(clear) } else { rows[at] })

  // If all 256 colors are among the changes, there's no index left to mean "as before".
  indexed = Indexed.of(changes) else Indexed.of(rows) else panic("a frame has at most 256 inks")
  image(indexed, width, top, delay, :keep)
}

data Indexed { inks: List<Ink>, pixels: List<u8> }

// Returns none if there are more than 256 inks.
fn Indexed.of(frame: [Ink]) -> Indexed? {
  var inks = Numbering<Ink>.new(), pixels = List.filled(frame.size, u8(0))
  for at, ink in frame {
    pixels[at] = if at > 0 and ink == frame[at - 1] {
      pixels[at - 1]
    } else {
      try u8.of(inks.number(ink))
    }
  }

  Indexed { inks: inks.into_list(), pixels }
}

// A control block, and an image of whole rows with its own color table.
fn image(
  indexed: Indexed,
  width: Side,
  top: Size,
  delay: FrameTime,
  disposal: Disposal,
) -> List<u8> {
  transparent = indexed.inks.find(clear)
  var out: List<u8> = ['!', 0xF9, 4, (disposal.code << 2) | u8(transparent is not none)]
  out.put_le16(u16(max(delay, min_delay)))
  out.extend([u8(transparent else 0), 0, ','])
  for number in [0, top, width, indexed.pixels.size / width] { out.put_le16(u16(number)) }

  pixel_bits = max((indexed.inks.size - 1).bit_width(), 2)
  out.push(0x80 | u8(pixel_bits - 1))
  for ink in indexed.inks { out.extend(ink.be_bytes()[1..]) }
  out.grow_by(3 * ((1 << pixel_bits) - indexed.inks.size), 0)

  out.push(u8(pixel_bits))
  for block in lzw.encode(indexed.pixels, pixel_bits).chunks(255) {
    out.push(u8(block.size))
    out.extend(block)
  }

  out.push(0)
  out
}
