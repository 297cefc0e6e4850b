// Reads an animated GIF a frame at a time, as a browser would show it.
import cursor { Cursor }
import ./canvas { Area, Ink, clear, differ_only_in, nowhere }
import ./cartridge { FrameTime, Side, max_side }
import ./lzw

pub table BadGif | message: Str {
  not_a_gif      | "it isn't a GIF"
  cut_short      | "the GIF is cut short"
  damaged        | "the GIF is damaged"
  no_frames      | "the GIF has no frames"
  bad_size       | "the console's pictures are from 1 to 4096 pixels a side"
}

// How long a frame is shown, and where it may differ. Outside `changed`, the canvas is as it was in
// the frame before.
pub data FrameChange { delay: FrameTime, changed: Area }

// What a control block says about the image after it.
data Control { delay: FrameTime = 10, transparent: u8? = none, disposal: u8 = 0 }

const dispose_to_clear = 2
const dispose_to_previous = 3

pub type Reader {
  pub readonly width: Side,
  pub readonly height: Side,
  pub readonly canvas: List<Ink>,  // the latest frame, row by row
  pub readonly has_begun: Bool = false,
  input: Cursor,
  global_colors: List<Ink>,

  // What to put back on the canvas when the latest frame is over.
  disposed: Area = nowhere,
  inks_to_restore: List<Ink> = [],
}
  claim @canvas.size == @width * @height
  claim @disposed.is_within(@width, @height)
  claim @inks_to_restore.size == @disposed.width() * @disposed.height()

pub fn Reader.new(file: [u8]) -> Reader fails BadGif {
  claim never panics
  claim terminates
  claim if succeeds {
    not result.has_begun and every ink in result.canvas { ink == clear }
  }

  if not file.starts_with("GIF87a") and not file.starts_with("GIF89a") { fail :not_a_gif }
  var input = cursor.new(file[6..])
  header = read_bytes(edit input, 7)
  width = Side.of(header.load_le16(0)) else fail :bad_size
  height = Side.of(header.load_le16(2)) else fail :bad_size
  global_colors = read_colors(edit input, header[4])
  Reader { width, height, canvas: List.filled(width * height, Ink(clear)), input, global_colors }
}

// Draws the next frame on the canvas, or returns none after the last.
pub fn Reader.next_frame(edit self) -> FrameChange? fails BadGif {
  claim never panics
  claim terminates
  claim @width == old @width and @height == old @height
  claim if succeeds and result is none { old @has_begun }

  // Those who look only at the area that changed miss nothing.
  claim if succeeds and result is some(frame) {
    frame.changed.is_within(@width, @height)
      and differ_only_in(frame.changed, @width, old @canvas, @canvas)
  }

  var control = Control {}
  loop {
    match read_bytes(edit @input, 1)[0] {
      '!' => {
        label = read_bytes(edit @input, 1)[0]
        contents = read_blocks(edit @input)
        if label == 0xF9 { control = parse_control(contents) }
      }
      ',' => return FrameChange { delay: control.delay, changed: @draw_image(control) }
      ';' if @has_begun => return none
      ';' => fail :no_frames
      else => fail :damaged
    }
  }
}

// A frame, whole.
pub spec data Picture { delay: Int, inks: [Ink] }

// The frames that `next_frame` goes on to draw, up to the end of the file or its first fault.
pub spec fn Reader.remaining(self) -> [Picture] {
  decreases @input.remaining()

  (next, delay) = @advanced() else return []
  [Picture { delay, inks: next.canvas }] + next.remaining()
}

// A proof can't make a call that edits, so it makes this one.
fn Reader.advanced(self) -> (Reader, FrameTime)? {
  claim never panics
  claim terminates
  claim if result is some((next, _)) { next.input.remaining() < @input.remaining() }

  var next = copy self
  frame = try (next.next_frame() catch _ { none })
  (next, frame.delay)
}

fn parse_control(contents: [u8]) -> Control fails BadGif {
  [flags, _, _, transparent] = contents else fail :damaged
  delay = contents.load_le16(1)
  Control {
    delay: if delay < 2 { 10 } else { delay },  // This is what browsers do.
    transparent: if flags & 1 == 1 { transparent } else { none },
    disposal: (flags >> 2) & 7,
  }
}

// Returns the area that may have changed.
fn Reader.draw_image(edit self, control: Control) -> Area fails BadGif {
  claim @width == old @width and @height == old @height
  claim @input.remaining() <= old @input.remaining()
  claim if succeeds {
    result.is_within(@width, @height) and differ_only_in(result, @width, old @canvas, @canvas)
  }

  header = read_bytes(edit @input, 9)
  image =
    Area.of(header.load_le16(0), header.load_le16(2), header.load_le16(4), header.load_le16(6))
  if max(image.width(), image.height()) > max_side { fail :bad_size }
  local_colors = read_colors(edit @input, header[8])
  pixel_bits = lzw.PixelBits.of(read_bytes(edit @input, 1)[0]) else fail :damaged
  codes = read_blocks(edit @input)
  pixels = lzw.decode(codes, pixel_bits, image.width() * image.height()) else fail :damaged

  visible = image.clipped(@width, @height)
  changed = visible.joined(@disposed)
  @dispose()
  @plan_disposal(visible, control.disposal)
  @has_begun = true
  if visible.is_empty() { return changed }

  colors = if local_colors.is_empty() { @global_colors } else { local_colors }
  for stored, row in row_order(image.height(), header[8] & 0x40 != 0) {
    if row >= visible.height() { continue }
    start = (visible.top + row) * @width + visible.left
    for x, pixel in pixels[stored * image.width()..][..visible.width()] {
      if pixel == control.transparent { continue }
      @canvas[start + x] = colors.get(pixel) else fail :damaged
    }
  }

  changed
}

fn Reader.dispose(edit self) {
  claim differ_only_in(@disposed, @width, old @canvas, @canvas)

  width = @disposed.width()
  for row in 0..@disposed.height() {
    start = (@disposed.top + row) * @width + @disposed.left
    @canvas[start..start + width].copy_from(@inks_to_restore.chunk(row, width))
  }
}

fn Reader.plan_disposal(edit self, area: Area, disposal: u8) {
  require area.is_within(@width, @height)

  @inks_to_restore.clear()
  @disposed = if disposal == dispose_to_clear or disposal == dispose_to_previous {
    area
  } else {
    nowhere
  }

  if disposal == dispose_to_clear {
    @inks_to_restore.grow_by(area.width() * area.height(), clear)
  }

  if disposal == dispose_to_previous {
    for y in area.top..area.bottom {
      @inks_to_restore.extend(@canvas[y * @width + area.left..y * @width + area.right])
    }
  }
}

// The image's rows, in the order that they're stored.
fn row_order(height: Size, is_interlaced: Bool) -> List<Int> {
  claim result.size == height and every row in result { row >= 0 }

  if not is_interlaced { return List.filled_by(height, row => row) }

  var rows = List<Int>()
  for row in 0..height by 8 { rows.push(row) }
  for row in 4..height by 8 { rows.push(row) }
  for row in 2..height by 4 { rows.push(row) }
  for row in 1..height by 2 { rows.push(row) }
  rows
}

// Reads the color table that these flags announce, if they do.
fn read_colors(edit input: Cursor, flags: u8) -> List<Ink> fails BadGif {
  count = if flags & 0x80 == 0 { 0 } else { 2 << Int(flags & 7) }
  table_bytes = read_bytes(edit input, 3 * count)
  table_bytes.chunks(3).map(rgb => Ink((u32(rgb[0]) << 16) | (u32(rgb[1]) << 8) | u32(rgb[2])))
}

// Joins a series of blocks that each begin with their size, up to an empty one.
fn read_blocks(edit input: Cursor) -> List<u8> fails BadGif {
  var contents = List<u8>()
  loop {
    size = read_bytes(edit input, 1)[0]
    if size == 0 { return contents }
    contents.extend(read_bytes(edit input, size))
  }
}

fn read_bytes(edit input: Cursor, count: Size) -> [u8] fails BadGif {
  input.bytes(count) catch _ { fail :cut_short }
}
