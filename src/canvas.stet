// Frames as an artist draws them, where a pixel may also be clear.

pub const clear = 0x100_0000

// A Color, or `clear`.
pub type Ink = u32 where it <= clear

// A rectangle of pixels. `right` and `bottom` are just outside it.
pub data Area { left: Size, top: Size, right: Size, bottom: Size }
  where left <= right, top <= bottom

// This is how the command line gives an area.
pub Area is Shown {
  fn text(self) -> Text { "{@left},{@top},{@width()},{@height()}" }
}

pub const nowhere = Area { left: 0, top: 0, right: 0, bottom: 0 }

pub fn Area.of(left: u16, top: u16, width: u16, height: u16) -> Area {
  Area { left, top, right: Int(left) + width, bottom: Int(top) + height }
}

pub fn Area.width(self) -> Size { @right - @left }
pub fn Area.height(self) -> Size { @bottom - @top }
pub fn Area.is_empty(self) -> Bool { @left == @right or @top == @bottom }

pub fn Area.is_within(self, width: Size, height: Size) -> Bool {
  @right <= width and @bottom <= height
}

// Pixels are numbered row by row, on a canvas of this width.
pub spec fn Area.covers(self, pixel: Int, width: Int) -> Bool {
  width > 0 and @top <= pixel / width < @bottom and @left <= pixel % width < @right
}

pub spec fn differ_only_in(area: Area, width: Int, before: [Ink], after: [Ink]) -> Bool {
  before.size == after.size
    and every pixel in 0..after.size { area.covers(pixel, width) or after[pixel] == before[pixel] }
}

// The smallest area that covers both.
pub fn Area.joined(self, other: Area) -> Area {
  if @is_empty() { return other }
  if other.is_empty() { return self }
  Area {
    left: min(@left, other.left),
    top: min(@top, other.top),
    right: max(@right, other.right),
    bottom: max(@bottom, other.bottom),
  }
}

// The part that's on a canvas of this size.
pub fn Area.clipped(self, width: Size, height: Size) -> Area {
  Area {
    left: min(@left, width),
    top: min(@top, height),
    right: min(@right, width),
    bottom: min(@bottom, height),
  }
}
