// The pixels that the artist has marked as never to be approximated.
import ./canvas { Area, clear }
import ./cartridge { Side }
import ./layer { Layer }

pub type Protection {
  pub readonly width: Side,
  pub readonly height: Side,
  pub readonly pixels: List<Bool>,
}
  claim @pixels.size == @width * @height

  // No mark undoes another.
  claim every method {
    @width == old @width
      and @height == old @height
      and every pixel, was_marked in old @pixels { @pixels[pixel] or not was_marked }
  }

// A mark that misses the picture is refused, since the artist would believe that it had worked.
pub table BadMark | message: Str {
  outside         | "the area isn't inside the picture"
  wrong_size      | "a mask has to be the size of the picture"
  blank           | "the mask marks no pixel"
}

pub fn Protection.new(width: Side, height: Side) -> Protection {
  claim result.width == width and result.height == height and not result.pixels.has(true)

  Protection { width, height, pixels: List.filled(width * height, false) }
}

pub fn Protection.add_area(edit self, area: Area) fails BadMark {
  claim succeeds == (not area.is_empty() and area.is_within(@width, @height))
  claim if succeeds {
    every pixel, is_marked in @pixels {
      is_marked == ((old @pixels)[pixel] or area.covers(pixel, @width))
    }
  }

  if area.is_empty() or not area.is_within(@width, @height) { fail :outside }
  for y in area.top..area.bottom { @pixels.chunk(y, @width)[area.left..area.right].fill(true) }
}

// A mask marks each pixel that it draws in any frame, so a loop can be its own mask. If it has no
// clear pixels at all, black stands for clear.
pub spec fn marks(mask: Layer, pixel: Int) -> Bool {
  id = mask.history_of.get(pixel) else return false
  has_clear = any inks in mask.histories { inks.has(clear) }
  any ink in mask.histories[id] { ink != clear and (has_clear or ink != 0x000000) }
}

pub fn Protection.add_mask(edit self, mask: Layer) fails BadMark {
  claim succeeds
    == (mask.width == @width
      and mask.height == @height
      and any pixel in 0..@pixels.size { marks(mask, pixel) })
  claim if succeeds { @has_pixel_of(mask) }
  claim if succeeds {
    every pixel, is_marked in @pixels { is_marked == ((old @pixels)[pixel] or marks(mask, pixel)) }
  }

  if mask.width != @width or mask.height != @height { fail :wrong_size }
  unmarked = if mask.histories.any(inks => inks.has(clear)) { clear } else { 0x000000 }
  is_marked = mask.histories.map(inks => inks.any(ink => ink != unmarked))
  if not mask.history_of.any(id => is_marked[id]) { fail :blank }
  for pixel, id in mask.history_of {
    if is_marked[id] { @pixels[pixel] = true }
  }
}

pub spec fn Protection.has_area(self, area: Area) -> Bool {
  every pixel, is_marked in @pixels { is_marked or not area.covers(pixel, @width) }
}

pub spec fn Protection.has_mask(self, mask: Layer) -> Bool {
  every pixel, is_marked in @pixels { is_marked or not marks(mask, pixel) }
}

pub spec fn Protection.has_pixel_of(self, mask: Layer) -> Bool {
  any pixel, is_marked in @pixels { is_marked and marks(mask, pixel) }
}
