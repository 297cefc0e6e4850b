// The pixels that the artist has marked as never to be approximated.
import ./canvas { Area, clear }
import ./cartridge { Side }
import ./layer { Layer }

pub type Protection { width: Side, height: Side, pub readonly pixels: List<Bool> }

// A mark that misses the picture is refused, since the artist would believe that it had worked.
pub table BadMark | message: Str {
  outside         | "the area isn't inside the picture"
  wrong_size      | "a mask has to be the size of the picture"
}

pub fn Protection.new(width: Side, height: Side) -> Protection {
  Protection { width, height, pixels: List.filled(width * height, false) }
}

pub fn Protection.add_area(edit self, area: Area) fails BadMark {
  if area.is_empty() or area.right > @width or area.bottom > @height { fail :outside }
  for y in area.top..area.bottom { @pixels.chunk(y, @width)[area.left..area.right].fill(true) }
}

// A mask marks each pixel that it draws in any frame, so a loop can be its own mask. If it has no
// clear pixels at all, black stands for clear.
pub fn Protection.add_mask(edit self, mask: Layer) fails BadMark {
  if mask.width != @width or mask.height != @height { fail :wrong_size }
  unmarked = if mask.histories.any(inks => inks.has(clear)) { clear } else { 0x000000 }
  is_marked = mask.histories.map(inks => inks.any(ink => ink != unmarked))
  for pixel, id in mask.history_of {
    if is_marked[id] { @pixels[pixel] = true }
  }
}
