// GIF's kind of LZW. Codes below 2^bits are single pixels, the next two mean "clear the table" and
// "end", and each later one is an earlier code's string with one more pixel.
import cursor/low_bits

const max_code_bits = 12
const max_codes = 1 << max_code_bits

pub type PixelBits = Int where 2 <= it <= 8

// Returns the first `count` pixels, or none if the codes don't give so many.
pub fn decode(codes: [u8], pixel_bits: PixelBits, count: Size) -> List<u8>? {
  claim never panics
  claim if result is some(pixels) { pixels.size == count }

  // No code is longer than the table, so a short file can't claim a lot of memory.
  if count / max_codes > 3 * codes.size { return none }

  clear = 1 << pixel_bits
  var pixels = List.filled(count, u8(0)), input = low_bits.reader(codes)

  // Every string in the table has already been written, so the table only says where. The nth code
  // since the last clear began at starts[n], and defined the string that ends with the next code's
  // first pixel.
  var starts = [0; max_codes], code_count = 0, width = pixel_bits + 1, at = 0
  while at < count {
    invariant 0 <= at and 0 <= code_count <= max_codes - clear and 3 <= width <= max_code_bits
    invariant every n in 0..code_count { 0 <= starts[n] < count }

    code = input.unsigned(width) catch _ { return none }
    if code == clear {
      (code_count, width) = (0, pixel_bits + 1)
      continue
    }

    if clear + code_count < max_codes {
      starts[code_count] = at
      code_count += 1
      if clear + 1 + code_count >= 1 << width and width < max_code_bits { width += 1 }
    }

    if code < clear {
      pixels[at] = u8(code)
      at += 1
      continue
    }

    string = code - clear - 2
    if string < 0 or string + 1 >= code_count { return none }

    // The two ranges may overlap by a pixel, so this has to go forward.
    for from in starts[string]..=starts[string + 1] {
      if at == count { break }
      pixels[at] = pixels[from]
      at += 1
    }
  }

  pixels
}

const slot_bits = 14

pub fn encode(pixels: [u8], pixel_bits: PixelBits) -> List<u8> {
  require every pixel in pixels { pixel < 1 << pixel_bits }

  clear = 1 << pixel_bits
  var out = low_bits.Writer.new(), width = pixel_bits + 1, next_code = clear + 2
  out.put(clear, width)

  // An open hash table. A slot holds a string's prefix, its last pixel and its code, or else 0.
  var slots = List.filled(1 << slot_bits, u32(0))
  var prefix = u32(pixels.first() else 0)
  for pixel in pixels[min(1, pixels.size)..] {
    key = (prefix << 8) | u32(pixel)
    var slot = (key *% 0x9E37_79B1) >> (32 - slot_bits)
    while slots[slot] != 0 and slots[slot] >> max_code_bits != key {
      slot = (slot + 1) % (1 << slot_bits)
    }

    if slots[slot] != 0 {
      prefix = slots[slot] % max_codes
      continue
    }

    out.put(prefix, width)
    prefix = pixel
    if next_code == max_codes {
      out.put(clear, width)
      slots.fill(0)
      (width, next_code) = (pixel_bits + 1, clear + 2)
    } else {
      slots[slot] = (key << max_code_bits) | u32(next_code)
      if next_code == 1 << width { width += 1 }
      next_code += 1
    }
  }

  if not pixels.is_empty() {
    out.put(prefix, width)
    if next_code == 1 << width and width < max_code_bits { width += 1 }
  }

  out.put(clear + 1, width)
  out.finish()
}
