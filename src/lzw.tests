import random

// The textbook decoder, with a table of strings. It insists on the code for "end".
fn plain_decode(codes: [u8], pixel_bits: PixelBits) -> List<u8> {
  clear = 1 << pixel_bits
  var input = low_bits.reader(codes), pixels = List<u8>()
  var strings = List<List<u8>>(), previous = List<u8>()
  loop {
    code = input.unsigned(min((clear + 2 + strings.size).bit_width(), 12))
    if code == clear + 1 { return pixels }
    if code == clear {
      strings.clear()
      previous.clear()
      continue
    }

    string: List<u8> = if code < clear {
      [u8(code)]
    } else if code - clear - 2 < strings.size {
      strings[code - clear - 2]
    } else {
      previous + [previous[0]]
    }

    if not previous.is_empty() { strings.push(previous + [string[0]]) }
    pixels.extend(string)
    previous = string
  }
}

test "codes worked by hand" {
  // At three bits each: clear, 1, "1 1", which is used as it's defined, and 2. Then end, at four.
  codes: List<u8> = [0b10_001_100, 0b0101_010_1]
  expect encode([1, 1, 1, 2], 2) == codes
  expect decode(codes, 2, 4) == [1, 1, 1, 2]
  expect decode(codes, 2, 2) == [1, 1]
  expect decode(codes, 2, 5) is none
}

test "both decoders undo encoding" (bytes: List<u8>, pixel_bits: PixelBits) {
  pixels = bytes.map(byte => byte >> (8 - pixel_bits))
  expect decode(encode(pixels, pixel_bits), pixel_bits, pixels.size) == pixels
  expect plain_decode(encode(pixels, pixel_bits), pixel_bits) == pixels
}

test "noise that fills the table several times, and one long run" {
  pixel_bits = each(2, 8)
  var rng = random.new(1)
  noise = List.filled_by(60_000, _ => u8(rng.below(1 << pixel_bits)))
  for pixels in [noise, List.filled(200_000, u8(3))] {
    expect decode(encode(pixels, pixel_bits), pixel_bits, pixels.size) == pixels
    expect plain_decode(encode(pixels, pixel_bits), pixel_bits) == pixels
  }
}

test "a full table is kept until it's cleared" {
  var out = low_bits.Writer.new()
  out.put(256, 9)
  for n in 0..5000 { out.put(n % 251, min((257 + n).bit_width(), 12)) }
  for code in [258, 4095, 257] { out.put(code, 12) }
  codes = out.finish()
  expect decode(codes, 8, 5004) == plain_decode(codes, 8)
}

test "a code that isn't in the table yet is refused" {
  expect decode([0b11_001_100, 0b1], 2, 3) is none
}
