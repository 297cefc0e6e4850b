// Draws three loops to try the compiler on: a sunset, a waterfall and a village's windows.
import math { tau }
import ./canvas { Ink, clear }
import ./gif_writer
import ./program { Color }

const width = 320
const height = 200
const shore = 150

// Each file's name and contents.
pub fn files() -> List<(Text, List<u8>)> {
  [
    ("sunset.gif", film(60, 20, sunset)),
    ("waterfall.gif", film(8, 10, waterfall)),
    ("windows.gif", film(30, 10, windows)),
  ]
}

fn film(frame_count: Size, delay: Int, ink_at: fn(Int, Int, Int) -> Ink) -> List<u8> {
  frames = List.filled_by(frame_count, frame => {
    List.filled_by(width * height, pixel => ink_at(pixel % width, pixel / width, frame))
  })

  gif_writer.encode(width, height, frames, delay)
}

// The sky from the top to the sun, in the evening, at sunset and at night.
const skies: [[Color; 5]; 3] = [
  [0x3A5BA8, 0x6F86C8, 0xD9A6B0, 0xFFCB8A, 0xFFF3C0],
  [0x261E5C, 0x63307E, 0xC7476B, 0xFA7F45, 0xFFD070],
  [0x070A22, 0x12183E, 0x292458, 0x54326A, 0x9A4A62],
]

const sky_bands = 16

fn sunset(x: Int, y: Int, frame: Int) -> Ink {
  night = 0.5 - 0.5 * (tau * F64(frame) / 60.0).cos()
  if rock_shade(x, y) is some(shade) {
    return mix(0x0B0A1A, sky(9, night), 0.07 + 0.09 * F64(shade))
  }

  if is_house(x, y) or y >= village_ground(x) { return mix(0x07060F, sky(5, night), 0.1) }

  if y >= shore {
    sway = round(3.0 * (F64(y) * 1.9).sin())
    band = sky_band(x + sway, 118 - (y - shore) * 2, y)
    return mix(0x1C1240, sky(band / 2 * 2, night), 0.5 + 0.022 * F64(band / 2 * 2))
  }

  if y >= ridge(x, 137, 9.0, 2.0) { return mix(0x120F2E, sky(7, night), 0.3) }
  if y >= ridge(x, 122, 15.0, 5.2) { return mix(0x1C1846, sky(8, night), 0.52) }
  if distance_to_sun(x, y) < 15.0 { return gradient([0xFFFFF0, 0xFFF4B8, 0xE8704A], night) }

  band = sky_band(x, y, y)
  if band < 4 and noise(x, y) % 130 == 0 { return mix(sky(2, night), 0xFFFFFF, night * night) }
  sky(band, night)
}

fn sky(band: Int, night: F64) -> Color {
  tints = skies.map(colors => gradient(colors, F64(band) / F64(sky_bands - 1)))
  gradient(tints, night)
}

// The bands are dithered by the row that's on the screen, even in the lake's reflection.
fn sky_band(x: Int, y: Int, screen_y: Int) -> Int {
  glow = (-distance_to_sun(x, y) / 48.0).exp()
  level = 11.0 * F64(y) / 125.0 + 7.5 * glow + dither(x, screen_y)
  level.to_int_clamped(0, sky_bands - 1)
}

fn distance_to_sun(x: Int, y: Int) -> F64 { F64((x - 196).pow(2) + (y - 104).pow(2)).sqrt() }

fn ridge(x: Int, base: Int, rise: F64, phase: F64) -> Int {
  along = F64(x) / 31.0 + phase
  base - round(
    rise * (along.sin().abs() * -1.0 + 0.7 + 0.35 * (along * 2.7).sin() + 0.1 * (along * 8.3).sin())
  )
}

// How well lit the cliff is, from 0 to 3, or none if the cliff isn't here.
fn rock_shade(x: Int, y: Int) -> Int? {
  top = 44 + max(x - 84, 0) / 2 - min(max(50 - x, 0) / 2, 14) - noise(x / 4, 1) % 2
  face = 96 + y / 7 + noise(y / 6, 2) % 6
  if y < top or x > face or y > shore + 6 + noise(x / 5, 3) % 3 { return none }
  if y < top + 2 or x > face - 2 { return 3 }

  column = (x + noise(y / 9, 4) % 4) / 6
  ledge = y + noise(column, 5) % 17
  if ledge % 17 == 0 { return 2 + Int(x > 70) }
  (
    F64(x) / 80.0 + F64(noise(column, ledge / 17) % 3) * 0.4 - F64(ledge % 17) / 24.0 + dither(x, y)
  ).to_int_clamped(0, 2)
}

const water: [Color; 8] = [
  0xEAF4FF, 0xBBD8F5, 0x8FB5E6, 0x6E93D2, 0x5A79BC, 0x4F68A8, 0x6386C8, 0x9CC0EC,
]

fn waterfall(x: Int, y: Int, frame: Int) -> Ink {
  // Spray churns where the water lands.
  splash = F64(x - 60).powi(2) / 700.0 + F64(y - shore - 5).powi(2) / 60.0
  if splash + F64(noise(x, y) % 8) / 10.0 < 1.0 {
    return mix(water[(noise(x / 2, y / 2) + frame) % 8], 0xFFFFFF, 0.45)
  }

  // The water speeds up as it falls, so its streaks get longer.
  half_width = 11 + (y - 44) / 20
  if 44 <= y <= shore + 4 and (x - 60).abs() <= half_width {
    fallen = round(4.2 * F64(y - 44).sqrt()) + noise(x / 2, 6) % 8
    color = water[(frame - fallen).floor_mod(8)]
    return if (x - 60).abs() > half_width - 3 { mix(color, 0x1C2250, 0.45) } else { color }
  }

  // Ripples spread over the lake, and the sunset shows between them.
  spread = (F64(x - 60).powi(2) + F64(y - shore - 5).powi(2) * 14.0).sqrt()
  is_rippled = y > shore + 8 and F64(noise(x / 4, y) % 60) > spread - 34.0
  if is_rippled and (round(spread / 6.0) * 2 - frame).floor_mod(8) < 2 { 0x7F9BD0 } else { clear }
}

data House { left: Int, width: Int, eaves: Int }

const houses = [
  House { left: 226, width: 21, eaves: 169 },
  House { left: 250, width: 27, eaves: 156 },
  House { left: 279, width: 15, eaves: 128 },
  House { left: 296, width: 21, eaves: 150 },
]

fn village_ground(x: Int) -> Int { 178 + max(290 - x, 0).pow(2) / 520 }

fn is_house(x: Int, y: Int) -> Bool {
  houses.any(house => {
    from_middle = (x - house.left - house.width / 2).abs()
    roof = (house.width / 2 + 2 - from_middle) * 20 / house.width
    if y > house.eaves { from_middle <= house.width / 2 } else { house.eaves - y < roof }
  })
}

const flames: [Color; 4] = [0xFFE9A0, 0xFFC860, 0xF09838, 0xB05A24]

// Every window has the same candle, a different way through its flicker.
const flicker = "111011221110001123211101122211"

fn windows(x: Int, y: Int, frame: Int) -> Ink {
  house =
    houses.first_where(each => each.left + 3 <= x < each.left + each.width - 3) else return clear
  (across, down) = (x - house.left - 3, y - house.eaves - 4)
  if down < 0 or across % 6 >= 3 or down % 10 >= 5 or y - down % 10 > 174 { return clear }

  candle = noise(house.left + across / 6, down / 10) % 8
  if candle >= 6 { return 0x1A1730 }
  flames[flicker[(frame + 5 * candle) % flicker.size] - '0']
}

fn gradient(colors: [Color], along: F64) -> Color {
  position = along * F64(colors.size - 1)
  stop = position.to_int_clamped(0, colors.size - 2)
  mix(colors[stop], colors[stop + 1], position - F64(stop))
}

fn mix(from: Color, to: Color, amount: F64) -> Color {
  var color = u32(0)
  for shift in [16, 8, 0] {
    level = F64((from >> shift) & 255) * (1.0 - amount) + F64((to >> shift) & 255) * amount
    color |= u32(level.round().to_int_clamped(0, 255)) << shift
  }

  color
}

fn round(number: F64) -> Int {
  number.round().to_int() else panic("the drawing's numbers are small")
}

// A Bayer matrix.
fn dither(x: Int, y: Int) -> F64 {
  F64([0, 8, 2, 10, 12, 4, 14, 6, 3, 11, 1, 9, 15, 7, 13, 5][y % 4 * 4 + x.floor_mod(4)]) / 16.0
}

fn noise(a: Int, b: Int) -> Int {
  mixed = (u32.wrap(a) *% 0x9E37_79B1) ^ (u32.wrap(b) *% 0x85EB_CA6B)
  Int(((mixed ^ (mixed >> 15)) *% 0xC2B2_AE35) >> 12)
}
