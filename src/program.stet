// The program for the palette, which is all that moves on this console.
//
// A schedule is a ring of colors, one for each frame. Each schedule has a counter that turns the
// ring by one step in every frame. A palette entry taps one ring, some steps ahead of its counter,
// so entries whose colors are shifted copies of one another share a ring.

pub const max_entries = 256
pub const max_period = 65_535  // The counters have 16 bits.

// Red, green and blue, as 0xRRGGBB.
pub type Color = u32 where it <= 0xFF_FFFF

// A still color is a schedule of one frame.
pub type Schedule = List<Color> where 1 <= it.size <= max_period

pub data Tap { counter: Size, offset: u16 }

// Palette entry n is driven by taps[n].
pub data Program { schedules: List<Schedule>, taps: List<Tap> }
  where taps.size <= max_entries, every tap in taps { tap.counter < schedules.size }

// The palette that a program asks for in a frame, counted from power-on.
pub spec fn scheduled(program: Program, frame: Int) -> [Color] {
  program.taps.map(tap => {
    schedule = program.schedules[tap.counter]
    schedule[(frame + tap.offset).floor_mod(schedule.size)]
  })
}
