// The program for the palette, which is all that moves on this console.
//
// A schedule is a ring of colors, one for each frame. Each schedule has a counter that turns the
// ring by one step in every frame. A palette entry taps one ring, some steps ahead of its counter,
// so entries whose colors are shifted copies of one another share a ring.
import ./divisors { remainder_of_remainder }
import ./history { Frame, common_period, started_at }

pub const max_entries = 256
pub const max_period = 65_535  // The counters have 16 bits.

// Red, green and blue, as 0xRRGGBB.
pub type Color = u32 where it <= 0xFF_FFFF

// A still color is a schedule of one frame.
pub type Schedule = List<Color> where 1 <= it.size <= max_period

pub data Tap { counter: Size, offset: u16 }

// Palette entry n is driven by taps[n].
pub data Program { schedules: List<Schedule>, taps: List<Tap> }
  where taps.size <= max_entries, every tap in taps { tap.counter < schedules.size }

// After how many frames all the counters are back at 0, or none if that's too many for an Int.
pub fn Program.period(self) -> Int? {
  var period = 1
  for schedule in @schedules { period = try common_period(period, schedule.size) }
  period
}

// Whether each counter makes a whole number of turns in so many frames.
pub fn Program.is_back_after(self, frames: Size) -> Bool {
  claim if result { repeats_every(self, frames) }

  @schedules.all(ring => frames % ring.size == 0)
}

// An entry's colors, for one turn of its ring.
pub fn Program.colors_of(self, entry: Size) -> Schedule {
  require entry < @taps.size
  claim always_shows(self, entry, result)

  ring = @schedules[@taps[entry].counter]
  started_at(ring, @taps[entry].offset % ring.size)
}

// Each entry's colors.
pub fn Program.tracks(self) -> List<Schedule> {
  claim result.size == @taps.size
  claim every entry, colors in result { always_shows(self, entry, colors) }

  List.filled_by(@taps.size, entry => @colors_of(entry))
}

// The palette that a program asks for in a frame, counted from power-on.
pub spec fn scheduled(program: Program, frame: Int) -> [Color] {
  program.taps.map(tap => {
    schedule = program.schedules[tap.counter]
    schedule[(frame + tap.offset).floor_mod(schedule.size)]
  })
}

pub spec fn repeats_every(program: Program, frames: Size) -> Bool {
  every frame: Frame {
    scheduled(program, frame.number + frames) == scheduled(program, frame.number)
  }
}

pub spec fn differences(a: [Color], b: [Color]) -> Int { differences_below(a.size, a, b) }

pub spec fn differences_below(end: Int, a: [Color], b: [Color]) -> Int {
  range_list(0, end).count(entry => a.get(entry) != b.get(entry))
}

// However long it plays, no more than this many entries change between two frames.
pub spec fn keeps_to_budget(program: Program, budget: Int) -> Bool {
  every frame: Frame {
    differences(scheduled(program, frame.number), scheduled(program, frame.number + 1)) <= budget
  }
}

// In every frame from power-on, the program gives this entry the color that this history has.
pub spec fn always_shows(program: Program, entry: Int, history: Schedule) -> Bool {
  0 <= entry < program.taps.size and every frame: Frame {
    scheduled(program, frame.number)[entry] == history[frame.number % history.size]
  }
}

// Compares the entry's ring with a history until they line up again. That's one turn if they're
// the same length, and otherwise any difference shows within a turn of each.
pub fn Program.shows(self, entry: Size, history: Schedule) -> Bool {
  require entry < @taps.size
  claim result == always_shows(self, entry, history)

  tap = @taps[entry]
  ring = @schedules[tap.counter]
  period = common_period(ring.size, history.size) else panic("a schedule has 16 bits of frames")
  for frame in 0..period {
    if ring[(frame + tap.offset) % ring.size] != history[frame % history.size] {
      spec differing = Frame { number: frame }
      prove scheduled(self, differing.number)[entry] != history[differing.number % history.size]
      return false
    }
  }

  prove every frame: Frame {
    scheduled(self, frame.number)[entry] == history[frame.number % history.size]
  } by {
    remainder_of_remainder(frame.number, period, ring.size)
    remainder_of_remainder(frame.number, period, history.size)
    prove (frame.number % period + tap.offset) % ring.size
      == (frame.number + tap.offset) % ring.size
  }

  true
}
