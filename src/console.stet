// The simulated console. Its beam sweeps the picture and looks each pixel up in the palette. In the
// blank between two sweeps the counters turn, and there's time for a few writes to the palette.
import ./cartridge { Cartridge }
import ./program { Color, Program, differences, differences_below, keeps_to_budget, scheduled }

pub type Machine {
  pub readonly cartridge: Cartridge,
  pub readonly frame: Size,        // how many blanks have passed
  pub readonly late_writes: Size,  // how many writes have missed their blank
  pub readonly palette: List<Color>,
  counters: List<Size>,
}
  // Nothing is ever redrawn.
  claim every method { @cartridge == old @cartridge }

  claim @palette.size == @cartridge.program.taps.size
  claim are_at_frame(@counters, @cartridge.program, @frame)

  // Unless a write has come late, every entry has the color that its schedule gives.
  claim if @late_writes == 0 { @palette == scheduled(@cartridge.program, @frame) }

  // A program that keeps to its budget never has a late write.
  claim if keeps_to_budget(@cartridge.program, @cartridge.write_budget) { @late_writes == 0 }

spec fn are_at_frame(counters: [Size], program: Program, frame: Size) -> Bool {
  counters.size == program.schedules.size
    and every n in 0..counters.size { counters[n] == frame % program.schedules[n].size }
}

// The screen is dark at power-on, so there's time to load the whole palette.
pub fn Machine.new(take cartridge: Cartridge) -> Machine {
  claim result.cartridge == old cartridge and result.frame == 0 and result.late_writes == 0

  counters: List<Size> = List.filled(cartridge.program.schedules.size, 0)
  palette = tapped_colors(cartridge.program, counters)
  Machine { cartridge, frame: 0, late_writes: 0, palette, counters }
}

// Draws the current frame, row by row.
pub fn Machine.sweep(self, edit screen: [Color]) {
  require screen.size == @cartridge.picture.size
  claim every pixel in 0..screen.size { screen[pixel] == @palette[@cartridge.picture[pixel]] }

  for beam, entry in @cartridge.picture { screen[beam] = @palette[entry] }
}

// Goes on to the next frame.
pub fn Machine.blank(edit self) {
  claim @frame == old @frame + 1
  claim differences(old @palette, @palette) <= @cartridge.write_budget

  // No write is late while the budget has room for it.
  claim @late_writes - old @late_writes == max(
    differences(old @palette, scheduled(@cartridge.program, @frame)) - @cartridge.write_budget,
    0,
  )

  turn(edit @counters, @cartridge.program)
  @frame += 1
  wanted = tapped_colors(@cartridge.program, @counters)
  prove wanted == scheduled(@cartridge.program, @frame)
  @late_writes += rewrite(edit @palette, wanted, @cartridge.write_budget)
}

fn turn(edit counters: [Size], program: Program) {
  for n, schedule in program.schedules {
    counters[n] = if counters[n] + 1 < schedule.size { counters[n] + 1 } else { 0 }
  }
}

fn tapped_colors(program: Program, counters: [Size]) -> List<Color> {
  program.taps.map(tap => {
    schedule = program.schedules[tap.counter]
    schedule[(counters[tap.counter] + tap.offset) % schedule.size]
  })
}

// Writes the entries that need it, lowest first, until the budget is spent. Returns how many were
// left with their old color, to be tried again in the next blank.
fn rewrite(edit palette: [Color], wanted: [Color], budget: Size) -> Size {
  require wanted.size == palette.size
  claim differences(old palette, palette) <= budget
  claim result == max(differences(old palette, wanted) - budget, 0)
  claim if result == 0 { palette == wanted }

  spec before = palette
  var written = 0, late = 0
  for entry, color in wanted {
    invariant written <= budget and late >= 0 and (late == 0 or written == budget)
    invariant written == differences_below(entry, before, palette)
    invariant written + late == differences_below(entry, before, wanted)
    invariant if late == 0 {
      every done in 0..entry { palette[done] == wanted[done] }
    }

    if palette[entry] == color { continue }
    if written < budget {
      palette[entry] = color
      written += 1
    } else {
      late += 1
    }
  }

  late
}
