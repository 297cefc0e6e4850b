// Why a cartridge reads back. Each part of the format has a spec function that gives its bytes. Its
// writer claims to write those, and its reader claims to undo that if they come next.
part of rom

import ../history

spec fn number_bytes(number: Int) -> [u8] {
  [u8(number.floor_mod(256)), u8(number.floor_div(256).floor_mod(256))]
}

spec fn color_bytes(color: Color) -> [u8] { big_endian_bytes(Int(color), 3) }
spec fn run_bytes(run: Run) -> [u8] { color_bytes(run.color) + [run.frames] }
spec fn runs_bytes(runs: [Run]) -> [u8] { number_bytes(runs.size) + runs.flat_map(run_bytes) }

spec fn instruction_bytes(instruction: Instruction) -> [u8] {
  match instruction {
    :still(color) => [1] + color_bytes(color)
    :ring(runs) => [2] + runs_bytes(runs)
    :tap(offset) => [3] + number_bytes(offset)
  }
}

spec fn code_bytes(code: [Instruction]) -> [u8] { code.flat_map(instruction_bytes) + [0] }

spec fn header_bytes(cartridge: Cartridge) -> [u8] {
  signature.bytes
    + number_bytes(cartridge.width)
    + number_bytes(cartridge.height)
    + number_bytes(cartridge.frame_time)
    + number_bytes(cartridge.write_budget)
}

spec fn is_file_of(file: [u8], cartridge: Cartridge, code: [Instruction]) -> Bool {
  file.size >= 4
    and file[..file.size - 4] == header_bytes(cartridge) + code_bytes(code) + cartridge.picture
    and little_endian(file[file.size - 4..]) == crc.crc32_of(0, file[..file.size - 4])
}

spec fn colors_in(runs: [Run]) -> [Color] {
  runs.flat_map(run => range_list(0, run.frames).map(_ => run.color))
}

spec fn is_ring(runs: [Run]) -> Bool {
  runs.size <= max_period
    and 1 <= colors_in(runs).size <= max_period
    and every run in runs { run.frames > 0 }
}

spec data Entry { colors: [Color], offset: Int }

// What some instructions have set up: how many rings, the latest of those, and the entries.
spec data Setup { is_valid: Bool, rings: Int, latest: [Color], entries: [Entry] }

spec fn Setup.then(self, instruction: Instruction) -> Setup {
  match instruction {
    :still(color) => Setup {
      is_valid: @is_valid and max(@rings, @entries.size) < max_entries,
      rings: @rings + 1,
      latest: [color],
      entries: @entries + [Entry { colors: [color], offset: 0 }],
    }
    :ring(runs) => Setup {
      is_valid: @is_valid and @rings < max_entries and is_ring(runs),
      rings: @rings + 1,
      latest: colors_in(runs),
      entries: @entries,
    }
    :tap(offset) => Setup {
      ..self,
      is_valid: @is_valid and @rings > 0 and @entries.size < max_entries,
      entries: @entries + [Entry { colors: @latest, offset }],
    }
  }
}

spec fn setup_by(code: [Instruction]) -> Setup {
  last = code.last() else return Setup { is_valid: true, rings: 0, latest: [], entries: [] }
  setup_by(code[..code.size - 1]).then(last)
}

proof fn begins_validly(code: [Instruction], count: Int) {
  require setup_by(code).is_valid, 0 <= count <= code.size
  claim setup_by(code[..count]).is_valid

  if count < code.size { begins_validly(code[..code.size - 1], count) }
}

// The taps give these entries. A still color has no use for an offset.
spec fn are_entries(entries: [Entry], schedules: [Schedule], taps: [Tap]) -> Bool {
  entries.size == taps.size and every n, tap in taps {
    tap.counter < schedules.size
      and entries[n].colors == schedules[tap.counter]
      and (entries[n].offset == tap.offset or entries[n].colors.size == 1)
  }
}

spec fn sets_up(code: [Instruction], program: Program) -> Bool {
  setup_by(code).is_valid and are_entries(setup_by(code).entries, program.schedules, program.taps)
}

// The reader has got just as far as this.
spec fn has_read(setup: Setup, schedules: [Schedule], taps: [Tap]) -> Bool {
  setup.rings == schedules.size
    and (schedules.is_empty() or setup.latest == schedules[schedules.size - 1])
    and are_entries(setup.entries, schedules, taps)
}

proof fn same_code_same_palette(code: [Instruction], a: Program, b: Program) {
  require sets_up(code, a), sets_up(code, b)
  claim a.taps.size == b.taps.size
  claim every frame: Frame { scheduled(a, frame.number) == scheduled(b, frame.number) }
}
