// A cartridge as a file. Numbers are little-endian, and a color is three bytes: red, green, blue.
//
//   "STIL" 01   the signature and version
//   4 x u16     width, height, frame time and write budget
//   ...         the program, whose instructions set up the palette's entries in order
//   ...         the picture, a byte for each pixel
//   u32         the CRC-32 of all that came before
//
// The instructions are:
//
//   00                      end
//   01 color                still: the next entry always has this color
//   02 u16 (color u8)...    ring: start a counter on so many runs, each a color and its frames
//   03 u16                  tap: the next entry follows the latest counter, so many steps ahead
part proofs/rom

import crc
import cursor { Cursor }
import ./cartridge { Cartridge, FrameTime, Side, WriteBudget }
import ./history { Frame }
import ./program { Color, Program, Schedule, Tap, max_entries, max_period, scheduled }

// Every cartridge begins with this, even if the rest is damaged.
pub const signature = "STIL\x01"

pub table Damaged | message: Str {
  not_a_cartridge | "it isn't a cartridge"
  bad_checksum    | "the cartridge is damaged or cut short"
  bad_header      | "the cartridge's header is impossible"
  bad_program     | "the cartridge's program is impossible"
  bad_picture     | "the cartridge's picture doesn't match its size or its palette"
}

data Run { color: Color, frames: u8 }
type Instruction = still(Color) | ring(List<Run>) | tap(u16)

// Entries share a ring if they're next to each other, which is how the compiler lays them out.
fn instructions(program: Program) -> List<Instruction> {
  claim sets_up(result, program)

  var code = List<Instruction>()
  for entry, tap in program.taps {
    invariant setup_by(code).is_valid and min(entry, 1) <= setup_by(code).rings <= entry
    invariant are_entries(setup_by(code).entries, program.schedules, program.taps[..entry])
    invariant entry == 0
      or setup_by(code).latest == program.schedules[program.taps[entry - 1].counter]

    schedule = program.schedules[tap.counter]
    if schedule.size == 1 {
      code.push(:still(schedule[0]))
      continue
    }

    if entry == 0 or program.taps[entry - 1].counter != tap.counter {
      code.push(:ring(runs_of(schedule)))
    }

    code.push(:tap(tap.offset))
  }

  code
}

fn runs_of(schedule: Schedule) -> List<Run> {
  claim colors_in(result) == schedule and is_ring(result)

  var runs = List<Run>(), latest = Run { color: schedule[0], frames: 0 }
  for frame, color in schedule {
    // With the one that's still growing, the runs give the frames so far.
    invariant colors_in(runs + [latest]) == schedule[..frame]
    invariant runs.size + Int(latest.frames > 0) <= frame and every run in runs { run.frames > 0 }
    invariant latest.frames > 0 or (frame == 0 and latest.color == schedule[0])

    if color != latest.color or latest.frames == 255 {
      runs.push(latest)
      latest = Run { color, frames: 0 }
    }

    latest.frames += 1
  }

  runs.push(latest)
  runs
}

pub fn encode(cartridge: Cartridge) -> List<u8> {
  // Any cartridge that's saved loads again, and plays as it did.
  claim decode(result) returns loaded and loaded.plays_like(cartridge)

  var out = copy signature.bytes
  for number in [cartridge.width, cartridge.height, cartridge.frame_time, cartridge.write_budget] {
    out.put_le16(u16(number))
  }

  out.extend(encode_program(cartridge.program))
  out.extend(cartridge.picture)
  out.put_le32(crc.crc32(0, out))

  spec code = instructions(cartridge.program)
  prove is_file_of(out, cartridge, code) and sets_up(code, cartridge.program)
  prove decode(out) returns loaded and loaded.plays_like(cartridge) by {
    same_code_same_palette(code, decode(out).program, cartridge.program)
  }

  out
}

pub fn encode_program(program: Program) -> List<u8> {
  claim result == code_bytes(instructions(program))

  var out = List<u8>()
  code = instructions(program)
  for instruction in code { put_instruction(edit out, instruction) }

  out.push(0)
  out
}

fn put_instruction(edit out: List<u8>, instruction: Instruction) {
  claim out == old out + instruction_bytes(instruction)

  match instruction {
    :still(color) => {
      out.push(1)
      put_color(edit out, color)
    }
    :ring(runs) => {
      out.push(2)
      put_runs(edit out, runs)
    }
    :tap(offset) => {
      out.push(3)
      out.put_le16(offset)
    }
  }
}

fn put_runs(edit out: List<u8>, runs: [Run]) {
  claim out == old out + runs_bytes(runs)

  out.put_le16(u16(runs.size))
  for n, run in runs {
    invariant out == old out + number_bytes(runs.size) + runs[..n].flat_map(run_bytes)

    put_color(edit out, run.color)
    out.push(run.frames)
  }
}

fn put_color(edit out: List<u8>, color: Color) {
  claim out == old out + color_bytes(color)

  out.extend(color.be_bytes()[1..])
}

pub fn decode(file: [u8]) -> Cartridge fails Damaged {
  claim never panics
  claim terminates
  claim every saved: Cartridge {
    every code: List<Instruction> {
      if is_file_of(file, saved, code) and sets_up(code, saved.program) {
        succeeds
          and sets_up(code, result.program)
          and result.picture == saved.picture
          and result.width == saved.width
          and result.height == saved.height
          and result.frame_time == saved.frame_time
          and result.write_budget == saved.write_budget
      }
    }
  }

  if not file.starts_with(signature) { fail :not_a_cartridge }
  body = file[..file.size - 4]
  if file.le32(body.size) != crc.crc32(0, body) { fail :bad_checksum }

  width = Side.of(header_number(body, 0)) else fail :bad_header
  height = Side.of(header_number(body, 1)) else fail :bad_header
  frame_time = FrameTime.of(header_number(body, 2)) else fail :bad_header
  write_budget = WriteBudget.of(header_number(body, 3)) else fail :bad_header

  var input = cursor.new(body.slice(signature.size + 8, body.size) else fail :bad_header)
  program = decode_program(edit input) catch _ { fail :bad_program }
  picture = input.rest
  if picture.size != width * height { fail :bad_picture }
  if picture.any(entry => entry >= program.taps.size) { fail :bad_picture }

  Cartridge { width, height, frame_time, write_budget, program, picture }
}

fn header_number(body: [u8], position: u8) -> Int fails Damaged {
  body.le16(signature.size + 2 * Int(position)) else fail :bad_header
}

fn decode_program(edit input: Cursor) -> Program {
  claim every code: List<Instruction> {
    if (old input.rest).starts_with(code_bytes(code)) and setup_by(code).is_valid {
      succeeds and sets_up(code, result) and old input.rest == code_bytes(code) + input.rest
    }
  }

  var schedules = List<Schedule>(), taps = List<Tap>()
  spec var count = 0
  loop {
    invariant count >= 0 and max(taps.size, schedules.size) <= max_entries
    invariant every tap in taps { tap.counter < schedules.size }
    invariant every code: List<Instruction> {
      if (old input.rest).starts_with(code_bytes(code)) and setup_by(code).is_valid {
        count <= code.size
          and has_read(setup_by(code[..count]), schedules, taps)
          and old input.rest == code[..count].flat_map(instruction_bytes) + input.rest
      }
    }

    prove every code: List<Instruction> {
      if (old input.rest).starts_with(code_bytes(code)) and setup_by(code).is_valid {
        if count == code.size {
          input.rest.starts_with([0])
        } else {
          input.rest.starts_with(instruction_bytes(code[count]))
            and setup_by(code[..count]).then(code[count]).is_valid
            and setup_by(code[..count + 1]) == setup_by(code[..count]).then(code[count])
        }
      }
    } by {
      if count < code.size { begins_validly(code, count + 1) }
    }

    instruction = decode_instruction(edit input) else return Program { schedules, taps }
    carry_out(instruction, edit schedules, edit taps)
    spec count += 1
  }
}

// Returns none for the end.
fn decode_instruction(edit input: Cursor) -> Instruction? {
  claim if succeeds { input.remaining() < old input.remaining() }
  claim if (old input.rest).starts_with([0]) {
    succeeds and result is none and old input.rest == [0] + input.rest
  }

  claim every instruction: Instruction {
    if (old input.rest).starts_with(instruction_bytes(instruction))
        and (instruction is not :ring(runs) or is_ring(runs)) {
      succeeds
        and result == instruction
        and old input.rest == instruction_bytes(instruction) + input.rest
    }
  }

  match input.u8() {
    0 => none
    1 => :still(decode_color(edit input))
    2 => :ring(decode_runs(edit input))
    3 => :tap(input.le16())
    else => fail Damaged.bad_program
  }
}

fn decode_runs(edit input: Cursor) -> List<Run> {
  claim input.remaining() <= old input.remaining()
  claim every runs: List<Run> {
    if (old input.rest).starts_with(runs_bytes(runs)) and runs.size <= max_period {
      succeeds and result == runs and old input.rest == runs_bytes(runs) + input.rest
    }
  }

  count = Int(input.le16())
  var found = List<Run>()
  for n in 0..count {
    invariant every runs: List<Run> {
      if (old input.rest).starts_with(runs_bytes(runs)) and runs.size <= max_period {
        count == runs.size
          and found == runs[..n]
          and old input.rest == number_bytes(count) + runs[..n].flat_map(run_bytes) + input.rest
      }
    }

    found.push(decode_run(edit input))
  }

  found
}

fn decode_run(edit input: Cursor) -> Run {
  claim input.remaining() <= old input.remaining()
  claim every run: Run {
    if (old input.rest).starts_with(run_bytes(run)) {
      succeeds and result == run and old input.rest == run_bytes(run) + input.rest
    }
  }

  color = decode_color(edit input)
  Run { color, frames: input.u8() }
}

fn decode_color(edit input: Cursor) -> Color { input.be24() }

fn carry_out(instruction: Instruction, edit schedules: List<Schedule>, edit taps: List<Tap>)
    fails Damaged {
  proved require every tap in taps { tap.counter < schedules.size }
  proved require max(taps.size, schedules.size) <= max_entries
  claim if succeeds {
    max(taps.size, schedules.size) <= max_entries
      and every tap in taps { tap.counter < schedules.size }
  }

  claim every setup: Setup {
    if has_read(setup, old schedules, old taps) and setup.then(instruction).is_valid {
      succeeds and has_read(setup.then(instruction), schedules, taps)
    }
  }

  match instruction {
    :still(color) => {
      taps.push(Tap { counter: schedules.size, offset: 0 })
      schedules.push([color])
    }
    :ring(runs) => schedules.push(ring_of(runs))
    :tap(offset) if schedules.size > 0 => taps.push(Tap { counter: schedules.size - 1, offset })
    :tap(_) => fail :bad_program
  }

  if max(taps.size, schedules.size) > max_entries { fail :bad_program }
}

fn ring_of(runs: [Run]) -> Schedule fails Damaged {
  claim if is_ring(runs) { succeeds and result == colors_in(runs) }

  var colors = List<Color>()
  for n, run in runs {
    invariant colors == colors_in(runs[..n])

    if run.frames == 0 or colors.size + run.frames > max_period { fail :bad_program }
    colors.grow_by(run.frames, run.color)
  }

  Schedule.of(colors) else fail :bad_program
}

// The program as text, with an instruction on each line.
pub fn listing(program: Program) -> Text {
  var text = "", entry = 0
  for instruction in instructions(program) {
    match instruction {
      :still(color) => text.add("{entry.zero_pad(3)} still #{color.hex(6)}\n")
      :tap(offset) => text.add("{entry.zero_pad(3)}   tap +{offset}\n")
      :ring(runs) => {
        text.add("    ring of {runs.sum(run => Int(run.frames))}:")
        for run in runs {
          text.add(" #{run.color.hex(6)}")
          if run.frames > 1 { text.add("x{run.frames}") }
        }

        text.add("\n")
      }
    }

    if instruction is not :ring(_) { entry += 1 }
  }

  text
}
