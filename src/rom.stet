// A cartridge as a file. Numbers are little-endian, and a color is three bytes: red, green, blue.
//
//   "STIL" 01   the signature and version
//   4 x u16     width, height, frame time and write budget
//   ...         the program, whose instructions set up the palette's entries in order
//   ...         the picture, a byte for each pixel
//   u32         the CRC-32 of all that came before
//
// The instructions are:
//
//   00                      end
//   01 color                still: the next entry always has this color
//   02 u16 (color u8)...    ring: start a counter on so many runs, each a color and its frames
//   03 u16                  tap: the next entry follows the latest counter, so many steps ahead
import crc
import cursor { Cursor }
import ./cartridge { Cartridge, FrameTime, Side, WriteBudget }
import ./program { Color, Program, Schedule, Tap, max_entries, max_period }

const signature = "STIL\x01"

pub table Damaged | message: Str {
  not_a_cartridge | "it isn't a cartridge"
  bad_checksum    | "the cartridge is damaged or cut short"
  bad_header      | "the cartridge's header is impossible"
  bad_program     | "the cartridge's program is impossible"
  bad_picture     | "the cartridge's picture doesn't match its size or its palette"
}

data Run { color: Color, frames: u8 }
type Instruction = still(Color) | ring(List<Run>) | tap(u16)

// Entries share a ring if they're next to each other, which is how the compiler lays them out.
fn instructions(program: Program) -> List<Instruction> {
  var code = List<Instruction>()
  for taps in program.taps.chunks_by(tap => tap.counter) {
    schedule = program.schedules[taps[0].counter]
    if schedule.size > 1 { code.push(:ring(runs_of(schedule))) }
    for tap in taps {
      code.push(if schedule.size > 1 { :tap(tap.offset) } else { :still(schedule[0]) })
    }
  }

  code
}

fn runs_of(schedule: Schedule) -> List<Run> {
  var runs = List<Run>()
  for held in schedule.chunks_by(color => color) {
    for part in held.chunks(255) { runs.push(Run { color: part[0], frames: u8(part.size) }) }
  }

  runs
}

pub fn encode(cartridge: Cartridge) -> List<u8> {
  var out = copy signature.bytes
  for number in [cartridge.width, cartridge.height, cartridge.frame_time, cartridge.write_budget] {
    out.put_le16(u16(number))
  }

  out.extend(encode_program(cartridge.program))
  out.extend(cartridge.picture)
  out.put_le32(crc.crc32(0, out))
  out
}

pub fn encode_program(program: Program) -> List<u8> {
  var out = List<u8>()
  for instruction in instructions(program) {
    match instruction {
      :still(color) => {
        out.push(1)
        out.extend(color.be_bytes()[1..])
      }
      :ring(runs) => {
        out.push(2)
        out.put_le16(u16(runs.size))
        for run in runs {
          out.extend(run.color.be_bytes()[1..])
          out.push(run.frames)
        }
      }
      :tap(offset) => {
        out.push(3)
        out.put_le16(offset)
      }
    }
  }

  out.push(0)
  out
}

pub fn decode(file: [u8]) -> Cartridge fails Damaged {
  claim never panics

  if not file.starts_with(signature) { fail :not_a_cartridge }
  body = file[..file.size - 4]
  if file.le32(body.size) != crc.crc32(0, body) { fail :bad_checksum }

  width = Side.of(header_number(body, 0)) else fail :bad_header
  height = Side.of(header_number(body, 1)) else fail :bad_header
  frame_time = FrameTime.of(header_number(body, 2)) else fail :bad_header
  write_budget = WriteBudget.of(header_number(body, 3)) else fail :bad_header

  var input = cursor.new(body.slice(signature.size + 8, body.size) else fail :bad_header)
  program = decode_program(edit input) catch _ { fail :bad_program }
  picture = input.rest
  if picture.size != width * height { fail :bad_picture }
  if picture.any(entry => entry >= program.taps.size) { fail :bad_picture }

  Cartridge { width, height, frame_time, write_budget, program, picture }
}

fn header_number(body: [u8], position: u8) -> Int fails Damaged {
  body.le16(signature.size + 2 * Int(position)) else fail :bad_header
}

fn decode_program(edit input: Cursor) -> Program {
  var schedules = List<Schedule>(), taps = List<Tap>()
  loop {
    match input.u8() {
      0 => return Program { schedules, taps }
      1 => {
        taps.push(Tap { counter: schedules.size, offset: 0 })
        schedules.push([decode_color(edit input)])
      }
      2 => schedules.push(decode_ring(edit input))
      3 if schedules.size > 0 =>
        taps.push(Tap { counter: schedules.size - 1, offset: input.le16() })
      else => fail Damaged.bad_program
    }

    if max(taps.size, schedules.size) > max_entries { fail Damaged.bad_program }
  }
}

fn decode_ring(edit input: Cursor) -> Schedule {
  var colors = List<Color>()
  for _ in 0..input.le16() {
    color = decode_color(edit input)
    frames = input.u8()
    if frames == 0 or colors.size + frames > max_period { fail Damaged.bad_program }
    colors.grow_by(frames, color)
  }

  Schedule.of(colors) else fail Damaged.bad_program
}

fn decode_color(edit input: Cursor) -> Color { input.be24() }

// The program as text, with an instruction on each line.
pub fn listing(program: Program) -> Text {
  var text = "", entry = 0
  for instruction in instructions(program) {
    match instruction {
      :still(color) => text.add("{entry.zero_pad(3)} still #{color.hex(6)}\n")
      :tap(offset) => text.add("{entry.zero_pad(3)}   tap +{offset}\n")
      :ring(runs) => {
        text.add("    ring of {runs.sum(run => Int(run.frames))}:")
        for run in runs {
          text.add(" #{run.color.hex(6)}")
          if run.frames > 1 { text.add("x{run.frames}") }
        }

        text.add("\n")
      }
    }

    if instruction is not :ring(_) { entry += 1 }
  }

  text
}
