import random

fn sample() -> Cartridge {
  program = Program {
    schedules: [[0x102030], [0xFF0000, 0xFF0000, 0x0000FF]],
    taps: [
      Tap { counter: 0, offset: 0 },
      Tap { counter: 1, offset: 0 },
      Tap { counter: 1, offset: 2 },
    ],
  }

  Cartridge { width: 3, height: 1, frame_time: 10, write_budget: 256, program, picture: [2, 0, 1] }
}

const sample_header: List<u8> = ['S', 'T', 'I', 'L', 1, 3, 0, 1, 0, 10, 0, 0, 1]

fn sealed(take body: List<u8>) -> List<u8> {
  body.put_le32(crc.crc32(0, body))
  body
}

test "the format, worked by hand" {
  still: List<u8> = [1, 0x10, 0x20, 0x30]
  ring: List<u8> = [2, 2, 0, 0xFF, 0, 0, 2, 0, 0, 0xFF, 1]
  file = sealed(concat([sample_header, still, ring, [3, 0, 0, 3, 2, 0, 0], [2, 0, 1]]))
  expect encode(sample()) == file
  expect decode(file) == sample()
}

test "the listing" {
  expect listing(sample().program) == """
    000 still #102030
        ring of 3: #ff0000x2 #0000ff
    001   tap +0
    002   tap +2

    """
}

test "a program reads back, with holds too long for one run" (seed: u32) {
  var rng = random.new(seed), schedules = List<Schedule>(), taps = List<Tap>()
  for counter in 0..1 + rng.below(4) {
    var colors = List<Color>()
    for _ in 0..2 + rng.below(3) {
      colors.grow_by(rng.choice([1, 2, 255, 256, 600]) else 1, Color(rng.below(1 << 24)))
    }

    for _ in 0..1 + rng.below(3) {
      taps.push(Tap { counter, offset: u16(rng.below(colors.size)) })
    }

    schedules.push(colors)
  }

  cartridge = Cartridge { ..sample(), program: Program { schedules, taps }, picture: [0, 0, 0] }
  expect decode(encode(cartridge)) == cartridge
}

test "entries that share a ring needn't be next to each other" {
  taps = [(1, 2), (0, 5), (1, 1)].map(((counter, offset)) => Tap { counter, offset: u16(offset) })
  program = Program { ..sample().program, taps }
  expect decode(encode(Cartridge { ..sample(), program })).program.tracks() == program.tracks()
}

test "any change to a byte, and any cut, is refused" {
  file = encode(sample())
  for at in 0..file.size {
    var changed = copy file
    changed[at] ^= 0x10
    expect decode(changed) fails _
    expect decode(file[..at]) fails _
  }
}

test "a good checksum doesn't excuse an impossible cartridge" {
  header = sample_header
  still: List<u8> = [1, 0, 0, 0]
  expect decode(sealed(concat([header, still, [0, 0, 0, 0]]))) succeeds
  expect decode(sealed(concat([header, still, [0, 0, 1, 0]]))) fails :bad_picture
  expect decode(sealed(concat([header, still, [0, 0, 0]]))) fails :bad_picture
  expect decode(sealed(concat([header, still.repeat(257), [0, 0, 0, 0]]))) fails :bad_program
  expect decode(sealed(concat([header, [3, 0, 0, 0, 0, 0, 0]]))) fails :bad_program
  expect decode(sealed(concat([header, [2, 0, 0, 0]]))) fails :bad_program
  expect decode(sealed(concat([header, [9]]))) fails :bad_program
  expect decode(sealed(concat([header, [2, 2, 0, 0, 0, 0, 0, 0, 0, 0, 1, 0]]))) fails :bad_program
  too_long = concat([[2, 2, 1], [u8(0), 0, 0, 255].repeat(258)])
  expect decode(sealed(concat([header, too_long, [3, 0, 0, 0, 0, 0, 0]]))) fails :bad_program
  expect decode(sealed(concat([signature, [0, 0, 1, 0, 1, 0, 0, 0]]))) fails :bad_header
}
