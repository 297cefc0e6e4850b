// What --frame, --length and --repeat do.
import random { Rng }
import server/scenarios { CommandResult, read_file_bytes, run_command, write_file }
import ../canvas { Ink, clear }
import ../cartridge
import ../rom
import ../sketches {
  Sketch, drawn_at, plain_frame_time, plain_retimed, plain_size, random_long_sketches,
  random_sketches, row, still,
}
import ./harness {
  compile_command, contents, late_warning, message, play_as_ppm, too_long, with_tool,
  write_five_loops,
}

// What the report says after its `program` line.
fn report_end(command: Str) -> Text {
  result = run_command(command)
  expect result.exit_code == 0 and result.stderr == ""
  result.stdout.lines()[4..].join("\n")
}

const matches_retimed = "\n\nEvery frame matches the retimed loops exactly."

test "a loop whose delays change is retimed, though its length stays" with scenarios {
  with_tool(() => {
    write_file("flash.gif", Sketch { ..row([[1, 2, 3]]), delays: [98, 2, 100] }.gif())
    expect report_end("compile wave.gif ./flash.gif --frame 100 -o c")
      == "retimed    ./flash.gif from 2,000 to 2,000 ms, with frames of 100 to 1,000 ms"
        + matches_retimed
    expect play_as_ppm("c", 3, 1, 20)[0] == List.filled(10, u32(1)) + [2] + [3; 9]
  })
}

test "the report writes an odd name as a message does" with scenarios {
  name = "café\x1b.gif"
  with_tool(() => {
    write_file(name, row([[1, 2]]).gif())
    expect report_end("compile {name} --length 400 -o c")
      .starts_with("retimed    café\\x1b.gif from")
    expect run_command("compile {name} --length 100 -o c").stderr.contains(" café\\x1b.gif: ")
  })
}

test "a shorter frame that divides the delays retimes nothing" with scenarios {
  with_tool(() => {
    expect report_end("compile wave.gif --frame 50 -o c")
      == "\nEvery frame matches the original exactly."
    expect play_as_ppm("c", 3, 1, 6)[0] == [1, 1, 2, 2, 3, 3]
  })
}

test "an approximated scene lists its retimed loops too, but no mask" with scenarios {
  with_tool(() => {
    write_file("mask.gif", row([[9, 0], [0, 0], [0, 0]]).gif())
    expect report_end("compile wave.gif --frame 655350 --colors 1 --mask mask.gif -o c")
        .lines()[..3]
      == [
        "retimed    wave.gif from 300 to 1,966,050 ms, with frames of 655,350 ms",
        "",
        "Approximated: 2 histories, in 2 of 3 pixels. No protected pixel is among them.",
      ]
  })
}

test "a time that isn't a multiple of 10 ms, from 10 to 655,350, is refused" with scenarios {
  option = each("--frame", "--length", "--repeat")
  time = each("0", "5", "75", "655360", "-10", "1e2", "100ms", "99999999999999999990")
  with_tool(() => {
    result = run_command("compile wave.gif {option} {time} -o c")
    expect result.exit_code == 2 and result.stdout == "" and result.stderr.contains(option)
    expect read_file_bytes("c") is none
  })
}

test "a new delay of 10 ms really is 10 ms" with scenarios {
  with_tool(() => {
    expect run_command("compile wave.gif --frame 10 --length 30 -o c").stdout
      .starts_with("picture    3x1, 10 ms a frame, repeating after 3 frames\n")
    expect play_as_ppm("c", 3, 1, 4)[0] == [1, 2, 3, 1]
    expect run_command("play c -o out.gif") == message(0, late_warning)
  })
}

test "lengths leave the frame as the drawn delays have it" with scenarios {
  with_tool(() => {
    command = "compile wave.gif lamp.gif --length 600 --length 400 -o c"
    expect run_command(command).stdout.contains("100 ms a frame")
    expect report_end(command)
      == "retimed    wave.gif from 300 to 600 ms, with frames of 200 ms\n"
        + "retimed    lamp.gif from 200 to 400 ms, with frames of 200 ms"
        + matches_retimed
  })
}

test "a length that isn't allowed is refused, for the first loop that has one" with scenarios {
  with_tool(() => {
    write_file("c", "")
    command = "compile wave.gif lamp.gif -o c"
    expect run_command("{command} --length 350 --length 100")
      == message(2, "wave.gif: a length of 350 ms isn't a whole number of 100 ms frames")
    expect run_command("{command} --length auto --length 100") == message(
      2,
      "lamp.gif: a length of 100 ms is too short for its 2 frames, which need at least 100 ms each",
    )

    expect scenarios.read_file("c") == ""
  })
}

test "--length is given for each loop, or not at all" with scenarios {
  with_tool(() => {
    write_file("c", "")
    command = "compile wave.gif lamp.gif -o c"
    for lengths in ["--length auto", "--length 300 --length 200 --length 300"] {
      expect run_command("{command} {lengths}")
        == message(2, "give --length once for each loop, or not at all")
    }

    expect scenarios.read_file("c") == ""
  })
}

test "--repeat lines up loops that take too long to meet" with scenarios {
  with_tool(() => {
    write_five_loops()
    command = "compile 41.gif 43.gif 47.gif --at 0,2 --at 0,2 --at 2,2 -o c"
    expect run_command("{command} --length 5300 --length auto --length auto")
      == too_long("4,2", "100 ms", "41.gif (5,300 ms), 43.gif (4,300 ms), 47.gif (4,700 ms)")
    expect run_command("{command} --repeat 4700") == CommandResult {
      stdout: """
        picture    13x3, 100 ms a frame, repeating after 47 frames
        histories  11, with up to 9 changing in one frame
        palette    11 of 256 entries, with up to 9 of 128 writes in one frame
        program    135 bytes, with 9 counters and 0 shifted copies
        retimed    41.gif from 4,100 to 4,700 ms, with frames of 100 to 200 ms
        retimed    43.gif from 4,300 to 4,700 ms, with frames of 100 to 200 ms

        Every frame matches the retimed loops exactly.

        """,
    }
  })
}

test "a still picture is never retimed, and its length is ignored" with scenarios {
  with_tool(() => {
    write_file("sky.gif", still(2, [clear, 0x404040]).gif())
    write_file("lamp.gif", row([[0x100000, 0x002000, 0x000030]]).gif())
    timing = "--frame 50 --repeat 400 --length 70 --length auto"
    expect run_command("compile sky.gif lamp.gif {timing} --protect 0,0,2,1 -o c")
      == CommandResult {
        stdout: """
          picture    2x1, 50 ms a frame, repeating after 8 frames
          histories  2, with up to 1 changing in one frame
          palette    2 of 256 entries, with up to 1 of 128 writes in one frame
          program    23 bytes, with 1 counter and 0 shifted copies
          retimed    lamp.gif from 300 to 400 ms, with frames of 100 to 150 ms

          Every frame matches the retimed loops exactly.

          """,
      }
  })
}

test "the report gives a frame of 10 ms as it is" with scenarios {
  with_tool(() => {
    write_file("lamp.gif", row([[0x100000, 0x002000, 0x000030]]).gif())
    expect run_command("compile lamp.gif --frame 10 --length 30 -o c") == CommandResult {
      stdout: """
        picture    1x1, 10 ms a frame, repeating after 3 frames
        histories  1, with up to 1 changing in one frame
        palette    1 of 256 entries, with up to 1 of 128 writes in one frame
        program    19 bytes, with 1 counter and 0 shifted copies
        retimed    lamp.gif from 300 to 30 ms, with frames of 10 ms

        Every frame matches the retimed loops exactly.

        """,
    }
  })
}

test "a repeat that's too short for a loop's frames is refused" with scenarios {
  with_tool(() => {
    write_file("sky.gif", still(2, [clear, 0x404040]).gif())
    write_file("lamp.gif", row([[0x100000, 0x002000, 0x000030]]).gif())
    expect run_command("compile sky.gif lamp.gif --repeat 200 -o d") == message(
      2,
      "lamp.gif: a repeat of 200 ms is too short for its 3 frames, which need at least 100 ms each",
    )

    expect read_file_bytes("d") is none
  })
}

test "a repeat has to be a whole number of frames, whatever the lengths are" with scenarios {
  with_tool(() => {
    expect run_command("compile wave.gif --repeat 450 --length 10 -o c")
      == message(2, "--repeat 450 isn't a whole number of 100 ms frames")
    expect run_command("compile wave.gif --repeat 600 --frame 1200 -o c")
      == message(2, "--repeat 600 isn't a whole number of 1,200 ms frames")
    expect read_file_bytes("c") is none
  })
}

// Saves the demo's loops, and returns a command that compiles them.
fn compile_demo() -> Text {
  expect run_command("demo -o .") == CommandResult {}
  "compile sunset.gif waterfall.gif windows.gif"
}

test "a longer frame slows down the demo's quick loops" with scenarios {
  with_tool(() => {
    expect run_command("{compile_demo()} --frame 200 -o c") == CommandResult {
      stdout: """
        picture    320x200, 200 ms a frame, repeating after 120 frames
        histories  76, with up to 74 changing in one frame
        palette    76 of 256 entries, with up to 74 of 128 writes in one frame
        program    10,511 bytes, with 43 counters and 32 shifted copies
        retimed    waterfall.gif from 800 to 1,600 ms, with frames of 200 ms
        retimed    windows.gif from 3,000 to 6,000 ms, with frames of 200 ms

        Every frame matches the retimed loops exactly.

        """,
    }
  })
}

test "the demo's waterfall can have any length that divides the repeat" with scenarios {
  with_tool(() => {
    command = compile_demo()
    timing = "--frame 50 --repeat 12000 --length auto --length 600 --length auto"
    expect run_command("{command} {timing} -o c") == CommandResult {
      stdout: """
        picture    320x200, 50 ms a frame, repeating after 240 frames
        histories  76, with up to 74 changing in one frame
        palette    76 of 256 entries, with up to 74 of 128 writes in one frame
        program    11,842 bytes, with 52 counters and 23 shifted copies
        retimed    waterfall.gif from 800 to 600 ms, with frames of 50 to 100 ms

        Every frame matches the retimed loops exactly.

        """,
    }

    expect run_command("{command} --repeat 12000 --length auto --length 900 --length auto -o d")
      == message(2, "waterfall.gif: a length of 900 ms doesn't divide the repeat of 12,000 ms")
    expect read_file_bytes("d") is none
  })
}

test "rain over the demo compiles once it's retimed" with scenarios {
  with_tool(() => {
    command = compile_demo()
    drops = row([List.filled_by(13, frame => Ink(if frame == 0 { 0xFFFFFF } else { clear }))])
    write_file("rain.gif", Sketch { ..drops, delays: [7; 13] }.gif())
    expect run_command("{command} rain.gif -o d")
      == too_long("0,0", "10 ms", "sunset.gif (12,000 ms), rain.gif (910 ms)")
    expect report_end("{command} rain.gif --frame 50 --repeat 12000 -o d")
      == "retimed    rain.gif from 910 to 1,000 ms, with frames of 50 to 100 ms" + matches_retimed
  })
}

fn plain_retimed_line(name: Str, drawn: [Int], delays: [Int]) -> Text {
  extremes = Set.of([delays.sorted()[0], delays.sorted()[delays.size - 1]])
  frames = extremes.map(delay => (10 * delay).with_commas()).join(" to ")
  (was, now) = ((10 * drawn.sum()).with_commas(), (10 * delays.sum()).with_commas())
  "retimed    {name} from {was} to {now} ms, with frames of {frames} ms"
}

// Compiles with random timing options, and compares the outcome with the plain model's.
fn check_retiming(drawn: [Sketch], edit rng: Rng) {
  var command = compile_command(drawn), frame_time = plain_frame_time(drawn), repeat: Int? = none
  if rng.below(4) > 0 {
    frame_time = 1 + rng.below(15)
    command.add(" --frame {10 * frame_time}")
  }

  if rng.below(2) == 0 {
    time = frame_time * [3, 7, 12, 24, 30][rng.below(5)]
    repeat = time
    command.add(" --repeat {10 * time}")
  }

  var lengths = List<Int?>.filled(drawn.size, none)
  if rng.below(2) == 0 {
    for edit length in lengths {
      if rng.below(2) == 0 { length = frame_time * (2 + rng.below(5)) + rng.below(8) / 7 }
      command.add(if length is some(time) { " --length {10 * time}" } else { " --length auto" })
    }
  }

  write_file("c", "")
  result = run_command(command)
  var retimed = copy drawn, lines = List<Text>()
  for n, sketch in drawn {
    delays = plain_retimed(sketch.delays, frame_time, repeat, lengths[n]) else {
      expect result.exit_code == 2 and result.stderr.starts_with("stillwater: {n}.gif: ")
      expect result.stdout == "" and scenarios.read_file("c") == ""
      return
    }

    if delays != sketch.delays {
      lines.push(plain_retimed_line("{n}.gif", sketch.delays, delays))
    }

    retimed[n].delays = delays
  }

  original = if lines.is_empty() { "the original" } else { "the retimed loops" }
  expect result.exit_code == 0 and result.stdout.contains(", {10 * frame_time} ms a frame")
  expect result.stdout.lines()[4..].map(line => copy line)
    == lines + ["", "Every frame matches {original} exactly."]

  (width, height) = plain_size(drawn)
  for pixel, colors in play_as_ppm("c", width, height, 100) {
    for frame, color in colors {
      expect color == drawn_at(retimed, pixel % width, pixel / width, frame * frame_time)
    }
  }
}

test "random loops play as the plain model retimes them" (seed: u32) with scenarios {
  var rng = random.new(seed)
  with_tool(() => {
    for _ in 0..4 { check_retiming(random_sketches(edit rng), edit rng) }
  })
}

test "with --repeat, no scene is too long or too tangled, and each is back at its start" (seed: u32)
    with scenarios {
  var rng = random.new(seed)
  drawn = random_long_sketches(edit rng)
  frames = 514 + rng.below(300)
  limits = "--colors {1 + rng.below(6)} --writes {rng.below(4)}"
  with_tool(() => {
    timing = "--frame 40 --repeat {40 * frames}"
    result = run_command("{compile_command(drawn)} {timing} {limits} --protect 0,0,1,1")
    expect result.exit_code == 0 and not result.stdout.contains("at most")
    played = play_as_ppm("c", 5, 3, 2 * frames)
    expect played.all(colors => colors[..frames] == colors[frames..])
  })
}

test "--repeat untangles a scene whose busiest frame can't be found" with scenarios {
  repeat = each(5300, 554_400, 655_200)
  with_tool(() => {
    write_five_loops()
    loops = "37.gif 41.gif 43.gif 47.gif 53.gif"
    expect run_command("compile {loops} --colors 9 --writes 1 --repeat {repeat} -o c").exit_code
      == 0
    cartridge = rom.decode(contents("c"))
    expect cartridge.program.schedules.all(ring => repeat % (100 * ring.size) == 0)
  })
}
