// The picture's and the palette's limits, and what `compile` says of a scene that's past them.
import random
import server/scenarios { CommandResult, read_file_bytes, run_command, write_file }
import ../canvas { Ink, clear }
import ../command_line { Position }
import ../history { shortest_loop }
import ../sketches { Sketch, plain_frame_time, random_long_sketches, row }
import ./harness { compile_command, message, too_long, with_tool, write_five_loops }

test "by default there are 256 entries and 128 writes" with scenarios {
  with_tool(() => {
    expect run_command("compile wave.gif -o c").stdout
      .contains("3 of 256 entries, with up to 3 of 128 writes")
  })
}

test "a misused --at or --colors is refused" with scenarios {
  with_tool(() => {
    expect run_command("compile wave.gif lamp.gif --at 1,1 -o c")
      == message(2, "give --at once for each loop, or not at all")
    expect run_command("compile wave.gif --at 1 -o c").exit_code == 2
    expect run_command("compile wave.gif --colors 257 -o c").exit_code == 2
    expect read_file_bytes("c") is none
  })
}

test "a scene that's larger than the console's picture is refused" with scenarios {
  with_tool(() => {
    expect run_command("compile wave.gif --at 0,4096 -o c") == message(
      1,
      "the loops reach past the console's largest picture, which is 4096 pixels a side",
    )
    expect read_file_bytes("c") is none
  })
}

test "a scene that may not fit is refused if its busiest frame can't be found" with scenarios {
  with_tool(() => {
    // Each pixel blinks with two of four loops.
    var command = "compile -o c"
    for (period, pixels) in [(107, "###..."), (109, "#..##."), (113, ".#.#.#"), (127, "..#.##")] {
      var frames = List.filled(period, List.filled(6, Ink(clear)))
      frames[0] = pixels.bytes.map(mark => Ink(if mark == '#' { period } else { clear }))
      write_file("{period}.gif", Sketch { width: 6, delays: frames.map(_ => 10), frames }.gif())
      command.add(" {period}.gif")
    }

    expect run_command("{command} --writes 5")
      == message(1, "too many loops of unrelated lengths overlap to find the busiest frame")
    expect read_file_bytes("c") is none
    expect run_command(command).stdout.contains("with at most 6 of 128 writes")
  })
}

test "a scene that plainly fits compiles, though its busiest frame can't be found" with scenarios {
  marks = each("", " --protect 0,0,11,1")
  with_tool(() => {
    write_five_loops()
    command = "compile 37.gif 41.gif 43.gif 47.gif 53.gif{marks}"
    expect run_command("{command} --writes 10 -o c") == CommandResult {
      stdout: """
        picture    11x1, 100 ms a frame, repeating after 162,490,421 frames
        histories  11, with at most 10 changing in one frame
        palette    11 of 256 entries, with at most 10 of 10 writes in one frame
        program    3,377 bytes, with 10 counters and 0 shifted copies

        Every frame matches the original exactly.

        """,
    }

    for limit in ["--writes 9", "--colors 10"] {
      expect run_command("{command} {limit} -o d")
        == message(1, "too many loops of unrelated lengths overlap to find the busiest frame")
    }

    expect read_file_bytes("d") is none
  })
}

test "a pixel that takes too long to repeat is named, with its loops" with scenarios {
  with_tool(() => {
    write_five_loops()
    expect run_command("compile 41.gif 43.gif 47.gif --at 0,2 --at 0,2 --at 2,2 -o c")
      == too_long("4,2", "100 ms", "41.gif (4,100 ms), 43.gif (4,300 ms), 47.gif (4,700 ms)")

    write_file("slow.gif", Sketch { ..row([[1, 1], [1, 2]]), delays: [65_533, 3] }.gif())
    expect run_command("compile ./slow.gif --at 1000,7 -o c")
      == too_long("1001,7", "10 ms", "./slow.gif (655,360 ms)")
    expect read_file_bytes("c") is none
  })
}

fn line_up(loops: [List<Ink>]) -> Int {
  var frames = 1
  for inks in loops { frames *= inks.size / inks.size.gcd(frames) }
  frames
}

// Plays them until they line up, looking for a frame in which they're all clear.
fn always_cover(loops: [List<Ink>]) -> Bool {
  for frame in 0..line_up(loops) {
    if loops.all(inks => inks[frame % inks.size] == clear) { return false }
  }

  true
}

fn is_refused(drawn: [Sketch]) -> Bool {
  _ = sketches.scene_of(drawn) catch _ { return true }
  false
}

fn check_refusal(drawn: [Sketch]) {
  result = run_command(compile_command(drawn))
  pixel = result.stderr.words().get(4) else panic("it names a pixel")
  place = Position.read(pixel) else panic("{pixel} isn't a pixel")
  frame_time = plain_frame_time(drawn)
  inks = drawn.map(sketch => copy shortest_loop(sketch.inks_at(place.x, place.y, frame_time)))
  shown = List
    .filled_by(drawn.size, n => n)
    .filter(n => inks[n].size > 1 and not always_cover(inks[n + 1..]))
  names = shown.map(n => "{n}.gif ({(10 * drawn[n].delays.sum()).with_commas()} ms)")
  expect result == too_long(pixel, "{10 * frame_time} ms", names.join(", "))
  expect line_up(shown.map(n => inks[n])) > 65_535
}

test "a refusal lists just the loops that change at its pixel and can be seen there" (seed: u32)
    with scenarios {
  var rng = random.new(seed)
  with_tool(() => {
    for _ in 0..30 {
      drawn = random_long_sketches(edit rng)
      if is_refused(drawn) { check_refusal(drawn) }
    }
  })
}
