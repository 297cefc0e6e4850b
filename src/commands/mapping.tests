// What the map shows. The tests of where it may go are in map_file.tests.
import random { Rng }
import server/scenarios { CommandResult, read_file_bytes, run_command, write_file }
import ../canvas { Ink, clear }
import ../sketches {
  Sketch, drawn_at, plain_retimed, plain_size, plain_squared_error, random_loop_time,
  random_sketches, row, still,
}
import ./harness { compile_command, compile_grays, map_colors, message, play_as_ppm, with_tool }

test "the map shows each error's color" with scenarios {
  with_tool(() => {
    command = compile_grays()
    expect run_command("{command} --colors 1 --protect 0,0,1,1 --map map.gif") == CommandResult {
      stdout: """
        picture    5x1, 100 ms a frame, repeating after 1 frame
        histories  5, with up to 0 changing in one frame
        palette    1 of 1 entries, with up to 0 of 128 writes in one frame
        program    5 bytes, with 0 counters and 0 shifted copies

        Approximated: 4 histories, in 4 of 5 pixels. No protected pixel is among them.

        history at   pixels  error  within           shown as
        4,0               1  16.00  4,0,1,1          entry 0, merged into the history at 0,0
        3,0               1  15.00  3,0,1,1          entry 0, merged into the history at 0,0
        2,0               1   4.00  2,0,1,1          entry 0, merged into the history at 0,0
        1,0               1   3.00  1,0,1,1          entry 0, merged into the history at 0,0

        """,
    }

    expect map_colors("map.gif", 5, 1) == [0x000000, 0x0000FF, 0xFFFF00, 0xFFFF00, 0xFF0000]
  })
}

test "an error weighs red, green and blue as 3, 4 and 2" with scenarios {
  with_tool(() => {
    write_file("krgb.gif", still(4, [0x000000, 0x1C0000, 0x001C00, 0x00001C]).gif())
    command = "compile krgb.gif --colors 1 --protect 0,0,1,1 -o c --map m"
    expect run_command(command) == CommandResult {
      stdout: """
        picture    4x1, 100 ms a frame, repeating after 1 frame
        histories  4, with up to 0 changing in one frame
        palette    1 of 1 entries, with up to 0 of 128 writes in one frame
        program    5 bytes, with 0 counters and 0 shifted copies

        Approximated: 3 histories, in 3 of 4 pixels. No protected pixel is among them.

        history at   pixels  error  within           shown as
        2,0               1  18.67  2,0,1,1          entry 0, merged into the history at 0,0
        1,0               1  16.17  1,0,1,1          entry 0, merged into the history at 0,0
        3,0               1  13.20  3,0,1,1          entry 0, merged into the history at 0,0

        """,
    }

    expect map_colors("m", 4, 1) == [0x000000, 0xFF0000, 0xFF0000, 0xFFFF00]
  })
}

test "the map is a loop like any other" with scenarios {
  with_tool(() => {
    expect run_command("{compile_grays()} --colors 1 --protect 0,0,1,1 --map map.gif").exit_code
      == 0
    expect run_command("compile map.gif -o map.cart") == CommandResult {
      stdout: """
        picture    5x1, 100 ms a frame, repeating after 1 frame
        histories  4, with up to 0 changing in one frame
        palette    4 of 256 entries, with up to 0 of 128 writes in one frame
        program    17 bytes, with 0 counters and 0 shifted copies

        Every frame matches the original exactly.

        """,
    }

    expect run_command("list map.cart").stdout
      == "000 still #000000\n001 still #0000ff\n002 still #ffff00\n003 still #ff0000\n"
  })
}

test "the map can be given back as a mask" with scenarios {
  with_tool(() => {
    command = compile_grays()
    expect run_command("{command} --colors 1 --protect 0,0,1,1 --map map.gif").exit_code == 0
    expect run_command("{command} --colors 3 --mask map.gif --map second.gif")
      == message(1, "the protected areas alone need 4 entries, and 0 writes in one frame")
    expect run_command("compile second.gif -o second.cart")
      == message(2, "second.gif: no such file or folder")
  })
}

test "an exact scene gets an all-black map, though it's retimed" with scenarios {
  with_tool(() => {
    write_file("blink.gif", row([[0x102030, 0x706050, 0x706050], [clear, clear, 0x706050]]).gif())
    expect run_command("compile blink.gif --length 600 -o c --map clean.gif") == CommandResult {
      stdout: """
        picture    2x1, 100 ms a frame, repeating after 6 frames
        histories  2, with up to 2 changing in one frame
        palette    2 of 256 entries, with up to 2 of 128 writes in one frame
        program    29 bytes, with 2 counters and 0 shifted copies
        retimed    blink.gif from 300 to 600 ms, with frames of 200 ms

        Every frame matches the retimed loops exactly.

        """,
    }

    expect map_colors("clean.gif", 2, 1) == [0, 0]
    expect run_command("compile blink.gif --mask clean.gif -o masked.cart")
      == message(2, "clean.gif: the mask marks no pixel")
  })
}

// An error prints as 4.00 from 3.995 up.
fn plain_map_color(drawn: [u32], played: [u32]) -> Ink {
  if played == drawn { return 0x000000 }
  error = plain_squared_error(drawn, played).sqrt()
  if error >= 15.995 { 0xFF0000 } else if error >= 3.995 { 0xFFFF00 } else { 0x0000FF }
}

// Their colors are dim, so that the errors fall on each side of 4 and 16.
fn random_dim_sketches(edit rng: Rng) -> List<Sketch> {
  var drawn = random_sketches(edit rng)
  for edit sketch in drawn {
    for edit frame in sketch.frames {
      for edit ink in frame {
        if ink != clear { ink = 0x010101 * (ink % 37) }
      }
    }
  }

  drawn
}

test "a random scene's map says how it plays, and changes nothing else" (seed: u32) with scenarios {
  var rng = random.new(seed)
  drawn = random_dim_sketches(edit rng)
  (width, height) = plain_size(drawn)
  frame_time = [1, 2, 4, 9][rng.below(4)]  // Each divides the repeat, as it has to.
  retimed = drawn.map(sketch => Sketch {
    ..sketch,
    delays: plain_retimed(sketch.delays, frame_time, random_loop_time, none) else panic("it fits"),
  })

  timing = "--frame {10 * frame_time} --repeat {10 * random_loop_time}"
  limits = "--colors {1 + rng.below(8)} --writes {1 + rng.below(5)} --protect 0,0,1,1"
  listing = ["", " --all"][rng.below(2)]
  with_tool(() => {
    command = "{compile_command(drawn)} {timing} {limits}{listing}"
    without = run_command(command)
    cartridge = read_file_bytes("c")
    write_file("c", "")
    expect without.exit_code == 0 and run_command("{command} --map m") == without
    expect read_file_bytes("c") == cartridge

    played = play_as_ppm("c", width, height, random_loop_time / frame_time + 1)
    for pixel, color in map_colors("m", width, height) {
      original = List.filled_by(played[pixel].size, frame => {
        drawn_at(retimed, pixel % width, pixel / width, frame * frame_time)
      })

      expect color == plain_map_color(original, played[pixel])
    }
  })
}
