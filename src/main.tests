// Loops go all the way from drawing to playing. The tests of each command are in src/commands/.
import random { Rng }
import server/scenarios { CommandResult, read_file_bytes, run_command, write_file }
import ./canvas { Ink, clear }
import ./commands/harness {
  compile_command, compile_phases, contents, message, play_as_ppm, with_tool,
}
import ./sketches {
  Sketch, drawn_histories, plain_frame_time, plain_needs, plain_size, random_sketches,
}

test "two loops compile, and play until they line up again" with scenarios {
  with_tool(() => {
    expect run_command("compile wave.gif lamp.gif -o c").exit_code == 0
    expect run_command("list c").stdout == """
          ring of 3: #000001 #000002 #000003
      000   tap +0
      001   tap +2
          ring of 6: #000001 #ff0000 #000003 #ff0000 #000002 #ff0000
      002   tap +1

      """

    expect run_command("play c -o out.gif") == CommandResult {}
    played = Layer.from_gif(contents("out.gif"))
    expect played.delays == [10; 6]
    expect played.history_of.map(id => played.histories[id])
      == [[1, 2, 3, 1, 2, 3], [0xFF0000, 3, 0xFF0000, 2, 0xFF0000, 1], [3, 1, 2, 3, 1, 2]]
  })
}

test "two phases of one loop share a ring" with scenarios {
  with_tool(() => {
    expect run_command("{compile_phases()} -o c") == CommandResult {
      stdout: """
        picture    2x1, 100 ms a frame, repeating after 3 frames
        histories  2, with up to 2 changing in one frame
        palette    2 of 256 entries, with up to 2 of 128 writes in one frame
        program    22 bytes, with 1 counter and 1 shifted copy

        Every frame matches the original exactly.

        """,
    }

    expect run_command("list c") == CommandResult {
      stdout: "    ring of 3: #414141 #424242 #434343\n000   tap +0\n001   tap +1\n",
    }

    pictures = ["AAABBB", "BBBCCC", "CCCAAA", "AAABBB"].map(pixels => "P6\n2 1\n255\n{pixels}")
    expect run_command("play c --ppm --frames 4 -o -")
      == CommandResult { stdout: pictures.join("") }
  })
}

test "loops can be placed, and played as PPM" with scenarios {
  with_tool(() => {
    expect run_command("compile wave.gif wave.gif --at 0,0 --at 1,0 -o c").exit_code == 0
    expect run_command("play c --ppm --frames 2 -o -").stdout
      == "P6\n4 1\n255\n\0\0\x01\0\0\x01\0\0\x02\0\0\x03P6\n4 1\n255\n\0\0\x02\0\0\x02\0\0\x03\0\0\x01"
  })
}

test "a loop can be placed lower down" with scenarios {
  with_tool(() => {
    expect run_command("compile wave.gif --at 0,1 -o c").exit_code == 0
    expect play_as_ppm("c", 3, 2, 2) == [[0, 0], [0, 0], [0, 0], [1, 2], [2, 3], [3, 1]]
  })
}

// Adds some rectangles and masks to a command, and returns which pixels they mark. A mask that
// comes out blank has to be refused, and is then left out.
fn add_random_marks(edit command: Text, width: Int, height: Int, edit rng: Rng) -> List<Bool> {
  var is_marked = List.filled(width * height, false)
  for _ in 0..rng.below(3) {
    (left, top) = (rng.below(width), rng.below(height))
    (right, bottom) = (left + 1 + rng.below(width - left), top + 1 + rng.below(height - top))
    command.add(" --protect {left},{top},{right - left},{bottom - top}")
    for y in top..bottom { is_marked[y * width + left..y * width + right].fill(true) }
  }

  for n in 0..rng.below(3) {
    blank: Ink = if rng.below(2) == 0 { clear } else { 0 }
    var frames = List.filled(2, List.filled(width * height, blank))
    for _ in 0..rng.below(3) {
      pixel = rng.below(width * height)
      frames[rng.below(2)][pixel] = 0xFFFFFF
      is_marked[pixel] = true
    }

    write_file("mask{n}.gif", Sketch { width, delays: [10, 10], frames }.gif())
    if frames.flatten().all(ink => ink == blank) {
      expect run_command("{command} --mask mask{n}.gif")
        == message(2, "mask{n}.gif: the mask marks no pixel")
      expect read_file_bytes("c") is none
    } else {
      command.add(" --mask mask{n}.gif")
    }
  }

  is_marked
}

test "random loops, placed and protected, play as they were drawn" (seed: u32) with scenarios {
  var rng = random.new(seed)
  drawn = random_sketches(edit rng)
  (width, height) = plain_size(drawn)
  original = drawn_histories(drawn)
  with_tool(() => {
    var command = compile_command(drawn)
    is_marked = add_random_marks(edit command, width, height, edit rng)
    marked = List.filled_by(original.size, pixel => pixel).filter(pixel => is_marked[pixel])
    least = plain_needs(marked.map(pixel => original[pixel]))
    if least.entries > 1 {
      expect run_command("{command} --colors {least.entries - 1}")
        == message(1, "the protected areas alone need {least}")
      expect read_file_bytes("c") is none
    }

    entries = max(least.entries, 1)
    expect run_command("{command} --colors {entries} --writes {least.writes}").exit_code == 0
    played = play_as_ppm("c", width, height, original[0].size)
    expect marked.all(pixel => played[pixel] == original[pixel])
    expect plain_needs(played).entries <= entries and plain_needs(played).writes <= least.writes

    all = plain_needs(original)
    expect run_command("{command} --colors {all.entries} --writes {all.writes}").exit_code == 0
    expect play_as_ppm("c", width, height, original[0].size) == original

    // A GIF can't have a picture for each 10 ms frame. commands/play.tests has those scenes.
    if plain_frame_time(drawn) == 1 { return }
    expect run_command("play c --frames {original[0].size} -o out.gif").exit_code == 0
    gif = Layer.from_gif(contents("out.gif"))
    expect gif.width == width and gif.delays.all(delay => delay == plain_frame_time(drawn))
    expect gif.history_of.map(id => gif.histories[id].map(ink => u32(ink))) == original
  })
}
