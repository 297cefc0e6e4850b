// What --protect and --mask do.
import server/scenarios { CommandResult, read_file_bytes, run_command, write_file }
import ../canvas { clear }
import ../sketches { row, still }
import ./harness { compile_phases, message, play_as_ppm, with_tool }

test "the protected pixel keeps the only entry" with scenarios {
  mark = each("--protect 1,0,1,1", "--mask lamp.gif")
  with_tool(() => {
    write_file("lamp.gif", row([[clear], [9], [clear]]).gif())
    expect run_command("compile wave.gif --colors 1 {mark} -o c").exit_code == 0
    expect run_command("list c").stdout == "    ring of 3: #000001 #000002 #000003\n000   tap +1\n"
  })
}

test "the protected pixel keeps the only write" with scenarios {
  with_tool(() => {
    expect run_command("{compile_phases()} --writes 1 --protect 0,0,1,1 -o c") == CommandResult {
      stdout: """
        picture    2x1, 100 ms a frame, repeating after 3 frames
        histories  2, with up to 2 changing in one frame
        palette    2 of 256 entries, with up to 1 of 1 writes in one frame
        program    23 bytes, with 1 counter and 0 shifted copies

        Approximated: 1 history, in 1 of 2 pixels. No protected pixel is among them.

        history at   pixels  error  within           shown as
        1,0               1   0.82  1,0,1,1          entry 1, thinned to fewer writes

        """,
    }
  })
}

test "each mark counts, and just where it is" with scenarios {
  marks = each(
    "--protect 0,1,1,2 --protect 1,0,1,1",
    "--mask left.gif --mask top.gif",
    "--protect 1,0,1,1 --mask left.gif",
  )

  with_tool(() => {
    write_file("six.gif", still(2, [1, 2, 3, 4, 5, 6]).gif())
    write_file("left.gif", still(2, [0, 0, 9, 0, 9, 0]).gif())
    write_file("top.gif", still(2, [0, 9, 0, 0, 0, 0]).gif())
    expect run_command("compile six.gif --colors 2 {marks} -o c")
      == message(1, "the protected areas alone need 3 entries, and 0 writes in one frame")
    expect run_command("compile six.gif --colors 3 {marks} -o c").exit_code == 0
    expect Set.of(play_as_ppm("c", 2, 3, 1).flatten()) == Set.of<u32>([2, 3, 5])
  })
}

test "the dimmest mark is a mark" with scenarios {
  with_tool(() => {
    write_file("a.gif", row([[0x7A3030, 0x307A30]]).gif())
    write_file("dim.gif", row([[0, 1]]).gif())
    expect run_command("compile a.gif --mask dim.gif -o c") == CommandResult {
      stdout: """
        picture    1x1, 100 ms a frame, repeating after 2 frames
        histories  1, with up to 1 changing in one frame
        palette    1 of 256 entries, with up to 1 of 128 writes in one frame
        program    15 bytes, with 1 counter and 0 shifted copies

        Every frame matches the original exactly.

        """,
    }
  })
}

test "black is a mark in a mask that has transparency" with scenarios {
  with_tool(() => {
    write_file("mask.gif", still(2, [0, clear]).gif())
    expect run_command("{compile_phases()} --writes 0 --mask mask.gif -o c")
      == message(1, "the protected areas alone need 1 entry, and 1 write in one frame")
  })
}

test "protection that can't be honored is refused" with scenarios {
  with_tool(() => {
    expect run_command("compile wave.gif --writes 1 --protect 0,0,2,1 -o c")
      == message(1, "the protected areas alone need 2 entries, and 2 writes in one frame")
    expect run_command("compile wave.gif --protect 2,0,2,1 -o c")
      == message(2, "--protect 2,0,2,1: the area isn't inside the picture, which is 3x1")
    expect run_command("compile wave.gif --mask lamp.gif -o c")
      == message(2, "lamp.gif: a mask has to be the size of the picture, which is 3x1")
    expect read_file_bytes("c") is none
  })
}

test "an all-black mask is refused, whatever else is protected" with scenarios {
  others = each("", " --mask dim.gif", " --mask dim.gif --protect 0,0,1,1")
  with_tool(() => {
    write_file("black.gif", still(3, [0, 0, 0]).gif())
    write_file("dim.gif", row([[0, 0], [0, 1], [0, 0]]).gif())
    expect run_command("compile wave.gif{others} --mask black.gif -o c")
      == message(2, "black.gif: the mask marks no pixel")
    expect run_command("compile lamp.gif wave.gif --at 0,0 --at 1,0 --mask black.gif -o c")
      == message(2, "black.gif: a mask has to be the size of the picture, which is 4x1")
    expect read_file_bytes("c") is none
  })
}
