// Files that can't be read as a GIF or a cartridge.
import crc
import server/scenarios { CommandResult, read_file_bytes, run_command, write_file }
import ../rom
import ../sketches { row }
import ./harness { contents, message, with_tool }

test "a loop or a mask that isn't a whole GIF is refused" with scenarios {
  with_tool(() => {
    write_file("text", "hello")
    expect run_command("compile x -o c") == message(2, "x: no such file or folder")
    expect run_command("compile text -o c") == message(2, "text: it isn't a GIF")
    write_file("cut.gif", row([[1, 2]]).gif().trim_chars(";"))
    expect run_command("compile cut.gif -o c") == message(2, "cut.gif: the GIF is cut short")
    expect run_command("compile wave.gif --mask cut.gif -o c")
      == message(2, "cut.gif: the GIF is cut short")
    expect read_file_bytes("c") is none
  })
}

test "nothing outside a GIF's size, or after its end, is part of the loop" with scenarios {
  with_tool(() => {
    // The GIF is one pixel wide, and its second frame draws just to the right of that.
    header = concat(["GIF89a", [1, 0, 1, 0, 0x80, 0, 0], "AAABBB"])
    first: List<u8> = [',', 0, 0, 0, 0, 1, 0, 1, 0, 0, 2, 2, 0x44, 1, 0]
    second: List<u8> = [',', 1, 0, 0, 0, 1, 0, 1, 0, 0, 2, 2, 0x4C, 1, 0]
    write_file("odd.gif", concat([header, first, second, ";", row([[1, 2, 3]]).gif()]))
    expect run_command("compile odd.gif -o c") == CommandResult {
      stdout: """
        picture    1x1, 100 ms a frame, repeating after 1 frame
        histories  1, with up to 0 changing in one frame
        palette    1 of 256 entries, with up to 0 of 128 writes in one frame
        program    5 bytes, with 0 counters and 0 shifted copies

        Every frame matches the original exactly.

        """,
    }
  })
}

test "a file that isn't a cartridge isn't played" with scenarios {
  with_tool(() => {
    expect run_command("play wave.gif -o c") == message(2, "wave.gif: it isn't a cartridge")
    expect read_file_bytes("c") is none
  })
}

// Damage by chance never gets past the checksum, so this mends that.
test "a forged cartridge is refused, or else it lists and plays" (at: u8, byte: u8) with scenarios {
  with_tool(() => {
    expect run_command("compile wave.gif lamp.gif --at 0,0 --at 0,1 -o c").exit_code == 0
    var forged = contents("c")
    forged.truncate(forged.size - 4)
    forged[at % forged.size] = byte
    forged.put_le32(crc.crc32(0, forged))
    write_file("c", forged)

    refusal: Text? = {
      _ = rom.decode(forged)
      none
    } catch e {
      "c: {e.message}"
    }

    for command in ["list c", "play c --frames 7 -o gif", "play c --frames 7 --ppm -o ppm"] {
      result = run_command(command)
      expect if refusal is some(text) { result == message(2, text) } else { result.exit_code == 0 }
    }
  })
}
