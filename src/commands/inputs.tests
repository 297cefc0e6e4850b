// Files that can't be read as a GIF or a cartridge.
import crc
import server/scenarios { read_file_bytes, run_command, write_file }
import ../rom
import ../sketches { row }
import ./harness { contents, message, with_tool }

test "a loop or a mask that isn't a whole GIF is refused" with scenarios {
  with_tool(() => {
    write_file("text", "hello")
    expect run_command("compile x -o c") == message(2, "x: no such file or folder")
    expect run_command("compile text -o c") == message(2, "text: it isn't a GIF")
    write_file("cut.gif", row([[1, 2]]).gif().trim_chars(";"))
    expect run_command("compile cut.gif -o c") == message(2, "cut.gif: the GIF is cut short")
    expect run_command("compile wave.gif --mask cut.gif -o c")
      == message(2, "cut.gif: the GIF is cut short")
    expect read_file_bytes("c") is none
  })
}

test "a file that isn't a cartridge isn't played" with scenarios {
  with_tool(() => {
    expect run_command("play wave.gif -o c") == message(2, "wave.gif: it isn't a cartridge")
    expect read_file_bytes("c") is none
  })
}

// Damage by chance never gets past the checksum, so this mends that.
test "a forged cartridge is refused, or else it lists and plays" (at: u8, byte: u8) with scenarios {
  with_tool(() => {
    expect run_command("compile wave.gif lamp.gif --at 0,0 --at 0,1 -o c").exit_code == 0
    var forged = contents("c")
    forged.truncate(forged.size - 4)
    forged[at % forged.size] = byte
    forged.put_le32(crc.crc32(0, forged))
    write_file("c", forged)

    refusal: Text? = {
      _ = rom.decode(forged)
      none
    } catch e {
      "c: {e.message}"
    }

    for command in ["list c", "play c --frames 7 -o gif", "play c --frames 7 --ppm -o ppm"] {
      result = run_command(command)
      expect if refusal is some(text) { result == message(2, text) } else { result.exit_code == 0 }
    }
  })
}
