// What the output of `play` may replace, and what a failure or a signal leaves.
import file_details
import io
import unix { SignalKind }
import server/scenarios {
  CommandResult, check_all_or_nothing, read_file_bytes, run_command, set_disk_fault, write_file,
}
import ../canvas { clear }
import ../sketches { row, still }
import ./harness { message, with_tool }

fn needs_replace(name: Str) -> CommandResult {
  message(2, "writing {name} would replace a file that isn't empty. Give a new name, or --replace")
}

test "play doesn't destroy a drawing" with scenarios {
  with_tool(() => {
    lamp = read_file_bytes("lamp.gif")
    expect run_command("compile wave.gif -o c").exit_code == 0
    expect run_command("play c -o lamp.gif") == needs_replace("lamp.gif")
    expect read_file_bytes("lamp.gif") == lamp
  })
}

test "play replaces just a file that's empty, or that it's told to" (rest: List<u8>)
    with scenarios {
  had = concat([each("", "ideas", "GIF89a", "P6\n", "STIL\x01"), rest])
  out = each("old", "link")
  format = each("", " --ppm")
  with_tool(() => {
    expect run_command("compile wave.gif -o c").exit_code == 0
    expect run_command("play c{format} -o new") == CommandResult {}
    write_file("old", had)
    file_details.make_symlink("old", "link")
    result = run_command("play c{format} -o {out}")
    if had.is_empty() {
      expect result == CommandResult {} and read_file_bytes("old") == read_file_bytes("new")
    } else {
      expect result == needs_replace(out) and read_file_bytes("old") == had
    }

    expect run_command("play c{format} -o {out} --replace") == CommandResult {}
    expect read_file_bytes("old") == read_file_bytes("new")
  })
}

test "an earlier playback is kept too" with scenarios {
  with_tool(() => {
    expect run_command("compile wave.gif -o c").exit_code == 0
    expect run_command("play c -o out.gif") == CommandResult {}
    expect run_command("play c -o out.gif") == needs_replace("out.gif")
  })
}

test "the cartridge is kept, even with --replace" with scenarios {
  with_tool(() => {
    expect run_command("compile wave.gif -o c").exit_code == 0
    cartridge = read_file_bytes("c")
    expect run_command("play c -o out.gif") == CommandResult {}
    file_details.make_symlink("c", "link")
    file_details.make_hard_link("c", "twin")
    for out in ["c", "link", "twin"] {
      expect run_command("play c --ppm -o {out} --replace")
        == message(2, "writing {out} would replace c")
    }

    expect read_file_bytes("c") == cartridge
  })
}

test "a playback that replaced a drawing compiles as the first loop did" with scenarios {
  report = CommandResult {
    stdout: """
      picture    1x1, 100 ms a frame, repeating after 2 frames
      histories  1, with up to 1 changing in one frame
      palette    1 of 256 entries, with up to 1 of 128 writes in one frame
      program    15 bytes, with 1 counter and 0 shifted copies

      Every frame matches the original exactly.

      """,
  }

  with_tool(() => {
    write_file("a.gif", row([[0x102030, 0x405060]]).gif())
    write_file("b.gif", still(2, [0x707010, clear]).gif())
    write_file("empty.gif", "")
    expect run_command("compile a.gif -o a.cart") == report
    expect run_command("play a.cart -o b.gif") == needs_replace("b.gif")
    expect run_command("play a.cart -o empty.gif") == CommandResult {}
    expect run_command("play a.cart -o b.gif --replace") == CommandResult {}
    expect run_command("compile b.gif -o b.cart") == report
  })
}

test "--replace belongs to play alone" with scenarios {
  command =
    each("compile wave.gif -o lamp.gif", "compile wave.gif -o c --map lamp.gif", "demo -o .")
  with_tool(() => {
    result = run_command("{command} --replace")
    expect result.exit_code == 2 and result.stderr.contains("--replace")
  })
}

test "a playback that can't be saved is lost output" with scenarios {
  name = each("nowhere/out.gif", "art", "wave.gif/out.gif")
  with_tool(() => {
    write_file("art/notes", "ideas")
    expect run_command("compile wave.gif -o c").exit_code == 0
    result = run_command("play c -o {name}")
    expect result.exit_code == 3 and result.stderr.starts_with("stillwater: {name}: ")
  })
}

test "whatever fails, a playback is written whole or not at all" with scenarios {
  with_tool(() => {
    expect run_command("compile wave.gif -o c").exit_code == 0
    check_all_or_nothing("play c -o lamp.gif --replace")
  })
}

test "a signal during a slow sync leaves the folder as it was" with scenarios {
  (signal, exit_code) = each((SignalKind.int, 130), (SignalKind.term, 143), (SignalKind.hup, 129))
  with_tool(() => {
    expect run_command("compile wave.gif -o c").exit_code == 0
    write_file("art/old", "ideas")
    set_disk_fault(:slow(800ms))
    play = scenarios.start_command("play c -o art/old --replace")
    expect play.wait_for_exit(400ms) is none and io.list_names("art").size == 2
    play.signal(signal)
    expect play.wait_for_exit(1s) == exit_code and play.stderr() == ""
    expect io.list_names("art") == ["old"] and scenarios.read_file("art/old") == "ideas"
  })
}
