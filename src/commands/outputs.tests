// The rules that several outputs share.
import file_details
import server/scenarios { read_file_bytes, run_command, set_disk_fault, write_file }
import ./harness { message, with_tool }

test "an output never replaces an input" with scenarios {
  with_tool(() => {
    expect run_command("compile wave.gif -o ./wave.gif")
      == message(2, "writing ./wave.gif would replace wave.gif")
    expect run_command("compile wave.gif --mask lamp.gif -o lamp.gif")
      == message(2, "writing lamp.gif would replace lamp.gif")
    expect run_command("compile wave.gif lamp.gif -o lamp.gif")
      == message(2, "writing lamp.gif would replace lamp.gif")
    expect run_command("compile wave.gif --mask wave.gif --mask lamp.gif -o lamp.gif")
      == message(2, "writing lamp.gif would replace lamp.gif")
    expect run_command("compile wave.gif -o c").exit_code == 0
    expect run_command("play c -o c") == message(2, "writing c would replace c")
  })
}

test "neither the cartridge nor the map goes where the report does" with scenarios {
  with_tool(() => {
    write_file("/dev/stdout", "")  // The simulated machine has none. test/streams.py has real ones.
    refusal = message(2, "/dev/stdout leads to standard output, where the report goes")
    expect run_command("compile wave.gif -o /dev/stdout") == refusal
    expect run_command("compile wave.gif -o c --map /dev/stdout") == refusal
    expect read_file_bytes("c") is none
  })
}

test "output that's lost has its own exit code" with scenarios {
  with_tool(() => {
    expect run_command("compile wave.gif -o c").exit_code == 0
    set_disk_fault(:full)
    expect run_command("compile wave.gif -o other").exit_code == 3
    expect run_command("play c -o out.gif").exit_code == 3
  })
}

test "a name that can't be looked up is bad input, unless it's the map's" with scenarios {
  (arguments, exit_code) = each(
    ("wave.gif -o circle", 2),
    ("wave.gif -o circle --map circle", 2),
    ("wave.gif -o c --map circle", 3),
    ("gone.gif -o c --map circle", 3),
    ("circle -o c --map m", 2),
  )

  with_tool(() => {
    file_details.make_symlink("circle", "circle")
    result = run_command("compile {arguments}")
    expect result.exit_code == exit_code and result.stderr.starts_with("stillwater: circle: ")
    expect read_file_bytes("c") is none
  })
}
