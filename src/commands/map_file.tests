// Where the map may go, and what a failure leaves.
import file_details
import server/scenarios {
  CommandResult, check_all_or_nothing, read_file_bytes, run_command, write_file,
}
import ../rom
import ./harness { compile_grays, contents, map_colors, message, not_a_cartridge, with_tool }

fn taken(name: Str) -> CommandResult {
  message(2, "writing {name} would replace a file that isn't a cartridge. Give --map a new name")
}

test "the map can't go to standard output" with scenarios {
  with_tool(() => {
    result = run_command("compile wave.gif -o c --map -")
    expect result.exit_code == 2 and result.stdout == "" and result.stderr.contains("--map")
    expect read_file_bytes("c") is none and read_file_bytes("-") is none
  })
}

test "the map never replaces a loop, a mask or another of the artist's files" with scenarios {
  with_tool(() => {
    write_file("notes", "STILL LIFE\n")
    file_details.make_symlink("lamp.gif", "link")
    names = ["wave.gif", "lamp.gif", "notes"]
    had = names.map(name => read_file_bytes(name))
    expect run_command("compile wave.gif -o c --map ./wave.gif")
      == message(2, "writing ./wave.gif would replace wave.gif")
    expect run_command("compile wave.gif --mask lamp.gif -o c --map link")
      == message(2, "writing link would replace lamp.gif")
    for name in ["lamp.gif", "link", "notes"] {
      expect run_command("compile -o c --map {name} wave.gif") == taken(name)
    }

    expect names.map(name => read_file_bytes(name)) == had and read_file_bytes("c") is none
  })
}

test "the map never replaces its own cartridge" with scenarios {
  with_tool(() => {
    expect run_command("compile wave.gif -o c --map ./c")
      == message(2, "-o and --map both name ./c")
    expect read_file_bytes("c") is none

    file_details.make_symlink("c", "link")
    expect run_command("compile wave.gif -o c --map link")
      == message(3, "-o and --map both name link")
    expect run_command("compile lamp.gif -o c --map link")
      == message(2, "-o and --map both name link")

    file_details.make_hard_link("c", "twin")
    expect run_command("compile lamp.gif -o c --map twin")
      == message(2, "-o and --map both name twin")
    expect rom.decode(contents("c")).width == 3
  })
}

test "the map may replace an empty file or another cartridge, as -o may" with scenarios {
  had = each("", "STIL\x01 cut short")
  with_tool(() => {
    write_file("old", had)
    expect run_command("compile wave.gif -o c --map old").exit_code == 0
    expect map_colors("old", 3, 1) == [0, 0, 0]
  })
}

test "a compile can be run again, but a different map is kept" with scenarios {
  with_tool(() => {
    command = "{compile_grays()} --colors 1 --map map.gif"
    first = run_command("{command} --protect 0,0,1,1")
    (map, cartridge) = (contents("map.gif"), contents("row.cart"))
    write_file("row.cart", "")
    expect first.exit_code == 0 and run_command("{command} --protect 0,0,1,1") == first
    expect run_command("{command} --protect 4,0,1,1") == taken("map.gif")
    expect run_command("{command} --protect 0,0,2,1").exit_code == 1
    expect read_file_bytes("map.gif") == map and read_file_bytes("row.cart") == cartridge

    // This edit leaves the file's size as it was.
    edited = map.replace([0xFF, 0xFF, 0], [0, 0, 0])
    write_file("map.gif", edited)
    expect run_command("{command} --protect 0,0,1,1") == taken("map.gif")
    expect read_file_bytes("map.gif") == edited
  })
}

test "a missing loop is reported ahead of a file that the map can't replace" with scenarios {
  with_tool(() => {
    expect run_command("compile gone.gif -o c --map wave.gif")
      == message(2, "gone.gif: no such file or folder")
  })
}

test "a map that can't be saved is named, and there's no report" with scenarios {
  name = each("nowhere/map.gif", "art", "wave.gif/map.gif", "circle")
  with_tool(() => {
    write_file("art/notes", "ideas")
    file_details.make_symlink("circle", "circle")
    result = run_command("compile wave.gif -o c --map {name}")
    expect result.exit_code == 3 and result.stdout == ""
    expect result.stderr.starts_with("stillwater: {name}: ")
  })
}

test "there's no map without a cartridge" with scenarios {
  with_tool(() => {
    expect run_command("compile wave.gif -o lamp.gif --map m") == not_a_cartridge("lamp.gif")
    expect run_command("compile wave.gif -o nowhere/c --map m").exit_code == 3
    expect read_file_bytes("m") is none
  })
}

test "whatever fails, a map is written whole or not at all" with scenarios {
  with_tool(() => check_all_or_nothing("compile wave.gif --colors 1 -o c --map m", ignored_files: [
    "c",
  ]))
}
