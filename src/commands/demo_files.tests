// What `demo` writes, and which names it finds taken.
import file_details
import io
import server/scenarios { CommandResult, read_file_bytes, run_command, write_file }
import ./harness { contents, message, with_tool }

test "demo can be run again, and puts back what's missing" with scenarios {
  with_tool(() => {
    expect run_command("demo -o art") == CommandResult {}
    waterfall = contents("art/waterfall.gif")
    write_file("again/waterfall.gif", waterfall)
    expect run_command("demo -o again") == CommandResult {}
    for name in ["sunset.gif", "waterfall.gif", "windows.gif"] {
      expect read_file_bytes("again/{name}") == read_file_bytes("art/{name}")
    }
  })
}

test "demo leaves an artist's file of the same name alone" with scenarios {
  name = each("sunset.gif", "waterfall.gif", "windows.gif")
  with_tool(() => {
    write_file("art/{name}", "a week's work")
    expect run_command("demo -o art") == message(2, "the demo would replace art/{name}")
    for other in ["sunset.gif", "waterfall.gif", "windows.gif"] {
      expect scenarios.read_file("art/{other}")
        == if other == name { "a week's work" } else { none }
    }
  })
}

test "demo writes nothing if a link that leads nowhere has one of its names" with scenarios {
  with_tool(() => {
    io.make_folders("e")
    file_details.make_symlink("gone", "e/windows.gif")
    expect run_command("demo -o e") == message(2, "the demo would replace e/windows.gif")
    expect io.list_names("e") == ["windows.gif"]
  })
}

test "whatever has one of its names, demo names that and writes nothing" with scenarios {
  name = each("sunset.gif", "waterfall.gif", "windows.gif")
  targets: List<Path> = [
    "gone", "gone/deeper", "../gone", "notes", "notes/deeper", ".", "next", "sunset.gif",
    "windows.gif",
  ]
  taker = each(0..targets.size + 2)
  with_tool(() => {
    path: Path = "e/{name}"
    write_file("e/notes", "ideas")
    file_details.make_symlink("gone", "e/next")
    if targets.get(taker) is some(target) {
      file_details.make_symlink(target, path)
    } else if taker == targets.size {
      io.make_folders(path)
    } else {
      io.save(path, "")
    }

    had = io.list_names("e")
    result = run_command("demo -o e")
    expect result.exit_code == 2 and result.stderr.contains("e/{name}")
    expect io.list_names("e") == had
  })
}
