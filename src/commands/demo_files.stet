// The rules for the loops that `demo` saves: it replaces nothing, and it writes nothing if one of
// their names is taken by anything but its own drawing.
part of main

import io
import ../demo
import ../failure { stop }

// An artist may well have a sunset.gif of their own, so this looks before it writes anything.
fn run_demo(folder: Path) {
  io.make_folders(folder) catch e { stop(:lost_output, e.unquoted()) }

  var missing = List<(Path, List<u8>)>()
  for (name, gif) in demo.files() {
    path: Path = "{folder}/{name}"

    // A link takes its name even if it leads nowhere.
    taker = io.stat_no_follow(path) catch e { stop(:bad_input, e.unquoted()) }
    if taker is none {
      missing.push((path, gif))
      continue
    }

    is_own = (io.read(path) == gif) catch e {
      if e.reason is not :missing { stop(:bad_input, e.unquoted()) }
      false
    }

    if not is_own { stop(:bad_input, "the demo would replace {path}") }
  }

  for (path, gif) in missing {
    io.save_new(path, gif) catch e { stop(:lost_output, e.unquoted()) }
  }
}
