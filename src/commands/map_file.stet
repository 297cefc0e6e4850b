// The map that `compile` saves.
part of main

import cli
import io
import ../failure { stop }

// The map needs a file of its own, even if there's no cartridge yet.
fn refuse_map_over_cartridge(cartridge: cli.File, map: Path) {
  claim if succeeds { was_found_apart(cartridge, map) }

  out = cartridge.path()
  is_same = (io.is_same_file(out, map)
      or (io.is_within(map, out) and io.is_within(out, map))) catch e {
    stop(:lost_output, e.unquoted())  // A name that can't be looked up can't be saved to.
  }

  if is_same { stop(:bad_input, "-o and --map both name {map}") }
}

fn holds(path: Path, contents: [u8]) -> Bool {
  claim if succeeds and result {
    any io.read(looked_at, _) returned found { looked_at == path and found == contents }
  }

  io.stat(path) is some(found)
    and found.kind == :file
    and found.size == contents.size
    and io.read(path) == contents
}

// Returns none if this very map is already there. Any other is the artist's, who may have trimmed
// it or kept it as a mask.
fn map_to_save(path: Path, take gif: List<u8>) -> List<u8>? {
  is_there = holds(path, gif) catch _ { false }
  if is_there { return none }
  refuse_to_replace_non_cartridge(path) catch e {
    stop(e.trouble, "{e.message}. Give --map a new name")
  }

  gif
}

fn save_map(path: Path, gif: [u8], cartridge: cli.File) {
  // Neither the cartridge nor any of the artist's other files is ever lost.
  claim before io.save(replaced, _, _) {
    replaced == path and was_found_apart(cartridge, replaced) and was_found_replaceable(replaced)
  }

  claim if succeeds { io.save(path, gif, _) returned _ }
  claim never uses files except [files.read, io.save]

  // A link that led nowhere may now lead to the cartridge, but it's too late for a refusal.
  refuse_map_over_cartridge(cartridge, path) catch e { stop(:lost_output, e.message) }
  refuse_to_replace_non_cartridge(path) catch e { stop(:lost_output, e.message) }
  io.save(path, gif) catch e { stop(:lost_output, e.unquoted()) }
}
