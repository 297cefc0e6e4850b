// The rules for the map that `compile` saves:
// - It never goes where the report does, or over the new cartridge, a loop or a mask.
// - A file that already holds this very map is left as it is.
// - Otherwise it replaces only an empty file or a cartridge. So an earlier map that differs is
//   kept, since the artist may have trimmed it, or be using it as a mask.
//
// `compile` calls `check_map_name`, `map_to_save` and `save_map`, in that order. In the first two,
// breaking a rule is bad input, and nothing is written. By the third the cartridge has been saved,
// so it's too late for a refusal, and whatever goes wrong is lost output.
part of main

import cli
import io
import ../failure { Trouble, stop }

// This comes before the loops are read. Unlike the cartridge's, the map's file can't be judged by
// what it holds yet, since that may turn out to be this very map.
fn check_map_name(map: cli.File, cartridge: cli.File, inputs: [cli.File]) {
  claim if succeeds {
    was_found_apart_from_report(map.path())
      and every input in inputs { was_found_apart(input, map.path()) }
  }

  // A map whose name can't be looked up can't be saved, which is lost output. The guard of the
  // inputs would call that bad input, so it goes last.
  refuse_to_mix_with_report(map.path(), if_lookup_fails: :lost_output)
  refuse_map_over_cartridge(map.path(), cartridge, if_same: :bad_input)
  refuse_to_replace_inputs(inputs, map)
}

// This comes once the map is drawn, and before anything is saved. It returns none if this very map
// is already there.
fn map_to_save(path: Path, take gif: List<u8>) -> List<u8>? {
  is_there = holds(path, gif) catch _ { false }  // A file that can't be read is refused below.
  if is_there { return none }
  if objection_to_replacing(path) is some(reason) {
    stop(:bad_input, "{reason}. Give --map a new name")
  }

  gif
}

fn save_map(path: Path, gif: [u8], cartridge: cli.File) {
  // Neither the cartridge nor any of the artist's other files is ever lost.
  claim before io.save(replaced, _, _) {
    replaced == path and was_found_apart(cartridge, replaced) and was_found_replaceable(replaced)
  }

  claim if succeeds { io.save(path, gif, _) returned _ }
  claim never uses files except [files.read, io.save]

  // It looks again, since a link that led nowhere may now lead to the cartridge.
  refuse_map_over_cartridge(path, cartridge, if_same: :lost_output)
  if objection_to_replacing(path) is some(reason) { stop(:lost_output, reason) }
  io.save(path, gif) catch e { stop(:lost_output, e.unquoted()) }
}

// The map needs a file of its own. There may be no cartridge yet, so the names are compared too.
fn refuse_map_over_cartridge(map: Path, cartridge: cli.File, if_same: Trouble) {
  claim if succeeds { was_found_apart(cartridge, map) }

  out = cartridge.path()
  is_same = (io.is_same_file(out, map)
      or (io.is_within(map, out) and io.is_within(out, map))) catch e {
    stop(:lost_output, e.unquoted())  // A name that can't be looked up can't be saved to.
  }

  if is_same { stop(if_same, "-o and --map both name {map}") }
}

fn holds(path: Path, contents: [u8]) -> Bool {
  claim if succeeds and result {
    any io.read(looked_at, _) returned found { looked_at == path and found == contents }
  }

  io.stat(path) is some(found)
    and found.kind == :file
    and found.size == contents.size
    and io.read(path) == contents
}
