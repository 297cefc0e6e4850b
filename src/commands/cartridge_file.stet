// The rules for the cartridge that `compile` saves:
// - It never goes where the report does, or over a loop or a mask.
// - It replaces only an empty file or another cartridge.
//
// Breaking one is bad input. So is a name that can't be looked up, since like a file that can't be
// read, it isn't known to be safe to replace. A save that fails is lost output.
part of main

import cli
import io
import ../failure { stop }

// This comes before the loops are read, so that a slip costs no wait.
fn check_cartridge_name(out: cli.File, inputs: [cli.File]) {
  claim if succeeds {
    was_found_apart_from_report(out.path())
      and every input in inputs { was_found_apart(input, out.path()) }
  }

  // The last guard would refuse a loop too, so those with the more exact messages go first.
  refuse_to_mix_with_report(out.path(), if_lookup_fails: :bad_input)
  refuse_to_replace_inputs(inputs, out)
  if objection_to_replacing(out.path()) is some(reason) { stop(:bad_input, reason) }
}

fn save_cartridge(path: Path, contents: [u8]) {
  // None of the artist's other files is ever lost.
  claim before io.save(replaced, _, _) { replaced == path and was_found_replaceable(replaced) }
  claim never uses files except [files.read, io.save]

  // Compiling takes a while, so the file may have changed since it was first looked at.
  if objection_to_replacing(path) is some(reason) { stop(:bad_input, reason) }
  io.save(path, contents) catch e { stop(:lost_output, e.unquoted()) }
}
