// The cartridge that `compile` saves.
part of main

import io
import ../failure { stop }

fn save_cartridge(path: Path, contents: [u8]) {
  // None of the artist's other files is ever lost.
  claim before io.save(replaced, _, _) { replaced == path and was_found_replaceable(replaced) }
  claim never uses files except [files.read, io.save]

  // Compiling takes a while, so the file may have changed since it was first looked at.
  refuse_to_replace_non_cartridge(path)
  io.save(path, contents) catch e { stop(:lost_output, e.unquoted()) }
}
