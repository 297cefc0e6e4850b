// `play` runs a cartridge on the console, and records its frames.
part of main

import cli
import file_changes { Writer }
import io
import ../cartridge { Cartridge }
import ../command_line { FrameCount, Play }
import ../console { Machine }
import ../failure { stop }
import ../recorder

fn run_play(file: cli.File, options: Play) {
  // The only file that may be written is the one that was named as the output.
  claim before io.save_or_print(out, _) { out == options.out.path() }
  claim before file_changes.save_by_writer(path, _, _) { path == options.out.path() }

  // The frames never replace the cartridge.
  claim before io.save_or_print(out, _) {
    if out is some(path) { was_found_apart(file, path) }
  }

  claim before file_changes.save_by_writer(path, _, _) { was_found_apart(file, path) }

  // Without --replace, none of the artist's files is ever lost.
  claim before io.save_or_print(out, _) {
    if out is some(path) { was_found_direct(path) }
  }

  claim before file_changes.save_by_writer(path, _, _) { options.replace or was_found_vacant(path) }

  claim never uses files except [
    files.read,
    io.save_or_print,
    file_changes.save_by_writer,
    Writer.add,
    Writer.sync,
  ]

  check_playback_name(options.out, file)
  cartridge = read_cartridge(file)
  frames = options.frames else default_frames(cartridge)
  var machine = Machine(cartridge), has_waited = false
  write_playback(options.out.path(), options.replace, add => {
    if options.ppm {
      recorder.record_ppm(edit machine, frames, add)
    } else {
      has_waited = recorder.record_gif(edit machine, frames, add)
    }
  }) catch io.Error(e) {
    stop(:lost_output, e.unquoted())
  }

  if has_waited {
    Log.line(
      "stillwater: a GIF can't show a picture for only 10 ms, so some changes come 10 ms late, or are skipped. Try --ppm"
    )
  }

  if machine.late_writes > 0 {
    Log.line(
      "stillwater: the program overran its budget, and {machine.late_writes} writes came late"
    )
  }
}

// Loops of unrelated lengths may take days to line up, and nobody wants that GIF by accident.
const max_default_frames = 10_000

fn default_frames(cartridge: Cartridge) -> FrameCount {
  if cartridge.program.period() is some(period) and period <= max_default_frames { return period }
  stop(
    :bad_input,
    "it takes over {max_default_frames.with_commas()} frames to repeat, so give --frames",
  )
}
