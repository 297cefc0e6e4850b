// Runs the commands. This is the only module that touches files, and most of it is in its parts.
part commands/compile, commands/play, commands/inputs, commands/setup, commands/outputs
part commands/cartridge_file, commands/map_file, commands/playback_file, commands/demo_files

import cli
import io
import system
import ./command_line { Command }
import ./failure { stop }
import ./rom

// These are the only ways that anything is written. Only `save_cartridge`, `save_map` and
// `run_play` can replace a file.
claim never uses files except [
  files.read,
  save_cartridge,
  save_map,
  run_play,
  io.make_folders,
  io.save_new,
]

claim never uses save_cartridge except [run_compile]
claim never uses save_map except [run_compile]

fn print(text: Str) {
  io.write_stdout(text) catch e { stop(:lost_output, e.unquoted()) }
}

fn run(command: Command) {
  match command {
    :compile(loops, options) => run_compile(loops, options)
    :play(file, options) => run_play(file, options)
    :list(file) => print(rom.listing(read_cartridge(file).program))
    :demo(options) => run_demo(options.out.path())
  }
}

fn main() -> u8 {
  command = cli.read<Command>("stillwater") catch e { return cli.report(e) }
  run(command) catch e {
    return io.report(e.trouble.exit_code, "stillwater: {system.unquoted_line(e.message)}")
  }

  0
}
