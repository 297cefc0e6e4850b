// Reading the files that the command line names. One that can't be used is bad input.
part of main

import cli
import io
import ../cartridge { Cartridge }
import ../failure { stop }
import ../layer { Layer }
import ../rom

fn read_file(file: cli.File) -> List<u8> {
  io.read(file.path()) catch e { stop(:bad_input, e.unquoted()) }
}

fn read_layer(file: cli.File) -> Layer {
  claim if succeeds {
    any io.read(path, _) returned gif { path == file.path() and result.is_read_from(gif) }
  }

  gif = read_file(file)
  Layer.from_gif(gif) catch e { stop(:bad_input, "{file.text()}: {e.message}") }
}

fn read_cartridge(file: cli.File) -> Cartridge {
  contents = read_file(file)
  rom.decode(contents) catch e { stop(:bad_input, "{file.text()}: {e.message}") }
}
