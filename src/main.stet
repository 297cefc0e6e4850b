// Runs the commands. This is the only module that touches files.
part commands/demo_files, commands/inputs, commands/play, commands/playback_file, commands/setup

import cli
import io
import system { Disk }
import unix { Terminal }
import ./command_line { Command, Compile, Loops }
import ./compiler { Limits }
import ./error_map
import ./failure { Trouble, stop }
import ./gif_writer
import ./load
import ./program { repeats_every }
import ./promises
import ./report
import ./rom

// These are the only ways that anything is written. Only `save`, `save_map` and `run_play` can
// replace a file.
claim never uses files except [files.read, save, save_map, run_play, io.make_folders, io.save_new]
claim never uses save except [run_compile]
claim never uses save_map except [run_compile]

spec fn was_found_apart(input: cli.File, output: Path) -> Bool {
  any io.is_same_file(first, second) returned is_same {
    first == input.path() and second == output and not is_same
  }
}

fn refuse_to_replace(inputs: [cli.File], output: cli.File) {
  claim if succeeds {
    every input in inputs { was_found_apart(input, output.path()) }
  }

  for input in inputs {
    is_same = io.is_same_file(input.path(), output.path()) catch e {
      stop(:bad_input, e.unquoted())
    }

    if is_same {
      stop(:bad_input, "writing {output.text()} would replace {input.text()}")
    }
  }
}

// Whether it's a name, such as /dev/stdout, for a stream that's already open. Those are the links
// that a save doesn't follow, so it never replaces the file that the shell may have put behind one.
fn is_open_stream(path: Path) -> Bool {
  claim if succeeds and result {
    Disk.save_target(path) returned :same
      and any io.stat_no_follow(looked_at) returned some(found) {
        looked_at == path and found.kind == :link
      }
  }

  io.stat_no_follow(path)?.kind == :link and Disk.save_target(path) is :same
}

fn standard_output() -> Path { "/dev/stdout" }
fn null_device() -> Path { "/dev/null" }

// It wasn't standard output, or else it was /dev/null, which keeps nothing.
spec fn was_found_apart_from_report(path: Path) -> Bool {
  io.is_same_file(path, standard_output()) returned false
    or io.is_same_file(path, null_device()) returned true
}

fn leads_to_report(path: Path) -> Bool {
  claim if succeeds and not result { was_found_apart_from_report(path) }

  if io.is_same_file(path, null_device()) and not is_open_stream(path) { return false }

  // /dev/tty is a device of its own, but it writes to the terminal.
  io.is_same_file(path, standard_output())
    or (Terminal.is_terminal(:output) and io.is_same_file(path, "/dev/tty"))
}

fn refuse_to_mix_with_report(path: Path, if_unknown: Trouble) {
  claim if succeeds { was_found_apart_from_report(path) }

  is_mixed = leads_to_report(path) catch e { stop(if_unknown, e.unquoted()) }
  if is_mixed {
    stop(:bad_input, "{path} leads to standard output, where the report goes")
  }
}

// There was no ordinary file there, or else what it held was nothing, or began as a cartridge does.
spec fn was_found_replaceable(path: Path) -> Bool {
  (any io.stat(looked_at) returned found { looked_at == path and found?.kind != :file })
    or any io.open(opened) returned file {
      opened == path and any io.File.read_exact(source, at, size) returned start {
        source.name == file.name
          and at == 0
          and ((size == 1 and start is none) or start is some(['S', 'T', 'I', 'L', 1]))
      }
    }
}

fn is_empty_or_cartridge(path: Path) -> Bool {
  file = io.open(path)
  file.read_exact(0, 1) is none
    or (file.read_exact(0, rom.signature.size) is some(start) and start == rom.signature)
}

// Writing to a device or a pipe replaces nothing, so those aren't read.
fn refuse_to_destroy(path: Path) {
  claim if succeeds { was_found_replaceable(path) }

  found = io.stat(path) catch e { stop(:bad_input, e.unquoted()) }
  if found?.kind != :file { return }

  is_replaceable = is_empty_or_cartridge(path) catch _ { false }
  if not is_replaceable {
    stop(:bad_input, "writing {path} would replace a file that isn't a cartridge")
  }
}

fn save(path: Path, contents: [u8]) {
  // None of the artist's other files is ever lost.
  claim before io.save(replaced, _, _) { replaced == path and was_found_replaceable(replaced) }
  claim never uses files except [files.read, io.save]

  // Compiling takes a while, so the file may have changed since it was first looked at.
  refuse_to_destroy(path)
  io.save(path, contents) catch e { stop(:lost_output, e.unquoted()) }
}

// The map needs a file of its own, even if there's no cartridge yet.
fn refuse_to_share(cartridge: cli.File, map: Path) {
  claim if succeeds { was_found_apart(cartridge, map) }

  out = cartridge.path()
  is_same = (io.is_same_file(out, map)
      or (io.is_within(map, out) and io.is_within(out, map))) catch e {
    stop(:lost_output, e.unquoted())  // A name that can't be looked up can't be saved to.
  }

  if is_same { stop(:bad_input, "-o and --map both name {map}") }
}

fn holds(path: Path, contents: [u8]) -> Bool {
  claim if succeeds and result {
    any io.read(looked_at, _) returned found { looked_at == path and found == contents }
  }

  io.stat(path) is some(found)
    and found.kind == :file
    and found.size == contents.size
    and io.read(path) == contents
}

// Returns none if this very map is already there. Any other is the artist's, who may have trimmed
// it or kept it as a mask.
fn map_to_save(path: Path, take gif: List<u8>) -> List<u8>? {
  is_there = holds(path, gif) catch _ { false }
  if is_there { return none }
  refuse_to_destroy(path) catch e { stop(e.trouble, "{e.message}. Give --map a new name") }
  gif
}

fn save_map(path: Path, gif: [u8], cartridge: cli.File) {
  // Neither the cartridge nor any of the artist's other files is ever lost.
  claim before io.save(replaced, _, _) {
    replaced == path and was_found_apart(cartridge, replaced) and was_found_replaceable(replaced)
  }

  claim if succeeds { io.save(path, gif, _) returned _ }
  claim never uses files except [files.read, io.save]

  // A link that led nowhere may now lead to the cartridge, but it's too late for a refusal.
  refuse_to_share(cartridge, path) catch e { stop(:lost_output, e.message) }
  refuse_to_destroy(path) catch e { stop(:lost_output, e.message) }
  io.save(path, gif) catch e { stop(:lost_output, e.unquoted()) }
}

fn print(text: Str) {
  io.write_stdout(text) catch e { stop(:lost_output, e.unquoted()) }
}

fn run_compile(loops: Loops, options: Compile) {
  // The only file that may be replaced is the one that was named as the output.
  claim before save(path, _) { path == options.out.path() }

  // The cartridge never replaces a loop or a mask.
  claim before save(path, _) {
    (every file in loops { was_found_apart(file, path) })
      and every file in options.mask { was_found_apart(file, path) }
  }

  // Nor does the map. It goes where it was asked for, and only once the cartridge is saved.
  claim before save_map(path, _, cartridge) {
    options.map is some(map)
      and path == map.path()
      and cartridge == options.out
      and save returned _
      and (every file in loops { was_found_apart(file, path) })
      and every file in options.mask { was_found_apart(file, path) }
  }

  // Neither has any of the report in it.
  claim before save(path, _) { was_found_apart_from_report(path) }
  claim before save_map(path, _, _) { was_found_apart_from_report(path) }

  // What's saved loads again, and keeps the promises for these loops, times, marks and limits.
  claim before save(_, file) {
    any read_loops(files, positions) returned drawn {
      any retime(_, timing, _, _) returned (placed, _) {
        any read_protection(scene, asked) returned protection {
          files == loops
            and positions == options.at
            and asked == options
            and is_asked_for(timing, drawn, options)
            and are_retimed(placed, drawn, timing, options.length)
            and (options.sets_timing() or placed == drawn)
            and scene.frame_time == timing.frame_time
            and scene.is_drawn_by(placed)
            and scene.has_no_spare_history()
            and rom.decode(file) returns loaded
            and loaded.frame_time == timing.frame_time
            and promises.are_kept(loaded, placed, scene, protection.pixels, Limits {
              entries: options.colors,
              writes: options.writes,
            })
        }
      }
    }
  }

  // With --repeat, it's back at its start after that time, even if it's approximated.
  claim before save(_, file) {
    if options.repeat is some(repeat) {
      rom.decode(file) returns loaded
        and repeat.time % loaded.frame_time == 0
        and repeats_every(loaded.program, repeat.time / loaded.frame_time)
    }
  }

  // A map that's asked for is there at the end, and its black pixels are just those that the saved
  // cartridge plays as they were drawn.
  claim if succeeds and options.map is some(map) {
    any retime(_, _, _, _) returned (placed, _) {
      any save(_, file) returned _ {
        any gif_writer.encode(width, height, frames, _) returned gif {
          rom.decode(file) returns loaded
            and width == loaded.width
            and height == loaded.height
            and frames.size == 1
            and promises.is_mapped(loaded, placed, frames[0])
            and (save_map(map.path(), gif, _) returned _ or holds(map.path(), gif) returned true)
        }
      }
    }
  }

  refuse_to_mix_with_report(options.out.path(), if_unknown: :bad_input)
  refuse_to_replace(loops, options.out)
  refuse_to_replace(options.mask, options.out)
  refuse_to_destroy(options.out.path())
  if options.map is some(map) {
    refuse_to_mix_with_report(map.path(), if_unknown: :lost_output)
    refuse_to_share(options.out, map.path())
    refuse_to_replace(loops, map)
    refuse_to_replace(options.mask, map)
  }

  drawn = read_loops(loops, options.at)
  timing = read_timing(drawn, options)
  (placed, retimed) = retime(drawn, timing, options.length, loops)
  spec played = placed
  scene = scene_of(placed, timing.frame_time, loops)
  limits = Limits { entries: options.colors, writes: options.writes }
  protection = read_protection(scene, options)
  compiled = compiler.compile(scene, protection.pixels, limits) catch e {
    stop(:cannot_compile, match e {
      compiler.ProtectedTooMuch(too_much) => "the protected areas alone need {too_much.needs}"
      load.Tangled(_) => "too many loops of unrelated lengths overlap to find the busiest frame"
    })
  }

  if timing.repeat is some(repeat)
      and not compiled.cartridge.program.is_back_after(repeat / timing.frame_time) {
    panic("the program doesn't repeat in time")
  }

  file = rom.encode(compiled.cartridge)
  proof promises.survive_saving(
    rom.decode(file),
    compiled.cartridge,
    played,
    scene,
    protection.pixels,
    limits,
  )
  proof promises.saving_hides_no_difference(rom.decode(file), compiled.cartridge, played, scene)

  // The map's file is looked at before anything is saved, so that a refusal writes nothing.
  new_map = if options.map is some(map) {
    map_to_save(map.path(), error_map.gif(scene, compiled))
  } else {
    none
  }

  save(options.out.path(), file)
  if options.map is some(map) and new_map is some(gif) { save_map(map.path(), gif, options.out) }

  print(report.describe(scene, retimed, compiled, limits, options.all))
}

fn run(command: Command) {
  match command {
    :compile(loops, options) => run_compile(loops, options)
    :play(file, options) => run_play(file, options)
    :list(file) => print(rom.listing(read_cartridge(file).program))
    :demo(options) => run_demo(options.out.path())
  }
}

fn main() -> u8 {
  command = cli.read<Command>("stillwater") catch e { return cli.report(e) }
  run(command) catch e {
    return io.report(e.trouble.exit_code, "stillwater: {system.unquoted_line(e.message)}")
  }

  0
}
