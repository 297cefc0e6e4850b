// `compile` makes a cartridge from the loops, saves it and any map, and prints the report.
part of main

import ../command_line { Compile, Loops }
import ../compiler { Limits }
import ../error_map
import ../failure { stop }
import ../gif_writer
import ../load
import ../program { repeats_every }
import ../promises
import ../report
import ../rom

fn run_compile(loops: Loops, options: Compile) {
  // The only file that may be replaced is the one that was named as the output.
  claim before save_cartridge(path, _) { path == options.out.path() }

  // The cartridge never replaces a loop or a mask.
  claim before save_cartridge(path, _) {
    (every file in loops { was_found_apart(file, path) })
      and every file in options.mask { was_found_apart(file, path) }
  }

  // Nor does the map. It goes where it was asked for, and only once the cartridge is saved.
  claim before save_map(path, _, cartridge) {
    options.map is some(map)
      and path == map.path()
      and cartridge == options.out
      and save_cartridge returned _
      and (every file in loops { was_found_apart(file, path) })
      and every file in options.mask { was_found_apart(file, path) }
  }

  // Neither has any of the report in it.
  claim before save_cartridge(path, _) { was_found_apart_from_report(path) }
  claim before save_map(path, _, _) { was_found_apart_from_report(path) }

  // What's saved loads again, and keeps the promises for these loops, times, marks and limits.
  claim before save_cartridge(_, file) {
    any read_loops(files, positions) returned drawn {
      any retime(_, timing, _, _) returned (placed, _) {
        any read_protection(scene, asked) returned protection {
          files == loops
            and positions == options.at
            and asked == options
            and is_asked_for(timing, drawn, options)
            and are_retimed(placed, drawn, timing, options.length)
            and (options.sets_timing() or placed == drawn)
            and scene.frame_time == timing.frame_time
            and scene.is_drawn_by(placed)
            and scene.has_no_spare_history()
            and rom.decode(file) returns loaded
            and loaded.frame_time == timing.frame_time
            and promises.are_kept(loaded, placed, scene, protection.pixels, Limits {
              entries: options.colors,
              writes: options.writes,
            })
        }
      }
    }
  }

  // With --repeat, it's back at its start after that time, even if it's approximated.
  claim before save_cartridge(_, file) {
    if options.repeat is some(repeat) {
      rom.decode(file) returns loaded
        and repeat.time % loaded.frame_time == 0
        and repeats_every(loaded.program, repeat.time / loaded.frame_time)
    }
  }

  // A map that's asked for is there at the end, and its black pixels are just those that the saved
  // cartridge plays as they were drawn.
  claim if succeeds and options.map is some(map) {
    any retime(_, _, _, _) returned (placed, _) {
      any save_cartridge(_, file) returned _ {
        any gif_writer.encode(width, height, frames, _) returned gif {
          rom.decode(file) returns loaded
            and width == loaded.width
            and height == loaded.height
            and frames.size == 1
            and promises.is_mapped(loaded, placed, frames[0])
            and (save_map(map.path(), gif, _) returned _ or holds(map.path(), gif) returned true)
        }
      }
    }
  }

  inputs = loops + options.mask
  check_cartridge_name(options.out, inputs)
  if options.map is some(map) { check_map_name(map, options.out, inputs) }

  drawn = read_loops(loops, options.at)
  timing = read_timing(drawn, options)
  (placed, retimed) = retime(drawn, timing, options.length, loops)
  spec played = placed
  scene = scene_of(placed, timing.frame_time, loops)
  limits = Limits { entries: options.colors, writes: options.writes }
  protection = read_protection(scene, options)
  compiled = compiler.compile(scene, protection.pixels, limits) catch e {
    stop(:cannot_compile, match e {
      compiler.ProtectedTooMuch(too_much) => "the protected areas alone need {too_much.needs}"
      load.Tangled(_) => "too many loops of unrelated lengths overlap to find the busiest frame"
    })
  }

  if timing.repeat is some(repeat)
      and not compiled.cartridge.program.is_back_after(repeat / timing.frame_time) {
    panic("the program doesn't repeat in time")
  }

  file = rom.encode(compiled.cartridge)
  proof promises.survive_saving(
    rom.decode(file),
    compiled.cartridge,
    played,
    scene,
    protection.pixels,
    limits,
  )
  proof promises.saving_hides_no_difference(rom.decode(file), compiled.cartridge, played, scene)

  // The map's file is looked at before anything is saved, so that a refusal writes nothing.
  new_map = if options.map is some(map) {
    map_to_save(map.path(), error_map.gif(scene, compiled))
  } else {
    none
  }

  save_cartridge(options.out.path(), file)
  if options.map is some(map) and new_map is some(gif) { save_map(map.path(), gif, options.out) }

  print(report.describe(scene, retimed, compiled, limits, options.all))
}
