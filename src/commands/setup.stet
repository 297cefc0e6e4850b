// Setting up a scene as the options ask: its loops, their timing, and what's protected.
part of main

import system
import ../blame
import ../cartridge { FrameTime }
import ../command_line { Compile, Length, Loops, Position }
import ../failure { stop }
import ../protection { Protection }
import ../report { Retimed }
import ../scene { Placed, Scene, common_frame_time, keeps_time }
import ../timing { Timing, in_ms }

fn read_loops(files: Loops, positions: [Position]) -> List<Placed> {
  // Each file is a loop, in order, where it was asked for.
  claim if succeeds {
    result.size == files.size and every n, placed in result {
      Position { x: placed.left, y: placed.top } == (positions.get(n) else Position { x: 0, y: 0 })
        and any read_layer(file) returned layer { file == files[n] and layer == placed.layer }
    }
  }

  if not positions.is_empty() and positions.size != files.size {
    stop(:bad_input, "give --at once for each loop, or not at all")
  }

  List.filled_by(files.size, n => {
    at = positions.get(n) else Position { x: 0, y: 0 }
    Placed { layer: read_layer(files[n]), left: at.x, top: at.y }
  })
}

spec fn is_asked_for(timing: Timing, loops: [Placed], options: Compile) -> Bool {
  timing.repeat == options.repeat?.time
    and if options.frame is some(frame) {
      timing.frame_time == frame.time
    } else {
      every placed in loops { keeps_time(placed.layer.delays, timing.frame_time) }
    }
}

fn read_timing(loops: [Placed], options: Compile) -> Timing {
  claim if succeeds { is_asked_for(result, loops, options) }

  frame_time = options.frame?.time else common_frame_time(loops)
  if options.repeat is some(repeat) and repeat.time % frame_time != 0 {
    stop(:bad_input, "--repeat {repeat} isn't a whole number of {in_ms(frame_time)} frames")
  }

  Timing { frame_time, repeat: options.repeat?.time }
}

// Each loop has the frames that were drawn, and the delays that its own length calls for.
spec fn are_retimed(loops: [Placed], drawn: [Placed], timing: Timing, lengths: [Length]) -> Bool {
  loops.size == drawn.size and every n, placed in loops {
    placed.has_frames_of(drawn[n])
      and timing.gives(placed.layer.delays, drawn[n].layer.delays, lengths.get(n)?.span?.time)
  }
}

// Returns the loops with their new delays, and what the report says of those that changed.
fn retime(
  take loops: List<Placed>,
  timing: Timing,
  lengths: [Length],
  files: Loops,
) -> (List<Placed>, List<Retimed>) {
  claim if succeeds { are_retimed(result.0, old loops, timing, lengths) }
  claim if fails and (lengths.is_empty() or lengths.size == (old loops).size) {
    any n, placed in old loops {
      timing.rules_out(placed.layer.delays, lengths.get(n)?.span?.time)
    }
  }

  claim if succeeds {
    every placed in result.0 { keeps_time(placed.layer.delays, timing.frame_time) }
  }

  claim if lengths.is_empty()
      and timing.repeat is none
      and every placed in old loops { keeps_time(placed.layer.delays, timing.frame_time) } {
    succeeds and result.0 == old loops and result.1.is_empty()
  }

  if not lengths.is_empty() and lengths.size != loops.size {
    stop(:bad_input, "give --length once for each loop, or not at all")
  }

  var retimed = List<Retimed>()
  for n in 0..loops.size {
    invariant loops.size == (old loops).size
      and every later in n..loops.size { loops[later] == (old loops)[later] }

    drawn = loops[n].layer.delays
    delays = timing.retimed(drawn, lengths.get(n)?.span?.time) catch e {
      stop(:bad_input, "{files[n].text()}: {timing.explain(e, drawn.size)}")
    }

    if delays == drawn { continue }
    retimed.push(Retimed { name: "{system.unquoted_line(files[n].text())}", drawn, delays })
    loops[n].layer.delays = delays
  }

  (loops, retimed)
}

// It takes the loops so that they're freed before compiling, which needs the memory.
fn scene_of(take loops: List<Placed>, frame_time: FrameTime, files: Loops) -> Scene {
  proved require every placed in loops { keeps_time(placed.layer.delays, frame_time) }

  Scene.of(loops, frame_time) catch e {
    stop(:cannot_compile, match e {
      :picture => "the loops reach past the console's largest picture, which is 4096 pixels a side"
      :history(pixel) => blame.describe(pixel, loops, files.map(file => "{file.text()}"))
    })
  }
}

fn read_protection(scene: Scene, options: Compile) -> Protection {
  // No rectangle and no mask is left out.
  claim if succeeds {
    result.width == scene.width
      and result.height == scene.height
      and (every rectangle in options.protect { result.has_area(rectangle.area) })
      and every file in options.mask {
        any read_layer(named) returned mask { named == file and result.has_mask(mask) }
      }
  }

  // Each mask protects something.
  claim if succeeds {
    every file in options.mask {
      any read_layer(named) returned mask { named == file and result.has_pixel_of(mask) }
    }
  }

  var protection = Protection(scene.width, scene.height)
  size = "{scene.width}x{scene.height}"
  for rectangle in options.protect {
    protection.add_area(rectangle.area) catch e {
      stop(:bad_input, "--protect {rectangle}: {e.message}, which is {size}")
    }
  }

  for file in options.mask {
    mask = read_layer(file)
    protection.add_mask(mask) catch e {
      if e is :blank { stop(:bad_input, "{file.text()}: {e.message}") }
      stop(:bad_input, "{file.text()}: {e.message}, which is {size}")
    }
  }

  protection
}
