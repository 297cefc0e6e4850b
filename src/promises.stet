// What the artist is promised of a saved cartridge, in terms of the loops that they drew.
import ./canvas { Ink }
import ./cartridge { Cartridge }
import ./compiler { Limits, have_room, is_faithful }
import ./history { Frame }
import ./program { keeps_to_budget, scheduled }
import ./scene { Placed, Scene, drawn_color }

// At every moment, the cartridge's program gives this pixel the color that the loops have there.
spec fn plays_as_drawn(cartridge: Cartridge, loops: [Placed], pixel: Int) -> Bool {
  0 <= pixel < cartridge.picture.size and every time: Frame {
    scheduled(cartridge.program, time.number / cartridge.frame_time)[cartridge.picture[pixel]]
      == drawn_color(loops, pixel % cartridge.width, pixel / cartridge.width, time.number)
  }
}

spec fn stays_within(cartridge: Cartridge, limits: Limits) -> Bool {
  cartridge.program.taps.size <= limits.entries
    and cartridge.write_budget == limits.writes
    and keeps_to_budget(cartridge.program, limits.writes)
}

// It's within the limits, and each protected pixel is exact. If the scene fits, they all are.
pub spec fn are_kept(
  cartridge: Cartridge,
  loops: [Placed],
  scene: Scene,
  is_protected: [Bool],
  limits: Limits,
) -> Bool {
  stays_within(cartridge, limits)
    and cartridge.width == scene.width
    and cartridge.height == scene.height
    and every pixel in 0..is_protected.size {
      if is_protected[pixel] or have_room(scene.histories, limits) {
        plays_as_drawn(cartridge, loops, pixel)
      }
    }
}

// This joins what's claimed of finding the histories, of compiling them and of saving the result.
pub proof fn survive_saving(
  loaded: Cartridge,
  compiled: Cartridge,
  loops: [Placed],
  scene: Scene,
  is_protected: [Bool],
  limits: Limits,
) {
  require scene.is_drawn_by(loops), loaded.plays_like(compiled), stays_within(compiled, limits)
  require compiled.width == scene.width,
    compiled.height == scene.height,
    compiled.frame_time == scene.frame_time
  require every pixel in 0..is_protected.size {
    if is_protected[pixel] or have_room(scene.histories, limits) {
      is_faithful(compiled, scene, pixel)
    }
  }

  claim are_kept(loaded, loops, scene, is_protected, limits)

  // The scene has the drawn colors, and saving changes none.
  prove every pixel in 0..is_protected.size {
    if is_faithful(compiled, scene, pixel) { plays_as_drawn(loaded, loops, pixel) }
  }
}

// A pixel of the map is black exactly when it plays as it was drawn.
pub spec fn is_mapped(cartridge: Cartridge, loops: [Placed], map: [Ink]) -> Bool {
  map.size == cartridge.picture.size
    and every pixel, ink in map { (ink == 0x000000) == plays_as_drawn(cartridge, loops, pixel) }
}

// What's saved plays a pixel as it was drawn just if it's faithful to the scene.
pub proof fn saving_hides_no_difference(
  loaded: Cartridge,
  compiled: Cartridge,
  loops: [Placed],
  scene: Scene,
) {
  require scene.is_drawn_by(loops), loaded.plays_like(compiled)
  require compiled.width == scene.width,
    compiled.height == scene.height,
    compiled.frame_time == scene.frame_time
  claim every pixel in 0..scene.history_of.size {
    plays_as_drawn(loaded, loops, pixel) == is_faithful(compiled, scene, pixel)
  }

  prove every pixel in 0..scene.history_of.size {
    if is_faithful(compiled, scene, pixel) { plays_as_drawn(loaded, loops, pixel) }
  }

  prove every pixel in 0..scene.history_of.size {
    if plays_as_drawn(loaded, loops, pixel) { is_faithful(compiled, scene, pixel) }
  } by {
    history = scene.histories[scene.history_of[pixel]]
    prove every frame: Frame {
      if plays_as_drawn(loaded, loops, pixel) {
        scheduled(compiled.program, frame.number)[compiled.picture[pixel]]
          == history[frame.number % history.size]
      }
    } by {
      // Each of the console's frames is seen at the moment when it starts.
      start = Frame { number: frame.number * scene.frame_time }
      prove start.number / scene.frame_time == frame.number
    }
  }
}
