// What the artist is promised of a saved cartridge, in terms of the loops that they drew.
import ./cartridge { Cartridge }
import ./compiler { Limits, have_room, is_faithful }
import ./history { Frame }
import ./program { keeps_to_budget, scheduled }
import ./scene { Placed, Scene, drawn_color }

// At every moment, the cartridge's program gives this pixel the color that the loops have there.
spec fn plays_as_drawn(cartridge: Cartridge, loops: [Placed], pixel: Int) -> Bool {
  0 <= pixel < cartridge.picture.size and every time: Frame {
    scheduled(cartridge.program, time.number / cartridge.frame_time)[cartridge.picture[pixel]]
      == drawn_color(loops, pixel % cartridge.width, pixel / cartridge.width, time.number)
  }
}

spec fn stays_within(cartridge: Cartridge, limits: Limits) -> Bool {
  cartridge.program.taps.size <= limits.entries
    and cartridge.write_budget == limits.writes
    and keeps_to_budget(cartridge.program, limits.writes)
}

// It's within the limits, and each protected pixel is exact. If the scene fits, they all are.
pub spec fn are_kept(
  cartridge: Cartridge,
  loops: [Placed],
  scene: Scene,
  is_protected: [Bool],
  limits: Limits,
) -> Bool {
  stays_within(cartridge, limits)
    and cartridge.width == scene.width
    and cartridge.height == scene.height
    and every pixel in 0..is_protected.size {
      if is_protected[pixel] or have_room(scene.histories, limits) {
        plays_as_drawn(cartridge, loops, pixel)
      }
    }
}

// This joins what's claimed of finding the histories, of compiling them and of saving the result.
pub proof fn survive_saving(
  loaded: Cartridge,
  compiled: Cartridge,
  loops: [Placed],
  scene: Scene,
  is_protected: [Bool],
  limits: Limits,
) {
  require scene.is_drawn_by(loops), loaded.plays_like(compiled), stays_within(compiled, limits)
  require compiled.width == scene.width,
    compiled.height == scene.height,
    compiled.frame_time == scene.frame_time
  require every pixel in 0..is_protected.size {
    if is_protected[pixel] or have_room(scene.histories, limits) {
      is_faithful(compiled, scene, pixel)
    }
  }

  claim are_kept(loaded, loops, scene, is_protected, limits)

  prove every pixel in 0..is_protected.size {
    if is_faithful(compiled, scene, pixel) { plays_as_drawn(loaded, loops, pixel) }
  }
}
