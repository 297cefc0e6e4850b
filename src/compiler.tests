import random
import ./canvas { Ink }
import ./program { Color }
import ./sketches { drawn_histories, plain_needs, played_histories, random_sketches, row, scene_of }

test "a scene that only just fits plays exactly" (seed: u32) {
  var rng = random.new(seed)
  drawn = random_sketches(edit rng)
  scene = scene_of(drawn)
  original = drawn_histories(drawn)
  needs = plain_needs(original)
  compiled = compile(scene, original.map(_ => false), Limits {
    entries: needs.entries,
    writes: needs.writes,
  })

  expect compiled.needs == needs
  expect played_histories(compiled.cartridge) == original
}

test "a tangled scene compiles just if it has a write for each history that changes" (seed: u32) {
  var rng = random.new(seed)
  var lengths = List.filled(rng.below(4), 1) + List.filled_by(rng.below(4), _ => 2 + rng.below(9))
  for (a, b) in [(107, 109), (107, 113), (107, 127), (109, 113), (109, 127), (113, 127)] {
    lengths.push(a * b)
  }

  rng.shuffle(edit lengths)
  histories: List<Schedule> = List.filled_by(lengths.size, id => {
    flash = rng.below(lengths[id])
    List.filled_by(lengths[id], frame => Color(if frame == flash { 1 + id } else { 0 }))
  })

  width = histories.size
  history_of = List.filled_by(width, id => u32(id))
  scene = Scene { width, height: 1, frame_time: 4, histories, history_of }
  is_protected = histories.map(_ => rng.below(3) > 0)
  writes = lengths.count(length => length > 1)
  expect compile(scene, is_protected, Limits { entries: width - 1, writes }) fails load.Tangled
  expect compile(scene, is_protected, Limits {
    entries: width,
    writes: writes - 1,
  }) fails load.Tangled

  compiled = compile(scene, is_protected, Limits { entries: width, writes: writes + rng.below(2) })
  expect compiled.needs == Needs { entries: width, writes, is_bound: true }
  expect compiled.peak_writes == writes
  tracks = compiled.cartridge.program.tracks()
  expect compiled.cartridge.picture.map(entry => tracks[entry]) == histories
}

test "256 phases of one wave fill the palette, and share one counter" {
  wave = row(List.filled_by(256, x => List.filled_by(256, frame => Ink((x + frame) % 256))))
  program =
    compile(scene_of([wave]), [false; 256], Limits { entries: 256, writes: 256 }).cartridge.program
  expect program.taps.size == 256 and program.schedules.size == 1
}

test "with too little room, protected pixels are exact, and the others say if they are" (
  seed: u32,
) {
  var rng = random.new(seed)
  drawn = random_sketches(edit rng)
  scene = scene_of(drawn)
  original = drawn_histories(drawn)
  is_protected = original.map(_ => rng.below(6) == 0)
  protected = List.filled_by(original.size, pixel => pixel).filter(pixel => is_protected[pixel])
  least = plain_needs(protected.map(pixel => original[pixel]))

  if least.entries > 1 {
    expect compile(scene, is_protected, Limits {
      entries: least.entries - 1,
      writes: 256,
    }) fails ProtectedTooMuch { needs: least }
  }

  if least.writes > 0 {
    expect compile(scene, is_protected, Limits {
      entries: 256,
      writes: least.writes - 1,
    }) fails ProtectedTooMuch { needs: least }
  }

  limits = Limits {
    entries: max(least.entries + rng.below(4), 1),
    writes: least.writes + rng.below(3),
  }

  compiled = compile(scene, is_protected, limits)
  played = played_histories(compiled.cartridge)
  expect plain_needs(played).fit(limits)
  expect plain_needs(played).writes == compiled.peak_writes
  expect protected.all(pixel => played[pixel] == original[pixel])
  expect Set.of(original.flatten()).has_all(Set.of(played.flatten()))
  for pixel, id in scene.history_of {
    expect compiled.is_exact[id] == (played[pixel] == original[pixel])
  }
}

test "a waterfall with few writes still moves" {
  // Each of 30 shades has all 8 phases of one wave.
  wave = [0, 30, 100, 170, 200, 170, 100, 30]
  waterfall = row(List.filled_by(240, x => {
    List.filled_by(8, frame => Ink(wave[(x + frame) % 8] * 0x100 + x / 8))
  }))

  compiled = compile(scene_of([waterfall]), [false; 240], Limits { entries: 256, writes: 16 })
  expect compiled.peak_writes == 16
  expect played_histories(compiled.cartridge).all(colors => colors.any(color => color != colors[0]))
}
