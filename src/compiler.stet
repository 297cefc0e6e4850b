// Compiles a scene to a cartridge.
import ./cartridge { Cartridge, WriteBudget }
import ./history { Frame }
import ./linker { Linked }
import ./load
import ./merging { Use }
import ./numbering { Numbering }
import ./program {
  Program, Schedule, always_shows, differences, keeps_to_budget, max_entries, scheduled,
}
import ./scene { Scene }
import ./thinning

pub type PaletteSize = Int where 1 <= it <= max_entries
pub data Limits { entries: PaletteSize, writes: WriteBudget }

// What it takes to show some histories exactly: an entry each, and the writes in the busiest frame.
pub data Needs {
  entries: Size,
  writes: Size,
  is_bound: Bool = false,  // that frame was too hard to find, so it may take fewer writes
}

pub Needs is Shown {
  fn text(self) -> Text {
    "{@entries.with_noun("entry", "entries")}, and {@writes.with_noun("write", "writes")} in one frame"
  }
}

// They're just enough: no fewer would do.
pub spec fn Needs.are_needed_by(self, histories: [Schedule]) -> Bool {
  @entries == histories.size
    and every budget: Int { load.keep_to(histories, budget) == (@writes <= budget) }
}

// There's an entry for each, and in no frame do more of them change than can be written.
pub spec fn have_room(histories: [Schedule], limits: Limits) -> Bool {
  histories.size <= limits.entries and load.keep_to(histories, limits.writes)
}

// There's an entry for each, and a write for each that ever changes.
spec fn plainly_fit(histories: [Schedule], limits: Limits) -> Bool {
  histories.size <= limits.entries
    and histories.count(colors => load.ever_changes(colors)) <= limits.writes
}

pub fn Needs.of(histories: [Schedule]) -> Needs {
  claim if succeeds { not result.is_bound and result.are_needed_by(histories) }

  Needs { entries: histories.size, writes: load.peak_of(histories) }
}

// A bound will do if it shows that the histories fit. It can't show that they don't.
fn Needs.exact_or_within(histories: [Schedule], limits: Limits) -> Needs {
  claim if plainly_fit(histories, limits) { succeeds and result.fit(limits) }

  Needs.of(histories) catch e {
    bound = Needs { entries: histories.size, writes: load.bound_of(histories), is_bound: true }
    if not bound.fit(limits) { fail e }
    bound
  }
}

pub fn Needs.fit(self, limits: Limits) -> Bool {
  @entries <= limits.entries and @writes <= limits.writes
}

// The lists have an item for each of the scene's histories.
pub data Compiled {
  cartridge: Cartridge,
  needs: Needs,       // what the whole scene would take
  peak_writes: Size,  // what the cartridge does take, which is a bound if `needs` is
  uses: List<Use>,
  entry_of: List<u8>,
  is_exact: List<Bool>,
}

pub data ProtectedTooMuch { needs: Needs }

// In every frame, the cartridge's program gives this pixel the color that the scene has there.
pub spec fn is_faithful(cartridge: Cartridge, scene: Scene, pixel: Int) -> Bool {
  0 <= pixel < min(cartridge.picture.size, scene.history_of.size)
    and always_shows(
      cartridge.program,
      cartridge.picture[pixel],
      scene.histories[scene.history_of[pixel]],
    )
}

// Nothing is proved about the search. The promises are checked against the finished cartridge.
pub fn compile(scene: Scene, is_protected: [Bool], limits: Limits) -> Compiled {
  require is_protected.size == scene.history_of.size

  claim if succeeds {
    every pixel in 0..is_protected.size {
      if is_protected[pixel] or have_room(scene.histories, limits) {
        is_faithful(result.cartridge, scene, pixel)
      }
    }
  }

  // The histories that the report is told of are just those that play wrong.
  claim if succeeds {
    result.is_exact.size == scene.histories.size and every pixel, id in scene.history_of {
      result.is_exact[id] == is_faithful(result.cartridge, scene, pixel)
    }
  }

  // The count of writes is exact, or else it says that it has one for each history that changes.
  claim if succeeds and not result.needs.is_bound { result.needs.are_needed_by(scene.histories) }
  claim if succeeds and result.needs.is_bound {
    plainly_fit(scene.histories, limits)
      and result.needs.entries == scene.histories.size
      and result.needs.writes == scene.histories.count(colors => load.ever_changes(colors))
  }

  // A scene that plainly fits is never refused at all, and plays exactly.
  claim if plainly_fit(scene.histories, limits) {
    succeeds and every pixel in 0..is_protected.size { is_faithful(result.cartridge, scene, pixel) }
  }

  // A scene that fits is never refused for what's protected in it.
  claim if have_room(scene.histories, limits) { succeeds or fails load.Tangled }

  claim if succeeds { result.cartridge.program.taps.size <= limits.entries }
  claim if succeeds {
    result.cartridge.width == scene.width
      and result.cartridge.height == scene.height
      and result.cartridge.frame_time == scene.frame_time
  }

  claim if succeeds { result.cartridge.write_budget == limits.writes }

  // So the console never has a late write with it, by a claim of Machine's.
  claim if succeeds { keeps_to_budget(result.cartridge.program, limits.writes) }

  needs = Needs.exact_or_within(scene.histories, limits)
  fits = needs.fit(limits)
  uses = uses_of(scene, is_protected)
  Linked { program, entry_of } = if fits {
    linker.link(scene.histories)
  } else {
    approximate(scene.histories, uses, limits)
  }

  is_exact =
    List.filled_by(scene.histories.size, id => program.shows(entry_of[id], scene.histories[id]))
  peak_writes = peak_writes_of(program, fits)

  if program.taps.size > limits.entries or peak_writes > limits.writes {
    panic("the program is over its limits")
  }

  for pixel, id in scene.history_of {
    if (fits or is_protected[pixel]) and not is_exact[id] { panic("a promised pixel isn't exact") }
  }

  cartridge = Cartridge {
    width: scene.width,
    height: scene.height,
    frame_time: scene.frame_time,
    write_budget: limits.writes,
    program,
    picture: scene.history_of.map(id => entry_of[id]),
  }

  Compiled { cartridge, needs, peak_writes, uses, entry_of, is_exact }
}

// If the scene fits, the program shows just its histories, and is as hard to count as they are.
fn peak_writes_of(program: Program, fits: Bool) -> Int {
  claim if succeeds { keeps_to_budget(program, result) }

  tracks = program.tracks()
  peak = load.peak_of(tracks) catch e {
    if not fits { fail e }
    load.bound_of(tracks)
  }

  prove every frame: Frame {
    differences(scheduled(program, frame.number), scheduled(program, frame.number + 1)) <= peak
  } by {
    writes_are_changes(program, tracks, frame, Frame { number: frame.number + 1 })
  }

  peak
}

proof fn writes_are_changes(program: Program, tracks: [Schedule], frame: Frame, next: Frame) {
  require next.number == frame.number + 1, tracks.size == program.taps.size
  require every entry, colors in tracks { always_shows(program, entry, colors) }
  claim differences(scheduled(program, frame.number), scheduled(program, next.number))
    == load.writes_in(tracks, next.number)

  prove every entry, colors in tracks {
    load.changes_in(colors, next.number)
      == (scheduled(program, frame.number)[entry] != scheduled(program, next.number)[entry])
  }
}

// A history is protected if any of its pixels is.
fn uses_of(scene: Scene, is_protected: [Bool]) -> List<Use> {
  var uses = List.filled(scene.histories.size, Use {})
  for pixel, id in scene.history_of {
    uses[id].pixels += 1
    if is_protected[pixel] { uses[id].is_protected = true }
  }

  uses
}

// Returns the program for a scene that doesn't fit, and the entry that shows each history.
fn approximate(histories: [Schedule], uses: [Use], limits: Limits) -> Linked {
  require uses.size == histories.size

  var protected = List<Schedule>()
  for id, use in uses {
    if use.is_protected { protected.push(histories[id]) }
  }

  needs = Needs.of(protected)
  if not needs.fit(limits) { fail ProtectedTooMuch { needs } }

  // Each of these steps changes nothing if there's no need.
  var merged = merging.merge(histories, uses, limits.entries)
  thinning.thin(edit merged.tracks, limits.writes)
  merged.reassign(histories)

  // Thinning may have left a track unused, or made two the same.
  var tracks = Numbering<Schedule>.new(), positions = Map<Size, Int>()
  track_of = merged.track_of.map(track => {
    positions.get_or_insert_by(track, () => tracks.number(merged.tracks[track].colors))
  })

  linked = linker.link(tracks.into_list())
  Linked { program: linked.program, entry_of: track_of.map(track => linked.entry_of[track]) }
}
