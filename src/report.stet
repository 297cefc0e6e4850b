// Tells the artist what a cartridge takes, and which histories it doesn't show as they were drawn.
import ./canvas { Area, nowhere }
import ./compiler { Compiled, Limits }
import ./distance
import ./layer { Delay }
import ./rom
import ./scene { Scene }
import ./timing { in_ms }

// Unless all are asked for, this many of the most visible are listed.
const short_list = 10

// A history is named by its first pixel, and lies within `bounds`.
data Place { first: Area = nowhere, bounds: Area = nowhere }

pub data Approximation { id: Size, pixels: Int, squared_error: F64 }

fn Approximation.harm(self) -> F64 { @squared_error * F64(@pixels) }

// The root mean square, as the report prints it.
pub fn Approximation.error(self) -> Text { @squared_error.sqrt().to_fixed(2) }

// A loop whose delays were changed.
pub data Retimed { name: Text, drawn: List<Delay>, delays: List<Delay> }

pub fn describe(
  scene: Scene,
  retimed: [Retimed],
  compiled: Compiled,
  limits: Limits,
  lists_all: Bool,
) -> Text {
  program = compiled.cartridge.program
  needs = compiled.needs
  period =
    program.period().map(frames => frames.with_noun("frame", "frames")) else "over 2^63 frames"
  size = rom.encode_program(program).size.with_noun("byte", "bytes")
  counters = program.schedules.count(ring => ring.size > 1).with_noun("counter", "counters")
  copies = (program.taps.size - program.schedules.size).with_noun("shifted copy", "shifted copies")
  up_to = if needs.is_bound { "at most" } else { "up to" }

  var text = "picture    {scene.width}x{scene.height}, {10 * scene.frame_time} ms a frame, "
  text.add("repeating after {period}\n")
  text.add("histories  {needs.entries}, with {up_to} {needs.writes} changing in one frame\n")
  text.add("palette    {program.taps.size} of {limits.entries} entries, ")
  text.add("with {up_to} {compiled.peak_writes} of {limits.writes} writes in one frame\n")
  text.add("program    {size}, with {counters} and {copies}\n")
  for each in retimed { text.add("retimed    {each.summary()}\n") }
  original = if retimed.is_empty() { "the original" } else { "the retimed loops" }
  text + "\n" + verdict(scene, compiled, original, lists_all)
}

fn Retimed.summary(self) -> Text {
  shortest = @delays.min() else panic("a loop has a frame")
  longest = @delays.max() else panic("a loop has a frame")
  frames = if shortest == longest { in_ms(longest) } else { from_to(shortest, longest) }
  "{@name} from {from_to(@drawn.sum(), @delays.sum())}, with frames of {frames}"
}

fn from_to(first: Int, second: Int) -> Text { "{(10 * first).with_commas()} to {in_ms(second)}" }

fn verdict(scene: Scene, compiled: Compiled, original: Str, lists_all: Bool) -> Text {
  found = approximations(scene, compiled)
  if found.is_empty() { return "Every frame matches {original} exactly.\n" }

  pixels = found.sum(each => each.pixels)
  var text = "Approximated: {found.size.with_noun("history", "histories")}, in {pixels} "
  text.add("of {scene.history_of.size} pixels. No protected pixel is among them.\n\n")
  text.add(line("history at", "pixels", "error", "within", "shown as"))

  places = places_of(scene)
  owners = owners_of(compiled)
  var sharers = [0; 256]
  for entry in compiled.entry_of { sharers[entry] += 1 }

  listed = if lists_all { found[..] } else { found.first_items(short_list) }
  for each in listed {
    entry = compiled.entry_of[each.id]
    fate = if owners[entry] is some(owner) {
      "merged into the history at {places[owner].name()}"
    } else if sharers[entry] > 1 {
      "merged with {(sharers[entry] - 1).with_noun("other", "others")}, and thinned to fewer writes"
    } else {
      "thinned to fewer writes"
    }

    place = places[each.id]
    error = each.error()
    text.add(line(place.name(), "{each.pixels}", error, "{place.bounds}", "entry {entry}, {fate}"))
  }

  if listed.size < found.size {
    text.add("and {found.size - listed.size} more, which --all lists\n")
  }

  text
}

fn line(name: Str, pixels: Str, error: Str, bounds: Str, fate: Str) -> Text {
  "{name.pad_end(10)} {pixels.pad_start(8)} {error.pad_start(6)}  {bounds.pad_end(16)} {fate}\n"
}

// The most visible come first.
pub fn approximations(scene: Scene, compiled: Compiled) -> List<Approximation> {
  require compiled.is_exact.size == scene.histories.size
  claim every id in 0..scene.histories.size {
    result.count(each => each.id == id) == Int(not compiled.is_exact[id])
  }

  claim every each in result { each.id < scene.histories.size }
  claim every later in 0..result.size {
    every earlier in 0..later { not (result[earlier].harm() < result[later].harm()) }
  }

  entries = compiled.cartridge.program.tracks()
  errors =
    distance.from_shown(scene.histories, entries, compiled.entry_of.map(entry => Size(entry)))
  var found = List<Approximation>()
  for id in 0..scene.histories.size {
    if compiled.is_exact[id] { continue }
    found.push(Approximation { id, pixels: compiled.uses[id].pixels, squared_error: errors[id] })
  }

  found.sorted_by(each => -each.harm())
}

// For each entry, the history that it shows exactly, if there is one.
fn owners_of(compiled: Compiled) -> List<Size?> {
  var owners = List<Size?>.filled(compiled.cartridge.program.taps.size, none)
  for id, is_exact in compiled.is_exact {
    if is_exact { owners[compiled.entry_of[id]] = id }
  }

  owners
}

fn places_of(scene: Scene) -> List<Place> {
  var places = List.filled(scene.histories.size, Place {})
  for y in 0..scene.height {
    for x, id in scene.history_of.chunk(y, scene.width) {
      pixel = Area { left: x, top: y, right: x + 1, bottom: y + 1 }
      edit place = places[id]
      if place.first.is_empty() { place.first = pixel }
      place.bounds = place.bounds.joined(pixel)
    }
  }

  places
}

fn Place.name(self) -> Text { "{@first.left},{@first.top}" }
