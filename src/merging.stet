// Chooses which histories get a palette entry when there are too many, and merges the rest into
// them. An entry always shows a history that the artist drew, since an average would blur motion.
import parallel
import random
import ./distance { Outline, Yardstick }
import ./program { Schedule }

// How a history is used in the picture.
pub data Use { pixels: Int = 0, is_protected: Bool = false }

// The colors that one entry shows, and the pixels that have been given to it.
pub data Track { colors: Schedule, use: Use }

pub data Merged { tracks: List<Track>, track_of: List<Size> }

data Nearest { track: Size, distance: F64 }

// Every protected history gets a track of its own, so `room` has to be enough for those.
pub fn merge(histories: [Schedule], uses: [Use], room: Size) -> Merged {
  require uses.size == histories.size, room >= max(uses.count(use => use.is_protected), 1)

  if histories.size <= room {
    tracks = List.filled_by(histories.size, id => Track { colors: histories[id], use: uses[id] })
    return Merged { tracks, track_of: List.filled_by(histories.size, id => id) }
  }

  crowd = Crowd.of(histories)
  var kept = List<Size>(), rng = random.new(0)  // The same loops always give the same cartridge.
  var nearest = List.filled(histories.size, Nearest { track: 0, distance: F64.infinity() })
  protected = List.filled_by(uses.size, id => id).filter(id => uses[id].is_protected)
  while kept.size < room {
    next = protected.get(kept.size) else next_to_keep(nearest, uses, room, edit rng)
    offer = crowd.offer(kept.size, histories[next], nearest)
    nearest.parallel_chunks(1024, (first, edit part) => {
      for n in 0..part.size { part[n].consider(offer, crowd, first + n) }
    })

    kept.push(next)
  }

  var members = List.filled(kept.size, List<(Size, Int)>())
  for id, found in nearest { members[found.track].push((id, uses[id].pixels)) }
  tracks = parallel.filled_by(kept.size, track => {
    is_protected = track < protected.size
    id = if is_protected {
      kept[track]
    } else {
      most_typical(histories, members[track], kept[track])
    }

    pixels = members[track].sum(((_, count)) => count)
    Track { colors: histories[id], use: Use { pixels, is_protected } }
  })

  Merged { tracks, track_of: nearest.map(found => found.track) }
}

// All the histories, ready to be offered one track after another.
data Crowd { histories: [Schedule], outlines: List<Outline>, ids_by_size: Map<Int, List<Int>> }

fn Crowd.of(histories: [Schedule]) -> Crowd {
  Crowd {
    histories,
    outlines: parallel.map(histories, colors => Outline.of(colors)),
    ids_by_size: List.filled_by(histories.size, id => id).group_by(id => histories[id].size),
  }
}

// Whether a track of this outline could be nearer to a history than the one that it has.
inline fn Crowd.may_prefer(self, id: Size, outline: Outline, nearest: Nearest) -> Bool {
  @outlines[id].least_distance(outline) < nearest.distance
}

data Offer { track: Size, outline: Outline, yardstick: Yardstick }

// Each size costs the yardstick a pass, so it's made ready just for the histories that may prefer
// this track. `Nearest.consider` measures only those, since any other would cost a pass of its own.
fn Crowd.offer(self, track: Size, colors: Schedule, nearest: [Nearest]) -> Offer {
  from colors

  outline = Outline.of(colors)
  var sizes = Set<Int>()
  for size, ids in @ids_by_size {
    if size != colors.size and ids.any(id => @may_prefer(id, outline, nearest[id])) {
      sizes.add(size)
    }
  }

  Offer { track, outline, yardstick: Yardstick.of(colors, sizes) }
}

// Moves a history to the offered track, if that's nearer.
inline fn Nearest.consider(edit self, offer: Offer, crowd: Crowd, id: Size) {
  if not crowd.may_prefer(id, offer.outline, self) { return }

  colors = crowd.histories[id]
  if offer.yardstick.least_distance(colors.size, crowd.outlines[id]) >= @distance { return }

  distance = offer.yardstick.distance(colors)
  if distance < @distance { self = Nearest { track: offer.track, distance } }
}

// A history's harm is how far its pixels, between them, are from their colors. If one has more than
// an entry's fair share of all the harm, it's next. Otherwise the worst is probably a stray in a
// noisy picture, and a draw by harm is more likely to land in a large area that's badly served.
fn next_to_keep(nearest: [Nearest], uses: [Use], room: Size, edit rng: random.Rng) -> Size {
  harms = List.filled_by(uses.size, id => nearest[id].distance * F64(uses[id].pixels))
  worst = harms.find_max_by(harm => harm) else panic("a scene has a history")
  if harms[worst] * F64(room) >= harms.sum() { return worst }
  rng.weighted(harms) else panic("a history that isn't kept has some harm")
}

// The first choice may be an outlier, so look for a member that's closer to the middle of the
// group.
fn most_typical(histories: [Schedule], members: [(Size, Int)], first_choice: Size) -> Size {
  sizes = Set.of(members.map(((id, _)) => histories[id].size))
  mean = distance.blend(histories, members, histories[first_choice].size)
  middle = Yardstick.of(mean, sizes)
  (rival, _) = members.min_by(((id, _)) => middle.distance(histories[id]))
    else panic("a track has at least its own history")

  rival_harm = harm_of(Yardstick.of(histories[rival], sizes), histories, members)
  first_harm = harm_of(Yardstick.of(histories[first_choice], sizes), histories, members)
  if rival_harm < first_harm { rival } else { first_choice }
}

fn harm_of(shown: Yardstick, histories: [Schedule], members: [(Size, Int)]) -> F64 {
  members.sum(((id, pixels)) => shown.distance(histories[id]) * F64(pixels))
}

// Moves each history to the nearest track, once the tracks are final. One that's shown exactly
// stays where it is.
pub fn Merged.reassign(edit self, histories: [Schedule]) {
  tracks = @tracks.map(track => track.colors)
  distances = distance.from_shown(histories, tracks, @track_of)
  var nearest =
    List.filled_by(histories.size, id => Nearest { track: @track_of[id], distance: distances[id] })

  crowd = Crowd.of(histories)
  offers = parallel.filled_by(tracks.size, track => crowd.offer(track, tracks[track], nearest))
  nearest.parallel_each((id, edit best) => {
    for offer in offers { best.consider(offer, crowd, id) }
  })

  @track_of = nearest.map(found => found.track)
}
