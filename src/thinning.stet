// Leaves out writes until the tracks fit the write budget. An entry that isn't written holds its
// color a little longer, so slow fades are staggered over the frames, and fast water keeps moving.
import ./distance
import ./history { shortest_loop, started_at }
import ./load { Load }
import ./merging { Track }
import ./program { Color, Schedule }

// Tracks that all repeat within one period, and so can take turns.
data Team { period: Int, members: List<Int>, drawn: List<Track>, urgency: F64, peak: Int }

// Protected tracks are left as they are, so they have to fit the budget by themselves.
pub fn thin(edit tracks: [Track], budget: Int) {
  if Load.of(tracks.map(track => track.colors)).peak() <= budget { return }

  var load = Load.of(tracks.filter(track => track.use.is_protected).map(track => track.colors))

  // Teams that are soon satisfied go first, and what they don't use is shared among the rest.
  teams = teams_of(tracks).sorted_by(team => F64(team.peak) / team.urgency)
  for n, team in teams {
    share = team.urgency / teams[n..].sum(each => each.urgency)
    allowed = load.peaks(team.period).map(taken => {
      (share * F64(budget - taken)).round().to_int(0, budget) else panic("the load fits so far")
    })

    for member, colors in take_turns(team.drawn, allowed) {
      tracks[team.members[member]].colors = moving_or_still(team.drawn[member].colors, colors)
    }

    used = Load.of(team.members.map(id => tracks[id].colors)).peaks(team.period)
    revive(edit tracks, team, List.filled_by(team.period, frame => allowed[frame] - used[frame]))
    for id in team.members { load.add(tracks[id].colors) }
  }

  // The later teams may have left writes that an earlier one can use.
  for team in teams {
    if team.members.all(id => tracks[id].colors.size > 1) { continue }

    // These writes are a bonus, so a scene isn't refused if they're too hard to count.
    used = Load.of(tracks.map(track => track.colors)).peaks(team.period) catch _ { continue }
    revive(edit tracks, team, used.map(taken => budget - taken))
  }
}

// With only a few turns in a lap, a track may look no better than a still color, which needs none.
fn moving_or_still(drawn: Schedule, thinned: Schedule) -> Schedule {
  still: Schedule = [best_still(drawn)]
  if distance.between(drawn, thinned) < distance.between(drawn, still) { thinned } else { still }
}

// If there are too few turns to go around, most tracks end up still, and their turns go unused.
// This gives the spare writes to those tracks one at a time, so that some have enough.
fn revive(edit tracks: [Track], team: Team, take spare: List<Int>) {
  members = List.filled_by(team.members.size, member => member)
  stills = members.filter(member => tracks[team.members[member]].colors.size == 1)
  for member in stills.sorted_by(each => -urgency_of(team.drawn[each])) {
    shown = take_turns([team.drawn[member]], spare)
    for frame, used in Load.of(shown).peaks(team.period) { spare[frame] -= used }
    tracks[team.members[member]].colors = shown[0]
  }
}

// Each track that may be thinned joins the longest period that's a multiple of its own.
fn teams_of(tracks: [Track]) -> List<Team> {
  moving = List.filled_by(tracks.size, id => id).filter(id => {
    not tracks[id].use.is_protected and tracks[id].colors.size > 1
  })

  periods = moving.map(id => tracks[id].colors.size)
  by_period = moving.group_by(id => {
    periods.filter(period => period % tracks[id].colors.size == 0).max()
      else panic("its own is one")
  })

  by_period.map((period, members) => Team {
    period,
    members,
    drawn: members.map(id => tracks[id]),
    urgency: members.sum(id => urgency_of(tracks[id])),
    peak: Load.of(members.map(id => tracks[id].colors)).peak(),
  })
}

// A fade's squared error grows with the square of the time between writes. The total is then least
// if each track's share of the writes goes by the cube root of its error after one frame.
fn urgency_of(track: Track) -> F64 {
  a_frame_on = started_at(track.colors, 1)
  (distance.between(track.colors, a_frame_on) * F64(track.use.pixels)).pow(1.0 / 3.0)
}

// In each frame, the allowed writes go to the entries that have been most wrong since their last.
fn take_turns(tracks: [Track], allowed: [Int]) -> List<Schedule> {
  period = allowed.size
  var shown = tracks.map(track => track.colors[track.colors.size - 1])
  var debts = List.filled(tracks.size, 0.0)
  var writes = List.filled(tracks.size, List<(Int, Color)>())

  // The first lap only finds how things stand when the loop comes around.
  for lap in 0..2 {
    for frame in 0..period {
      var stale = List<(Size, Color)>()
      for n, track in tracks {
        color = track.colors[frame % track.colors.size]
        if color == shown[n] { continue }
        debts[n] += F64(distance.weighted(color, shown[n]) * track.use.pixels)
        stale.push((n, color))
      }

      stale.sort_by(((n, _)) => -debts[n])
      for (n, color) in stale.first_items(allowed[frame]) {
        shown[n] = color
        debts[n] = 0.0
        if lap == 1 { writes[n].push((frame, color)) }
      }
    }
  }

  List.filled_by(tracks.size, n => {
    if writes[n].size < 2 { [best_still(tracks[n].colors)] } else { held(writes[n], period) }
  })
}

// The colors that these writes leave, in a loop where the last carries over to the start.
fn held(writes: [(Int, Color)], period: Size) -> Schedule {
  var colors = List<Color>(), current = writes[writes.size - 1].1
  for (frame, color) in writes {
    colors.grow_to(frame, current)
    current = color
  }

  colors.grow_to(period, current)
  copy shortest_loop(colors)
}

// The one of a history's colors that's nearest to its mean.
fn best_still(colors: Schedule) -> Color {
  mean = distance.blend([colors], [(0, 1)], 1)[0]
  colors.min_by(color => distance.weighted(color, mean)) else panic("a schedule isn't empty")
}
