import random
import ./merging { Use }

fn track(take colors: Schedule, pixels: Int = 1, is_protected: Bool = false) -> Track {
  Track { colors, use: Use { pixels, is_protected } }
}

fn thinned(take tracks: List<Track>, budget: Int) -> List<Schedule> {
  thin(edit tracks, budget)
  tracks.map(each => each.colors)
}

fn plain_writes(schedules: [Schedule], frame: Int) -> Int {
  schedules.count(each => each[frame % each.size] != each[(frame - 1) % each.size])
}

test "two fades that step together take turns" {
  expect thinned([track([0, 0, 9, 9], 2), track([1, 1, 8, 8])], 1) == [[0, 0, 9, 9], [8, 1, 1, 8]]
}

test "a protected track keeps its writes, and the others use the gaps" {
  expect thinned([track([0, 0, 9, 9], 100), track([1, 1, 2, 2], is_protected: true)], 1)
    == [[9, 0, 0, 9], [1, 1, 2, 2]]
}

test "with no writes, a track is still at its most typical color" {
  expect thinned([track([0, 90, 100, 250])], 0) == [[100]]
}

test "of two unrelated loops, the one that shows more gets the write" {
  expect thinned([track([0, 1]), track([0, 100, 200], 50)], 1) == [[1], [0, 100, 200]]
}

test "thinned tracks fit in every frame, and use only their own colors" (seed: u32) {
  var rng = random.new(seed)
  tracks = List.filled_by(rng.below(9), _ => {
    colors = List.filled_by(1 + rng.below(6), _ => Color(40 * rng.below(3)))
    track(copy shortest_loop(colors), 1 + rng.below(50), rng.below(5) == 0)
  })

  protected = tracks.filter(each => each.use.is_protected).map(each => each.colors)
  budget = Load.of(protected).peak() + rng.below(4)
  after = thinned(tracks, budget)
  for frame in 1..=60 { expect plain_writes(after, frame) <= budget }

  for n, before in tracks {
    expect after[n].all(color => before.colors.has(color))
    if before.use.is_protected { expect after[n] == before.colors }
  }
}

test "a track is made still only if there's no room for it to move" (seed: u32) {
  var rng = random.new(seed)
  periods = List.filled_by(1 + rng.below(3), _ => 2 + rng.below(5))
  tracks = List.filled_by(rng.below(40), _ => {
    colors = List.filled_by(periods[rng.below(periods.size)], _ => Color(40 * rng.below(4)))
    track(copy shortest_loop(colors), 1 + rng.below(5), rng.below(10) == 0)
  })

  protected = tracks.filter(each => each.use.is_protected).map(each => each.colors)
  budget = Load.of(protected).peak() + rng.below(8)
  after = thinned(tracks, budget)
  expect Load.of(after).peak() <= budget

  // It could move if two of its colors came in frames that never use the whole budget.
  full = List.filled_by(60, n => n + 1).filter(frame => plain_writes(after, frame) == budget)
  for n, before in tracks {
    if after[n].size > 1 { continue }
    period = before.colors.size
    free =
      List.filled_by(period, at => at).filter(at => not full.any(frame => frame % period == at))
    expect Set.of(free.map(at => before.colors[at])).size <= 1
  }
}

test "no writes go to a track that would look as good if it were still" {
  wave: Schedule = [100, 130, 0]
  after = thinned(List.filled_by(9, n => track(started_at(wave, n % 3))), each(1..=6))
  for n, colors in after {
    drawn = started_at(wave, n % 3)
    expect colors.size == 1 or distance.between(drawn, colors) < distance.between(drawn, [100])
  }
}
