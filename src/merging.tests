import ./history { shortest_loop }
import ./program { Color }

fn shown(histories: [Schedule], uses: [Use], room: Size) -> List<Schedule> {
  var merged = merge(histories, uses, room)
  merged.reassign(histories)
  merged.track_of.map(track => merged.tracks[track].colors)
}

const common = Use { pixels: 100 }
const rare = Use { pixels: 1 }

test "a rare history is merged into the one that looks most like it" {
  expect shown([[0, 200], [200, 0], [190, 0]], [common, common, rare], 2)
    == [[0, 200], [200, 0], [200, 0]]
}

test "a protected history is kept, however rare it is" {
  protected = Use { pixels: 1, is_protected: true }
  expect shown([[0, 200], [200, 0], [190, 0]], [common, common, protected], 2)
    == [[0, 200], [190, 0], [190, 0]]
}

test "a group is shown by its middle, and not by the outlier that began it" {
  expect shown([[0], [200], [210], [220]], [common, rare, rare, rare], 2)
    == [[0], [210], [210], [210]]
}

test "with room for all, nothing is merged" {
  histories: List<Schedule> = [[1], [1, 2], [2, 1], [1, 1, 2]]
  expect shown(histories, [rare; 4], 9) == histories
}

test "a wide gradient gets more entries than a few bright strays" {
  gradient: List<Schedule> = List.filled_by(20_000, n => [Color(n / 100 * 256 + n % 100)])
  strays: List<Schedule> =
    List.filled_by(8, n => List.filled_by(8, frame => Color(if frame == n { 0xFFFFFF } else { 0 })))
  histories = gradient + strays
  merged = merge(histories, histories.map(_ => rare), 8)
  expect merged.tracks.count(track => track.colors.size == 1) >= 6
}

test "each history ends up with the nearest track, whatever their lengths" (seed: u32) {
  var rng = random.new(seed)
  drawn: List<Schedule> = List.filled_by(30, _ => {
    List.filled_by(1 + rng.below(12), _ => Color(0x402010 * rng.below(4)))
  })

  histories = Set.of(drawn.map(colors => Schedule(copy shortest_loop(colors)))).keys()
  chosen = shown(histories, histories.map(_ => rare), 1 + rng.below(8))
  for id, colors in histories {
    least = distance.between(colors, chosen[id])
    expect chosen.all(other => distance.between(colors, other) >= least - 1e-9)
  }
}
