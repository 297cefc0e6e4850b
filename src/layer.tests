import random
import ./gif_writer

test "pixels share a history exactly when they agree in every frame" (seed: u32) {
  var rng = random.new(seed)
  inks: List<Ink> = [0, 7, clear]
  frames = List.filled_by(1 + rng.below(4), _ => List.filled_by(20, _ => inks[rng.below(3)]))
  layer = Layer.from_gif(gif_writer.encode(5, 4, frames, 6))

  expect layer.delays == frames.map(_ => 6)
  expect Set.of(layer.histories).size == layer.histories.size
  expect Set.of(layer.history_of).size == layer.histories.size
  for pixel in 0..20 {
    expect layer.histories[layer.history_of[pixel]] == frames.map(frame => frame[pixel])
  }
}
