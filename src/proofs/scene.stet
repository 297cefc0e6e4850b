// Why a scene shows its loops. A timeline has an ink for each hundredth of a second, and a history
// has one for each of the console's frames.
part of scene

// A still loop's delay doesn't matter.
pub spec fn keeps_time(delays: [Delay], frame_time: Int) -> Bool {
  delays.size == 1 or every delay in delays { divides(frame_time, delay) }
}

// ## One loop, in the console's frames

spec fn expanded(holds: [Hold]) -> [Ink] { holds.flat_map(hold => run_of(hold.ink, hold.frames)) }

spec fn is_stretched(line: [Ink], history: [Ink], frame_time: FrameTime) -> Bool {
  line.size == history.size * frame_time
    and every time, ink in line { history.get(time / frame_time) == ink }
}

spec fn keeps_up_with(history: [Ink], line: [Ink], frame_time: FrameTime) -> Bool {
  every time: Frame {
    looped(history, time.number / frame_time) == looped(line, time.number)
  }
}

proof fn still_timeline(inks: [Ink], delays: [Delay], still: Ink) {
  require inks.size == delays.size, every ink in inks { ink == still }
  claim timeline(inks, delays).size >= inks.size
    and every ink in timeline(inks, delays) { ink == still }

  if inks.size > 0 {
    still_timeline(inks[..inks.size - 1], delays[..inks.size - 1], still)
  }
}

proof fn stretched_further(
  line: [Ink],
  history: [Ink],
  ink: Ink,
  frames: Int,
  frame_time: FrameTime,
) {
  require frames >= 0, is_stretched(line, history, frame_time)
  claim is_stretched(
    line + run_of(ink, frames * frame_time),
    history + run_of(ink, frames),
    frame_time,
  )
}

proof fn stretched_keeps_up(short: [Ink], history: [Ink], line: [Ink], frame_time: FrameTime) {
  require history.size > 0, always_agree(short, history), is_stretched(line, history, frame_time)
  claim keeps_up_with(short, line, frame_time)

  prove every time: Frame {
    looped(short, time.number / frame_time) == looped(line, time.number)
  } by {
    frame = Frame { number: time.number / frame_time }
    prove looped(short, frame.number) == looped(history, frame.number)
    prove time.number
      == line.size * (frame.number / history.size)
        + frame.number % history.size * frame_time
        + time.number % frame_time
  }
}

proof fn held_longer(before: [Hold], after: [Hold], frames: Size) {
  require before.size == after.size > 0, before[..before.size - 1] == after[..after.size - 1]
  require after[after.size - 1].ink == before[before.size - 1].ink
  require after[after.size - 1].frames == before[before.size - 1].frames + frames
  claim expanded(after) == expanded(before) + run_of(after[after.size - 1].ink, frames)

  last = before[before.size - 1]

  // Only the last hold differs.
  prove expanded(after)
    == expanded(before[..before.size - 1]) + run_of(last.ink, last.frames + frames)
}

proof fn expanded_repeats(holds: [Hold], period: Int) {
  require 0 <= period <= holds.size, holds[period..] + holds[..period] == holds
  claim expanded(holds) == expanded(holds[..period]) + expanded(holds[period..])
  claim expanded(holds) == expanded(holds[period..]) + expanded(holds[..period])
}

// `short` repeats to give `whole` started later, and starting it as much earlier undoes that.
proof fn moved_back(whole: [Ink], moved: Int, short: [Ink], start: Int) {
  require 0 <= moved <= whole.size,
    0 <= start < short.size <= whole.size,
    divides(short.size, start + moved)
  require (whole[moved..] + whole[..moved])[..short.size] == short
  require (whole[moved..] + whole[..moved])[short.size..] + short == whole[moved..] + whole[..moved]
  claim always_agree(short[start..] + short[..start], whole)

  prove every frame: Frame {
    looped(short[start..] + short[..start], frame.number) == looped(whole, frame.number)
  } by {
    later = frame.number + start
    started_later(short, start, frame.number)
    first_part_repeats(whole[moved..] + whole[..moved], short.size, later)
    started_later(whole, moved, later)

    // A whole number of laps of `short` makes no difference to `whole`.
    back = frame.number + whole.size - moved
    started_later(whole, moved, back)
    started_later(whole, moved, back + start + moved)
    first_part_repeats(whole[moved..] + whole[..moved], short.size, back)
    first_part_repeats(whole[moved..] + whole[..moved], short.size, back + start + moved)
    same_remainder(short.size, back + start + moved, back)
    prove looped(whole, back + moved) == looped(whole, frame.number)
    prove looped(whole, back + start + moved + moved) == looped(whole, later + moved)
  }
}

// ## One loop behind another

spec fn covered(front: Ink?, back: Ink?) -> Ink? {
  if front == clear { back else clear } else { front }
}

spec fn is_over(both: [Ink], front: [Ink], line: [Ink], frame_time: FrameTime) -> Bool {
  opaque
  every time: Frame {
    looped(both, time.number / frame_time)
      == covered(looped(front, time.number / frame_time), looped(line, time.number))
  }
}

proof fn hides_the_back(front: [Ink], line: [Ink], frame_time: FrameTime) {
  require not front.has(clear) or line.is_empty()
  claim is_over(front, front, line, frame_time)
}

// ## The whole stack

spec fn Stack.inks_at(self, pixel: Int) -> [Ink] {
  id = @history_of.get(pixel) else return []
  if id < @histories.size { @histories.key_at(id) } else { [] }
}

// It's empty outside the loop.
spec fn Placed.timeline_at(self, pixel: Int, width: Side) -> [Ink] {
  (column, row) = (pixel % width - @left, pixel / width - @top)
  if not (0 <= column < @layer.width and 0 <= row < @layer.height) { return [] }
  id = @layer.history_of.get(row * @layer.width + column) else return []
  timeline(@layer.histories[id], @layer.delays)
}

spec fn are_histories(histories: Map<List<Ink>, Transparency>) -> Bool {
  every id in 0..histories.size {
    histories.key_at(id).size > 0
      and histories.value_at(id).is_ever_clear == histories.key_at(id).has(clear)
  }
}

spec fn has_grown(
  before: Map<List<Ink>, Transparency>,
  after: Map<List<Ink>, Transparency>,
) -> Bool {
  before.size <= after.size and every id in 0..before.size { after.key_at(id) == before.key_at(id) }
}

// The pixels below `end` have the loop behind them, and the others are as they were.
spec fn is_stacked_to(
  end: Int,
  before: Stack,
  histories: Map<List<Ink>, Transparency>,
  history_of: [u32],
  placed: Placed,
  frame_time: FrameTime,
) -> Bool {
  are_histories(histories)
    and has_grown(before.histories, histories)
    and history_of.size == before.history_of.size
    and every pixel, id in history_of {
      id < histories.size
        and (pixel < end or id == before.history_of[pixel])
        and ((id == before.history_of[pixel]
            and (pixel >= end or placed.timeline_at(pixel, before.width).is_empty()))
          or is_over(
            histories.key_at(id),
            before.inks_at(pixel),
            placed.timeline_at(pixel, before.width),
            frame_time,
          ))
    }
}

spec fn are_stacked(
  stacked: Map<(u32, u32), u32>,
  histories: Map<List<Ink>, Transparency>,
  layer: Layer,
  frame_time: FrameTime,
) -> Bool {
  every pair, id in stacked {
    pair.0 < histories.size
      and pair.1 < layer.histories.size
      and id < histories.size
      and is_over(
        histories.key_at(id),
        histories.key_at(pair.0),
        timeline(layer.histories[pair.1], layer.delays),
        frame_time,
      )
  }
}

spec fn is_on_backdrop(colors: [Color], inks: [Ink]) -> Bool {
  every frame: Frame {
    looped(colors, frame.number) == color_of(looped(inks, frame.number) else clear)
  }
}
