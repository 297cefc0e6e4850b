// Several loops, laid over one another. Each history keeps its own length, so the scene is never
// unrolled to the point where all the loops line up, which may be billions of frames away.
part proofs/scene

import ./canvas { Ink, clear }
import ./cartridge { FrameTime, Side }
import ./divisors { divides, same_remainder }
import ./history {
  Frame, always_agree, common_period, first_part_repeats, is_shortest, shortest_is_unique, looped,
  shortest_loop, started_at, started_later,
}
import ./layer { Delay, Layer }
import ./numbering { Numbering }
import ./program { Color, Schedule, max_period }

pub data Placed { layer: Layer, left: u16 = 0, top: u16 = 0 }

pub data Scene {
  width: Side,
  height: Side,
  frame_time: FrameTime,
  histories: List<Schedule>,  // all different, and each as short as it can be
  history_of: List<u32>,      // for each pixel
} where history_of.size == width * height, every id in history_of { id < histories.size }

// A pixel that takes more of the console's frames to repeat than a counter holds.
pub data LongPixel { x: Int, y: Int, frame_time: FrameTime }

pub type TooLarge = picture | history(LongPixel)

// The same, from the steps that don't know which pixel they're working on.
data TooLong {}

// Where no loop has drawn, the screen is this color.
const backdrop = 0x000000

spec fn run_of(ink: Ink, count: Int) -> [Ink] { range_list(0, count).map(_ => ink) }

// A pixel's ink in each hundredth of a second of its loop.
spec fn timeline(inks: [Ink], delays: [Delay]) -> [Ink] {
  last = min(inks.size, delays.size) - 1
  if last < 0 { return [] }
  timeline(inks[..last], delays[..last]) + run_of(inks[last], delays[last])
}

// What a loop has at a place in the picture, so many hundredths of a second after it began.
spec fn Placed.ink_at(self, x: Int, y: Int, time: Int) -> Ink {
  (column, row) = (x - @left, y - @top)
  if not (0 <= column < @layer.width and 0 <= row < @layer.height) { return clear }
  id = @layer.history_of.get(row * @layer.width + column) else return clear
  looped(timeline(@layer.histories[id], @layer.delays), time) else clear
}

spec fn Placed.is_within(self, width: Int, height: Int) -> Bool {
  @left + @layer.width <= width and @top + @layer.height <= height
}

// It has the same frames, in the same order and at the same place, whatever their delays.
pub spec fn Placed.has_frames_of(self, other: Placed) -> Bool {
  @left == other.left
    and @top == other.top
    and @layer.width == other.layer.width
    and @layer.height == other.layer.height
    and @layer.histories == other.layer.histories
    and @layer.history_of == other.layer.history_of
}

// The ink of the last loop that isn't clear there.
spec fn front_ink(loops: [Placed], x: Int, y: Int, time: Int) -> Ink {
  if loops.is_empty() { return clear }
  ink = front_ink(loops[1..], x, y, time)
  if ink == clear { loops[0].ink_at(x, y, time) } else { ink }
}

spec fn color_of(ink: Ink) -> Color {
  if ink == clear { backdrop } else { ink }
}

pub spec fn drawn_color(loops: [Placed], x: Int, y: Int, time: Int) -> Color {
  color_of(front_ink(loops, x, y, time))
}

// At every moment, each pixel has the color that the artist drew there.
pub spec fn Scene.is_drawn_by(self, loops: [Placed]) -> Bool {
  every pixel, id in @history_of {
    every time: Frame {
      looped(@histories[id], time.number / @frame_time)
        == drawn_color(loops, pixel % @width, pixel / @width, time.number)
    }
  }
}

// So the scene needs just as many entries as it has histories.
pub spec fn Scene.has_no_spare_history(self) -> Bool {
  every id in 0..@histories.size {
    @history_of.any(used => used == id)
      and every other in 0..id { not always_agree(@histories[other], @histories[id]) }
  }
}

// Later loops cover earlier ones, apart from their clear pixels.
pub fn Scene.of(loops: [Placed], frame_time: FrameTime) -> Scene fails TooLarge {
  require loops.size > 0
  proved require every placed in loops { keeps_time(placed.layer.delays, frame_time) }
  claim if succeeds {
    result.frame_time == frame_time and result.is_drawn_by(loops)
  }

  claim if succeeds { result.has_no_spare_history() }

  // No loop is cut off.
  claim if succeeds {
    every placed in loops { placed.is_within(result.width, result.height) }
  }

  var right = 0, bottom = 0
  for n, placed in loops {
    invariant every done in loops[..n] { done.is_within(right, bottom) }

    right = max(right, placed.left + placed.layer.width)
    bottom = max(bottom, placed.top + placed.layer.height)
  }

  width = Side.of(right) else fail :picture
  height = Side.of(bottom) else fail :picture

  // Going from the front to the back, a pixel is finished as soon as it's never clear.
  var stack = Stack(width, height)
  for n, placed in reverse loops {
    invariant stack.width == width and stack.history_of.size == width * height
    invariant every pixel in 0..stack.history_of.size {
      every time: Frame {
        looped(stack.inks_at(pixel), time.number / frame_time)
          == front_ink(loops[n..], pixel % width, pixel / width, time.number)
      }
    }

    stack.put_behind(placed, frame_time)
  }

  (histories, history_of) = stack.flattened()
  Scene { width, height, frame_time, histories, history_of }
}

// The longest frame that divides every moving loop's delays.
pub fn common_frame_time(loops: [Placed]) -> FrameTime {
  claim every placed in loops { keeps_time(placed.layer.delays, result) }

  var time = 0
  for n, placed in loops {
    invariant time >= 0 and every done in loops[..n] { keeps_time(done.layer.delays, time) }

    if placed.layer.delays.size == 1 { continue }
    time = dividing_all(time, placed.layer.delays)
  }

  if time == 0 { 10 } else { time }
}

fn dividing_all(first: Int, delays: [Delay]) -> Int {
  require first >= 0, delays.size > 0
  claim divides(result, first) and every delay in delays { divides(result, delay) }

  var time = first
  for n, delay in delays {
    invariant if n == 0 { time == first } else { divides(time, first) }

    time = time.gcd(delay)
  }

  time
}

// A loop that's put behind a history can show only if that's ever clear.
data Transparency { is_ever_clear: Bool }

// The loops that have been laid so far.
type Stack {
  width: Side,
  histories: Map<List<Ink>, Transparency>,  // each one's position is its id
  history_of: List<u32>,
}
  claim are_histories(@histories) and every id in @history_of { id < @histories.size }

fn Stack.new(width: Side, height: Side) -> Stack {
  var histories = Map<List<Ink>, Transparency>()
  histories[[clear]] = Transparency { is_ever_clear: true }
  Stack { width, histories, history_of: List.filled(width * height, u32(0)) }
}

fn Stack.put_behind(edit self, placed: Placed, frame_time: FrameTime) fails TooLarge {
  proved require keeps_time(placed.layer.delays, frame_time)
    and placed.left + placed.layer.width <= @width
  claim @width == old @width and @history_of.size == old @history_of.size
  claim if succeeds {
    every pixel in 0..@history_of.size {
      is_over(
        @inks_at(pixel),
        (old self).inks_at(pixel),
        placed.timeline_at(pixel, @width),
        frame_time,
      )
    }
  }

  layer = placed.layer
  var stacked = Map<(u32, u32), u32>()
  for y in 0..layer.height {
    invariant is_stacked_to(
      (placed.top + y) * @width,
      old self,
      @histories,
      @history_of,
      placed,
      frame_time,
    )
    invariant are_stacked(stacked, @histories, layer, frame_time)

    start = (placed.top + y) * @width + placed.left
    for x, back in layer.history_of.chunk(y, layer.width) {
      invariant is_stacked_to(start + x, old self, @histories, @history_of, placed, frame_time)
      invariant are_stacked(stacked, @histories, layer, frame_time)

      prove (start + x) / @width == placed.top + y and (start + x) % @width == placed.left + x
      prove placed.timeline_at(start + x, @width) == timeline(layer.histories[back], layer.delays)
      front = @history_of[start + x]
      if not @histories.value_at(front).is_ever_clear {
        proof hides_the_back(
          @histories.key_at(front),
          placed.timeline_at(start + x, @width),
          frame_time,
        )
        continue
      }

      @history_of[start + x] = stacked.get_or_insert_by((front, back), () => {
        add_over(edit @histories, front, layer.histories[back], layer.delays, frame_time)
      }) catch _ {
        fail :history(LongPixel { x: placed.left + x, y: placed.top + y, frame_time })
      }
    }
  }
}

// Returns the id of the history that `front` has with these inks behind it.
fn add_over(
  edit histories: Map<List<Ink>, Transparency>,
  front: u32,
  inks: [Ink],
  delays: [Delay],
  frame_time: FrameTime,
) -> u32 fails TooLong {
  proved require front < histories.size and are_histories(histories)
  proved require inks.size == delays.size > 0 and keeps_time(delays, frame_time)
  claim are_histories(histories) and has_grown(old histories, histories)
  claim if succeeds {
    result < histories.size
      and is_over(
        histories.key_at(result),
        histories.key_at(front),
        timeline(inks, delays),
        frame_time,
      )
  }

  timed = in_frames(inks, delays, frame_time)
  both = over(histories.key_at(front), timed)
  u32(histories.position_or_insert(both, Transparency { is_ever_clear: both.has(clear) }))
}

// The different histories that the pixels have on the backdrop, and the id of each pixel's.
fn Stack.flattened(self) -> (List<Schedule>, List<u32>) {
  claim result.1.size == @history_of.size
  claim every id in 0..result.0.size { result.1.any(used => used == id) }
  claim every id in 0..result.0.size {
    every other in 0..id { not always_agree(result.0[other], result.0[id]) }
  }

  claim every pixel, id in result.1 {
    id < result.0.size and is_on_backdrop(result.0[id], @inks_at(pixel))
  }

  var histories = Numbering<Schedule>.new(), new_ids = List<u32?>.filled(@histories.size, none)
  var history_of = List.filled(@history_of.size, u32(0))
  for pixel, id in @history_of {
    invariant every known in 0..histories.size() {
      is_shortest(histories.item(known)) and history_of[..pixel].any(used => used == known)
    }

    invariant every done in 0..pixel { new_ids[@history_of[done]] == history_of[done] }
    invariant every stacked, known in new_ids {
      if known is some(new_id) {
        new_id < histories.size()
          and is_on_backdrop(histories.item(new_id), @histories.key_at(stacked))
      }
    }

    new_id = new_ids[id] else u32(histories.number(on_backdrop(@histories.key_at(id))))
    new_ids[id] = new_id
    history_of[pixel] = new_id
  }

  prove every id in 0..histories.size() {
    every other in 0..id { not always_agree(histories.item(other), histories.item(id)) }
  } by {
    if always_agree(histories.item(other), histories.item(id)) {
      shortest_is_unique(histories.item(other), histories.item(id))
    }
  }

  (histories.into_list(), history_of)
}

// An ink that's held for some of the console's frames.
data Hold { ink: Ink, frames: Size }

// Holds each of a loop's inks for as many of the console's frames as its delay takes.
fn in_frames(inks: [Ink], delays: [Delay], frame_time: FrameTime) -> List<Ink> fails TooLong {
  proved require inks.size == delays.size > 0 and keeps_time(delays, frame_time)
  claim if succeeds {
    result.size > 0 and keeps_up_with(result, timeline(inks, delays), frame_time)
  }

  if inks.all(ink => ink == inks[0]) {
    proof still_timeline(inks, delays, inks[0])
    return [inks[0]]
  }

  holds = holds_of(inks, delays, frame_time)
  spec whole = expanded(holds)
  held = shortest_held(holds)
  proof stretched_keeps_up(held, whole, timeline(inks, delays), frame_time)
  held
}

// Cuts the loop short first, since the whole of it may be too long for a counter.
fn shortest_held(take holds: List<Hold>) -> List<Ink> fails TooLong {
  proved require expanded(holds).size > 0
  claim if succeeds {
    result.size > 0 and always_agree(result, expanded(old holds))
  }

  spec whole = expanded(holds)
  moved = join_ends(edit holds)
  short = shortest_loop(holds)
  held = expand(short)
  proof expanded_repeats(holds, short.size)
  start = (-moved).floor_mod(held.size)
  proof moved_back(whole, moved, held, start)
  started_at(held, start)
}

// Repeats only show if no hold is in pieces, so one that carries over to the start is moved to the
// end. Returns how many frames were moved.
fn join_ends(edit holds: List<Hold>) -> Size {
  claim result <= expanded(old holds).size
  claim expanded(holds) == expanded(old holds)[result..] + expanded(old holds)[..result]

  if holds.size < 2 or holds[0].ink != holds[holds.size - 1].ink { return 0 }
  first = holds.remove(0)
  spec rest = holds
  holds[holds.size - 1].frames += first.frames
  proof held_longer(rest, holds, first.frames)
  first.frames
}

fn expand(holds: [Hold]) -> List<Ink> fails TooLong {
  claim if succeeds { result == expanded(holds) }

  var held = List<Ink>()
  for hold in holds {
    if held.size + hold.frames > max_period { fail TooLong {} }
    held.grow_by(hold.frames, hold.ink)
  }

  held
}

// Frames in a row that have the same ink make one hold.
fn holds_of(inks: [Ink], delays: [Delay], frame_time: FrameTime) -> List<Hold> {
  proved require inks.size == delays.size and every delay in delays { divides(frame_time, delay) }
  claim expanded(result).size >= inks.size
  claim is_stretched(timeline(inks, delays), expanded(result), frame_time)

  var holds = List<Hold>()
  for n, ink in inks {
    invariant n == 0 or (holds.size > 0 and holds[holds.size - 1].ink == inks[n - 1])
    invariant expanded(holds).size >= n
    invariant is_stretched(timeline(inks[..n], delays[..n]), expanded(holds), frame_time)

    spec before = expanded(holds)
    frames = delays[n] / frame_time
    if n > 0 and ink == inks[n - 1] {
      holds[holds.size - 1].frames += frames
    } else {
      holds.push(Hold { ink, frames })
    }

    prove expanded(holds) == before + run_of(ink, frames)
    proof stretched_further(timeline(inks[..n], delays[..n]), before, ink, frames, frame_time)
  }

  holds
}

fn over(front: [Ink], back: [Ink]) -> List<Ink> fails TooLong {
  proved require front.size > 0 and back.size > 0
  claim if succeeds { result.size > 0 and is_over(result, front, back, 1) }

  if front == [clear] { return back }
  some(period) = common_period(front.size, back.size) else fail TooLong {}
  if period > max_period { fail TooLong {} }

  inks = List.filled_by(period, frame => {
    ink = front[frame % front.size]
    if ink == clear { back[frame % back.size] } else { ink }
  })

  prove every frame: Frame {
    looped(inks, frame.number) == covered(looped(front, frame.number), looped(back, frame.number))
  }

  shortest_loop(inks)
}

fn on_backdrop(inks: [Ink]) -> Schedule {
  claim is_on_backdrop(result, inks) and is_shortest(result)

  colors = inks.map(ink => Color(if ink == clear { backdrop } else { ink }))
  copy shortest_loop(colors)
}
