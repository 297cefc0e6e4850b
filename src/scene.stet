// Several loops, laid over one another. Each history keeps its own length, so the scene is never
// unrolled to the point where all the loops line up, which may be billions of frames away.
import ./canvas { Ink, clear }
import ./cartridge { FrameTime, Side }
import ./history { common_period, shortest_loop, started_at }
import ./layer { Layer }
import ./program { Color, Schedule, max_period }

pub data Placed { layer: Layer, left: u16 = 0, top: u16 = 0 }

pub data Scene {
  width: Side,
  height: Side,
  frame_time: FrameTime,
  histories: List<Schedule>,  // all different, and each as short as it can be
  history_of: List<u32>,      // for each pixel
} where history_of.size == width * height, every id in history_of { id < histories.size }

pub table TooLarge | message: Str {
  picture          | "the loops reach past the console's largest picture, which is 4096 pixels a side"
  history          | "a pixel takes more than 65,535 frames to repeat, which is all that a counter holds"
}

// Where no loop has drawn, the screen is this color.
const backdrop = 0x000000

// Later loops cover earlier ones, apart from their clear pixels.
pub fn Scene.of(loops: [Placed]) -> Scene fails TooLarge {
  require loops.size > 0

  var right = 0, bottom = 0
  for placed in loops {
    right = max(right, placed.left + placed.layer.width)
    bottom = max(bottom, placed.top + placed.layer.height)
  }

  width = Side.of(right) else fail :picture
  height = Side.of(bottom) else fail :picture
  frame_time = common_frame_time(loops)

  // Going from the front to the back, a pixel is finished as soon as it's never clear.
  var stack = Stack(width, height)
  for placed in reverse loops { stack.put_behind(placed, frame_time) }

  var histories = Map<Schedule, Bool>(), new_ids = List<u32?>.filled(stack.histories.size, none)
  history_of = stack.history_of.map(id => {
    if new_ids[id] is some(known) { return known }
    new_id = u32(histories.position_or_insert(on_backdrop(stack.histories.key_at(id)), true))
    new_ids[id] = new_id
    new_id
  })

  Scene { width, height, frame_time, histories: histories.keys(), history_of }
}

// The longest frame that divides every moving loop's delays.
fn common_frame_time(loops: [Placed]) -> FrameTime {
  var time = 0
  for placed in loops {
    if placed.layer.delays.size == 1 { continue }
    for delay in placed.layer.delays { time = time.gcd(delay) }
  }

  if time == 0 { 10 } else { time }
}

type Stack {
  width: Side,
  histories: Map<List<Ink>, Bool>,  // whether each is ever clear. Its position is its id
  history_of: List<u32>,
}

fn Stack.new(width: Side, height: Side) -> Stack {
  var histories = Map<List<Ink>, Bool>()
  histories[[clear]] = true
  Stack { width, histories, history_of: List.filled(width * height, u32(0)) }
}

fn Stack.put_behind(edit self, placed: Placed, frame_time: FrameTime) fails TooLarge {
  layer = placed.layer
  var stacked = Map<(u32, u32), u32>()
  for y in 0..layer.height {
    start = (placed.top + y) * @width + placed.left
    for x, back in layer.history_of.chunk(y, layer.width) {
      front = @history_of[start + x]
      if not @histories.value_at(front) { continue }

      @history_of[start + x] = stacked.get_or_insert_by((front, back), () => {
        timed = in_frames(layer.histories[back], layer.delays, frame_time)
        both = over(@histories.key_at(front), timed)
        u32(@histories.position_or_insert(both, both.has(clear)))
      })
    }
  }
}

// An ink that's held for some of the console's frames.
data Hold { ink: Ink, frames: Size }

// Holds each of a loop's inks for as many of the console's frames as its delay takes.
fn in_frames(inks: [Ink], delays: [FrameTime], frame_time: FrameTime) -> List<Ink> fails TooLarge {
  if inks.all(ink => ink == inks[0]) { return [inks[0]] }

  // Cut the loop short first, since the whole of it may be too long for a counter. Its repeats only
  // show if no hold is in pieces, so one that carries over to the start is moved to the end.
  var holds = holds_of(inks, delays, frame_time), moved: Size = 0
  if holds.size > 1 and holds[0].ink == holds[holds.size - 1].ink {
    moved = holds.remove(0).frames
    holds[holds.size - 1].frames += moved
  }

  var held = List<Ink>()
  for hold in shortest_loop(holds) {
    if held.size + hold.frames > max_period { fail :history }
    held.grow_by(hold.frames, hold.ink)
  }

  started_at(held, (-moved).floor_mod(held.size))
}

// Frames in a row that have the same ink make one hold.
fn holds_of(inks: [Ink], delays: [FrameTime], frame_time: FrameTime) -> List<Hold> {
  var holds = List<Hold>()
  for n, ink in inks {
    frames = delays[n] / frame_time
    if n > 0 and ink == inks[n - 1] {
      holds[holds.size - 1].frames += frames
    } else {
      holds.push(Hold { ink, frames })
    }
  }

  holds
}

fn over(front: [Ink], back: [Ink]) -> List<Ink> fails TooLarge {
  if front == [clear] { return back }
  some(period) = common_period(front.size, back.size) else fail :history
  if period > max_period { fail :history }

  inks = List.filled_by(period, frame => {
    ink = front[frame % front.size]
    if ink == clear { back[frame % back.size] } else { ink }
  })

  shortest_loop(inks)
}

fn on_backdrop(inks: [Ink]) -> Schedule {
  colors = inks.map(ink => Color(if ink == clear { backdrop } else { ink }))
  copy shortest_loop(colors)
}
