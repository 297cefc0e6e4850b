// One looping animation, with its pixels grouped by their histories.
//
// The frames are never held together. All pixels begin in one group, and each frame splits the
// groups: pixels that were together, and change to the same ink, stay together. A hash table finds
// them, and a pixel that doesn't change costs only a comparison.
part proofs/layer

import parallel
import ./canvas { Area, Ink, clear, differ_only_in }
import ./cartridge { Side }
import ./gif_reader { Picture }
import ./numbering { Numbering }

// How long a loop's frame is shown, in hundredths of a second. It may be more than a GIF can hold.
pub type Delay = Int where it >= 1

pub data Layer {
  width: Side,
  height: Side,
  delays: List<Delay>,         // for each frame
  histories: List<List<Ink>>,  // all different, with an ink for each frame
  history_of: List<u32>,       // for each pixel
}
  where delays.size > 0,
    every inks in histories { inks.size == delays.size },
    history_of.size == width * height,
    every id in history_of { id < histories.size }

// Grouping has lost nothing: each pixel's history is just what the reader draws there.
pub spec fn Layer.is_read_from(self, file: [u8]) -> Bool {
  gif_reader.Reader(file) returns start
    and @width == start.width
    and @height == start.height
    and @has_frames(start.remaining())
}

// It has these frames: their delays, and each pixel's ink in each.
spec fn Layer.has_frames(self, frames: [Picture]) -> Bool {
  @delays.size == frames.size
    and (every n in 0..frames.size { @delays[n] == frames[n].delay })
    and every pixel, id in @history_of {
      id < @histories.size and is_history(@histories[id], frames, pixel)
    }
}

spec fn is_history(inks: [Ink], frames: [Picture], pixel: Int) -> Bool {
  inks.size == frames.size and every n in 0..frames.size { frames[n].inks.get(pixel) == inks[n] }
}

// The pixels that left the group `parent` in one frame, by changing to one ink.
data Group { parent: u32, frame: u32, ink: Ink }

// The group of the pixels that have always been clear.
const root = 0

type Grouping { width: Side, groups: List<Group>, group_of: List<u32>, inks: List<Ink> }
  claim is_tree(@groups)
  claim @inks.size == @group_of.size
  claim every pixel, id in @group_of { id < @groups.size and @groups[id].ink == @inks[pixel] }

pub fn Layer.from_gif(file: [u8]) -> Layer {
  claim never panics except [numbered]

  claim if succeeds { result.is_read_from(file) }

  var reader = gif_reader.Reader(file), delays = List<Delay>()
  var grouping = Grouping(reader.width, reader.height)
  spec start = reader
  spec frames = reader.remaining()
  while reader.next_frame() is some(frame) {
    invariant delays.size > 0 or not reader.has_begun
    invariant reader.width == start.width and reader.height == start.height
    invariant grouping.width == reader.width and grouping.inks == reader.canvas
    invariant delays.size <= frames.size and reader.remaining() == frames[delays.size..]
    invariant every n in 0..delays.size { delays[n] == frames[n].delay }
    invariant every group in grouping.groups { group.frame <= delays.size }
    invariant every pixel, id in grouping.group_of {
      every n in 0..delays.size { frames[n].inks.get(pixel) == ink_of(grouping.groups, id, n) }
    }

    grouping.split(numbered(delays.size), reader.canvas, frame.changed)
    delays.push(frame.delay)
  }

  // Number the groups that still have pixels.
  (kept, history_of) = renumbered(grouping.group_of)
  histories = grouping.histories(kept, delays.size)
  Layer { width: reader.width, height: reader.height, delays, histories, history_of }
}

// Memory runs out first, unless there's some 50 GB of it.
inline fn numbered(count: Size) -> u32 {
  u32.of(count) else panic("a loop has under 2^32 frames, and its groups split under 2^32 times")
}

// Returns the different groups, and for each pixel, the position of its own among those.
fn renumbered(group_of: [u32]) -> (List<u32>, List<u32>) {
  claim result.1.size == group_of.size
  claim every group in result.0 { group_of.has(group) }
  claim every pixel, id in result.1 { result.0.get(id) == group_of[pixel] }

  var kept = Numbering<u32>.new(), positions = List.filled(group_of.size, u32(0))
  for pixel, group in group_of {
    invariant kept.size() <= pixel
      and every known in 0..kept.size() { group_of.has(kept.item(known)) }
    invariant every done in 0..pixel {
      positions[done] < kept.size() and kept.item(positions[done]) == group_of[done]
    }

    positions[pixel] = u32(kept.number(group))
  }

  (kept.into_list(), positions)
}

fn Grouping.new(width: Side, height: Side) -> Grouping {
  Grouping {
    width,
    groups: [Group { parent: root, frame: 0, ink: clear }],
    group_of: List.filled(width * height, u32(root)),
    inks: List.filled(width * height, Ink(clear)),
  }
}

fn Grouping.split(edit self, frame: u32, canvas: [Ink], changed: Area) {
  proved require changed.right <= @width and differ_only_in(changed, @width, @inks, canvas)
  proved require every group in @groups { group.frame <= frame }
  claim @width == old @width and @inks == canvas
  claim every group in @groups { group.frame <= frame }
  claim every pixel, id in @group_of {
    every n in 0..frame {
      ink_of(@groups, id, n) == ink_of(old @groups, (old @group_of)[pixel], n)
    }
  }

  var new_groups = Map<(u32, Ink), u32>()
  for y in changed.top..changed.bottom {
    // The groups that this frame has made are on record.
    invariant are_children(new_groups, @groups, frame)

    // The rows that are still to come haven't been touched.
    invariant every later in y * @width..@group_of.size {
      @group_of[later] == (old @group_of)[later]
    }

    for pixel in y * @width + changed.left..y * @width + changed.right {
      invariant is_splitting(old self, @groups, @group_of, @inks, frame)
      invariant are_children(new_groups, @groups, frame)
      invariant is_redrawn_to(pixel, @inks, old @inks, canvas)
      invariant every later in pixel..@group_of.size { @group_of[later] == (old @group_of)[later] }

      ink = canvas[pixel]
      if ink == @inks[pixel] { continue }

      parent = @group_of[pixel]
      group = new_groups.get_or_insert((parent, ink), numbered(@groups.size))
      if group == @groups.size { @groups.push(Group { parent, frame, ink }) }
      @group_of[pixel] = group
      @inks[pixel] = ink
    }
  }
}

fn Grouping.histories(self, ids: [u32], frame_count: Size) -> List<List<Ink>> {
  proved require (every id in ids { id < @groups.size })
    and every group in @groups { group.frame <= frame_count }
  claim never panics
  claim result.size == ids.size
  claim every at, inks in result {
    inks.size == frame_count
      and every n in 0..frame_count { inks[n] == ink_of(@groups, ids[at], n) }
  }

  parallel.map(ids, id => @history(id, frame_count))
}

// Follows a group's splits back to the first frame.
fn Grouping.history(self, last: u32, frame_count: Size) -> List<Ink> {
  proved require last < @groups.size and @groups[last].frame <= frame_count
  claim never panics
  claim result.size == frame_count
  claim every n in 0..frame_count { result[n] == ink_of(@groups, last, n) }

  var history = List.filled(frame_count, Ink(clear)), end = frame_count, at = last
  while at != root {
    invariant every n in 0..end {
      history[n] == clear and ink_of(@groups, at, n) == ink_of(@groups, last, n)
    }

    invariant every n in end..frame_count { history[n] == ink_of(@groups, last, n) }

    group = @groups[at]
    history[group.frame..end].fill(group.ink)
    (end, at) = (group.frame, group.parent)
  }

  history
}
