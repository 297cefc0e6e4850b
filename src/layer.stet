// One looping animation, with its pixels grouped by their histories.
//
// The frames are never held together. All pixels begin in one group, and each frame splits the
// groups: pixels that were together, and change to the same ink, stay together. A hash table finds
// them, and a pixel that doesn't change costs only a comparison.
import parallel
import ./canvas { Area, Ink, clear }
import ./cartridge { FrameTime, Side }
import ./gif_reader

pub data Layer {
  width: Side,
  height: Side,
  delays: List<FrameTime>,     // for each frame
  histories: List<List<Ink>>,  // all different, with an ink for each frame
  history_of: List<u32>,       // for each pixel
}

// The pixels that left the group `parent` in one frame, by changing to one ink.
data Group { parent: u32, frame: u32, ink: Ink }

// The group of the pixels that have always been clear.
const root = 0

type Grouping { width: Side, groups: List<Group>, group_of: List<u32>, inks: List<Ink> }

pub fn Layer.from_gif(file: [u8]) -> Layer {
  var reader = gif_reader.Reader(file), delays = List<FrameTime>()
  var grouping = Grouping(reader.width, reader.height)
  while reader.next_frame() is some(frame) {
    grouping.split(u32(delays.size), reader.canvas, frame.changed)
    delays.push(frame.delay)
  }

  // Number the groups that still have pixels.
  var kept = Map<u32, Bool>()
  history_of = grouping.group_of.map(group => u32(kept.position_or_insert(group, true)))
  histories = parallel.map(kept.keys(), group => grouping.history(group, delays.size))
  Layer { width: reader.width, height: reader.height, delays, histories, history_of }
}

fn Grouping.new(width: Side, height: Side) -> Grouping {
  Grouping {
    width,
    groups: [Group { parent: root, frame: 0, ink: clear }],
    group_of: List.filled(width * height, u32(root)),
    inks: List.filled(width * height, Ink(clear)),
  }
}

fn Grouping.split(edit self, frame: u32, canvas: [Ink], changed: Area) {
  var new_groups = Map<(u32, Ink), u32>()
  for y in changed.top..changed.bottom {
    for pixel in y * @width + changed.left..y * @width + changed.right {
      ink = canvas[pixel]
      if ink == @inks[pixel] { continue }

      parent = @group_of[pixel]
      group = new_groups.get_or_insert((parent, ink), u32(@groups.size))
      if group == @groups.size { @groups.push(Group { parent, frame, ink }) }
      @group_of[pixel] = group
      @inks[pixel] = ink
    }
  }
}

// Follows a group's splits back to the first frame.
fn Grouping.history(self, last: u32, frame_count: Size) -> List<Ink> {
  var history = List.filled(frame_count, Ink(clear)), end = frame_count, at = last
  while at != root {
    group = @groups[at]
    history[group.frame..end].fill(group.ink)
    (end, at) = (group.frame, group.parent)
  }

  history
}
