// Why splitting groups a frame at a time keeps each pixel's history.
part of layer

// Each group split from an earlier one, in a frame that's no earlier.
spec fn is_tree(groups: [Group]) -> Bool {
  groups.size > 0
    and groups[root].ink == clear
    and groups[root].frame == 0
    and every id in 1..groups.size {
      groups[id].parent < id and groups[groups[id].parent].frame <= groups[id].frame
    }
}

// The ink that a group's pixels had in a frame.
spec fn ink_of(groups: [Group], id: Int, frame: Int) -> Ink {
  decreases id

  if not (root < id < groups.size) { return clear }
  group = groups[id]
  if group.frame <= frame or group.parent >= id {
    group.ink
  } else {
    ink_of(groups, group.parent, frame)
  }
}

// Partway through a frame, each pixel is in the group that it was in, or in a new child of that.
spec fn is_splitting(
  before: Grouping,
  groups: [Group],
  group_of: [u32],
  inks: [Ink],
  frame: Int,
) -> Bool {
  before.groups.is_prefix_of(groups)
    and is_tree(groups)
    and group_of.size == before.group_of.size
    and inks.size == group_of.size
    and (every group in groups { group.frame <= frame })
    and every pixel, id in group_of {
      id < groups.size
        and groups[id].ink == inks[pixel]
        and (id == before.group_of[pixel]
          or (id > root
            and groups[id].frame == frame
            and groups[id].parent == before.group_of[pixel]))
    }
}

spec fn are_children(new_groups: Map<(u32, Ink), u32>, groups: [Group], frame: u32) -> Bool {
  every key, id in new_groups {
    root < id < groups.size and groups[id] == Group { parent: key.0, frame, ink: key.1 }
  }
}

// The pixels below `end` have their new inks, and the others have their old ones.
spec fn is_redrawn_to(end: Int, inks: [Ink], before: [Ink], after: [Ink]) -> Bool {
  inks.size == before.size == after.size and every pixel in 0..inks.size {
    inks[pixel] == if pixel < end { after[pixel] } else { before[pixel] }
  }
}
