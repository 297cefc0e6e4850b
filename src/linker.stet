// Turns the colors that each palette entry has to show into a program, with one ring for all the
// entries that are shifted copies of one another.
import ./history { least_start, started_at }
import ./program { Program, Schedule, Tap, max_entries }

pub data Linked { program: Program, entry_of: List<u8> }

data Member { track: Size, offset: u16 }

// Entries are laid out a ring at a time, in order of their offsets.
pub fn link(tracks: [Schedule]) -> Linked {
  require tracks.size <= max_entries

  var rings = Map<Schedule, List<Member>>()
  for track, colors in tracks {
    start = least_start(colors)
    offset = u16((colors.size - start) % colors.size)
    rings.get_or_insert(started_at(colors, start), []).push(Member { track, offset })
  }

  var taps = List<Tap>(), entry_of = List.filled(tracks.size, u8(0))
  for counter, members in rings.values() {
    for member in members.sorted_by(each => each.offset) {
      entry_of[member.track] = u8(taps.size)
      taps.push(Tap { counter, offset: member.offset })
    }
  }

  Linked { program: Program { schedules: rings.keys(), taps }, entry_of }
}
