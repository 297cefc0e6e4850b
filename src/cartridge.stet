// All that the console is given: one indexed picture, and a program for its palette.
import ./history { Frame }
import ./program { Program, max_entries, scheduled }

pub const max_side = 4096

pub type Side = Int where 1 <= it <= max_side
pub type WriteBudget = Int where 0 <= it <= max_entries

// How long a frame lasts, in hundredths of a second.
pub type FrameTime = Int where 1 <= it <= 65_535

pub data Cartridge {
  width: Side,
  height: Side,
  frame_time: FrameTime,
  write_budget: WriteBudget,  // how many entries can be rewritten between two frames
  program: Program,
  picture: List<u8>,  // each pixel's palette entry, row by row
} where picture.size == width * height, every entry in picture { entry < program.taps.size }

// They have the same picture and timing, and ask for the same palette in every frame.
pub spec fn Cartridge.plays_like(self, other: Cartridge) -> Bool {
  @width == other.width
    and @height == other.height
    and @picture == other.picture
    and @frame_time == other.frame_time
    and @write_budget == other.write_budget
    and @program.taps.size == other.program.taps.size
    and every frame: Frame {
      scheduled(@program, frame.number) == scheduled(other.program, frame.number)
    }
}
