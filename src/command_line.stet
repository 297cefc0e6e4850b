// The commands and their options. The comments on `Command`, and on the cases and fields of the
// commands, are printed by --help.
import cli
import ./canvas { Area }
import ./cartridge { FrameTime, WriteBudget }
import ./compiler { PaletteSize }

// Compiles looping GIFs into one picture that never changes, and plays it by changing its palette.
pub type Command =
  | compile(loops: Loops, Compile)   // make a cartridge from GIFs, the backmost first
  | play(cartridge: cli.File, Play)  // run a cartridge on the console, and save its frames
  | list(cartridge: cli.File)        // print a cartridge's program
  | demo(Demo)                       // draw three loops to try it on

pub Command is cli.Cli

pub type Loops = List<cli.File> where it.size > 0

pub data Compile {
  out: cli.File,       // the cartridge to write
  at: List<Position>,  // where a loop's top left corner goes. Give one for each loop, or none
  frame: Span?,        // the console's frame (default: the longest that divides the drawn delays)
  // how long one pass of a loop takes, or auto. Give one for each loop, or none
  length: List<Length>,
  repeat: Span?,              // a time in which every loop plays a whole number of passes
  colors: PaletteSize = 256,  // the palette's entries
  writes: WriteBudget = 128,  // how many entries can change between two frames
  protect: List<Rectangle>,   // an area that's never approximated
  mask: List<cli.File>,       // a GIF whose drawn pixels are never approximated
  all: Bool,                  // list every approximated history, and not just the most visible
  map: cli.File?,             // a GIF to write, which shows where the picture was approximated
}

pub Compile is cli.Cli {
  out as "-o --out",
  at as "--at X,Y",
  frame as "--frame MS",
  length as "--length MS",
  repeat as "--repeat MS",
  protect as "--protect X,Y,W,H"
}

pub spec fn Compile.sets_timing(self) -> Bool {
  @frame is not none or @repeat is not none or not @length.is_empty()
}

pub data Play {
  out: cli.FileOrDash,  // the GIF to write, or - for standard output
  frames: FrameCount?,  // how many frames to play (default: until it repeats)
  ppm: Bool,            // write a stream of PPM pictures, and not a GIF
  replace: Bool,        // replace the output even if it isn't empty
}

pub type FrameCount = Int where it >= 1

pub Play is cli.Cli { out as "-o --out" }

pub data Demo {
  out: cli.File,  // the folder to put them in
}

pub Demo is cli.Cli { out as "-o --out" }

pub data Position { x: u16, y: u16 }

pub Position is Shown {
  fn text(self) -> Text { "{@x},{@y}" }
}

pub Position is FromText {
  misfit = "must be X,Y in pixels"

  fn read(text: Str) -> Position? {
    [x, y] = try pixel_counts(text) else return none
    Position { x, y }
  }
}

pub data Rectangle { area: Area }

pub Rectangle is Shown {
  fn text(self) -> Text { "{@area}" }
}

pub Rectangle is FromText {
  misfit = "must be X,Y,WIDTH,HEIGHT in pixels"

  fn read(text: Str) -> Rectangle? {
    [x, y, width, height] = try pixel_counts(text) else return none
    Rectangle { area: Area.of(x, y, width, height) }
  }
}

fn pixel_counts(text: Str) -> List<u16>? {
  var counts = List<u16>()
  for part in text.split(',') { counts.push(try u16.of(try part.parse_digits(10))) }
  counts
}

// It's given in milliseconds, and kept in hundredths of a second.
pub data Span { time: FrameTime }

pub Span is Shown {
  fn text(self) -> Text { "{10 * @time}" }
}

pub Span is FromText {
  misfit = "must be a multiple of 10, from 10 to 655350"

  fn read(text: Str) -> Span? {
    ms = try text.parse_digits(10)
    if ms % 10 != 0 { return none }
    Span { time: try FrameTime.of(ms / 10) }
  }
}

// It has no span if it's `auto`.
pub data Length { span: Span? }

pub Length is Shown {
  fn text(self) -> Text {
    if @span is some(span) { "{span}" } else { "auto" }
  }
}

pub Length is FromText {
  misfit = "must be auto, or a multiple of 10, from 10 to 655350"

  fn read(text: Str) -> Length? {
    if text == "auto" { return Length { span: none } }
    Length { span: try Span.read(text) }
  }
}
