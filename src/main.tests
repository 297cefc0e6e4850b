// These tests run the real main on a simulated machine.
import crc
import random { Rng }
import server/scenarios { CommandResult, read_file_bytes, run_command, write_file }
import ./canvas { Ink, clear }
import ./commands/harness {
  compile_command, contents, late_warning, message, play_as_ppm, too_long, with_tool,
  write_five_loops,
}
import ./history { shortest_loop }
import ./sketches {
  Sketch, drawn_at, drawn_histories, plain_frame_time, plain_needs, plain_size, random_loop_time,
  random_long_sketches, random_sketches, row, still,
}

test "two loops compile, and play until they line up again" with scenarios {
  with_tool(() => {
    expect run_command("compile wave.gif lamp.gif -o c").exit_code == 0
    expect run_command("list c").stdout == """
          ring of 3: #000001 #000002 #000003
      000   tap +0
      001   tap +2
          ring of 6: #000001 #ff0000 #000003 #ff0000 #000002 #ff0000
      002   tap +1

      """

    expect run_command("play c -o out.gif") == CommandResult {}
    played = Layer.from_gif(contents("out.gif"))
    expect played.delays == [10; 6]
    expect played.history_of.map(id => played.histories[id])
      == [[1, 2, 3, 1, 2, 3], [0xFF0000, 3, 0xFF0000, 2, 0xFF0000, 1], [3, 1, 2, 3, 1, 2]]
  })
}

test "a loop of 30 frames a second plays at its own speed" with scenarios {
  with_tool(() => {
    write_file("video.gif", Sketch { ..row([[1, 2, 3]]), delays: [3, 3, 4] }.gif())
    expect run_command("compile video.gif -o c").exit_code == 0
    result = run_command("play c -o out.gif")
    played = Layer.from_gif(contents("out.gif"))
    expect played.delays == [3, 3, 4] and played.histories == [[1, 2, 3]]
    expect result == CommandResult {}
  })
}

test "loops can be placed, and played as PPM" with scenarios {
  with_tool(() => {
    expect run_command("compile wave.gif wave.gif --at 0,0 --at 1,0 -o c").exit_code == 0
    expect run_command("play c --ppm --frames 2 -o -").stdout
      == "P6\n4 1\n255\n\0\0\x01\0\0\x01\0\0\x02\0\0\x03P6\n4 1\n255\n\0\0\x02\0\0\x02\0\0\x03\0\0\x01"
  })
}

test "a loop can be placed lower down" with scenarios {
  with_tool(() => {
    expect run_command("compile wave.gif --at 0,1 -o c").exit_code == 0
    expect play_as_ppm("c", 3, 2, 2) == [[0, 0], [0, 0], [0, 0], [1, 2], [2, 3], [3, 1]]
  })
}

test "a scene that takes too long to repeat needs --frames" with scenarios {
  with_tool(() => {
    write_file("a.gif", row([List.filled_by(101, frame => u32(frame))]).gif())
    write_file("b.gif", row([List.filled_by(103, frame => u32(frame))]).gif())
    expect run_command("compile a.gif b.gif --at 0,0 --at 1,0 -o c").exit_code == 0
    expect run_command("play c -o out.gif")
      == message(2, "it takes over 10,000 frames to repeat, so give --frames")
    expect run_command("play c -o out.gif --frames 3") == CommandResult {}
  })
}

test "the protected pixel keeps the only entry" with scenarios {
  mark = each("--protect 1,0,1,1", "--mask lamp.gif")
  with_tool(() => {
    write_file("lamp.gif", row([[clear], [9], [clear]]).gif())
    expect run_command("compile wave.gif --colors 1 {mark} -o c").exit_code == 0
    expect run_command("list c").stdout == "    ring of 3: #000001 #000002 #000003\n000   tap +1\n"
  })
}

test "each mark counts, and just where it is" with scenarios {
  marks = each(
    "--protect 0,1,1,2 --protect 1,0,1,1",
    "--mask left.gif --mask top.gif",
    "--protect 1,0,1,1 --mask left.gif",
  )

  with_tool(() => {
    write_file("six.gif", still(2, [1, 2, 3, 4, 5, 6]).gif())
    write_file("left.gif", still(2, [0, 0, 9, 0, 9, 0]).gif())
    write_file("top.gif", still(2, [0, 9, 0, 0, 0, 0]).gif())
    expect run_command("compile six.gif --colors 2 {marks} -o c")
      == message(1, "the protected areas alone need 3 entries, and 0 writes in one frame")
    expect run_command("compile six.gif --colors 3 {marks} -o c").exit_code == 0
    expect Set.of(play_as_ppm("c", 2, 3, 1).flatten()) == Set.of<u32>([2, 3, 5])
  })
}

// Adds some rectangles and masks to a command, and returns which pixels they mark. A mask that
// comes out blank has to be refused, and is then left out.
fn add_random_marks(edit command: Text, width: Int, height: Int, edit rng: Rng) -> List<Bool> {
  var is_marked = List.filled(width * height, false)
  for _ in 0..rng.below(3) {
    (left, top) = (rng.below(width), rng.below(height))
    (right, bottom) = (left + 1 + rng.below(width - left), top + 1 + rng.below(height - top))
    command.add(" --protect {left},{top},{right - left},{bottom - top}")
    for y in top..bottom { is_marked[y * width + left..y * width + right].fill(true) }
  }

  for n in 0..rng.below(3) {
    blank: Ink = if rng.below(2) == 0 { clear } else { 0 }
    var frames = List.filled(2, List.filled(width * height, blank))
    for _ in 0..rng.below(3) {
      pixel = rng.below(width * height)
      frames[rng.below(2)][pixel] = 0xFFFFFF
      is_marked[pixel] = true
    }

    write_file("mask{n}.gif", Sketch { width, delays: [10, 10], frames }.gif())
    if frames.flatten().all(ink => ink == blank) {
      expect run_command("{command} --mask mask{n}.gif")
        == message(2, "mask{n}.gif: the mask marks no pixel")
      expect read_file_bytes("c") is none
    } else {
      command.add(" --mask mask{n}.gif")
    }
  }

  is_marked
}

test "random loops, placed and protected, play as they were drawn" (seed: u32) with scenarios {
  var rng = random.new(seed)
  drawn = random_sketches(edit rng)
  (width, height) = plain_size(drawn)
  original = drawn_histories(drawn)
  with_tool(() => {
    var command = compile_command(drawn)
    is_marked = add_random_marks(edit command, width, height, edit rng)
    marked = List.filled_by(original.size, pixel => pixel).filter(pixel => is_marked[pixel])
    least = plain_needs(marked.map(pixel => original[pixel]))
    if least.entries > 1 {
      expect run_command("{command} --colors {least.entries - 1}")
        == message(1, "the protected areas alone need {least}")
      expect read_file_bytes("c") is none
    }

    entries = max(least.entries, 1)
    expect run_command("{command} --colors {entries} --writes {least.writes}").exit_code == 0
    played = play_as_ppm("c", width, height, original[0].size)
    expect marked.all(pixel => played[pixel] == original[pixel])
    expect plain_needs(played).entries <= entries and plain_needs(played).writes <= least.writes

    all = plain_needs(original)
    expect run_command("{command} --colors {all.entries} --writes {all.writes}").exit_code == 0
    expect play_as_ppm("c", width, height, original[0].size) == original

    // A GIF can't have a picture for each 10 ms frame. The next test has those scenes.
    if plain_frame_time(drawn) == 1 { return }
    expect run_command("play c --frames {original[0].size} -o out.gif").exit_code == 0
    gif = Layer.from_gif(contents("out.gif"))
    expect gif.width == width and gif.delays.all(delay => delay == plain_frame_time(drawn))
    expect gif.history_of.map(id => gif.histories[id].map(ink => u32(ink))) == original
  })
}

// The picture that a GIF shows in each hundredth of a second.
fn pictures_by_time(gif: Layer) -> List<List<u32>> {
  var pictures = List<List<u32>>()
  for n, delay in gif.delays {
    pictures.grow_by(delay, gif.history_of.map(id => u32(gif.histories[id][n])))
  }

  pictures
}

test "a played GIF keeps the artist's time" (seed: u32) with scenarios {
  var rng = random.new(seed)
  drawn = random_sketches(edit rng)
  (width, height) = plain_size(drawn)
  frames = random_loop_time / plain_frame_time(drawn)
  original = List.filled_by(frames * plain_frame_time(drawn), time => {
    List.filled_by(width * height, pixel => drawn_at(drawn, pixel % width, pixel / width, time))
  })

  with_tool(() => {
    expect run_command(compile_command(drawn)).exit_code == 0
    result = run_command("play c --frames {frames} -o out.gif")
    played = pictures_by_time(Layer.from_gif(contents("out.gif")))

    // A picture is on time, unless the one before it has only just come up.
    var age = 0, is_late = false
    for time, picture in original {
      must_wait = age == 1 and picture != played[time - 1]
      expect played[time] == original[time - Int(must_wait)]
      age = if time > 0 and played[time] == played[time - 1] { age + 1 } else { 1 }
      is_late = is_late or must_wait
    }

    expect played.size == original.size + Int(age == 1)
    expect result == if is_late { message(0, late_warning) } else { CommandResult {} }
  })
}

test "a picture can last for longer than a GIF's longest delay" with scenarios {
  frames = each(65_535, 65_536, 65_537, 140_000)
  with_tool(() => {
    write_file("still.gif", Sketch { ..row([[7, 7]]), delays: [2, 3] }.gif())
    expect run_command("compile still.gif -o c").exit_code == 0
    expect run_command("play c --frames {frames} -o out.gif") == CommandResult {}
    played = Layer.from_gif(contents("out.gif"))
    expect pictures_by_time(played) == List.filled(frames, [u32(7)].list())
  })
}

test "protection that can't be honored is refused" with scenarios {
  with_tool(() => {
    expect run_command("compile wave.gif --writes 1 --protect 0,0,2,1 -o c")
      == message(1, "the protected areas alone need 2 entries, and 2 writes in one frame")
    expect run_command("compile wave.gif --protect 2,0,2,1 -o c")
      == message(2, "--protect 2,0,2,1: the area isn't inside the picture, which is 3x1")
    expect run_command("compile wave.gif --mask lamp.gif -o c")
      == message(2, "lamp.gif: a mask has to be the size of the picture, which is 3x1")
    expect read_file_bytes("c") is none
  })
}

test "an all-black mask is refused, whatever else is protected" with scenarios {
  others = each("", " --mask dim.gif", " --mask dim.gif --protect 0,0,1,1")
  with_tool(() => {
    write_file("black.gif", still(3, [0, 0, 0]).gif())
    write_file("dim.gif", row([[0, 0], [0, 1], [0, 0]]).gif())
    expect run_command("compile wave.gif{others} --mask black.gif -o c")
      == message(2, "black.gif: the mask marks no pixel")
    expect run_command("compile lamp.gif wave.gif --at 0,0 --at 1,0 --mask black.gif -o c")
      == message(2, "black.gif: a mask has to be the size of the picture, which is 4x1")
    expect read_file_bytes("c") is none
  })
}

test "the dimmest mark is a mark, and a damaged cartridge is replaced" with scenarios {
  with_tool(() => {
    write_file("a.gif", row([[0x7A3030, 0x307A30]]).gif())
    write_file("dim.gif", row([[0, 1]]).gif())
    write_file("old.cart", "STIL\x01 cut short")
    expect run_command("compile a.gif --mask dim.gif -o old.cart") == CommandResult {
      stdout: """
        picture    1x1, 100 ms a frame, repeating after 2 frames
        histories  1, with up to 1 changing in one frame
        palette    1 of 256 entries, with up to 1 of 128 writes in one frame
        program    15 bytes, with 1 counter and 0 shifted copies

        Every frame matches the original exactly.

        """,
    }
  })
}

test "play warns when it can't show what the cartridge asks for" with scenarios {
  with_tool(() => {
    expect run_command("compile wave.gif -o c").exit_code == 0
    wave = rom.decode(contents("c"))
    write_file("c", rom.encode(Cartridge { ..wave, write_budget: 1 }))
    expect run_command("play c --frames 2 -o out.gif")
      == message(0, "the program overran its budget, and 2 writes came late")

    write_file("c", rom.encode(Cartridge { ..wave, frame_time: 1 }))
    expect run_command("play c -o fast.gif") == message(0, late_warning)
  })
}

test "bad input is refused" with scenarios {
  with_tool(() => {
    write_file("text", "hello")
    expect run_command("compile x -o c") == message(2, "x: no such file or folder")
    expect run_command("compile text -o c") == message(2, "text: it isn't a GIF")
    write_file("cut.gif", row([[1, 2]]).gif().trim_chars(";"))
    expect run_command("compile cut.gif -o c") == message(2, "cut.gif: the GIF is cut short")
    expect run_command("compile wave.gif --mask cut.gif -o c")
      == message(2, "cut.gif: the GIF is cut short")
    expect run_command("play wave.gif -o c") == message(2, "wave.gif: it isn't a cartridge")
    expect run_command("compile wave.gif lamp.gif --at 1,1 -o c")
      == message(2, "give --at once for each loop, or not at all")
    expect run_command("compile wave.gif --at 1 -o c").exit_code == 2
    expect run_command("compile wave.gif --colors 257 -o c").exit_code == 2
    expect read_file_bytes("c") is none
  })
}

test "a scene that's past the console's limits is refused" with scenarios {
  with_tool(() => {
    expect run_command("compile wave.gif --at 0,4096 -o c") == message(
      1,
      "the loops reach past the console's largest picture, which is 4096 pixels a side",
    )

    // Each pixel blinks with two of four loops.
    var command = "compile -o c"
    for (period, pixels) in [(107, "###..."), (109, "#..##."), (113, ".#.#.#"), (127, "..#.##")] {
      var frames = List.filled(period, List.filled(6, Ink(clear)))
      frames[0] = pixels.bytes.map(mark => Ink(if mark == '#' { period } else { clear }))
      write_file("{period}.gif", Sketch { width: 6, delays: frames.map(_ => 10), frames }.gif())
      command.add(" {period}.gif")
    }

    expect run_command("{command} --writes 5")
      == message(1, "too many loops of unrelated lengths overlap to find the busiest frame")
    expect read_file_bytes("c") is none
    expect run_command(command).stdout.contains("with at most 6 of 128 writes")
  })
}

test "a scene that plainly fits compiles, though its busiest frame can't be found" with scenarios {
  marks = each("", " --protect 0,0,11,1")
  with_tool(() => {
    write_five_loops()
    command = "compile 37.gif 41.gif 43.gif 47.gif 53.gif{marks}"
    expect run_command("{command} --writes 10 -o c") == CommandResult {
      stdout: """
        picture    11x1, 100 ms a frame, repeating after 162,490,421 frames
        histories  11, with at most 10 changing in one frame
        palette    11 of 256 entries, with at most 10 of 10 writes in one frame
        program    3,377 bytes, with 10 counters and 0 shifted copies

        Every frame matches the original exactly.

        """,
    }

    for limit in ["--writes 9", "--colors 10"] {
      expect run_command("{command} {limit} -o d")
        == message(1, "too many loops of unrelated lengths overlap to find the busiest frame")
    }

    expect read_file_bytes("d") is none
  })
}

test "a pixel that takes too long to repeat is named, with its loops" with scenarios {
  with_tool(() => {
    write_five_loops()
    expect run_command("compile 41.gif 43.gif 47.gif --at 0,2 --at 0,2 --at 2,2 -o c")
      == too_long("4,2", "100 ms", "41.gif (4,100 ms), 43.gif (4,300 ms), 47.gif (4,700 ms)")

    write_file("slow.gif", Sketch { ..row([[1, 1], [1, 2]]), delays: [65_533, 3] }.gif())
    expect run_command("compile ./slow.gif --at 1000,7 -o c")
      == too_long("1001,7", "10 ms", "./slow.gif (655,360 ms)")
    expect read_file_bytes("c") is none
  })
}

fn line_up(loops: [List<Ink>]) -> Int {
  var frames = 1
  for inks in loops { frames *= inks.size / inks.size.gcd(frames) }
  frames
}

// Plays them until they line up, looking for a frame in which they're all clear.
fn always_cover(loops: [List<Ink>]) -> Bool {
  for frame in 0..line_up(loops) {
    if loops.all(inks => inks[frame % inks.size] == clear) { return false }
  }

  true
}

fn is_refused(drawn: [Sketch]) -> Bool {
  _ = sketches.scene_of(drawn) catch _ { return true }
  false
}

fn check_refusal(drawn: [Sketch]) {
  result = run_command(compile_command(drawn))
  pixel = result.stderr.words().get(4) else panic("it names a pixel")
  place = Position.read(pixel) else panic("{pixel} isn't a pixel")
  frame_time = plain_frame_time(drawn)
  inks = drawn.map(sketch => copy shortest_loop(sketch.inks_at(place.x, place.y, frame_time)))
  shown = List
    .filled_by(drawn.size, n => n)
    .filter(n => inks[n].size > 1 and not always_cover(inks[n + 1..]))
  names = shown.map(n => "{n}.gif ({(10 * drawn[n].delays.sum()).with_commas()} ms)")
  expect result == too_long(pixel, "{10 * frame_time} ms", names.join(", "))
  expect line_up(shown.map(n => inks[n])) > 65_535
}

test "a refusal lists just the loops that change at its pixel and can be seen there" (seed: u32)
    with scenarios {
  var rng = random.new(seed)
  with_tool(() => {
    for _ in 0..30 {
      drawn = random_long_sketches(edit rng)
      if is_refused(drawn) { check_refusal(drawn) }
    }
  })
}

// Damage by chance never gets past the checksum, so this mends that.
test "a forged cartridge is refused, or else it lists and plays" (at: u8, byte: u8) with scenarios {
  with_tool(() => {
    expect run_command("compile wave.gif lamp.gif --at 0,0 --at 0,1 -o c").exit_code == 0
    var forged = contents("c")
    forged.truncate(forged.size - 4)
    forged[at % forged.size] = byte
    forged.put_le32(crc.crc32(0, forged))
    write_file("c", forged)

    refusal: Text? = {
      _ = rom.decode(forged)
      none
    } catch e {
      "c: {e.message}"
    }

    for command in ["list c", "play c --frames 7 -o gif", "play c --frames 7 --ppm -o ppm"] {
      result = run_command(command)
      expect if refusal is some(text) { result == message(2, text) } else { result.exit_code == 0 }
    }
  })
}

test "by default there are 256 entries and 128 writes" with scenarios {
  with_tool(() => {
    expect run_command("compile wave.gif -o c").stdout
      .contains("3 of 256 entries, with up to 3 of 128 writes")
  })
}
