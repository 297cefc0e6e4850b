// These tests run the real main on a simulated machine.
import crc
import random { Rng }
import server/scenarios { CommandResult, read_file_bytes, run_command, write_file }
import ./canvas { Ink, clear }
import ./commands/harness {
  compile_command, compile_grays, contents, late_warning, map_colors, message, play_as_ppm,
  too_long, with_tool, write_five_loops,
}
import ./history { shortest_loop }
import ./sketches {
  Sketch, drawn_at, drawn_histories, plain_frame_time, plain_needs, plain_retimed, plain_size,
  plain_squared_error, random_loop_time, random_long_sketches, random_sketches, row, still,
}

test "two loops compile, and play until they line up again" with scenarios {
  with_tool(() => {
    expect run_command("compile wave.gif lamp.gif -o c").exit_code == 0
    expect run_command("list c").stdout == """
          ring of 3: #000001 #000002 #000003
      000   tap +0
      001   tap +2
          ring of 6: #000001 #ff0000 #000003 #ff0000 #000002 #ff0000
      002   tap +1

      """

    expect run_command("play c -o out.gif") == CommandResult {}
    played = Layer.from_gif(contents("out.gif"))
    expect played.delays == [10; 6]
    expect played.history_of.map(id => played.histories[id])
      == [[1, 2, 3, 1, 2, 3], [0xFF0000, 3, 0xFF0000, 2, 0xFF0000, 1], [3, 1, 2, 3, 1, 2]]
  })
}

test "a loop of 30 frames a second plays at its own speed" with scenarios {
  with_tool(() => {
    write_file("video.gif", Sketch { ..row([[1, 2, 3]]), delays: [3, 3, 4] }.gif())
    expect run_command("compile video.gif -o c").exit_code == 0
    result = run_command("play c -o out.gif")
    played = Layer.from_gif(contents("out.gif"))
    expect played.delays == [3, 3, 4] and played.histories == [[1, 2, 3]]
    expect result == CommandResult {}
  })
}

test "loops can be placed, and played as PPM" with scenarios {
  with_tool(() => {
    expect run_command("compile wave.gif wave.gif --at 0,0 --at 1,0 -o c").exit_code == 0
    expect run_command("play c --ppm --frames 2 -o -").stdout
      == "P6\n4 1\n255\n\0\0\x01\0\0\x01\0\0\x02\0\0\x03P6\n4 1\n255\n\0\0\x02\0\0\x02\0\0\x03\0\0\x01"
  })
}

test "a loop can be placed lower down" with scenarios {
  with_tool(() => {
    expect run_command("compile wave.gif --at 0,1 -o c").exit_code == 0
    expect play_as_ppm("c", 3, 2, 2) == [[0, 0], [0, 0], [0, 0], [1, 2], [2, 3], [3, 1]]
  })
}

test "a scene that takes too long to repeat needs --frames" with scenarios {
  with_tool(() => {
    write_file("a.gif", row([List.filled_by(101, frame => u32(frame))]).gif())
    write_file("b.gif", row([List.filled_by(103, frame => u32(frame))]).gif())
    expect run_command("compile a.gif b.gif --at 0,0 --at 1,0 -o c").exit_code == 0
    expect run_command("play c -o out.gif")
      == message(2, "it takes over 10,000 frames to repeat, so give --frames")
    expect run_command("play c -o out.gif --frames 3") == CommandResult {}
  })
}

test "the protected pixel keeps the only entry" with scenarios {
  mark = each("--protect 1,0,1,1", "--mask lamp.gif")
  with_tool(() => {
    write_file("lamp.gif", row([[clear], [9], [clear]]).gif())
    expect run_command("compile wave.gif --colors 1 {mark} -o c").exit_code == 0
    expect run_command("list c").stdout == "    ring of 3: #000001 #000002 #000003\n000   tap +1\n"
  })
}

test "each mark counts, and just where it is" with scenarios {
  marks = each(
    "--protect 0,1,1,2 --protect 1,0,1,1",
    "--mask left.gif --mask top.gif",
    "--protect 1,0,1,1 --mask left.gif",
  )

  with_tool(() => {
    write_file("six.gif", still(2, [1, 2, 3, 4, 5, 6]).gif())
    write_file("left.gif", still(2, [0, 0, 9, 0, 9, 0]).gif())
    write_file("top.gif", still(2, [0, 9, 0, 0, 0, 0]).gif())
    expect run_command("compile six.gif --colors 2 {marks} -o c")
      == message(1, "the protected areas alone need 3 entries, and 0 writes in one frame")
    expect run_command("compile six.gif --colors 3 {marks} -o c").exit_code == 0
    expect Set.of(play_as_ppm("c", 2, 3, 1).flatten()) == Set.of<u32>([2, 3, 5])
  })
}

// Adds some rectangles and masks to a command, and returns which pixels they mark. A mask that
// comes out blank has to be refused, and is then left out.
fn add_random_marks(edit command: Text, width: Int, height: Int, edit rng: Rng) -> List<Bool> {
  var is_marked = List.filled(width * height, false)
  for _ in 0..rng.below(3) {
    (left, top) = (rng.below(width), rng.below(height))
    (right, bottom) = (left + 1 + rng.below(width - left), top + 1 + rng.below(height - top))
    command.add(" --protect {left},{top},{right - left},{bottom - top}")
    for y in top..bottom { is_marked[y * width + left..y * width + right].fill(true) }
  }

  for n in 0..rng.below(3) {
    blank: Ink = if rng.below(2) == 0 { clear } else { 0 }
    var frames = List.filled(2, List.filled(width * height, blank))
    for _ in 0..rng.below(3) {
      pixel = rng.below(width * height)
      frames[rng.below(2)][pixel] = 0xFFFFFF
      is_marked[pixel] = true
    }

    write_file("mask{n}.gif", Sketch { width, delays: [10, 10], frames }.gif())
    if frames.flatten().all(ink => ink == blank) {
      expect run_command("{command} --mask mask{n}.gif")
        == message(2, "mask{n}.gif: the mask marks no pixel")
      expect read_file_bytes("c") is none
    } else {
      command.add(" --mask mask{n}.gif")
    }
  }

  is_marked
}

test "random loops, placed and protected, play as they were drawn" (seed: u32) with scenarios {
  var rng = random.new(seed)
  drawn = random_sketches(edit rng)
  (width, height) = plain_size(drawn)
  original = drawn_histories(drawn)
  with_tool(() => {
    var command = compile_command(drawn)
    is_marked = add_random_marks(edit command, width, height, edit rng)
    marked = List.filled_by(original.size, pixel => pixel).filter(pixel => is_marked[pixel])
    least = plain_needs(marked.map(pixel => original[pixel]))
    if least.entries > 1 {
      expect run_command("{command} --colors {least.entries - 1}")
        == message(1, "the protected areas alone need {least}")
      expect read_file_bytes("c") is none
    }

    entries = max(least.entries, 1)
    expect run_command("{command} --colors {entries} --writes {least.writes}").exit_code == 0
    played = play_as_ppm("c", width, height, original[0].size)
    expect marked.all(pixel => played[pixel] == original[pixel])
    expect plain_needs(played).entries <= entries and plain_needs(played).writes <= least.writes

    all = plain_needs(original)
    expect run_command("{command} --colors {all.entries} --writes {all.writes}").exit_code == 0
    expect play_as_ppm("c", width, height, original[0].size) == original

    // A GIF can't have a picture for each 10 ms frame. The next test has those scenes.
    if plain_frame_time(drawn) == 1 { return }
    expect run_command("play c --frames {original[0].size} -o out.gif").exit_code == 0
    gif = Layer.from_gif(contents("out.gif"))
    expect gif.width == width and gif.delays.all(delay => delay == plain_frame_time(drawn))
    expect gif.history_of.map(id => gif.histories[id].map(ink => u32(ink))) == original
  })
}

// The picture that a GIF shows in each hundredth of a second.
fn pictures_by_time(gif: Layer) -> List<List<u32>> {
  var pictures = List<List<u32>>()
  for n, delay in gif.delays {
    pictures.grow_by(delay, gif.history_of.map(id => u32(gif.histories[id][n])))
  }

  pictures
}

test "a played GIF keeps the artist's time" (seed: u32) with scenarios {
  var rng = random.new(seed)
  drawn = random_sketches(edit rng)
  (width, height) = plain_size(drawn)
  frames = random_loop_time / plain_frame_time(drawn)
  original = List.filled_by(frames * plain_frame_time(drawn), time => {
    List.filled_by(width * height, pixel => drawn_at(drawn, pixel % width, pixel / width, time))
  })

  with_tool(() => {
    expect run_command(compile_command(drawn)).exit_code == 0
    result = run_command("play c --frames {frames} -o out.gif")
    played = pictures_by_time(Layer.from_gif(contents("out.gif")))

    // A picture is on time, unless the one before it has only just come up.
    var age = 0, is_late = false
    for time, picture in original {
      must_wait = age == 1 and picture != played[time - 1]
      expect played[time] == original[time - Int(must_wait)]
      age = if time > 0 and played[time] == played[time - 1] { age + 1 } else { 1 }
      is_late = is_late or must_wait
    }

    expect played.size == original.size + Int(age == 1)
    expect result == if is_late { message(0, late_warning) } else { CommandResult {} }
  })
}

test "a picture can last for longer than a GIF's longest delay" with scenarios {
  frames = each(65_535, 65_536, 65_537, 140_000)
  with_tool(() => {
    write_file("still.gif", Sketch { ..row([[7, 7]]), delays: [2, 3] }.gif())
    expect run_command("compile still.gif -o c").exit_code == 0
    expect run_command("play c --frames {frames} -o out.gif") == CommandResult {}
    played = Layer.from_gif(contents("out.gif"))
    expect pictures_by_time(played) == List.filled(frames, [u32(7)].list())
  })
}

test "protection that can't be honored is refused" with scenarios {
  with_tool(() => {
    expect run_command("compile wave.gif --writes 1 --protect 0,0,2,1 -o c")
      == message(1, "the protected areas alone need 2 entries, and 2 writes in one frame")
    expect run_command("compile wave.gif --protect 2,0,2,1 -o c")
      == message(2, "--protect 2,0,2,1: the area isn't inside the picture, which is 3x1")
    expect run_command("compile wave.gif --mask lamp.gif -o c")
      == message(2, "lamp.gif: a mask has to be the size of the picture, which is 3x1")
    expect read_file_bytes("c") is none
  })
}

test "an all-black mask is refused, whatever else is protected" with scenarios {
  others = each("", " --mask dim.gif", " --mask dim.gif --protect 0,0,1,1")
  with_tool(() => {
    write_file("black.gif", still(3, [0, 0, 0]).gif())
    write_file("dim.gif", row([[0, 0], [0, 1], [0, 0]]).gif())
    expect run_command("compile wave.gif{others} --mask black.gif -o c")
      == message(2, "black.gif: the mask marks no pixel")
    expect run_command("compile lamp.gif wave.gif --at 0,0 --at 1,0 --mask black.gif -o c")
      == message(2, "black.gif: a mask has to be the size of the picture, which is 4x1")
    expect read_file_bytes("c") is none
  })
}

test "the dimmest mark is a mark, and a damaged cartridge is replaced" with scenarios {
  with_tool(() => {
    write_file("a.gif", row([[0x7A3030, 0x307A30]]).gif())
    write_file("dim.gif", row([[0, 1]]).gif())
    write_file("old.cart", "STIL\x01 cut short")
    expect run_command("compile a.gif --mask dim.gif -o old.cart") == CommandResult {
      stdout: """
        picture    1x1, 100 ms a frame, repeating after 2 frames
        histories  1, with up to 1 changing in one frame
        palette    1 of 256 entries, with up to 1 of 128 writes in one frame
        program    15 bytes, with 1 counter and 0 shifted copies

        Every frame matches the original exactly.

        """,
    }
  })
}

test "play warns when it can't show what the cartridge asks for" with scenarios {
  with_tool(() => {
    expect run_command("compile wave.gif -o c").exit_code == 0
    wave = rom.decode(contents("c"))
    write_file("c", rom.encode(Cartridge { ..wave, write_budget: 1 }))
    expect run_command("play c --frames 2 -o out.gif")
      == message(0, "the program overran its budget, and 2 writes came late")

    write_file("c", rom.encode(Cartridge { ..wave, frame_time: 1 }))
    expect run_command("play c -o fast.gif") == message(0, late_warning)
  })
}

test "bad input is refused" with scenarios {
  with_tool(() => {
    write_file("text", "hello")
    expect run_command("compile x -o c") == message(2, "x: no such file or folder")
    expect run_command("compile text -o c") == message(2, "text: it isn't a GIF")
    write_file("cut.gif", row([[1, 2]]).gif().trim_chars(";"))
    expect run_command("compile cut.gif -o c") == message(2, "cut.gif: the GIF is cut short")
    expect run_command("compile wave.gif --mask cut.gif -o c")
      == message(2, "cut.gif: the GIF is cut short")
    expect run_command("play wave.gif -o c") == message(2, "wave.gif: it isn't a cartridge")
    expect run_command("compile wave.gif lamp.gif --at 1,1 -o c")
      == message(2, "give --at once for each loop, or not at all")
    expect run_command("compile wave.gif --at 1 -o c").exit_code == 2
    expect run_command("compile wave.gif --colors 257 -o c").exit_code == 2
    expect read_file_bytes("c") is none
  })
}

test "a scene that's past the console's limits is refused" with scenarios {
  with_tool(() => {
    expect run_command("compile wave.gif --at 0,4096 -o c") == message(
      1,
      "the loops reach past the console's largest picture, which is 4096 pixels a side",
    )

    // Each pixel blinks with two of four loops.
    var command = "compile -o c"
    for (period, pixels) in [(107, "###..."), (109, "#..##."), (113, ".#.#.#"), (127, "..#.##")] {
      var frames = List.filled(period, List.filled(6, Ink(clear)))
      frames[0] = pixels.bytes.map(mark => Ink(if mark == '#' { period } else { clear }))
      write_file("{period}.gif", Sketch { width: 6, delays: frames.map(_ => 10), frames }.gif())
      command.add(" {period}.gif")
    }

    expect run_command("{command} --writes 5")
      == message(1, "too many loops of unrelated lengths overlap to find the busiest frame")
    expect read_file_bytes("c") is none
    expect run_command(command).stdout.contains("with at most 6 of 128 writes")
  })
}

test "a scene that plainly fits compiles, though its busiest frame can't be found" with scenarios {
  marks = each("", " --protect 0,0,11,1")
  with_tool(() => {
    write_five_loops()
    command = "compile 37.gif 41.gif 43.gif 47.gif 53.gif{marks}"
    expect run_command("{command} --writes 10 -o c") == CommandResult {
      stdout: """
        picture    11x1, 100 ms a frame, repeating after 162,490,421 frames
        histories  11, with at most 10 changing in one frame
        palette    11 of 256 entries, with at most 10 of 10 writes in one frame
        program    3,377 bytes, with 10 counters and 0 shifted copies

        Every frame matches the original exactly.

        """,
    }

    for limit in ["--writes 9", "--colors 10"] {
      expect run_command("{command} {limit} -o d")
        == message(1, "too many loops of unrelated lengths overlap to find the busiest frame")
    }

    expect read_file_bytes("d") is none
  })
}

test "a pixel that takes too long to repeat is named, with its loops" with scenarios {
  with_tool(() => {
    write_five_loops()
    expect run_command("compile 41.gif 43.gif 47.gif --at 0,2 --at 0,2 --at 2,2 -o c")
      == too_long("4,2", "100 ms", "41.gif (4,100 ms), 43.gif (4,300 ms), 47.gif (4,700 ms)")

    write_file("slow.gif", Sketch { ..row([[1, 1], [1, 2]]), delays: [65_533, 3] }.gif())
    expect run_command("compile ./slow.gif --at 1000,7 -o c")
      == too_long("1001,7", "10 ms", "./slow.gif (655,360 ms)")
    expect read_file_bytes("c") is none
  })
}

fn line_up(loops: [List<Ink>]) -> Int {
  var frames = 1
  for inks in loops { frames *= inks.size / inks.size.gcd(frames) }
  frames
}

// Plays them until they line up, looking for a frame in which they're all clear.
fn always_cover(loops: [List<Ink>]) -> Bool {
  for frame in 0..line_up(loops) {
    if loops.all(inks => inks[frame % inks.size] == clear) { return false }
  }

  true
}

fn is_refused(drawn: [Sketch]) -> Bool {
  _ = sketches.scene_of(drawn) catch _ { return true }
  false
}

fn check_refusal(drawn: [Sketch]) {
  result = run_command(compile_command(drawn))
  pixel = result.stderr.words().get(4) else panic("it names a pixel")
  place = Position.read(pixel) else panic("{pixel} isn't a pixel")
  frame_time = plain_frame_time(drawn)
  inks = drawn.map(sketch => copy shortest_loop(sketch.inks_at(place.x, place.y, frame_time)))
  shown = List
    .filled_by(drawn.size, n => n)
    .filter(n => inks[n].size > 1 and not always_cover(inks[n + 1..]))
  names = shown.map(n => "{n}.gif ({(10 * drawn[n].delays.sum()).with_commas()} ms)")
  expect result == too_long(pixel, "{10 * frame_time} ms", names.join(", "))
  expect line_up(shown.map(n => inks[n])) > 65_535
}

test "a refusal lists just the loops that change at its pixel and can be seen there" (seed: u32)
    with scenarios {
  var rng = random.new(seed)
  with_tool(() => {
    for _ in 0..30 {
      drawn = random_long_sketches(edit rng)
      if is_refused(drawn) { check_refusal(drawn) }
    }
  })
}

// Damage by chance never gets past the checksum, so this mends that.
test "a forged cartridge is refused, or else it lists and plays" (at: u8, byte: u8) with scenarios {
  with_tool(() => {
    expect run_command("compile wave.gif lamp.gif --at 0,0 --at 0,1 -o c").exit_code == 0
    var forged = contents("c")
    forged.truncate(forged.size - 4)
    forged[at % forged.size] = byte
    forged.put_le32(crc.crc32(0, forged))
    write_file("c", forged)

    refusal: Text? = {
      _ = rom.decode(forged)
      none
    } catch e {
      "c: {e.message}"
    }

    for command in ["list c", "play c --frames 7 -o gif", "play c --frames 7 --ppm -o ppm"] {
      result = run_command(command)
      expect if refusal is some(text) { result == message(2, text) } else { result.exit_code == 0 }
    }
  })
}

test "by default there are 256 entries and 128 writes" with scenarios {
  with_tool(() => {
    expect run_command("compile wave.gif -o c").stdout
      .contains("3 of 256 entries, with up to 3 of 128 writes")
  })
}

// ## Retiming

// What the report says after its `program` line.
fn report_end(command: Str) -> Text {
  result = run_command(command)
  expect result.exit_code == 0 and result.stderr == ""
  result.stdout.lines()[4..].join("\n")
}

const matches_retimed = "\n\nEvery frame matches the retimed loops exactly."

test "a loop whose delays change is retimed, though its length stays" with scenarios {
  with_tool(() => {
    write_file("flash.gif", Sketch { ..row([[1, 2, 3]]), delays: [98, 2, 100] }.gif())
    expect report_end("compile wave.gif ./flash.gif --frame 100 -o c")
      == "retimed    ./flash.gif from 2,000 to 2,000 ms, with frames of 100 to 1,000 ms"
        + matches_retimed
    expect play_as_ppm("c", 3, 1, 20)[0] == List.filled(10, u32(1)) + [2] + [3; 9]
  })
}

test "the report writes an odd name as a message does" with scenarios {
  name = "café\x1b.gif"
  with_tool(() => {
    write_file(name, row([[1, 2]]).gif())
    expect report_end("compile {name} --length 400 -o c")
      .starts_with("retimed    café\\x1b.gif from")
    expect run_command("compile {name} --length 100 -o c").stderr.contains(" café\\x1b.gif: ")
  })
}

test "a shorter frame that divides the delays retimes nothing" with scenarios {
  with_tool(() => {
    expect report_end("compile wave.gif --frame 50 -o c")
      == "\nEvery frame matches the original exactly."
    expect play_as_ppm("c", 3, 1, 6)[0] == [1, 1, 2, 2, 3, 3]
  })
}

test "an approximated scene lists its retimed loops too, but no mask" with scenarios {
  with_tool(() => {
    write_file("mask.gif", row([[9, 0], [0, 0], [0, 0]]).gif())
    expect report_end("compile wave.gif --frame 655350 --colors 1 --mask mask.gif -o c")
        .lines()[..3]
      == [
        "retimed    wave.gif from 300 to 1,966,050 ms, with frames of 655,350 ms",
        "",
        "Approximated: 2 histories, in 2 of 3 pixels. No protected pixel is among them.",
      ]
  })
}

test "a time that isn't a multiple of 10 ms, from 10 to 655,350, is refused" with scenarios {
  option = each("--frame", "--length", "--repeat")
  time = each("0", "5", "75", "655360", "-10", "1e2", "100ms", "99999999999999999990")
  with_tool(() => {
    result = run_command("compile wave.gif {option} {time} -o c")
    expect result.exit_code == 2 and result.stdout == "" and result.stderr.contains(option)
    expect read_file_bytes("c") is none
  })
}

test "a new delay of 10 ms really is 10 ms" with scenarios {
  with_tool(() => {
    expect run_command("compile wave.gif --frame 10 --length 30 -o c").stdout
      .starts_with("picture    3x1, 10 ms a frame, repeating after 3 frames\n")
    expect play_as_ppm("c", 3, 1, 4)[0] == [1, 2, 3, 1]
    expect run_command("play c -o out.gif") == message(0, late_warning)
  })
}

test "lengths leave the frame as the drawn delays have it" with scenarios {
  with_tool(() => {
    command = "compile wave.gif lamp.gif --length 600 --length 400 -o c"
    expect run_command(command).stdout.contains("100 ms a frame")
    expect report_end(command)
      == "retimed    wave.gif from 300 to 600 ms, with frames of 200 ms\n"
        + "retimed    lamp.gif from 200 to 400 ms, with frames of 200 ms"
        + matches_retimed
  })
}

test "a length that isn't allowed is refused, for the first loop that has one" with scenarios {
  with_tool(() => {
    write_file("c", "")
    command = "compile wave.gif lamp.gif -o c"
    expect run_command("{command} --length 350 --length 100")
      == message(2, "wave.gif: a length of 350 ms isn't a whole number of 100 ms frames")
    expect run_command("{command} --length auto --length 100") == message(
      2,
      "lamp.gif: a length of 100 ms is too short for its 2 frames, which need at least 100 ms each",
    )

    for lengths in ["--length auto", "--length 300 --length 200 --length 300"] {
      expect run_command("{command} {lengths}")
        == message(2, "give --length once for each loop, or not at all")
    }

    expect scenarios.read_file("c") == ""
  })
}

test "--repeat lines up loops that take too long to meet" with scenarios {
  with_tool(() => {
    write_five_loops()
    command = "compile 41.gif 43.gif 47.gif --at 0,2 --at 0,2 --at 2,2 -o c"
    expect run_command("{command} --length 5300 --length auto --length auto")
      == too_long("4,2", "100 ms", "41.gif (5,300 ms), 43.gif (4,300 ms), 47.gif (4,700 ms)")
    expect run_command("{command} --repeat 4700") == CommandResult {
      stdout: """
        picture    13x3, 100 ms a frame, repeating after 47 frames
        histories  11, with up to 9 changing in one frame
        palette    11 of 256 entries, with up to 9 of 128 writes in one frame
        program    135 bytes, with 9 counters and 0 shifted copies
        retimed    41.gif from 4,100 to 4,700 ms, with frames of 100 to 200 ms
        retimed    43.gif from 4,300 to 4,700 ms, with frames of 100 to 200 ms

        Every frame matches the retimed loops exactly.

        """,
    }
  })
}

test "a still picture is never retimed, and its length is ignored" with scenarios {
  with_tool(() => {
    write_file("sky.gif", still(2, [clear, 0x404040]).gif())
    write_file("lamp.gif", row([[0x100000, 0x002000, 0x000030]]).gif())
    timing = "--frame 50 --repeat 400 --length 70 --length auto"
    expect run_command("compile sky.gif lamp.gif {timing} --protect 0,0,2,1 -o c")
      == CommandResult {
        stdout: """
          picture    2x1, 50 ms a frame, repeating after 8 frames
          histories  2, with up to 1 changing in one frame
          palette    2 of 256 entries, with up to 1 of 128 writes in one frame
          program    23 bytes, with 1 counter and 0 shifted copies
          retimed    lamp.gif from 300 to 400 ms, with frames of 100 to 150 ms

          Every frame matches the retimed loops exactly.

          """,
      }

    expect run_command("compile lamp.gif --frame 10 --length 30 -o c") == CommandResult {
      stdout: """
        picture    1x1, 10 ms a frame, repeating after 3 frames
        histories  1, with up to 1 changing in one frame
        palette    1 of 256 entries, with up to 1 of 128 writes in one frame
        program    19 bytes, with 1 counter and 0 shifted copies
        retimed    lamp.gif from 300 to 30 ms, with frames of 10 ms

        Every frame matches the retimed loops exactly.

        """,
    }

    expect run_command("compile sky.gif lamp.gif --repeat 200 -o d") == message(
      2,
      "lamp.gif: a repeat of 200 ms is too short for its 3 frames, which need at least 100 ms each",
    )

    expect read_file_bytes("d") is none
  })
}

test "a repeat has to be a whole number of frames, whatever the lengths are" with scenarios {
  with_tool(() => {
    expect run_command("compile wave.gif --repeat 450 --length 10 -o c")
      == message(2, "--repeat 450 isn't a whole number of 100 ms frames")
    expect run_command("compile wave.gif --repeat 600 --frame 1200 -o c")
      == message(2, "--repeat 600 isn't a whole number of 1,200 ms frames")
    expect read_file_bytes("c") is none
  })
}

test "the demo can be retimed" with scenarios {
  with_tool(() => {
    expect run_command("demo -o .") == CommandResult {}
    write_file("old.cart", "STIL\x01 cut short")
    command = "compile sunset.gif waterfall.gif windows.gif"
    expect run_command("{command} --frame 200 -o old.cart") == CommandResult {
      stdout: """
        picture    320x200, 200 ms a frame, repeating after 120 frames
        histories  76, with up to 74 changing in one frame
        palette    76 of 256 entries, with up to 74 of 128 writes in one frame
        program    10,511 bytes, with 43 counters and 32 shifted copies
        retimed    waterfall.gif from 800 to 1,600 ms, with frames of 200 ms
        retimed    windows.gif from 3,000 to 6,000 ms, with frames of 200 ms

        Every frame matches the retimed loops exactly.

        """,
    }

    timing = "--frame 50 --repeat 12000 --length auto --length 600 --length auto"
    expect run_command("{command} {timing} -o c") == CommandResult {
      stdout: """
        picture    320x200, 50 ms a frame, repeating after 240 frames
        histories  76, with up to 74 changing in one frame
        palette    76 of 256 entries, with up to 74 of 128 writes in one frame
        program    11,842 bytes, with 52 counters and 23 shifted copies
        retimed    waterfall.gif from 800 to 600 ms, with frames of 50 to 100 ms

        Every frame matches the retimed loops exactly.

        """,
    }

    expect run_command("{command} --repeat 12000 --length auto --length 900 --length auto -o d")
      == message(2, "waterfall.gif: a length of 900 ms doesn't divide the repeat of 12,000 ms")
    expect read_file_bytes("d") is none

    drops = row([List.filled_by(13, frame => Ink(if frame == 0 { 0xFFFFFF } else { clear }))])
    write_file("rain.gif", Sketch { ..drops, delays: [7; 13] }.gif())
    expect run_command("{command} rain.gif -o d")
      == too_long("0,0", "10 ms", "sunset.gif (12,000 ms), rain.gif (910 ms)")
    expect report_end("{command} rain.gif --frame 50 --repeat 12000 -o d")
      == "retimed    rain.gif from 910 to 1,000 ms, with frames of 50 to 100 ms" + matches_retimed
  })
}

fn plain_retimed_line(name: Str, drawn: [Int], delays: [Int]) -> Text {
  extremes = Set.of([delays.sorted()[0], delays.sorted()[delays.size - 1]])
  frames = extremes.map(delay => (10 * delay).with_commas()).join(" to ")
  (was, now) = ((10 * drawn.sum()).with_commas(), (10 * delays.sum()).with_commas())
  "retimed    {name} from {was} to {now} ms, with frames of {frames} ms"
}

// Compiles with random timing options, and compares the outcome with the plain model's.
fn check_retiming(drawn: [Sketch], edit rng: Rng) {
  var command = compile_command(drawn), frame_time = plain_frame_time(drawn), repeat: Int? = none
  if rng.below(4) > 0 {
    frame_time = 1 + rng.below(15)
    command.add(" --frame {10 * frame_time}")
  }

  if rng.below(2) == 0 {
    time = frame_time * [3, 7, 12, 24, 30][rng.below(5)]
    repeat = time
    command.add(" --repeat {10 * time}")
  }

  var lengths = List<Int?>.filled(drawn.size, none)
  if rng.below(2) == 0 {
    for edit length in lengths {
      if rng.below(2) == 0 { length = frame_time * (2 + rng.below(5)) + rng.below(8) / 7 }
      command.add(if length is some(time) { " --length {10 * time}" } else { " --length auto" })
    }
  }

  write_file("c", "")
  result = run_command(command)
  var retimed = copy drawn, lines = List<Text>()
  for n, sketch in drawn {
    delays = plain_retimed(sketch.delays, frame_time, repeat, lengths[n]) else {
      expect result.exit_code == 2 and result.stderr.starts_with("stillwater: {n}.gif: ")
      expect result.stdout == "" and scenarios.read_file("c") == ""
      return
    }

    if delays != sketch.delays {
      lines.push(plain_retimed_line("{n}.gif", sketch.delays, delays))
    }

    retimed[n].delays = delays
  }

  original = if lines.is_empty() { "the original" } else { "the retimed loops" }
  expect result.exit_code == 0 and result.stdout.contains(", {10 * frame_time} ms a frame")
  expect result.stdout.lines()[4..].map(line => copy line)
    == lines + ["", "Every frame matches {original} exactly."]

  (width, height) = plain_size(drawn)
  for pixel, colors in play_as_ppm("c", width, height, 100) {
    for frame, color in colors {
      expect color == drawn_at(retimed, pixel % width, pixel / width, frame * frame_time)
    }
  }
}

test "random loops play as the plain model retimes them" (seed: u32) with scenarios {
  var rng = random.new(seed)
  with_tool(() => {
    for _ in 0..4 { check_retiming(random_sketches(edit rng), edit rng) }
  })
}

test "with --repeat, no scene is too long or too tangled, and each is back at its start" (seed: u32)
    with scenarios {
  var rng = random.new(seed)
  drawn = random_long_sketches(edit rng)
  frames = 514 + rng.below(300)
  limits = "--colors {1 + rng.below(6)} --writes {rng.below(4)}"
  with_tool(() => {
    timing = "--frame 40 --repeat {40 * frames}"
    result = run_command("{compile_command(drawn)} {timing} {limits} --protect 0,0,1,1")
    expect result.exit_code == 0 and not result.stdout.contains("at most")
    played = play_as_ppm("c", 5, 3, 2 * frames)
    expect played.all(colors => colors[..frames] == colors[frames..])
  })
}

test "--repeat untangles a scene whose busiest frame can't be found" with scenarios {
  repeat = each(5300, 554_400, 655_200)
  with_tool(() => {
    write_five_loops()
    loops = "37.gif 41.gif 43.gif 47.gif 53.gif"
    expect run_command("compile {loops} --colors 9 --writes 1 --repeat {repeat} -o c").exit_code
      == 0
    cartridge = rom.decode(contents("c"))
    expect cartridge.program.schedules.all(ring => repeat % (100 * ring.size) == 0)
  })
}

// ## The map

test "the map shows each error's color, and can be given back as a mask" with scenarios {
  with_tool(() => {
    command = compile_grays()
    expect run_command("{command} --colors 1 --protect 0,0,1,1 --map map.gif") == CommandResult {
      stdout: """
        picture    5x1, 100 ms a frame, repeating after 1 frame
        histories  5, with up to 0 changing in one frame
        palette    1 of 1 entries, with up to 0 of 128 writes in one frame
        program    5 bytes, with 0 counters and 0 shifted copies

        Approximated: 4 histories, in 4 of 5 pixels. No protected pixel is among them.

        history at   pixels  error  within           shown as
        4,0               1  16.00  4,0,1,1          entry 0, merged into the history at 0,0
        3,0               1  15.00  3,0,1,1          entry 0, merged into the history at 0,0
        2,0               1   4.00  2,0,1,1          entry 0, merged into the history at 0,0
        1,0               1   3.00  1,0,1,1          entry 0, merged into the history at 0,0

        """,
    }

    expect map_colors("map.gif", 5, 1) == [0x000000, 0x0000FF, 0xFFFF00, 0xFFFF00, 0xFF0000]
    expect run_command("compile map.gif -o map.cart") == CommandResult {
      stdout: """
        picture    5x1, 100 ms a frame, repeating after 1 frame
        histories  4, with up to 0 changing in one frame
        palette    4 of 256 entries, with up to 0 of 128 writes in one frame
        program    17 bytes, with 0 counters and 0 shifted copies

        Every frame matches the original exactly.

        """,
    }

    expect run_command("list map.cart").stdout
      == "000 still #000000\n001 still #0000ff\n002 still #ffff00\n003 still #ff0000\n"
    expect run_command("{command} --colors 3 --mask map.gif --map second.gif")
      == message(1, "the protected areas alone need 4 entries, and 0 writes in one frame")
    expect run_command("compile second.gif -o second.cart")
      == message(2, "second.gif: no such file or folder")
  })
}

test "an exact scene gets an all-black map, though it's retimed" with scenarios {
  with_tool(() => {
    write_file("blink.gif", row([[0x102030, 0x706050, 0x706050], [clear, clear, 0x706050]]).gif())
    expect run_command("compile blink.gif --length 600 -o c --map clean.gif") == CommandResult {
      stdout: """
        picture    2x1, 100 ms a frame, repeating after 6 frames
        histories  2, with up to 2 changing in one frame
        palette    2 of 256 entries, with up to 2 of 128 writes in one frame
        program    29 bytes, with 2 counters and 0 shifted copies
        retimed    blink.gif from 300 to 600 ms, with frames of 200 ms

        Every frame matches the retimed loops exactly.

        """,
    }

    expect map_colors("clean.gif", 2, 1) == [0, 0]
    expect run_command("compile blink.gif --mask clean.gif -o masked.cart")
      == message(2, "clean.gif: the mask marks no pixel")
  })
}

// An error prints as 4.00 from 3.995 up.
fn plain_map_color(drawn: [u32], played: [u32]) -> Ink {
  if played == drawn { return 0x000000 }
  error = plain_squared_error(drawn, played).sqrt()
  if error >= 15.995 { 0xFF0000 } else if error >= 3.995 { 0xFFFF00 } else { 0x0000FF }
}

// Their colors are dim, so that the errors fall on each side of 4 and 16.
fn random_dim_sketches(edit rng: Rng) -> List<Sketch> {
  var drawn = random_sketches(edit rng)
  for edit sketch in drawn {
    for edit frame in sketch.frames {
      for edit ink in frame {
        if ink != clear { ink = 0x010101 * (ink % 37) }
      }
    }
  }

  drawn
}

test "a random scene's map says how it plays, and changes nothing else" (seed: u32) with scenarios {
  var rng = random.new(seed)
  drawn = random_dim_sketches(edit rng)
  (width, height) = plain_size(drawn)
  frame_time = [1, 2, 4, 9][rng.below(4)]  // Each divides the repeat, as it has to.
  retimed = drawn.map(sketch => Sketch {
    ..sketch,
    delays: plain_retimed(sketch.delays, frame_time, random_loop_time, none) else panic("it fits"),
  })

  timing = "--frame {10 * frame_time} --repeat {10 * random_loop_time}"
  limits = "--colors {1 + rng.below(8)} --writes {1 + rng.below(5)} --protect 0,0,1,1"
  listing = ["", " --all"][rng.below(2)]
  with_tool(() => {
    command = "{compile_command(drawn)} {timing} {limits}{listing}"
    without = run_command(command)
    cartridge = read_file_bytes("c")
    write_file("c", "")
    expect without.exit_code == 0 and run_command("{command} --map m") == without
    expect read_file_bytes("c") == cartridge

    played = play_as_ppm("c", width, height, random_loop_time / frame_time + 1)
    for pixel, color in map_colors("m", width, height) {
      original = List.filled_by(played[pixel].size, frame => {
        drawn_at(retimed, pixel % width, pixel / width, frame * frame_time)
      })

      expect color == plain_map_color(original, played[pixel])
    }
  })
}
