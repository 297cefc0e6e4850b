// How long `play` goes on, how its GIF keeps time, and what it warns of.
import random
import server/scenarios { CommandResult, run_command, write_file }
import ../cartridge { Cartridge }
import ../layer { Layer }
import ../rom
import ../sketches {
  Sketch, drawn_at, plain_frame_time, plain_size, random_loop_time, random_sketches, row,
}
import ./harness { compile_command, contents, late_warning, message, with_tool }

test "a scene that takes too long to repeat needs --frames" with scenarios {
  with_tool(() => {
    write_file("a.gif", row([List.filled_by(101, frame => u32(frame))]).gif())
    write_file("b.gif", row([List.filled_by(103, frame => u32(frame))]).gif())
    expect run_command("compile a.gif b.gif --at 0,0 --at 1,0 -o c").exit_code == 0
    expect run_command("play c -o out.gif")
      == message(2, "it takes over 10,000 frames to repeat, so give --frames")
    expect run_command("play c -o out.gif --frames 3") == CommandResult {}
  })
}

test "a loop of 30 frames a second plays at its own speed" with scenarios {
  with_tool(() => {
    write_file("video.gif", Sketch { ..row([[1, 2, 3]]), delays: [3, 3, 4] }.gif())
    expect run_command("compile video.gif -o c").exit_code == 0
    result = run_command("play c -o out.gif")
    played = Layer.from_gif(contents("out.gif"))
    expect played.delays == [3, 3, 4] and played.histories == [[1, 2, 3]]
    expect result == CommandResult {}
  })
}

// The picture that a GIF shows in each hundredth of a second.
fn pictures_by_time(gif: Layer) -> List<List<u32>> {
  var pictures = List<List<u32>>()
  for n, delay in gif.delays {
    pictures.grow_by(delay, gif.history_of.map(id => u32(gif.histories[id][n])))
  }

  pictures
}

test "a played GIF keeps the artist's time" (seed: u32) with scenarios {
  var rng = random.new(seed)
  drawn = random_sketches(edit rng)
  (width, height) = plain_size(drawn)
  frames = random_loop_time / plain_frame_time(drawn)
  original = List.filled_by(frames * plain_frame_time(drawn), time => {
    List.filled_by(width * height, pixel => drawn_at(drawn, pixel % width, pixel / width, time))
  })

  with_tool(() => {
    expect run_command(compile_command(drawn)).exit_code == 0
    result = run_command("play c --frames {frames} -o out.gif")
    played = pictures_by_time(Layer.from_gif(contents("out.gif")))

    // A picture is on time, unless the one before it has only just come up.
    var age = 0, is_late = false
    for time, picture in original {
      must_wait = age == 1 and picture != played[time - 1]
      expect played[time] == original[time - Int(must_wait)]
      age = if time > 0 and played[time] == played[time - 1] { age + 1 } else { 1 }
      is_late = is_late or must_wait
    }

    expect played.size == original.size + Int(age == 1)
    expect result == if is_late { message(0, late_warning) } else { CommandResult {} }
  })
}

test "a picture can last for longer than a GIF's longest delay" with scenarios {
  frames = each(65_535, 65_536, 65_537, 140_000)
  with_tool(() => {
    write_file("still.gif", Sketch { ..row([[7, 7]]), delays: [2, 3] }.gif())
    expect run_command("compile still.gif -o c").exit_code == 0
    expect run_command("play c --frames {frames} -o out.gif") == CommandResult {}
    played = Layer.from_gif(contents("out.gif"))
    expect pictures_by_time(played) == List.filled(frames, [u32(7)].list())
  })
}

test "play warns when a program overruns its budget" with scenarios {
  with_tool(() => {
    expect run_command("compile wave.gif -o c").exit_code == 0
    wave = rom.decode(contents("c"))
    write_file("c", rom.encode(Cartridge { ..wave, write_budget: 1 }))
    expect run_command("play c --frames 2 -o out.gif")
      == message(0, "the program overran its budget, and 2 writes came late")
  })
}

test "play warns when a GIF can't keep up with the console" with scenarios {
  with_tool(() => {
    expect run_command("compile wave.gif -o c").exit_code == 0
    wave = rom.decode(contents("c"))
    write_file("c", rom.encode(Cartridge { ..wave, frame_time: 1 }))
    expect run_command("play c -o fast.gif") == message(0, late_warning)
  })
}
