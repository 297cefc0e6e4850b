import ./canvas { Ink }
import ./sketches { row }

fn masked(histories: [List<Ink>]) -> List<Bool> {
  var protection = Protection(3, 1)
  protection.add_mask(Layer.from_gif(row(histories).gif()))
  protection.pixels
}

test "an area marks just its own pixels" (left: u8, top: u8, width: u8, height: u8) {
  area = Area.of(left % 4, top % 3, 1 + width % 4, 1 + height % 3)
  var protection = Protection(4, 3)
  if area.right > 4 or area.bottom > 3 {
    expect protection.add_area(area) fails :outside
    return
  }

  protection.add_area(area)
  for pixel, is_marked in protection.pixels {
    expect is_marked
      == (area.left <= pixel % 4 < area.right and area.top <= pixel / 4 < area.bottom)
  }
}

test "a mask marks what it ever draws, which is black too if it has clear pixels" {
  expect masked([[clear, clear], [clear, 5], [0, 0]]) == [false, true, true]
  expect masked([[0, 0], [0, 5], [0xFFFFFF, 0xFFFFFF]]) == [false, true, true]
  expect masked([[clear], [clear], [0]]) == [false, false, true]
  expect masked([[clear], [clear], [clear]]) fails BadMark.blank
  expect masked([[1], [1]]) fails BadMark.wrong_size
}
