test "the alternating wave changes rows from one frame to the next" {
  var frame = Frame.new()
  frame.alternate_wave()
  expect frame.rows[..3].map(row => row.is_flipped) == [false, true, false]
  frame.alternate_wave(each(1, -1, 7))
  expect frame.rows[..3].map(row => row.is_flipped) == [true, false, true]
}

test "indexes fill a frame row by row" {
  frame = Frame.from_indexes(List.filled_by(320 * 240, i => u8(i % 251)))
  expect frame.rows[0].pixels[5] == 5 and frame.rows[1].pixels[0] == 69
  expect frame.rows[239].pixels[319] == 244
}

test "the wrong number of indexes is refused" {
  size = each(0, 320 * 240 - 1, 320 * 240 + 1)
  expect Frame.from_indexes(List.filled(size, u8(0))) fails WrongSize { .. }
}

test "the errors say what was wrong" {
  too_few = "{Frame.from_indexes([1, 2, 3, 4, 5]).rows.size}" catch e { "{e}" }
  expect too_few == "a frame needs 320 x 240 palette indexes, but got 5"

  var frame = Frame.new(), too_low = ""
  frame.set_rows_palette(230, 240, Palette.built_in()) catch e { too_low = "{e}" }
  expect too_low == "a frame has rows 0 to 239, but got 230 to 240"
}
