import ./tests/helpers { line_of }

test "a picture line, worked by hand" {
  var frame = Frame.new()
  frame.rows[0].pixels[..3].copy_from([0x18, 0x18, 0x0f])
  frame.rows[0].pixels[319] = 0x01
  samples = frame.encode()
  line = line_of(samples, 19)

  expect line[..64].all(level => level == 0) and line[64..76].all(level => level == 80)
  expect line[76..140] == [u8(112), 80, 48, 80].repeat(16)
  expect line[140..200].all(level => level == 80)
  expect line[200..207] == [188, 148, 108, 148, 208, 208, 80]
  expect line[837..841] == [80, 89, 89, 80]
}

test "a frame has three long pulses, and then a short one on every line" (index: u8) {
  samples = Frame.from_indexes(List.filled(320 * 240, index)).encode()
  expect samples.size == 262 * 912
  for line in 0..262 {
    size = if line < 3 { 848 } else { 64 }
    expect line_of(samples, line).find_where(level => level >= 40) == size
    expect line_of(samples, line).find_last_where(level => level < 40) == size - 1
  }
}

test "a flipped row turns its burst and its colors over together" {
  line = picture_line(Row { pixels: [0x18; 320], is_flipped: true })
  expect line[76..80] == [48, 80, 112, 80]
  expect line[200..204] == [108, 148, 188, 148]
}

test "a row with no burst is black where the burst would be" {
  expect picture_line(Row { has_burst: false })[64..].all(level => level == 80)
}

test "the alternating wave changes rows from one frame to the next" {
  var frame = Frame.new()
  frame.alternate_wave()
  expect frame.rows[..3].map(row => row.is_flipped) == [false, true, false]
  frame.alternate_wave(each(1, -1, 7))
  expect frame.rows[..3].map(row => row.is_flipped) == [true, false, true]
}

test "indexes fill a frame row by row" {
  frame = Frame.from_indexes(List.filled_by(320 * 240, i => u8(i % 251)))
  expect frame.rows[0].pixels[5] == 5 and frame.rows[1].pixels[0] == 69
  expect frame.rows[239].pixels[319] == 244
}

test "the wrong number of indexes is refused" {
  size = each(0, 320 * 240 - 1, 320 * 240 + 1)
  expect Frame.from_indexes(List.filled(size, u8(0))) fails WrongSize { .. }
}

test "any row gets the plain version's line" (row: Row) {
  expect picture_line(row) == plain_picture_line(row)
}

test "the errors say what was wrong" {
  too_few = "{Frame.from_indexes([1, 2, 3, 4, 5]).rows.size}" catch e { "{e}" }
  expect too_few == "a frame needs 320 x 240 palette indexes, but got 5"

  var frame = Frame.new(), too_low = ""
  frame.set_rows_palette(230, 240, Palette.built_in()) catch e { too_low = "{e}" }
  expect too_low == "a frame has rows 0 to 239, but got 230 to 240"
}
