import ./tests/helpers { line_of }

test "a picture line, worked by hand" {
  var frame = Frame.new()
  frame.rows[0].pixels[..3].copy_from([0x18, 0x18, 0x0f])
  frame.rows[0].pixels[319] = 0x01
  samples = frame.encode()
  line = line_of(samples, 19)

  expect line[..64].all(level => level == 0) and line[64..76].all(level => level == 80)
  expect line[76..140] == [u8(112), 80, 48, 80].repeat(16)
  expect line[140..200].all(level => level == 80)
  expect line[200..207] == [188, 148, 108, 148, 208, 208, 80]
  expect line[837..841] == [80, 89, 89, 80]
}

test "a frame has three long pulses, and then a short one on every line" (index: u8) {
  samples = Frame.from_indexes(List.filled(320 * 240, index)).encode()
  expect samples.size == 262 * 912
  for line in 0..262 {
    size = if line < 3 { 848 } else { 64 }
    expect line_of(samples, line).find_where(level => level >= 40) == size
    expect line_of(samples, line).find_last_where(level => level < 40) == size - 1
  }
}

test "a flipped row turns its burst and its colors over together" {
  line = fast_built_in_line(Row { pixels: [0x18; 320], is_flipped: true })
  expect line[76..80] == [48, 80, 112, 80]
  expect line[200..204] == [108, 148, 188, 148]
}

test "a row with no burst is black where the burst would be" {
  expect fast_built_in_line(Row { has_burst: false })[64..].all(level => level == 80)
}

test "any row gets the plain version's line" (row: Row) {
  expect fast_built_in_line(row) == plain_built_in_line(row)
}
