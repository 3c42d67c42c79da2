test "grays run from black to white, and have no wave" {
  expect colors[0x00] == Color { y: 0, u: 0, v: 0 }
  expect colors[0x0f] == Color { y: 128, u: 0, v: 0 }
  for index in 1..16 { expect colors[index].y > colors[index - 1].y }
}

test "a color swings around its brightness" {
  blue = color_index(1, 8)
  expect blue == 0x18
  expect [0, 1, 2, 3].map(quarter => level(blue, quarter)) == [188, 148, 108, 148]
}

test "no two indexes have the same color" {
  expect Set.of(colors.map(color => (color.y, color.u, color.v))).size == 256
}

test "the small tables have every color's levels" {
  for index in u8(0)..=255 {
    expect two_levels(index, false) == (level(index, 0), level(index, 1))
    expect two_levels(index, true) == (level(index, 2), level(index, 3))
  }
}
