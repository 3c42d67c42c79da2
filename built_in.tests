test "grays run from black to white, and have no wave" {
  expect entries[0x00] == Color { y: 0, u: 0, v: 0 }
  expect entries[0x0f] == Color { y: 128, u: 0, v: 0 }
  for index in 1..16 { expect entries[index].y > entries[index - 1].y }
}

test "a color swings around its brightness" {
  blue = color_index(1, 8)
  expect blue == 0x18
  expect [0, 1, 2, 3].map(quarter => level_of_index(blue, quarter)) == [188, 148, 108, 148]
}

test "no two indexes have the same color" {
  expect Set.of(entries.map(color => (color.y, color.u, color.v))).size == 256
}
