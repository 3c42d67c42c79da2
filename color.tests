import ./tests/helpers { rgb }

test "halves are rounded upward, on both sides of zero" {
  expect Color.from_rgb(rgb(1, 1, 1)) == Color { y: 1, u: 0, v: 0 }     // y is 0.5.
  expect Color.from_rgb(rgb(0, 0, 2)) == Color { y: 0, u: 1, v: 0 }     // u is 0.5.
  expect Color.from_rgb(rgb(0, 11, 0)) == Color { y: 3, u: -1, v: -2 }  // u is -1.5.
}

fn nearest_whole(number: F64) -> Int { (number + 0.5).floor().to_int() else panic("it's small") }

test "a color is sent by README.md's formula" (red: u8, green: u8, blue: u8) {
  y = nearest_whole((12.0 * F64(red) + 20.0 * F64(green) + 5.0 * F64(blue)) / 74.0)
  u = nearest_whole((F64(blue) - 2.0 * F64(y)) / 4.0)
  v = nearest_whole((F64(red) - 2.0 * F64(y)) * 2.0 / 5.0)
  expect Color.from_rgb(rgb(red, green, blue)) == Color { y: u8(y), u: i8(u), v: i8(v) }
}
