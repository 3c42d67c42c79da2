test "the gray balloon comes out purple and green, and the banner gray" {
  frame = scene.sunset()
  expect frame.rows[52].pixels[50..90].all(index => index < 16)

  picture = watch(frame, :notch)
  (middle, side) = (picture.pixel(140, 52), picture.pixel(116, 52))
  expect middle.blue > 200 and middle.green < 100 and side.green > 150 and side.blue < 100
  expect picture.pixel(20, 230) == oldtv.color_of(0x03)
}

test "one red stripe of the buoy is pure above the water line, and dim below it" {
  frame = harbor.buoy()
  expect frame.rows[129].pixels[150] == frame.rows[130].pixels[150]

  picture = watch(frame, :notch)
  expect picture.pixel(300, 129) == oldtv.Rgb { red: 255, green: 0, blue: 2 }
  expect picture.pixel(300, 130) == oldtv.Rgb { red: 126, green: 16, blue: 48 }
}

test "the harbor's sky and water have no fringe at either side" {
  picture = watch(harbor.buoy(), :notch)
  for x in 0..640 {
    expect picture.pixel(x, 10) == oldtv.Rgb { red: 42, green: 174, blue: 254 }
  }

  for x in [0, 639] { expect picture.pixel(x, 140) == picture.pixel(100, 140) }
}

test "a bitmap has its size, and starts at the bottom left" {
  file = bitmap.encode((x, y) => oldtv.Rgb { red: u8(y), green: u8(x % 256), blue: 7 })
  expect file.size == 54 + 3 * 640 * 480 and file.le32(2) == u32(file.size)
  expect file[54..60] == [7, 0, 239, 7, 1, 239]
}
